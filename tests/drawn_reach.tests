// Draws phrases whose "no" and "or" NOTES.md gives a meaning to, along with that meaning. It's in
// the notation of portal.tests.

import ./portal { book, show }

// Things with the same `family` are alike. None is a kind of home, which refusals.tests tries.
table Thing | words: Str            | shown: Str               | family: Str {
  garden    | "a garden"            | "garden"                 | "outside space"
  balcony   | "balcony"             | "balcony"                | "outside space"
  terrace   | "any terrace"         | "terrace"                | "outside space"
  lift      | "lift"                | "lift"                   | "lift"
  parking   | "parking"             | "parking"                | "parking"
  ground    | "on the ground floor" | "floor=0"                | "floor"
  high      | "above the 3rd floor" | "floor>=4"               | "floor"
  two_beds  | "2 bed"               | "bedrooms=2"             | "bedrooms"
  more_beds | "3-4 bedrooms"        | "bedrooms=3..4"          | "bedrooms"
  cheap     | "up to 300k"          | "price<=300000"          | "price"
  dear      | "£1m-£2m"             | "price=1000000..2000000" | "price"
  in_kew    | "in Kew"              | "in:Kew"                 | "place"
  near_bath | "near Bath"           | "near:Bath"              | "place"
}

fn Thing.is_feature(self) -> Bool { @family is "outside space" | "lift" | "parking" }

// Any two features may be meant as a pair, even if they're in no group.
fn Thing.may_pair_with(self, other: Thing) -> Bool {
  @family == other.family or (@is_feature() and other.is_feature())
}

// "Anywhere but" doesn't mean "no" before a price, though "anything but" does.
fn Thing.after(self, no: Str) -> Text {
  "{if @family == "price" { no.replace("anywhere", "anything") } else { no }} {@words}"
}

table Preposition | words: Str      | shown: Str | is_away: Bool {
  inside          | "in"            | "in"       | false
  near            | "close to"      | "near"     | false
  radius          | "within 2km of" | "2000m"    | false
  outside         | "outside"       | "in"       | true
  far             | "far from"      | "near"     | true
  beyond          | "over 1km from" | "1000m"    | true
}

const noes: List<Text> = """
  no|not|non|nothing|nowhere|other than|don't want|do not want|anything but|anywhere but|without|w/o
  except|excluding|avoid|must not be|shouldn't have|can't be
  """.replace("\n", "|")
  .split('|')
  .map(no => "{no}")

const ors: List<Text> = [" or ", " / ", " and/or "]

type Things = List<Thing> where 2 <= it.size <= 4
type Count = Int where 2 <= it <= 3

type Clause =
  | just(Thing)
  | no(Thing)
  | no_no(Thing)
  | neither(Things)
  | choice(Things)
  | choice_of_noes(Thing, Thing)
  | no_or(Thing, Thing)
  | no_and(Thing, Thing)
  | no_comma(Thing, Thing)
  | matching_sides(Thing, Thing)
  | parentheses(Thing, Thing, Thing)
  | counts(Count, is_refused: Bool)
  | places(Preposition, Count)
  | no_places(Preposition, Count, ends_in_and: Bool)

// What a clause first means, and any other meaning that has to be offered.
data Example { words: Text, first: Text, later: Text? = none }

fn one_of(options: [Text]) -> Text { "({options.join("|")})" }

fn none_of(conditions: [Text]) -> Text { conditions.map(condition => "-{condition}").join(" ") }

fn as_list(words: [Text], ending: Str) -> Text {
  "{words[..words.size - 1].join(", ")}{ending}{words[words.size - 1]}"
}

fn example(clause: Clause, no: Str, or_word: Str) -> Example {
  match clause {
    :just(a) => Example { words: a.words, first: a.shown }
    :no(a) => Example { words: a.after(no), first: "-{a.shown}" }
    :no_no(a) => Example { words: "not {a.after(no)}", first: a.shown }
    :neither(things) => Example {
      words: "neither {things.map(thing => thing.words).join(" nor ")}",
      first: none_of(things.map(thing => "{thing.shown}")),
    }
    :choice(things) => Example {
      words: things.map(thing => thing.words).join(or_word),
      first: one_of(things.map(thing => "{thing.shown}")),
    }
    :choice_of_noes(a, b) => Example {
      words: "{a.after(no)}{or_word}{b.after(no)}",
      first: "(-{a.shown}|-{b.shown})",
    }
    :no_or(a, b) => {
      words = "{a.after(no)}{or_word}{b.words}"
      (both, choice) = ("-{a.shown} -{b.shown}", "(-{a.shown}|{b.shown})")
      if a.family == b.family or b.is_feature() or b.family == "floor" {
        Example { words, first: both, later: choice }
      } else {
        Example { words, first: choice, later: both }
      }
    }
    :no_and(a, b) => Example {
      words: "no {a.words} and {b.words}",
      first: "-{a.shown} {b.shown}",
      later: if a.may_pair_with(b) { "-{a.shown} -{b.shown}" } else { none },
    }
    :no_comma(a, b) => Example { words: "{a.after(no)}, {b.words}", first: "-{a.shown} {b.shown}" }
    :matching_sides(a, b) => Example {
      words: "{a.words}, 1 bath flat{or_word}2 bath house with {b.words}",
      first: "{a.shown} (bathrooms=1 flat|bathrooms=2 house) {b.shown}",
      later: "{a.shown} (bathrooms=1 flat|bathrooms=2 house {b.shown})",
    }
    :parentheses(a, b, c) => Example {
      words: "({a.words} and {b.after(no)}){or_word}{c.words}",
      first: "({a.shown} -{b.shown}|{c.shown})",
    }
    :counts(count, is_refused) => {
      numbers = ["1", "3", "5"][..count]
      words = "{as_list(numbers.map(number => "{number}"), or_word)} bath"
      shown = numbers.map(number => "bathrooms={number}")
      if is_refused {
        Example { words: "{no} {words}", first: none_of(shown) }
      } else {
        Example { words, first: one_of(shown) }
      }
    }
    :places(preposition, count) => {
      words = "{preposition.words} {as_list(towns[..count], or_word)}"
      shown = towns[..count].map(town => "{preposition.shown}:{town}")
      Example { words, first: if preposition.is_away { none_of(shown) } else { one_of(shown) } }
    }
    :no_places(preposition, count, ends_in_and) => {
      lead = if preposition.is_away { "" } else { "{no} " }
      ending = if ends_in_and { " and " } else { or_word }
      Example {
        words: "{lead}{preposition.words} {as_list(towns[..count], ending)}",
        first: none_of(towns[..count].map(town => "{preposition.shown}:{town}")),
      }
    }
  }
}

const towns: List<Text> = ["Camden", "Kew", "Hackney"]

// Shows each reading, apart from its contradictions, which drawn things often have.
fn meanings(phrase: Str) -> List<Text> {
  book()
    .parse(phrase).readings
    .map(reading => show(reading).replace(" !contradiction", "").replace(" !impossible", ""))
}

test "no and or reach as far as the notes say" (clause: Clause, no: u8, or_word: u8) {
  drawn = example(clause, noes[no % noes.size], ors[or_word % ors.size])
  offered = meanings(drawn.words)
  expect offered[0] == drawn.first
  if drawn.later is some(later) { expect offered[1..].has(later) }
}

type Clauses = List<(Clause, u8)> where 2 <= it.size <= 4

test "no and or never reach past the end of a sentence" (clauses: Clauses) {
  drawn = clauses.map(((clause, n)) => example(clause, noes[n % noes.size], ors[n % ors.size]))
  for stop in ["; ", ". ", "! ", " but "] {
    expect meanings(drawn.map(one => one.words).join(stop))[0]
      == drawn.map(one => one.first).join(" ")
  }
}

// Says for each entry whether the portal lists it.
type Entries = List<Bool> where 2 <= it.size <= 5

test "places that aren't listed change nothing for the rest of their list" (
  preposition: Preposition,
  are_listed: Entries,
  is_refused: Bool,
  ends_in_and: Bool,
  n: u8,
) {
  var words = List<Text>(), shown = List<Text>()
  for at, is_listed in are_listed {
    town = ["Camden", "Kew", "Hackney", "Bath", "Seven Sisters"][at]
    words.push(if is_listed { town } else { ["Ely", "Much Wenlock"][(n + at) % 2] })
    if is_listed { shown.push("{preposition.shown}:{town.replace(" ", "")}") }
  }

  is_ruled_out = is_refused or preposition.is_away
  lead = if is_refused and not preposition.is_away { noes[n % noes.size] } else { "" }
  ending = if ends_in_and and is_ruled_out { " and " } else { ors[n % ors.size] }
  offered = meanings("{lead} {preposition.words} {as_list(words, ending)}")
    .map(meaning => meaning.cut('?').0.trim())

  meant = if is_ruled_out {
    none_of(shown)
  } else if shown.size >= 2 {
    one_of(shown)
  } else {
    shown.join("")
  }

  // Before a comma, the words may be no place, as in "near work, Camden or Kew".
  if are_listed[0] or are_listed.size == 2 {
    expect offered[0] == meant
  } else {
    expect offered.has(meant)
  }
}

test "a list means the same however it's joined" (preposition: Preposition, count: Count, n: u8) {
  (places, no) = (towns[..count], noes[n % noes.size])
  plain = "{preposition.words} {as_list(places, " or ")}"
  with_either = "{preposition.words} either {as_list(places, " or ")}"
  expect meanings(with_either)[0] == meanings(plain)[0]
  expect meanings("{no} {with_either}")[0] == meanings("{no} {plain}")[0]

  lead = if preposition.is_away { preposition.words } else { "{no} {preposition.words}" }
  expect meanings("{lead} {towns.join(", ")}")[0] == meanings("{lead} {as_list(towns, " or ")}")[0]

  if not preposition.is_away {
    for joined in [as_list(places, " nor "), places.join(" nor ")] {
      expect meanings("neither {preposition.words} {joined}")[0] == meanings("not {plain}")[0]
    }
  }

  for (numbers, unit) in [("1|3|5", "bath"), ("ground|2nd|fourth", "floor")] {
    counts = numbers.split('|').map(number => "{number}")[..count]
    expect meanings("neither {as_list(counts, " nor ")} {unit}")[0]
      == meanings("not {as_list(counts, " or ")} {unit}")[0]
  }
}

type Unneeded = List<Thing> where 1 <= it.size <= 3

test "nothing that isn't needed is asked for or refused" (things: Unneeded, wanted: Thing, n: u8) {
  opening = each("don't need", "do not need", "no need for", "don't mind", "with or without")
  words = "{opening} {things.map(thing => thing.words).join(ors[n % ors.size])}"
  expect meanings("{words}; {wanted.words}") == ["{wanted.shown} ?<{words}>"]
  expect meanings("{wanted.words}, {words}") == ["{wanted.shown} ?<{words}>"]
}

test "but after any first refuses what follows, and keeps what came before" {
  opening = each(
    "any",
    "any home",
    "any property",
    "any flat",
    "any 2 bed house",
    "anything in Camden",
    "anywhere near Camden",
    "all flats",
    "everything",
  )
  refused =
    each("a garden", "leasehold", "the ground floor", "Kew", "Kew or Bath", "a lift or a view")
  expect meanings("{opening} but {refused}")[0] == meanings("{opening}; no {refused}")[0]
}

test "a refusal and then a choice has the reading that keeps them apart" {
  (refused, one, other) = (each(Thing.all), each(Thing.all), each(Thing.all))
  for link in [" with ", " and ", " "] {
    phrase = "no {refused.words}{link}{one.words} or {other.words}"
    expect meanings(phrase).has("-{refused.shown} ({one.shown}|{other.shown})")
  }
}

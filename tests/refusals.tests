// Refusing some homes of a kind, as in "no ground floor flats".

import /homesearch { Phrasebook }
import /src/filters { Filter }
import /src/rewriter { Change }
import /src/settings { Settings }
import /src/spans { Span }
import /src/vocabulary { Feature, Place }
import ./home_model { Home }
import ./portal { best_in, readings_in, show, words_at }

fn refusals_book(names_kinds: Bool = true) -> Phrasebook {
  places = ["Camden", "Kew"].map(name => Place { id: name, name })
  kinds = ["flat", "house"].map(name => Feature {
    id: name,
    name,
    aliases: ["{name}s"],
    is_kind: names_kinds,
  })

  others = ["basement", "garden", "lift", "leasehold"].map(name => Feature { id: name, name })
  Phrasebook.new(places, kinds + others, Settings {}) catch e { panic("{e}") }
}

fn refusals(phrase: Str) -> Text { readings_in(refusals_book(), phrase) }

test refusals {
  "3 bed in Camden, no ground floor flats" => "bedrooms=3 in:Camden (-floor=0|-flat) / bedrooms=3 in:Camden -floor=0 flat"
  "no flats above the 3rd floor"           => "(-flat|-floor>=4) / -flat floor>=4"
  "no flats without a lift"                => "(-flat|lift) / -flat -lift"
}

fn likeliest(phrase: Str) -> Text { best_in(refusals_book(), phrase) }

test likeliest {
  "no ground floor or basement flats in Kew"                 => "(-floor=0 -basement|-flat) in:Kew"
  "no flats on the ground or first floor"                    => "(-flat|-floor=0 -floor=1)"
  "no 2/3 bed houses"                                        => "(-bedrooms=2 -bedrooms=3|-house)"
  "no flats without a lift or garden"                        => "(-flat|lift|garden)"
  "no flats without a lift or without a garden"              => "(-flat|lift garden)"
  "no flats on the ground floor or without a lift or garden" => "(-flat|-floor=0 lift garden)"
  "no big flats w/o lift"                                    => "(-flat|lift) ?<big>"
  "neither leasehold houses nor basement flats"              => "(-leasehold|-house) (-basement|-flat)"

  // A description before the kind comes first, and leaves no room for one after it.
  "no basement flats with a garden"                          => "(-basement|-flat) garden"
}

test "a list of floors is one description" {
  expect refusals("no flats on the ground, first or second floor")
    .starts_with("(-flat|-floor=0 -floor=1 -floor=2) / -flat (floor=0|floor=1|floor=2)")
  expect refusals("no ground, first or second floor flats")
    .starts_with("(-floor=0 -floor=1 -floor=2|-flat) / -floor=0 -floor=1 -floor=2 flat")
  expect likeliest("no ground, first and second floor flats")
    == "(-floor=0 -floor=1 -floor=2|-flat)"
  expect likeliest("avoid flats on the ground and first floor") == "(-flat|-floor=0 -floor=1)"
}

test "a refusal and an or" {
  expect likeliest("no basement flats or houses") == "(-basement|-flat) -house"
  expect likeliest("no basement flats or 2 bed houses") == "(-basement|-flat) (-bedrooms=2|-house)"
  expect likeliest("no basement flats or flats without a lift") == "(-basement|-flat) (-flat|lift)"
  expect likeliest("no basement flats or maisonettes") == "(-basement|-flat) ?<or maisonettes>"
  expect likeliest("no basement flats or under 300k") == "(-basement|-flat|price<=299999)"
  expect likeliest("garden or no basement flats in Kew") == "(garden|-basement|-flat) in:Kew"
  expect likeliest("(no basement flats) or garden") == "(-basement|-flat|garden)"
}

test "the reading with no refusals is second, however many others there are" {
  phrase = "no cosy garden, ".repeat(20) + "no basement flats, no houses with a lift"
  expect refusals_book().parse(phrase).readings[1]
    == refusals_book(names_kinds: false).parse(phrase).readings[0]
}

test "any other wording is read as if there were no kinds" {
  expect refusals("no flats under 400k") == "-flat price<=399999"
  expect refusals("no garden 2 bed flat") == "-garden bedrooms=2 flat"
  expect refusals("no ground floor, flat") == "-floor=0 flat"

  for phrase in [
    "no ground floor - flat",
    "no (ground floor) flats",
    "(no ground floor) flat",
    "no garden and flat",
    "no cosy ground floor flats",
    "no ground floor cosy flats",
    "not in Kew flat",
    "no flat house",
    "no ground floor, or basement flats",
    "not no garden flat",
    "no flats, ground floor",
    "no flats: with a lift",
    "no flats (ground floor)",
    "no flats garden",
    "no flats no lift",
    "no flats must have lift",
    "no flats with 2 beds",
    "no flats and ground floor",
    "no flats on the ground and first floor",
    "no flats on the ground or first, second or third floor",
    "no ground floor, first floor flats",
    "not above the 5th floor - first floor or second floor flats",
    "no ground floor, first floor plus second floor flats",
    "no flats in Kew",
    "no flats or houses without a lift",
    "flat without a lift",
    "(2 bed and no basement flats) or house",
    "no garden without a lift",
  ] {
    expect refusals_book().parse(phrase) == refusals_book(names_kinds: false).parse(phrase)
  }
}

test "a portal that names no kinds has no refusals" {
  parsed = refusals_book(names_kinds: false).parse("3 bed in Camden, no ground floor flats")
  expect parsed.readings.map(show) == ["bedrooms=3 in:Camden -floor=0 flat"]
}

test "a refusal is one filter to change" {
  phrase = "3 bed in Camden, no ground floor flats"
  two_beds = refusals_book().parse("2 bed").readings[0].wishes[0].filter
  expect refusals_book().parse(phrase).readings[0].wishes[2].span.text_in(phrase)
    == "no ground floor flats"
  expect refusals_book().rewrite(phrase, 0, :remove(2)) == "3 bed in Camden"
  expect refusals_book().rewrite(phrase, 0, :replace(0, two_beds))
    == "2 bed in Camden, no ground floor flats"
}

// Each floor, count of bedrooms and kind, with and without a garden and a lift.
const homes: List<Home> = List.filled_by(96, n => {
  var features: List<Text> = [["flat", "house", "boat"][n % 3]]
  if n / 24 % 2 == 1 { features.push("garden") }
  if n / 48 == 1 { features.push("lift") }
  Home { floor: n / 3 % 4, beds: 1 + n / 12 % 2, features }
})

// How each part of a description is typed before a kind and after one, if it can be.
table Detail     | before: Str?          | after: Str? {
  ground         | "ground floor"        | "on the ground floor"
  low            | "ground or 1st floor" | "on the ground or 1st floor"
  high           | "above the 2nd floor" | "above the 2nd floor"
  two_beds       | "2 bed"               | none
  garden         | "garden"              | "with a garden"
  garden_or_lift | "garden or a lift"    | "with a garden or lift"
  no_garden      | none                  | "without garden"
  no_lift        | none                  | "without a lift"
}

fn Detail.describes(self, home: Home) -> Bool {
  match self {
    :ground => home.floor == 0
    :low => home.floor <= 1
    :high => home.floor > 2
    :two_beds => home.beds == 2
    :garden => home.features.has("garden")
    :garden_or_lift => home.features.has("garden") or home.features.has("lift")
    :no_garden => not home.features.has("garden")
    :no_lift => not home.features.has("lift")
  }
}

type Details = List<Detail> where 1 <= it.size <= 3

data Refusal { no: u8, is_of_flats: Bool, details: Details, is_kind_first: Bool }
  where details.all(
    detail => (if is_kind_first { detail.after } else { detail.before }) is not none
  )

const noes: List<Text> = [
  "no", "not a", "without", "avoid", "don't want any", "anything but a", "mustn't be a",
]

fn Refusal.kind(self) -> Text {
  if @is_of_flats { "flat" } else { "house" }
}

fn Refusal.words(self) -> Text {
  no = noes[@no % noes.size]
  if @is_kind_first {
    "{no} {@kind()} {@details.filter_map(detail => detail.after).join(" or ")}"
  } else {
    "{no} {@details.filter_map(detail => detail.before).join(" or ")} {@kind()}"
  }
}

fn Refusal.is_of(self, home: Home) -> Bool {
  home.features.has(@kind()) and @details.any(detail => detail.describes(home))
}

fn Refusal.begins_list(self, ending: Str) -> Bool {
  not @is_kind_first
    and @details is [:ground | :high | :garden] | [:low, ..]
    and (ending == ", garden or lift" or (ending == " and lift" and @words().starts_with("avoid")))
}

const openings: List<Text> = [
  "",
  "3 bed ",
  "flat or house with ",
  "garden, ",
  "no garden and ",
  "cosy ",
  "in Kew (",
]

const endings: List<Text> = [
  "",
  " in Camden or Kew",
  " and lift",
  ", garden or lift",
  " no basement",
  " please)",
  ", no leasehold houses",
]

test "a refusal turns away the homes that are both, and no others" (
  refusal: Refusal,
  opening: u8,
  ending: u8,
) {
  before = openings[opening % openings.size]
  phrase = before + refusal.words() + endings[ending % endings.size]
  readings = refusals_book().parse(phrase).readings

  span = Span { start: before.size, end: before.size + refusal.words().size }
  expect readings[0].wishes.any(wish => {
    wish.span == span and homes.all(home => home.passes(wish.filter) != refusal.is_of(home))
  })

  word_at_a_time = refusals_book(names_kinds: false).parse(phrase).readings[0]
  if refusal.begins_list(endings[ending % endings.size]) {
    // The list's other reading comes second. Two commas make no list, and nor does "no" with "and".
    no_list = phrase.replace(",", ",,").replace("avoid", "no")
    expect readings[1].filters() == refusals_book().parse(no_list).readings[0].filters()
    expect readings[2..].has(word_at_a_time)
  } else {
    expect readings[1] == word_at_a_time
  }
}

data FloorEntry { floor: u8, has_unit: Bool, has_article: Bool }
type FloorList = List<FloorEntry> where 3 <= it.size <= 5

const ordinals: List<Text> = ["ground", "first", "2nd", "third"]

test "refusing flats on a list of floors turns away those flats, and no others" (
  list: FloorList,
  no: u8,
  opening: u8,
  ending: u8,
) {
  var floors = ""
  for at, one in list {
    is_last = at == list.size - 1
    if at > 0 {
      floors.add(if is_last { each(" or ", ", or ", " and ", ", and ") } else { ", " })
    }

    if one.has_article { floors.add("the ") }
    floors.add(ordinals[one.floor % 4])
    if one.has_unit or is_last { floors.add(" floor") }
  }

  before = openings[opening % openings.size]
  words = "{noes[no % noes.size]} {each("flat on {floors}", "{floors} flat")}"
  reading = refusals_book().parse(before + words + endings[ending % endings.size]).readings[0]

  span = Span { start: before.size, end: before.size + words.size }
  wish = reading.wishes.first_where(wish => wish.span == span) else panic("no filter has the span")
  expect reading.terms.all(term => term.role is not :unrecognized or not span.covers(term.span))
  for home in homes {
    is_refused = home.features.has("flat") and list.any(one => one.floor % 4 == home.floor)
    expect home.passes(wish.filter) != is_refused
  }
}

test "a phrase with a refusal reads back after any change" (
  refusal: Refusal,
  other: Refusal,
  opening: u8,
  ending: u8,
  position: u8,
) {
  phrasebook = refusals_book()
  phrase = openings[opening % openings.size] + refusal.words() + endings[ending % endings.size]
  readings = phrasebook.parse(phrase).readings
  before = readings[position % readings.size]
  filters = before.filters()
  expect phrasebook.parse(phrasebook.write(filters)).readings.map(reading => reading.filters())
    == [filters]

  new = phrasebook.parse(other.words()).readings[0].wishes[0].filter
  var changes: List<(Change, List<Filter>)> = [(:confirm, filters), (:add(new), filters + [new])]
  for at in 0..filters.size {
    changes.push((:remove(at), filters[..at] + filters[at + 1..]))
    changes.push((:replace(at, new), filters[..at] + [new] + filters[at + 1..]))
  }

  for (change, wanted) in changes {
    rewritten = phrasebook.rewrite(phrase, position % readings.size, change)
    after = phrasebook.parse(rewritten).readings[0]
    expect after.filters() == wanted and after.unrecognized_words() == before.unrecognized_words()
  }
}

// Shows each problem with the words that it points to.
fn problems(phrase: Str) -> Text {
  shown = refusals_book().parse(phrase).readings[0].problems.map(problem => match problem {
    :contradiction(spans) => "none: {words_at(spans, phrase)}"
    :impossible_part(spans) => "part: {words_at(spans, phrase)}"
    :unrecognized(words, _) => "unknown: {words}"
  })

  shown.join("; ")
}

test problems {
  "flat, no ground floor flats"                  => ""
  "flat, no flats without a lift or garden"      => ""
  "ground floor, no ground floor flats"          => ""
  "flat, either (no ground floor) or (no flat)"  => ""
  "ground floor flat, no ground floor flats"     => "none: ground floor + flat + no ground floor flats"
  "flat without a lift, no flats without a lift" => "none: flat + without a lift + no flats without a lift"
  "ground floor or basement flat, no ground floor or basement flats" => "none: ground floor or basement + flat + no ground floor or basement flats"
  "flat, up to 1st floor, no ground floor flats, no 1st floor flats" => "none: flat + up to 1st floor + no ground floor flats + no 1st floor flats"
  "no 5-3 bed flats"                             => "part: no 5-3 bed flats"

  // Other choices still show the part that can't hold.
  "flat; garden or no flat"                      => "part: flat + garden or no flat"
  "flat; (no flat) or in Kew"                    => "part: flat + (no flat) or in Kew"
}

test "asking for flats and refusing some of them keeps each filter" {
  expect likeliest("flat, no ground floor flats") == "flat (-floor=0|-flat)"
  expect likeliest("ground floor flat, no ground floor flats")
    == "floor=0 flat (-floor=0|-flat) !contradiction"
}

test "a contradiction is shown just if every home that's asked for is refused" (
  refusal: Refusal,
  wanted: Details,
) {
  wishes = wanted.map(detail => detail.after else detail.before else "").join(" or ")
  for asked in ["flat", "flat; {wishes}"] {
    reading = refusals_book().parse("{asked}; {refusal.words()}").readings[0]
    is_possible = homes.any(home => reading.wishes.all(wish => home.passes(wish.filter)))
    expect reading.problems.any(problem => problem is :contradiction(_)) == not is_possible
    if is_possible and asked == "flat" { expect reading.problems.is_empty() }
  }
}

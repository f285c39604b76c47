// Tries the rules on jumbled phrases, where the claims stop short of them.

import /homesearch { Phrasebook }
import /src/filters { Condition }
import /src/readings { Reading }
import /src/settings { Settings }
import /src/spans { Span }
import /src/vocabulary { Place }
import ./generated { Jumble, phrase_for }
import ./portal { book, features, places, show }

// Puts `words` among others, and returns the phrase and where they are in it.
fn surround(words: Str, before: Jumble, after: Jumble, seed: u64) -> (Text, Span) {
  left = phrase_for(before, seed) + " "
  phrase = "{left}{words} {phrase_for(after, seed)}"
  (phrase, Span { start: left.size, end: left.size + words.size })
}

fn shows(reading: Reading, word: Str, at: Span) -> Bool {
  reading.problems.any(problem => {
    problem is :unrecognized(words, span) and span.covers(at) and words.contains(word)
  })
}

test "every reading shows a word that means nothing" (before: Jumble, after: Jumble, seed: u64) {
  (phrase, word) = surround("zzyzx", before, after, seed)
  for reading in book().parse(phrase).readings { expect shows(reading, "zzyzx", word) }
}

// Each is half of a word. No word that the portal knows has any of the `odd_letters`.
const stems: List<Text> = [
  "", "a", "no", "or", "in", "the", "s", "ing", "garden", "bed", "Kew", "k",
]

const odd_letters: List<Text> = ["j", "J", "ж", "家", "j'", "j2"]

test "every reading shows a drawn word, and so does the phrase after a change" (
  parts: (u8, u8, u8),
  before: Jumble,
  after: Jumble,
  seed: u64,
) {
  word = stems[parts.0 % stems.size]
    + odd_letters[parts.1 % odd_letters.size]
    + stems[parts.2 % stems.size]
  (phrase, at) = surround(word, before, after, seed)
  phrasebook = book()
  readings = phrasebook.parse(phrase).readings
  for reading in readings { expect shows(reading, word, at) }

  position = parts.0 % readings.size
  wishes = readings[position].wishes
  if wishes.is_empty() { return }

  changed = phrasebook.rewrite(phrase, position, :remove(parts.1 % wishes.size))
  start = changed.find_bytes(word) else panic("the word is gone")
  for reading in phrasebook.parse(changed).readings {
    expect shows(reading, word, Span { start, end: start + word.size })
  }
}

// People use these to mean something, so they mustn't be passed over. Some are part of a longer
// expression that the library knows.
const meaningful = """
  only never unless maybe must should can't don't do would be if it my very new too
  also all both none rather instead away next close far other looking show me mind more less than
  least up of to per pcm % * # ~ _ @ ^ | ' 🏠
  """

test "a word that isn't grammar by itself is shown wherever it stands" {
  phrasebook = book()
  for word in meaningful.words() {
    for (before, after) in [
      ("", ""),
      ("flat ", " garden"),
      ("no ", " lift"),
      ("garden or ", ", lift"),
      ("in the ", " 2 bed"),
      ("no lift, ", " garden or pool"),
      ("no flats ", " without a lift"),
      ("(garden ", ") or lift"),
    ] {
      at = Span { start: before.size, end: before.size + word.size }
      for reading in phrasebook.parse("{before}{word}{after}").readings {
        expect shows(reading, word, at)
      }
    }
  }
}

// An "=" says nothing new of a count, so it isn't among the marks.
test "a mark that's fixed to the front of a wish is shown or changes it" {
  phrasebook = book()
  for mark in `! " # $ % * + - / < > @ [ \ ] ^ _ { | } ~ – ¬ ≠`.words() {
    for before in ["", "lift, ", "lift; "] {
      for wish in ["450k", "£450k", "2 bed", "garden", "Kew", "=2 bed"] {
        // Before a name, "+" asks for it.
        if mark == "+" and wish is "garden" | "Kew" { continue }

        marked = phrasebook.parse("{before}{mark}{wish}").readings[0]
        plain = phrasebook.parse("{before}{wish}").readings[0]
        expect marked.filters() != plain.filters() or not marked.unrecognized_words().is_empty()
      }
    }
  }
}

// The claims let "no" and "or" be grammar, and don't say that they then do anything.
test "a no or an or that isn't shown acts on the next condition" (jumble: Jumble, seed: u64) {
  phrase = phrase_for(jumble, seed)
  for reading in book().parse(phrase).readings {
    var lead = List<Text>()
    for term in reading.terms {
      words = term.span.text_in(phrase)
      if term.role is :grammar { lead.push(words) }
      :condition(condition) = term.role else continue

      // Two noes cancel out, as they do in "not over 1km from Kew" and "no flats without a lift".
      noes = lead.count(word => word is "no" | "not" | "nor" | "avoid" | "without" | "can't be")
      is_radius = condition.quality is :place(_, :within_metres(_))
      if noes == 1 and not lead.has("without") and not is_radius { expect condition.is_negated }

      // An "or" may just pass a "no" on.
      if lead.has("or") and noes == 0 and not is_radius and not condition.is_negated {
        expect reading.wishes.any(wish => wish.span.covers(term.span) and wish.filter is :any_of(_))
      }

      lead.clear()
    }

    expect not lead.any(word => word is "no" | "not" | "or")
  }
}

fn takes_feature_from(reading: Reading, name: Span) -> Bool {
  reading.terms.any(term => {
    term.role is :condition(condition)
      and condition.quality is :feature(_)
      and term.span.start < name.end
      and name.start < term.span.end
  })
}

test "no reading takes a feature from Garden Square" (before: Jumble, after: Jumble, seed: u64) {
  (phrase, name) = surround(each("Garden Square", "near Garden Square"), before, after, seed)
  for reading in book().parse(phrase).readings { expect not takes_feature_from(reading, name) }
}

// A drawn name is made of these, and may have "Mews" among them, which means nothing by itself.
const feature_words: List<Text> = ["Garden", "Pool", "Flats", "House", "Park View", "View", "Lift"]

const grammar_words: List<Text> = [
  "The", "No", "on", "and", "or", "Near", "Under", "2", "Bed", "St.",
]

type Picks = List<u8> where 1 <= it.size <= 3

fn book_with(name: Str) -> Phrasebook {
  drawn = Place { id: "Drawn", name: "Drawn", aliases: [name] }
  Phrasebook.new([drawn] + places, features, Settings {}) catch e { panic("{e}") }
}

// Says whether the reading has another name across one end of this one, as it may have Garden
// Square in "Mews Garden Square". That's a competing reading, in which the words aren't this place.
fn has_rival(reading: Reading, name: Span) -> Bool {
  reading.terms.any(term => {
    :condition(condition) = term.role else return false
    match condition.quality {
      :feature("parkview") => term.span.start < name.start < term.span.end
      :place("GardenSquare" | "GardenPark", _) =>
        [name.start, name.end].any(end => term.span.start < end < term.span.end)
      else => false
    }
  })
}

test "no reading takes a feature from a name that can only be a place" (
  picks: Picks,
  mews_at: u8,
  before: Jumble,
  after: Jumble,
  seed: u64,
) {
  var words = picks.map(pick => feature_words[pick % feature_words.size])
  words.insert(mews_at % (words.size + 1), "Mews")
  phrasebook = book_with(words.join(" "))
  for lead in ["", "in ", "not near the ", "within 1km of ", "don't need ", "no "] {
    (phrase, whole) = surround(lead + words.join(" "), before, after, seed)
    name = Span { ..whole, start: whole.start + lead.size }
    for reading in phrasebook.parse(phrase).readings {
      expect not takes_feature_from(reading, name) or has_rival(reading, name)
    }
  }
}

test "a place isn't cut in two by don't need" {
  expect book_with("Garden Mews Pool").parse("don't need Garden Mews Pool").readings.map(show)
    == ["?<don't need Garden Mews Pool>"]
  expect book_with("Park View Mews").parse("don't need garden Park View Mews").readings.map(show)
    == ["in:Drawn ?<don't need garden>"]
}

test "a place that's made of features and grammar keeps all of its words" (picks: Picks) {
  vocabulary = feature_words + grammar_words
  name = picks.map(pick => vocabulary[pick % vocabulary.size]).join(" ")
  phrasebook = book_with(name)
  expect show(phrasebook.parse("balcony near {name}; parking").readings[0])
    == "balcony near:Drawn parking"

  // It may be read as features where it isn't read as the place.
  at = Span { start: 0, end: name.size }
  for reading in phrasebook.parse("{name}; balcony").readings {
    if show(reading).contains("Drawn") { expect not takes_feature_from(reading, at) }
  }
}

test "wishes are in order, and their spans hold their conditions" (jumble: Jumble, seed: u64) {
  for reading in book().parse(phrase_for(jumble, seed)).readings {
    var end = 0
    for wish in reading.wishes {
      expect end <= wish.span.start
      end = wish.span.end
      inside = reading.terms.filter_map(term => {
        if wish.span.covers(term.span) and term.role is :condition(condition) {
          condition
        } else {
          none
        }
      })

      expect inside == wish.filter.conditions()
    }
  }
}

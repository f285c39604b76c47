// Tries softeners on drawn phrases, against a plain model of the rules in README.md.

import /src/readings { Reading }
import ./generated { Jumble, phrase_for }
import ./portal { best, book, reading_of }
import ./word_lists { leading, trailing }

table Word    | text: Str {
  feature     | "lift"
  kind        | "flat"
  limit       | "2 bed"
  unknown     | "quiet"
  space       | ""
  conjunction | "and"
  comma       | ","
  stop        | "but"
  softener    | ""
}

fn Word.is_wish(self) -> Bool { self is :feature | :kind | :limit }

// Features and "and" are drawn more often, so that there are lists.
const entries: List<Word> = [:feature, :feature, :feature, :kind, :limit, :unknown]
const joints: List<Word> = [:space, :conjunction, :conjunction, :comma, :comma, :stop]

type Picks = List<(u8, u8)> where 1 <= it.size <= 6

// Returns the positions from beside `from` to the end of its clause.
fn side(words: [Word], from: Int, step: Int) -> List<Int> {
  var found = List<Int>(), at = from + step
  while words.get(at) is some(word) and word is not :comma | :stop {
    found.push(at)
    at += step
  }

  found
}

fn is_said(words: [Word], positions: [Int]) -> Bool {
  positions.any(at => words[at].is_wish() or words[at] is :unknown)
}

// Returns the wishes on the side that the softener takes, with the nearest first.
fn wishes_beside(words: [Word], softener: Int, is_leading: Bool) -> List<Int> {
  (ahead, behind) = (side(words, softener, 1), side(words, softener, -1))
  var looked = if is_said(words, ahead) and (is_leading or not is_said(words, behind)) {
    ahead
  } else {
    behind
  }

  edge = softener - behind.size - 1
  if not is_said(words, looked)
      and softener + ahead.size == words.size - 1
      and words.get(edge) == :comma {
    looked = side(words, edge, -1)
  }

  first = looked.find_where(at => is_said(words, [at])) else return []
  if words[looked[first]] is :unknown {
    past = looked[first..].first_where(at => words[at] is not :unknown) else return []
    if past < softener or words[past] is not :feature | :kind { return [] }
  }

  looked.filter(at => words[at].is_wish())
}

// Returns the features that are in a list with the one at `nearest`, in a phrase with no unknown
// word.
fn in_list_with(words: [Word], nearest: Int) -> List<Int> {
  var start = 0
  while start <= nearest {
    var end = start
    while is_joined(words, end, :comma) { end += 2 }
    last_comma = end
    while is_joined(words, end, :conjunction) { end += 2 }
    if end == last_comma { end = start }
    if nearest <= end {
      return List.filled_by((end - start) / 2 + 1, n => start + 2 * n)
    }

    start = end + 1
  }

  panic("every word is in some list")
}

fn is_joined(words: [Word], at: Int, joint: Word) -> Bool {
  words[at] is :feature and words.get(at + 1) == joint and words.get(at + 2) == :feature
}

fn preferred_in(reading: Reading, words: [Word]) -> List<Int> {
  positions = List.filled_by(words.size, at => at).filter(at => words[at].is_wish())
  var preferred = List<Int>()
  for at, wish in reading.wishes {
    if wish.priority is :preferred { preferred.push(positions[at]) }
  }

  preferred
}

test "a softener takes what the rules say, in each reading" (picks: Picks, place: u8, pick: u8) {
  var words =
    picks.flat_map(((entry, joint)) => [entries[entry % entries.size], joints[joint % joints.size]])
  words.truncate(words.size - 1)
  words.retain(word => word is not :space)

  // It may stand in a clause of its own.
  if place >= 200 { words.push(:comma) }
  at = if place >= 200 { words.size } else { place % (words.size + 1) }
  words.insert(at, :softener)
  softener = (leading + trailing)[pick % (leading.size + trailing.size)]

  // Kinds that are neighbours would be one wish, so "the" keeps them apart.
  phrase = List
    .filled_by(words.size, index => match words[index] {
      :softener => softener[..]
      :kind if words[..index] is [.., :kind, :comma | :conjunction] => "the flat"
      else => words[index].text
    })
    .join(" ")

  readings = book().parse(phrase).readings
  for reading in readings {
    expect reading.wishes.size == words.count(word => word.is_wish())
  }

  is_leading = leading.has(softener) or words.get(at - 1) == :conjunction
  beside = wishes_beside(words, at, is_leading)
  offered = readings.map(reading => preferred_in(reading, words))
  is_reported = readings[0].unrecognized_words()
    .any(shown => shown.contains(softener.trim_prefix("not ").first_bytes(4)))
  expect is_reported == beside.is_empty()

  nearest = beside.first() else {
    // The "not" of "not essential" is then a "no", which may have several readings.
    expect offered.all(preferred => preferred.is_empty())
    expect offered.size == 1 or softener == "not essential"
    return
  }

  first = if words.has(:unknown) { offered[0] } else { in_list_with(words, nearest) }
  expect first.has(nearest) and offered == Set.of([first, [nearest], beside.sorted()]).keys()
}

const one_word: List<Text> = ["ideally", "preferably", "prefer", "preferred", "optional", "bonus"]

test "a softener that takes nothing gives the filters that an unknown word does" (
  before: Jumble,
  after: Jumble,
  pick: u8,
  seed: u64,
) {
  (left, right) = (phrase_for(before, seed), phrase_for(after, seed))
  word = one_word[pick % one_word.size]
  reading = reading_of("{left} {word} {right}")
  is_reported = reading.unrecognized_words().any(shown => shown.contains(word))
  expect is_reported == reading.wishes.all(wish => wish.priority is :required)
  if is_reported {
    expect reading.filters() == reading_of("{left} zz{word} {right}").filters()
  }
}

test "typing a preference at the end leaves the required wishes alone" (
  jumble: Jumble,
  pick: u8,
  seed: u64,
) {
  wishes: List<Text> = ["a lift", "no garden", "2 bed", "in Kew", "either garden or balcony"]
  phrase = "{phrase_for(jumble, seed)}; 1 bath"
  longer = reading_of("{phrase}, ideally {wishes[pick % wishes.size]}").requests()
  expect longer.filter(request => request.priority is :required) == reading_of(phrase).requests()
}

test "removing the only preference leaves no softener" (
  jumble: Jumble,
  picks: (u8, u8),
  seed: u64,
) {
  shapes: List<Text> = ["_ a big lift", "lift _", "lift (_)", "(_: lift)", "lift, _"]
  softener = (leading + trailing)[picks.0 % (leading.size + trailing.size)]
  phrase =
    "{phrase_for(jumble, seed)}; 1 bath; {shapes[picks.1 % shapes.size].replace("_", softener)}"
  at = reading_of(phrase).wishes.find_where(wish => wish.priority is :preferred)
    else panic("{phrase}")
  expect not book().rewrite(phrase, 0, :remove(at)).contains(softener)
}

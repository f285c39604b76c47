// Finds the words that say how much a wish is wanted, and has them act once the wishes are known.

import ./choices { Choices }
import ./dismissals { dismiss_wishes }
import ./grammar { markers_are_grammar }
import ./keywords { marker_words }
import ./passes { trial }
import ./pieces { Meaning, Piece, Step }
import ./priorities { set_priorities }
import ./readings { Ruling }
import ./spans { Span }
import ./spellings { are_spelled, may_replace, needs_softener }
import ./tokens { Token, key_at }
import ./vocabulary { Vocabulary }

// Returns each token at which a marker may begin. The "required" in "not required" is none.
pub fn possible_marker_starts(tokens: [Token]) -> Set<Size> {
  var starts = Set<Size>(), at: Size = 0
  while at < tokens.size {
    found = marker_words.longest(tokens, at)
    if found is not none { starts.add(at) }
    at = found?.end else (at + 1)
  }

  starts
}

// Adds the marker at `at` to the other steps that begin there. It comes last, so that a listed name
// takes its place. The writer relies on a colon after it to put it first.
pub fn with_marker(tokens: [Token], at: Size, others: [Step]) -> List<Step> {
  claim every vocabulary: Vocabulary {
    if are_spelled(vocabulary, tokens, at, others) { are_spelled(vocabulary, tokens, at, result) }
  }

  found = marker_words.longest(tokens, at) else return others
  proof markers_are_grammar(tokens[at..found.end], found.meaning)

  meaning: Meaning = match found.meaning {
    :trailing if follows_with_or_and(tokens, at, found.end) => :keyword(:leading)
    :leading | :trailing | :insistence => :keyword(found.meaning)
    :dismissal => :dismissal
    else => panic("no other keyword is a marker")
  }

  marker: List<Step> = [Step { meaning, end: found.end }]
  if key_at(tokens, found.end) == ":" { marker + copy others } else { others + marker }
}

// Says whether "with" or "and" leads up to the softener from `start` to `end`, as in "with an
// optional garden". It may have parentheses round it.
fn follows_with_or_and(tokens: [Token], start: Size, end: Size) -> Bool {
  var before = start - 1
  if key_at(tokens, before) == "(" and key_at(tokens, end) == ")" { before -= 1 }
  if key_at(tokens, before) is "a" | "an" { before -= 1 }
  (key_at(tokens, before - 1), key_at(tokens, before)) is (_, "with" | "and") | ("w", "/")
}

// Returns the markers that have a wish to act on in the likeliest reading, or in the one that joins
// no kinds. "Ideally" only has one in that reading of "ideally flats and houses essential".
pub fn working_markers(vocabulary: Vocabulary, tokens: [Token], pieces: [Piece]) -> List<Span> {
  likeliest = trial(vocabulary, tokens, pieces, skipping: [])
  var working = likeliest.working_markers
  if likeliest.has_kind_list {
    working.append(trial(vocabulary, tokens, pieces, skipping: [:kind_lists]).working_markers)
  }

  working.map(at => pieces[at].span)
}

// Returns the positions of the markers that had a wish to act on.
pub fn apply_markers(
  vocabulary: Vocabulary,
  pieces: [Piece],
  edit rulings: [Ruling],
  edit choices: Choices,
) -> List<Size> {
  claim may_replace(old rulings, rulings, pieces)
  claim if needs_softener(old rulings, pieces) { needs_softener(rulings, pieces) }

  dismissals = dismiss_wishes(pieces, edit rulings)
  dismissals + set_priorities(vocabulary, pieces, edit rulings, edit choices)
}

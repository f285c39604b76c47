// Finds a feature that's likelier to be the rest of a place that isn't listed, as in "near Kew
// Gardens".

import ./choices { Choices }
import ./pieces { Piece }
import ./tokens { Token, position_of }
import ./vocabulary { Vocabulary }

// Takes each such feature for an unknown word, in the readings that do.
pub fn read_addresses(
  vocabulary: Vocabulary,
  tokens: [Token],
  edit pieces: [Piece],
  edit choices: Choices,
) {
  claim every at, piece in pieces {
    piece.span == (old pieces)[at].span
      and (piece.meaning is :unknown or piece.meaning == (old pieces)[at].meaning)
  }

  var is_first = true
  for at in 1..pieces.size {
    if not ends_address(vocabulary, tokens, pieces[at - 1], pieces[at]) { continue }

    // One answer does for the whole phrase, so there's one reading that keeps every feature.
    if is_first and not choices.decide(likely: true, topic: :addresses) { return }

    is_first = false
    pieces[at].meaning = :unknown
  }
}

fn ends_address(vocabulary: Vocabulary, tokens: [Token], place: Piece, piece: Piece) -> Bool {
  if not place.ends_in_place { return false }

  :condition(condition) = piece.meaning else return false
  if condition.quality is not :feature(_) or vocabulary.is_kind(condition.quality) { return false }

  first = position_of(tokens, piece.span)
  if not tokens[first].has_capital or tokens[first].follows_hyphen { return false }

  // Where its words are in a listed name, they have a reading as that.
  for start in position_of(tokens, place.span)..=first {
    if vocabulary.places.matches(tokens, start)
        .any(name => tokens[name.end - 1].span.end >= piece.span.end) {
      return false
    }
  }

  true
}

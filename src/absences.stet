// Finds "with no", "that isn't" and the like, which mean "without" between a refused kind of home
// and a feature.

import ./keywords { Keyword }
import ./lists { word_after }
import ./passes { trial }
import ./pieces { Piece }
import ./spans { Span }
import ./tokens { Token, key_at }
import ./vocabulary { Vocabulary }

// Says whether the keyword at `at`, which means "no", ends one of those wordings.
pub fn is_absence(tokens: [Token], at: Size, keyword: Keyword) -> Bool {
  match (key_at(tokens, at - 2), key_at(tokens, at - 1), key_at(tokens, at)) {
    (_, "with", "no") | ("w", "/", "no") | ("that", "have" | "has", "no") => true
    ("that", "is", "not") => true
    (_, "that", _) => keyword is :denial
    else => false
  }
}

// Returns each "isn't" or the like that follows a refused kind and "that", but leads to no feature.
// Taking it for "not" would make "no flats that aren't in Kew" rule out Kew, with no problem shown.
pub fn denials_to_leave(vocabulary: Vocabulary, tokens: [Token], pieces: [Piece]) -> List<Span> {
  // This only needs to know which kinds are refused. Joining kinds never changes that, and a "not
  // required" could hide a refusal that a later reading keeps.
  rulings = trial(vocabulary, tokens, pieces, skipping: [:kind_lists, :markers]).rulings
  var spans = List<Span>()
  for at, ruling in rulings {
    :condition(condition) = ruling.term.role else continue
    if not condition.is_negated or not vocabulary.is_kind(condition.quality) { continue }

    denial = word_after(pieces, at) else continue
    leads_to_feature = word_after(pieces, denial) is some(next)
      and pieces[next].meaning.as_condition()?.quality is some(:feature(_))

    if pieces[denial].meaning is :keyword(:absence) and not leads_to_feature {
      spans.push(pieces[denial].span)
    }
  }

  spans
}

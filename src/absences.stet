// Finds "with no", "that isn't" and the like, which mean "without" between a refused kind of home
// and a feature.

import ./choices { Choices }
import ./keywords { Keyword }
import ./lists { word_after }
import ./pieces { Piece }
import ./reach { rulings_for }
import ./spans { Span }
import ./tokens { Token, key_at }
import ./vocabulary { Vocabulary }

// Says whether the keyword at `at`, which means "no", ends one of those wordings.
pub fn is_absence(tokens: [Token], at: Size, keyword: Keyword) -> Bool {
  match (key_at(tokens, at - 2), key_at(tokens, at - 1), key_at(tokens, at)) {
    (_, "with", "no") | ("w", "/", "no") | ("that", "have" | "has", "no") => true
    ("that", "is", "not") => true
    (_, "that", _) => keyword is :denial
    else => false
  }
}

// Returns each "isn't" or the like that follows a refused kind and "that", but leads to no feature.
// Taking it for "not" would make "no flats that aren't in Kew" rule out Kew, with no problem shown.
pub fn denials_to_leave(vocabulary: Vocabulary, pieces: [Piece]) -> List<Span> {
  var choices = Choices.likeliest()
  terms = rulings_for(vocabulary, pieces, Set(), edit choices).map(ruling => ruling.term)
  var spans = List<Span>()
  for at, term in terms {
    :condition(condition) = term.role else continue
    if not condition.is_negated or not vocabulary.is_kind(condition.quality) { continue }

    denial = word_after(pieces, at) else continue
    leads_to_feature = word_after(pieces, denial) is some(next)
      and pieces[next].meaning.as_condition()?.quality is some(:feature(_))

    if pieces[denial].meaning is :keyword(:absence) and not leads_to_feature {
      spans.push(pieces[denial].span)
    }
  }

  spans
}

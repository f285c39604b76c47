// Finds the words that say how much a wish is wanted, and has them act once the wishes are known.

import ./choices { Choices }
import ./dismissals { dismiss_wishes }
import ./keywords { markers }
import ./pieces { Piece, Step }
import ./reach { rulings_for }
import ./readings { Ruling }
import ./spans { Span }
import ./tokens { Token }
import ./vocabulary { Vocabulary }

// Returns each token at which a marker may begin.
pub fn marker_starts(tokens: [Token]) -> Set<Size> {
  var starts = Set<Size>()
  for at in 0..tokens.size {
    if markers.longest(tokens, at) is not none { starts.add(at) }
  }

  starts
}

// Adds the marker at `at` to the other steps that begin there. It comes last, so that a listed name
// takes its place.
pub fn with_marker(tokens: [Token], at: Size, others: [Step]) -> List<Step> {
  found = markers.longest(tokens, at) else return others
  others + [Step { meaning: :dismissal, end: found.end }]
}

// Returns the markers that have a wish to act on in the likeliest reading.
pub fn working_markers(vocabulary: Vocabulary, pieces: [Piece]) -> List<Span> {
  var choices = Choices.likeliest()
  var rulings = rulings_for(vocabulary, pieces, edit choices)
  apply_markers(pieces, edit rulings).map(at => pieces[at].span)
}

// Returns the positions of the markers that had a wish to act on.
pub fn apply_markers(pieces: [Piece], edit rulings: [Ruling]) -> List<Size> {
  dismiss_wishes(pieces, edit rulings)
}

// Runs the passes that give each piece of a phrase its role. A reading takes them all. The lattice
// also makes trial readings to settle some of its steps, and each of those says which it skips.

import ./choices { Choices }
import ./kind_lists { neighbouring_kinds }
import ./markers { apply_markers }
import ./pieces { Piece }
import ./reach { rulings_for }
import ./readings { Ruling }
import ./spellings { may_become, needs_softener }
import ./tokens { Token }
import ./vocabulary { Vocabulary }

// The passes that a trial may skip.
pub type Pass = kind_lists | markers

pub data Outcome {
  rulings: List<Ruling>,
  // The position of each marker that had a wish to act on.
  working_markers: List<Size>,
  // Whether it found any kinds of home that may be joined.
  has_kind_list: Bool,
}

pub fn run_passes(
  vocabulary: Vocabulary,
  tokens: [Token],
  pieces: [Piece],
  edit choices: Choices,
  skipping: [Pass],
) -> Outcome {
  claim result.rulings.map(ruling => ruling.term.span) == pieces.map(piece => piece.span)
  claim every at, ruling in result.rulings { may_become(pieces[at].meaning, ruling.term.role) }
  claim needs_softener(result.rulings, pieces)

  var neighbours = Set<Size>(), working_markers = List<Size>()
  if not skipping.has(:kind_lists) { neighbours = neighbouring_kinds(vocabulary, tokens, pieces) }

  var rulings = rulings_for(vocabulary, pieces, neighbours, edit choices)
  if not skipping.has(:markers) {
    working_markers = apply_markers(vocabulary, pieces, edit rulings, edit choices)
  }

  Outcome { rulings, working_markers, has_kind_list: not neighbours.is_empty() }
}

// Returns what the passes make of the pieces if every question gets its likeliest answer.
//
// Unlike a reading, a trial doesn't look for addresses first. What it settles holds for every
// reading, including the one of "near Kew Gardens if possible" that prefers a garden.
pub fn trial(
  vocabulary: Vocabulary,
  tokens: [Token],
  pieces: [Piece],
  skipping: [Pass],
) -> Outcome {
  var choices = Choices.likeliest()
  run_passes(vocabulary, tokens, pieces, edit choices, skipping)
}

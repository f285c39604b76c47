// Works out which wishes are required, and which are only preferred.

import ./layout { Layout, word_before }
import ./pieces { Piece }
import ./readings { Ruling }

// Puts each "essential" to use, and returns the positions of those that had a wish.
pub fn set_priorities(pieces: [Piece], edit rulings: [Ruling]) -> List<Size> {
  var working = List<Size>()
  if not pieces.any(piece => piece.meaning is :keyword(:insistence)) { return working }

  layout = Layout.of(rulings)
  for at in 0..pieces.size {
    if essential_wish(pieces, layout, at) is not none { working.push(at) }
  }

  for at in working { rulings[at].term.role = :grammar }
  working
}

// Returns the wish that ends directly before `at`, if "essential" or "required" is there.
fn essential_wish(pieces: [Piece], layout: Layout, at: Size) -> Size? {
  if pieces[at].meaning is not :keyword(:insistence) { return none }

  before = try word_before(pieces, at)
  wish = try layout.owners[before]
  if layout.wishes[wish].last == before { wish } else { none }
}

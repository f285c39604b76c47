// Has "garden not required" mean what "don't need a garden" does.

import ./layout { Layout }
import ./lists { word_before }
import ./pieces { Piece }
import ./readings { Ruling }
import ./spellings { may_replace, needs_softener }

// Reports each wish that "not required" follows, in place of its filter. Returns the position of
// each "not required" that followed one.
pub fn dismiss_wishes(pieces: [Piece], edit rulings: [Ruling]) -> List<Size> {
  claim may_replace(old rulings, rulings, pieces)
  claim if needs_softener(old rulings, pieces) { needs_softener(rulings, pieces) }

  var working = List<Size>()
  if not pieces.any(piece => piece.meaning is :dismissal) { return working }

  layout = Layout.of(pieces, rulings)
  for at, piece in pieces {
    if piece.meaning is not :dismissal { continue }

    before = word_before(pieces, at) else continue
    wish = layout.wishes[layout.owners[before] else continue]

    if before < wish.last and rulings[before].term.role is not :condition(_) { continue }

    // After one option it takes the later ones too, as "don't need" would, up to any full stop.
    var end = at + 1
    while end <= wish.last and pieces[end].meaning is not :keyword(:stop) { end += 1 }
    dismiss(pieces, edit rulings, wish.first, end)
    working.push(at)
  }

  working
}

// Reports the pieces from `first` up to `end`, and any "or" that joined them to their neighbours.
fn dismiss(pieces: [Piece], edit rulings: [Ruling], first: Size, end: Size) {
  claim may_replace(old rulings, rulings, pieces)
  claim if needs_softener(old rulings, pieces) { needs_softener(rulings, pieces) }

  start = if word_before(pieces, first) is some(joint) and is_or(pieces[joint]) {
    joint
  } else {
    first
  }

  for at in start..end { rulings[at].term.role = :unrecognized }

  for at in end..pieces.size {
    if is_or(pieces[at]) { rulings[at].term.role = :unrecognized }
    if rulings[at].term.role is :condition(_) {
      // It mustn't join the wish that's now before it.
      rulings[at].join = :new_filter
      return
    }
  }
}

fn is_or(piece: Piece) -> Bool { piece.meaning is :keyword(:disjunction) }

// Where a reading's wishes stand among the pieces of its phrase.

import ./filters { Filter }
import ./pieces { Piece }
import ./readings { Ruling, wishes_in }

// A wish, whose span takes in the pieces from `first` to `last`.
pub data Placed { filter: Filter, first: Size, last: Size }

// `owners` has the position of the wish that each piece is in.
pub data Layout { wishes: List<Placed>, owners: List<Size?> }

pub fn Layout.of(rulings: [Ruling]) -> Layout {
  var layout = Layout { wishes: [], owners: List.filled(rulings.size, none) }
  for index, wish in wishes_in(rulings) {
    first = rulings.partition_point(ruling => ruling.term.span.start < wish.span.start)
    last = rulings.partition_point(ruling => ruling.term.span.end < wish.span.end)
    layout.wishes.push(Placed { filter: wish.filter, first, last })
    for at in first..=last { layout.owners[at] = index }
  }

  layout
}

// Returns the last piece before `at` that isn't a small word such as "is".
pub fn word_before(pieces: [Piece], at: Size) -> Size? {
  pieces[..at].find_last_where(piece => piece.meaning is not :keyword(:filler | :wanting))
}

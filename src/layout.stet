// Where a reading's wishes stand among the pieces of its phrase.

import ./filters { Filter }
import ./pieces { Piece }
import ./readings { Ruling, wishes_in }

// A wish, whose span takes in the pieces from `first` to `last`.
pub data Placed { filter: Filter, first: Size, last: Size, shares_no: Bool }

pub data Layout {
  wishes: List<Placed>,
  // For each piece, the position of the wish that it's in.
  owners: List<Size?>,
  // Whether each piece is an unknown word, as a "no" or an "or" with nothing to act on is too.
  is_unknown: List<Bool>,
  // The pieces from here on have no wish and no unknown word.
  end_of_words: Size,
}

pub fn Layout.of(pieces: [Piece], rulings: [Ruling]) -> Layout {
  var layout = Layout {
    wishes: [],
    owners: List.filled(pieces.size, none),
    is_unknown: List.filled_by(pieces.size, at => {
      rulings[at].term.role is :unrecognized
        and pieces[at].meaning is not :keyword(:leading | :trailing | :insistence | :open | :close)
    }),
    end_of_words: 0,
  }

  for index, wish in wishes_in(rulings) {
    first = rulings.partition_point(ruling => ruling.term.span.start < wish.span.start)
    last = rulings.partition_point(ruling => ruling.term.span.end < wish.span.end)
    head = rulings[first..last + 1].first_where(ruling => ruling.term.role is :condition(_))
    layout.wishes.push(Placed {
      filter: wish.filter,
      first,
      last,
      shares_no: head?.shares_no == true,
    })

    for at in first..=last { layout.owners[at] = index }
  }

  for at in 0..pieces.size {
    if layout.owners[at] is not none or layout.is_unknown[at] { layout.end_of_words = at + 1 }
  }

  layout
}

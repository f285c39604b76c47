// Parentheses tie conditions together, as in "(2 bed and flat) or house". The writer relies on them
// to leave no doubt about the reach of "no" and "or".

import ./items { Item, are_true_to, leave_no_gaps }
import ./pieces { Piece }

// Ties the items in each pair of parentheses. A pair that does anything else, such as hold an "or"
// or follow a "no", is left to be reported.
pub fn tie_groups(pieces: [Piece], edit items: [Item]) {
  claim if are_true_to(old items, pieces) { are_true_to(items, pieces) }
  claim if leave_no_gaps(old items, pieces) { leave_no_gaps(items, pieces) }

  var first: Size = 0
  for open, piece in pieces {
    if piece.meaning is not :keyword(:open) { continue }

    close = closing_of(pieces, open) else continue
    while first < items.size and items[first].piece < open { first += 1 }
    var end = first
    while end < items.size and items[end].piece < close { end += 1 }
    if end == first or items[first].no_pieces.any(at => at < open) { continue }

    for at in first..end {
      items[at].is_enclosed = true
      if at > first { items[at].join = :same_option }
    }

    items[first].bracket_pieces = [open, close]
    items[first].extent.start = min(items[first].extent.start, piece.span.start)
    items[end - 1].extent.end = pieces[close].span.end
  }
}

// Undoes that for each pair that holds joined kinds, since it has turned out to hold an "or".
pub fn untie_joined_kinds(pieces: [Piece], edit items: [Item]) {
  claim every at, item in items {
    was = (old items)[at]
    item.condition == was.condition
      and item.has_no == was.has_no
      and item.link == was.link
      and (item.link is not :barrier or item.join == was.join)
  }

  claim if are_true_to(old items, pieces) { are_true_to(items, pieces) }

  for first in 0..items.size {
    [open, close] = copy items[first].bracket_pieces else continue
    end = items.partition_point(item => item.piece < close)
    if not items[first..end].any(item => item.is_joined_kind) { continue }

    for at in first..end {
      // A refusal stays joined, as does whatever shares a "no".
      if items[at].link is :barrier or items[at].shares_no { continue }

      items[at].is_enclosed = false
      items[at].join = :new_filter
    }

    items[first].bracket_pieces = []
    if items[first].extent.start == pieces[open].span.start {
      items[first].extent.start =
        pieces[items[first].no_pieces.first() else items[first].piece].span.start
    }

    items[end - 1].extent.end = pieces[items[end - 1].piece].span.end
  }
}

// Returns where a parenthesis closes, if all that it holds are conditions that go together.
fn closing_of(pieces: [Piece], open: Size) -> Size? {
  for at in open + 1..pieces.size {
    match pieces[at].meaning {
      :keyword(:close) => return at
      // It means "no", but it also offers an alternative, as "or" does.
      :keyword(:nor) => return none
      :keyword(keyword) if keyword.means_no or keyword.is_small => {}
      :keyword(:conjunction | :addition | :having | :including) => {}
      :condition(_) | :bare_place(_) => {}
      else => return none
    }
  }

  none
}

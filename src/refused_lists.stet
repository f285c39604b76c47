// Finds where one "no" may refuse a whole list, as in "no auctions, leasehold or basement flats".

import ./choices { Choices }
import ./ellipsis { share_along_list }
import ./items { Item, are_true_to, leave_no_gaps }
import ./likeness { likeness }
import ./lists {
  Separator, last_of_floors, make_a_list, may_be_floor, separator_before, words_between,
}
import ./pieces { Piece }
import ./refusals { described_kind }
import ./stretches { Stretch }
import ./vocabulary { Vocabulary }

// An entry has several items if it's a kind with a description.
data RefusedList { entries: List<Stretch>, ending: Separator }

// Gives each entry a "no" of its own, in the lists that this reading refuses whole.
pub fn refuse_lists(
  vocabulary: Vocabulary,
  pieces: [Piece],
  edit items: [Item],
  edit choices: Choices,
) {
  proved require leave_no_gaps(items, pieces)
  claim if are_true_to(old items, pieces) { are_true_to(items, pieces) }

  var lists = List<RefusedList>()
  for first in 0..items.size {
    if list_at(vocabulary, pieces, items, first) is some(list) { lists.push(list) }
  }

  // One answer does for all the likely lists and one for the others. So the reading that refuses
  // none and the one that refuses all are both among the first three, however many there are.
  for is_likely in [true, false] {
    asked = lists.filter(list => is_likely_refused(vocabulary, pieces, items, list) == is_likely)
    if not asked.is_empty() and choices.decide(likely: is_likely, topic: :refused_lists) {
      for list in asked { refuse_entries(pieces, edit items, list.entries) }
    }
  }
}

// Returns the list that begins at `first`, if a "no" leads straight to one.
fn list_at(vocabulary: Vocabulary, pieces: [Piece], items: [Item], first: Size) -> RefusedList? {
  item = items[first]
  if not item.has_no { return none }
  if not words_between(pieces, item.no_pieces[item.no_pieces.size - 1], item.piece).is_empty() {
    return none
  }

  var entries: List<Stretch> = [try entry_at(vocabulary, pieces, items, first)]
  var ending = Separator.comma
  while ending is :comma {
    next = entries[entries.size - 1].last + 1
    separator = separator_before(pieces, items, next) else break
    entries.push(entry_at(vocabulary, pieces, items, next) else break)
    ending = separator
  }

  last = entries[entries.size - 1]
  if make_a_list(entries.size, ending, item.follows_exclusion) {
    return if items[last.last].condition is none { none } else { RefusedList { entries, ending } }
  }

  if ending is :comma { list_ended_by_floors(pieces, items, entries) } else { none }
}

// The "or" in "no auctions, ground or first floor flats" ends the whole list as well as the floors.
fn list_ended_by_floors(pieces: [Piece], items: [Item], entries: [Stretch]) -> RefusedList? {
  for at in reverse 1..entries.size {
    if last_of_floors(pieces, items, entries[at].first) is some(last) and last < entries[at].last {
      ending = try separator_before(pieces, items, last)
      return RefusedList { entries: entries[..at + 1], ending }
    }
  }

  none
}

fn entry_at(vocabulary: Vocabulary, pieces: [Piece], items: [Item], first: Size) -> Stretch? {
  item = items[first]
  can_be_entry = if item.condition is some(condition) {
    condition.quality is :feature(_) | :limit(:floor, _)
  } else {
    may_be_floor(pieces, item) and items.get(first + 1) is some(next) and may_be_floor(pieces, next)
  }

  if not can_be_entry { return none }

  if described_kind(vocabulary, pieces, items, first) is some(kind)
      and (kind == first + 1 or last_of_floors(pieces, items, first) is not none) {
    return Stretch { first, last: kind }
  }

  Stretch { first, last: first }
}

// Says whether the reading that refuses every entry comes first. It doesn't for "no lift, garden or
// balcony", which may ask for outside space.
fn is_likely_refused(
  vocabulary: Vocabulary,
  pieces: [Piece],
  items: [Item],
  list: RefusedList,
) -> Bool {
  [.., before_last, last] = list.entries else panic("a list has at least two entries")
  if items[last.first].follows_exclusion { return true }

  ends_in_other_group = are_in_one_group(vocabulary, pieces, items, before_last, last)
    and not are_in_one_group(vocabulary, pieces, items, list.entries[0], last)

  list.ending is :disjunction and not ends_in_other_group
}

// Floors count as a group, and a kind with a description is in none.
fn are_in_one_group(
  vocabulary: Vocabulary,
  pieces: [Piece],
  items: [Item],
  entry: Stretch,
  other: Stretch,
) -> Bool {
  if entry.first < entry.last or other.first < other.last { return false }

  (one, two) = (items[entry.first], items[other.first])
  likeness(vocabulary, one, two) is :alike
    or (may_be_floor(pieces, one) and may_be_floor(pieces, two))
}

fn refuse_entries(pieces: [Piece], edit items: [Item], entries: [Stretch]) {
  claim every entry in entries { entry.first < items.size and items[entry.first].is_in_list }
  claim every entry in entries[1..] {
    items[entry.first].has_no and items[entry.first].link is not :disjunction
  }

  proved require leave_no_gaps(items, pieces)
  claim leave_no_gaps(items, pieces)
  claim if are_true_to(old items, pieces) { are_true_to(items, pieces) }

  share_along_list(pieces, edit items[entries[0].first..entries[entries.size - 1].last + 1])
  for entry in entries { items[entry.first].is_in_list = true }
  for entry in entries[1..] {
    start = items[entry.first - 1].piece + 1
    items[entry.first].join_list(start)
  }
}

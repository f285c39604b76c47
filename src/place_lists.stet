// Keeps a list of places together where some of them aren't listed, so that Kew is still ruled out
// by "outside Ely or Kew".

import ./choices { Choices }
import ./filters { Condition }
import ./items { Item, are_true_to }
import ./lists { Separator, separator_before }
import ./pieces { Piece }

// The items from `first` up to `end`. It's one place, or else unrecognized words.
data Entry { first: Size, end: Size, separator: Separator? }

// Removes the unlisted places that come before a listed one. They're all still reported.
pub fn without_unlisted_places(
  pieces: [Piece],
  items: [Item],
  edit choices: Choices,
) -> List<Item> {
  claim if are_true_to(items, pieces) { are_true_to(result, pieces) }

  var kept = List<Item>(), at: Size = 0
  while at < items.size {
    entries = entries_from(pieces, items, at)

    // The list ends with its last "or" or "and".
    last =
      entries.find_last_where(entry => entry.separator is some(:disjunction | :conjunction)) else 0
    kept.append(listed_items(pieces, items, entries[..last + 1], edit choices))
    at = entries[entries.size - 1].end
    kept.extend(items[entries[last].end..at])
  }

  kept
}

// Returns the item at `first`, and if that's a place, the entries that follow it.
fn entries_from(pieces: [Piece], items: [Item], first: Size) -> List<Entry> {
  var entries: List<Entry> = [Entry { first, end: first + 1, separator: none }]
  if not is_place(items[first])
      and pieces[items[first].piece].meaning is not :unlisted_place(_, _) {
    return entries
  }

  var at: Size = first + 1
  while separator_before(pieces, items, at) is some(separator)
      and end_of_entry(pieces, items, at) is some(end) {
    entries.push(Entry { first: at, end, separator })
    at = end
  }

  entries
}

fn end_of_entry(pieces: [Piece], items: [Item], first: Size) -> Size? {
  if pieces[items[first].piece].meaning is :bare_place(_) { return first + 1 }

  var end = first
  while pieces[items[end].piece].meaning is :unknown {
    end += 1
    if end == items.size or items[end].link is not :adjacent { return end }
  }

  // They describe something else, as in "cosy flat".
  none
}

fn listed_items(
  pieces: [Piece],
  items: [Item],
  entries: [Entry],
  edit choices: Choices,
) -> List<Item> {
  claim if are_true_to(items, pieces) { are_true_to(result, pieces) }

  head = items[entries[0].first]
  final = entries[entries.size - 1]
  whole = items[entries[0].first..final.end]
  last_listed = whole.find_last_where(is_place) else return whole
  var listed = whole.filter(is_place)

  if pieces[head.piece].meaning is :unlisted_place(distance, is_away) {
    // The words may be no place at all, as in "outside space, Camden or Kew".
    if not choices.decide(likely: entries[1].separator != :comma) { return whole }

    some(:place(id, _)) = listed[0].condition?.quality else panic("it's a place")
    listed[0].condition = Condition {
      quality: :place(id, distance),
      is_negated: is_away != head.has_no,
    }

    listed[0].is_elliptic = false
    listed[0].link = head.link
    listed[0].or_pieces = head.or_pieces
  }

  // The last listed place takes the word that ends the list. An "and" only ends one that's ruled
  // out, since "near Kew, London and cosy" has an address.
  is_ruled_out = listed[0].has_no or listed[0].condition?.is_negated == true
  if listed.size > 1 and listed[listed.size - 1].link is :comma {
    if final.separator == :disjunction or is_ruled_out {
      listed[listed.size - 1].link = items[final.first].link
    }
  }

  listed + copy whole[last_listed + 1..]
}

fn is_place(item: Item) -> Bool { item.condition?.quality is some(:place(_, _)) }

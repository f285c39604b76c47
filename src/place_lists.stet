// Keeps a list of places together where some of them aren't listed, so that Kew is still ruled out
// by "outside Ely or Kew".

import ./choices { Choices }
import ./filters { Condition }
import ./items { Item, are_true_to }
import ./lists { Separator, separator_before }
import ./pieces { Piece }

// The items from `first` up to `end`. It's one place, or else unrecognized words.
data Entry { first: Size, end: Size, separator: Separator? }

// Removes the unlisted places that come before a listed one. They're all still reported.
pub fn without_unlisted_places(
  pieces: [Piece],
  items: [Item],
  edit choices: Choices,
) -> List<Item> {
  claim if are_true_to(items, pieces) { are_true_to(result, pieces) }

  var kept = List<Item>(), at: Size = 0
  while at < items.size {
    entries = entries_from(pieces, items, at)

    last = last_of_list(items, entries, edit choices)
    kept.append(listed_items(pieces, items, entries[..last + 1], edit choices))
    at = entries[entries.size - 1].end
    kept.extend(items[entries[last].end..at])
  }

  kept
}

// Returns the item at `first`, and if that's a place, the entries that follow it.
fn entries_from(pieces: [Piece], items: [Item], first: Size) -> List<Entry> {
  var entries: List<Entry> = [Entry { first, end: first + 1, separator: none }]
  if not is_place(items[first])
      and pieces[items[first].piece].meaning is not :unlisted_place(_, _) {
    return entries
  }

  var at: Size = first + 1
  while separator_before(pieces, items, at) is some(separator)
      and end_of_entry(pieces, items, at) is some(end) {
    entries.push(Entry { first: at, end, separator })
    at = end
  }

  entries
}

// A list ends with its last "or" or "and". One that's ruled out needs neither if it has three
// places, as "outside Camden, Hackney, Kew" does, though that may be an address.
fn last_of_list(items: [Item], entries: [Entry], edit choices: Choices) -> Size {
  if entries.find_last_where(entry => entry.separator is some(:disjunction | :conjunction))
      is some(last) {
    return last
  }

  has_three = entries.count(entry => is_place(items[entry.first])) >= 3
  if has_three
      and items[entries[0].first].is_ruled_out()
      and is_place(items[entries[0].first])
      and choices.decide(likely: true) {
    entries.size - 1
  } else {
    0
  }
}

fn end_of_entry(pieces: [Piece], items: [Item], first: Size) -> Size? {
  if pieces[items[first].piece].meaning is :bare_place(_) { return first + 1 }

  var end = first
  while pieces[items[end].piece].meaning is :unknown {
    end += 1
    if end == items.size or items[end].link is not :adjacent { return end }
  }

  // They describe something else, as in "cosy flat".
  none
}

fn listed_items(
  pieces: [Piece],
  items: [Item],
  entries: [Entry],
  edit choices: Choices,
) -> List<Item> {
  claim if are_true_to(items, pieces) { are_true_to(result, pieces) }

  head = items[entries[0].first]
  final = entries[entries.size - 1]
  whole = items[entries[0].first..final.end]
  last_listed = whole.find_last_where(is_place) else return whole
  var listed = whole.filter(is_place)

  if pieces[head.piece].meaning is :unlisted_place(distance, is_away) {
    // The words may be no place at all, as in "outside space, Camden or Kew".
    if not choices.decide(likely: entries[1].separator != :comma) { return whole }

    some(:place(id, _)) = listed[0].condition?.quality else panic("it's a place")
    listed[0].condition = Condition {
      quality: :place(id, distance),
      is_negated: is_away != head.has_no,
    }

    listed[0].is_elliptic = false
    listed[0].link = head.link
    listed[0].softener = head.softener
    listed[0].or_pieces = head.or_pieces
  }

  // The last listed place takes the word that ends the list. An "and" only ends one that's ruled
  // out, since "near Kew, London and cosy" has an address.
  last: Size = listed.size - 1
  if last > 0 and listed[last].link is :comma {
    if final.separator == :disjunction {
      listed[last].link = :disjunction
    } else if listed[0].is_ruled_out() {
      listed[last].link = :conjunction
    }
  }

  listed + copy whole[last_listed + 1..]
}

fn is_place(item: Item) -> Bool { item.condition?.quality is some(:place(_, _)) }

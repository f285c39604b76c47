// Decides what unrecognized words do to the "no" and "or" around them.

import ./choices { Choices }
import ./items { Item, are_true_to, stronger }
import ./likeness { likeness }
import ./pieces { Piece }
import ./vocabulary { Vocabulary }

// Removes the unrecognized items that only describe a neighbour or stand alone, and keeps those
// that a "no" or an "or" is about. They're all still reported.
pub fn without_bystanders(
  vocabulary: Vocabulary,
  items: [Item],
  edit choices: Choices,
) -> List<Item> {
  claim every pieces: List<Piece> {
    if are_true_to(items, pieces) { are_true_to(result, pieces) }
  }

  var kept = List<Item>()
  for next in items {
    var item = next
    if kept.last() is some(last) and last.condition is none {
      if item.condition is none and follows_directly(item) { continue }

      unknown = kept.remove(kept.size - 1)
      previous = copy kept.last()
      if not has_operator(unknown) and not is_an_option(vocabulary, previous, unknown, item) {
        item.link = stronger(item.link, unknown.link)
        item.softener = item.softener else unknown.softener
      } else if has_operator(unknown)
          and follows_directly(item)
          and choices.decide(likely: seems_to_describe(vocabulary, previous, unknown, item)) {
        item = with_lead_of(unknown, item)
      } else {
        kept.push(unknown)
      }
    }

    kept.push(item)
  }

  kept
}

fn follows_directly(item: Item) -> Bool {
  item.link is :adjacent
    and item.no_pieces.is_empty()
    and not item.is_enclosed
    and item.softener is none
}

fn has_operator(item: Item) -> Bool { item.has_no or item.link is :disjunction }

// It's an option in "2 bed cottage or flat", but not in "garden space or balcony".
fn is_an_option(vocabulary: Vocabulary, previous: Item?, unknown: Item, next: Item) -> Bool {
  describes_previous = unknown.link is :adjacent
    and previous is some(item)
    and likeness(vocabulary, item, next) is not :unlike

  next.link is :disjunction and not describes_previous
}

// It does in "no shared garden" and "garden or big balcony", but not in "no agents 2 bed".
fn seems_to_describe(vocabulary: Vocabulary, previous: Item?, unknown: Item, next: Item) -> Bool {
  if unknown.has_no { return next.condition?.quality is not some(:limit(_, _)) }
  previous is some(item) and likeness(vocabulary, item, next) is not :unlike
}

fn with_lead_of(unknown: Item, item: Item) -> Item {
  Item {
    ..unknown,
    piece: item.piece,
    condition: item.condition,
    is_elliptic: item.is_elliptic,
    extent: if unknown.has_no { unknown.extent.through(item.extent) } else { item.extent },
  }
}

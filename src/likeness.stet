// People use "or" and lists for things of one kind, so likeness hints at how far a word reaches.

import ./items { Item }
import ./vocabulary { Vocabulary }

pub type Likeness = unlike | possible | alike

pub fn likeness(vocabulary: Vocabulary, item: Item, other: Item) -> Likeness {
  first = item.condition else return :possible
  second = other.condition else return :possible
  match (first.quality, second.quality) {
    (:place(_, _), :place(_, _)) => :alike
    (:limit(quantity, _), :limit(other_quantity, _)) if quantity == other_quantity => :alike
    (:feature(id), :feature(other_id)) => if vocabulary.are_in_one_group(id, other_id) {
      :alike
    } else {
      :possible
    }
    else => :unlike
  }
}

// Says for each item whether the comma before it may be part of a list that ends in "or", as
// balcony's is in "garden, balcony or terrace".
pub fn list_commas(vocabulary: Vocabulary, items: [Item]) -> List<Bool> {
  claim every at, has_list_comma in result {
    if has_list_comma {
      at < items.size and items[at].link is :comma and not items[at].has_no
    }
  }

  var has_list_comma = List.filled(items.size, false)
  for at in reverse 1..items.size - 1 {
    has_list_comma[at] = items[at].link is :comma
      and not items[at].has_no
      and (items[at + 1].link is :disjunction or has_list_comma[at + 1])
      and likeness(vocabulary, items[at - 1], items[at]) is not :unlike
      and likeness(vocabulary, items[at], items[at + 1]) is not :unlike
  }

  has_list_comma
}

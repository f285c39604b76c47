// Fills in the words that people say only once, as in "2 or 3 bed" and "near Bow or Kew".

import ./choices { Choices }
import ./filters { Condition }
import ./items { Item }
import ./likeness { list_commas }
import ./pieces { Piece }
import ./vocabulary { Vocabulary }

// Gives each number that has no unit the quantity of the one across an "or" from it.
pub fn share_quantities(pieces: [Piece], edit items: [Item]) {
  for at in reverse 1..items.size {
    // A comma only counts in a list that ends in "or", as in "1, 2 or 3 bed".
    is_listed = items[at].link is :comma and items[at].is_elliptic
    if items[at].link is :disjunction or is_listed {
      lend_quantity(pieces, items[at].condition, edit items[at - 1])
    }
  }

  for at in 1..items.size {
    if items[at].link is :disjunction {
      lend_quantity(pieces, items[at - 1].condition, edit items[at])
    }
  }
}

// Gives each number that has no unit the quantity of the item after it, whatever joins them. That's
// only for items that are known to be a list, as in "no ground, first and second floor flats".
pub fn share_along_list(pieces: [Piece], edit items: [Item]) {
  for at in reverse 1..items.size {
    lend_quantity(pieces, items[at].condition, edit items[at - 1])
  }
}

// Puts a bare place at the same distance as the place that it's listed after.
pub fn share_distances(vocabulary: Vocabulary, edit items: [Item]) {
  is_listed = list_commas(vocabulary, items)
  for at in 1..items.size {
    // After any other comma it may be an address, as in "near Garden Square, Camden".
    shares = items[at].link is :conjunction | :disjunction or is_listed[at]
    if shares
        and not items[at].has_no
        and items[at].is_elliptic
        and items[at].condition?.quality is some(:place(id, _))
        and items[at - 1].condition
          is some(Condition { quality: :place(_, distance), is_negated }) {
      items[at].condition = Condition { quality: :place(id, distance), is_negated }

      // "Over a mile from Bow or Kew" means both.
      if is_negated { items[at].tie_to_previous() }
    }
  }
}

// "In Camden and Hackney" most likely means either one, though "in Camden, London" means both.
pub fn choose_among_places(edit items: [Item], edit choices: Choices) {
  var is_choice: Bool? = none
  for at in 1..items.size {
    is_next_place = items[at].link is :conjunction | :comma
      and items[at].is_elliptic
      and not items[at].is_enclosed
      and is_inside_place(items[at])
      and is_inside_place(items[at - 1])

    // One answer does for a whole list.
    is_choice = if is_next_place { is_choice else choices.decide(likely: true) } else { none }
    if is_choice == true { items[at].link = :disjunction }
  }
}

fn lend_quantity(pieces: [Piece], lender: Condition?, edit item: Item) {
  if item.condition is none
      and pieces[item.piece].meaning is :bare_count(range, is_ordinal)
      and lender?.quality is some(:limit(quantity, _))
      and (if is_ordinal { quantity is :floor } else { quantity.is_count }) {
    item.condition = Condition { quality: :limit(quantity, range) }
    item.is_elliptic = true
  }
}

fn is_inside_place(item: Item) -> Bool {
  not item.has_no and item.condition?.quality is some(:place(_, :inside))
}

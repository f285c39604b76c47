// Fills in the words that people say only once, as in "2 or 3 bed" and "near Bow or Kew".

import ./choices { Choices }
import ./filters { Condition }
import ./items { Item, are_true_to, leave_no_gaps, respects_barriers }
import ./likeness { list_commas }
import ./pieces { Piece }
import ./vocabulary { Vocabulary }

// Gives each number that has no unit the quantity of the one across an "or" or a "nor" from it.
pub fn share_quantities(vocabulary: Vocabulary, pieces: [Piece], edit items: [Item]) {
  claim if are_true_to(old items, pieces) { are_true_to(items, pieces) }
  claim if leave_no_gaps(old items, pieces) { leave_no_gaps(items, pieces) }

  for at in reverse 1..items.size {
    // A comma only counts in a list that ends in "or", as in "1, 2 or 3 bed".
    has_list_comma =
      items[at].link is :comma and items[at].is_elliptic and items[at].softener is none

    // The "nor" in "neither ground nor first floor flats" begins a refusal of its own. Lending from
    // there would refuse every home on the ground floor.
    describes_kind = items.get(at + 1) is some(next)
      and next.link is :adjacent
      and next.condition is some(condition)
      and vocabulary.is_kind(condition.quality)

    if items[at].link is :disjunction
        or has_list_comma
        or (items[at].follows_nor(pieces) and not describes_kind) {
      lend_quantity(pieces, items[at].condition, edit items[at - 1])
    }
  }

  for at in 1..items.size {
    if items[at].link is :disjunction or items[at].follows_nor(pieces) {
      lend_quantity(pieces, items[at - 1].condition, edit items[at])
    }
  }
}

// Gives each number that has no unit the quantity of the item after it, whatever joins them. That's
// only for items that are known to be a list, as in "no ground, first and second floor flats".
pub fn share_along_list(pieces: [Piece], edit items: [Item]) {
  claim if are_true_to(old items, pieces) { are_true_to(items, pieces) }
  claim every at, item in items { item.piece == (old items)[at].piece }

  for at in reverse 1..items.size {
    lend_quantity(pieces, items[at].condition, edit items[at - 1])
  }
}

// Puts a bare place at the same distance as the place before it in a list.
pub fn share_distances(vocabulary: Vocabulary, pieces: [Piece], edit items: [Item]) {
  claim if are_true_to(old items, pieces) { are_true_to(items, pieces) }

  has_list_comma = list_commas(vocabulary, items)
  leads_to_and = commas_before_and(pieces, items)
  var last_to_share_no: Size? = none
  for at in 1..items.size {
    some(Condition { quality: :place(_, distance), is_negated }) =
      items[at - 1].condition else continue
    is_ruled_out = is_negated or items[at - 1].has_no or last_to_share_no == at - 1
    if is_ruled_out and items[at].softener is not none { continue }

    // After any other comma it may be an address, as in "near Garden Square, Camden".
    shares = items[at].link is :conjunction | :disjunction
      or has_list_comma[at]
      or (is_ruled_out and leads_to_and[at])

    // A "nor" is a "no" of its own, so it only goes on from another.
    may_share = not items[at].has_no or (is_ruled_out and not is_negated)
    if shares and may_share and bare_place(pieces, items[at]) is some(id) {
      items[at].condition = Condition { quality: :place(id, distance), is_negated }
      if is_ruled_out { last_to_share_no = at }

      // "Over a mile from Bow or Kew" means both.
      if is_negated { items[at].tie_to_previous() }
    }
  }
}

// Says for each item whether the comma before it leads on to "and" through bare places, as Bow's
// does in "outside Kew, Bow and Camden".
fn commas_before_and(pieces: [Piece], items: [Item]) -> List<Bool> {
  var leads_to_and = List.filled(items.size, false)
  for at in reverse 1..items.size - 1 {
    leads_to_and[at] = items[at].link is :comma
      and (items[at + 1].link is :conjunction or leads_to_and[at + 1])
      and bare_place(pieces, items[at + 1]) is not none
  }

  leads_to_and
}

// Returns the id of a place that has no "in", "near" or "no" of its own, other than a "nor".
fn bare_place(pieces: [Piece], item: Item) -> Text? {
  some(:place(id, _)) = item.condition?.quality else return none
  if item.is_elliptic and (not item.has_no or item.follows_nor(pieces)) { id } else { none }
}

// "In Camden and Hackney" most likely means either one, though "in Camden, London" means both. So
// does "in London, ideally Camden".
pub fn choose_among_places(edit items: [Item], edit choices: Choices) {
  claim respects_barriers(old items, items)
  claim every pieces: List<Piece> {
    if are_true_to(old items, pieces) { are_true_to(items, pieces) }
  }

  var is_choice: Bool? = none
  for at in 1..items.size {
    is_next_place = items[at].link is :conjunction | :comma
      and items[at].is_elliptic
      and not items[at].is_enclosed
      and items[at].softener != :leading
      and is_inside_place(items[at])
      and is_inside_place(items[at - 1])

    // One answer does for a whole list.
    is_choice = if is_next_place { is_choice else choices.decide(likely: true) } else { none }
    if is_choice == true { items[at].link = :disjunction }
  }
}

fn lend_quantity(pieces: [Piece], lender: Condition?, edit item: Item) {
  if item.condition is none
      and pieces[item.piece].meaning is :bare_count(range, is_ordinal)
      and lender?.quality is some(:limit(quantity, _))
      and (if is_ordinal { quantity is :floor } else { quantity.is_count }) {
    item.condition = Condition { quality: :limit(quantity, range) }
    item.is_elliptic = true
  }
}

fn is_inside_place(item: Item) -> Bool {
  not item.has_no
    and item.condition is some(Condition { quality: :place(_, :inside), is_negated: false })
}

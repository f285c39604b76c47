// Makes one choice of the kinds of home that are neighbours, as in "flats and houses".

import ./choices { Choices }
import ./filters { Condition }
import ./items { Item, are_true_to, respects_barriers }
import ./pieces { Piece }
import ./readings { Ruling }
import ./stretches { Stretch }
import ./tokens { Token, key_at, position_of }
import ./vocabulary { Vocabulary }

// Returns the position of each kind that's a neighbour of the one before it. That goes by the words
// between them alone, so either may turn out to be refused.
pub fn neighbouring_kinds(vocabulary: Vocabulary, tokens: [Token], pieces: [Piece]) -> Set<Size> {
  var neighbours = Set<Size>()
  for at, piece in pieces {
    var next: Size = at + 1
    if pieces.get(next)?.meaning is some(:keyword(:comma)) { next += 1 }
    if pieces.get(next)?.meaning is some(:keyword(:conjunction)) { next += 1 }
    if next == at + 1 or not names_kind(vocabulary, piece) { continue }

    if pieces.get(next) is some(word) and is_a_or_an(tokens, word) { next += 1 }
    if pieces.get(next) is some(other) and names_kind(vocabulary, other) { neighbours.add(next) }
  }

  neighbours
}

fn names_kind(vocabulary: Vocabulary, piece: Piece) -> Bool {
  piece.meaning is :condition(condition) and vocabulary.is_kind(condition.quality)
}

fn is_a_or_an(tokens: [Token], piece: Piece) -> Bool {
  piece.meaning is :keyword(:filler)
    and key_at(tokens, position_of(tokens, piece.span)) is "a" | "an"
}

// Puts an "or" between the `neighbours` that are asked for, in the readings that do. `apart` has
// the rulings that the pieces would get without that.
pub fn join_kinds(
  neighbours: Set<Size>,
  apart: [Ruling],
  edit items: [Item],
  edit choices: Choices,
) {
  claim every at, item in items {
    item == (old items)[at]
      or (may_join(neighbours, apart, old items, at)
        and item == Item { ..(old items)[at], link: :disjunction, is_joined_kind: true })
  }

  claim respects_barriers(old items, items)
  claim every pieces: List<Piece> {
    if are_true_to(old items, pieces) { are_true_to(items, pieces) }
  }

  lists = lists_to_join(neighbours, apart, items)

  // One answer does for the whole phrase, so there's one reading that joins none.
  if lists.is_empty() or not choices.decide(likely: true, topic: :kind_lists) { return }

  for list in lists {
    for at in list.first + 1..=list.last {
      items[at].link = :disjunction
      items[at].is_joined_kind = true
    }
  }
}

fn lists_to_join(neighbours: Set<Size>, apart: [Ruling], items: [Item]) -> List<Stretch> {
  claim every list in result {
    every at in list.first + 1..=list.last { may_join(neighbours, apart, items, at) }
  }

  var lists = List<Stretch>()
  for at in 1..items.size {
    if not neighbours.has(items[at].piece) or items[at].link is not :comma | :conjunction {
      continue
    }

    if not is_asked_for(apart, items[at - 1]) or not is_asked_for(apart, items[at]) { continue }

    if lists.last()?.last == at - 1 {
      lists[lists.size - 1].last = at
    } else {
      lists.push(Stretch { first: at - 1, last: at })
    }
  }

  // The first two in "flats, houses, cottages or bungalows" may be in one choice already. An "or"
  // between them would cut them off from the rest of it.
  lists.filter(list => {
    items[list.first + 1..list.last + 1].any(item => apart[item.piece].join is not :new_option)
  })
}

fn is_asked_for(apart: [Ruling], item: Item) -> Bool {
  apart[item.piece].term.role is :condition(condition) and not condition.is_negated
}

// Says that the item at `at` is a neighbour of the one before, and that neither would be refused or
// reported if they were left apart.
spec fn may_join(neighbours: Set<Size>, apart: [Ruling], items: [Item], at: Int) -> Bool {
  0 < at < items.size
    and neighbours.has(items[at].piece)
    and items[at].link is :comma | :conjunction
    and is_wanted(apart, items[at - 1].piece)
    and is_wanted(apart, items[at].piece)
}

spec fn is_wanted(apart: [Ruling], piece: Size) -> Bool {
  piece < apart.size and apart[piece].term.role is :condition(Condition { is_negated: false, .. })
}

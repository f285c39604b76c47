// Works out which wishes are required, and which are only preferred.

import ./choices { Choices }
import ./items { are_keywords }
import ./layout { Layout, Placed }
import ./lists { word_before }
import ./pieces { Piece }
import ./readings { Ruling }
import ./softeners { Target, is_at_inner_comma, target_of, with_brackets }
import ./spellings { may_replace, needs_softener }
import ./spreads { spreads }
import ./vocabulary { Vocabulary }

// Puts each softener and "essential" to use. Returns the positions of those that had a wish, or may
// have in another reading.
pub fn set_priorities(
  vocabulary: Vocabulary,
  pieces: [Piece],
  edit rulings: [Ruling],
  edit choices: Choices,
) -> List<Size> {
  claim may_replace(old rulings, rulings, pieces)
  claim if needs_softener(old rulings, pieces) { needs_softener(rulings, pieces) }

  if not pieces.any(piece => piece.meaning is :keyword(:leading | :trailing | :insistence)) {
    return []
  }

  layout = Layout.of(pieces, rulings)
  var working = List<Size>(), is_essential = List.filled(layout.wishes.size, false)
  for at in 0..pieces.size {
    wish = essential_wish(pieces, layout, at) else continue
    is_essential[wish] = true
    attach(pieces, edit rulings, at, layout.wishes[wish])
    working.push(at)
  }

  var targets = List<Target>()
  for at, piece in pieces {
    invariant targets.is_empty() or any other in pieces { other.meaning.is_softener() }

    if not piece.meaning.is_softener() { continue }

    if target_of(pieces, layout, at) is some(target) and not is_essential[target.wish] {
      targets.push(target)
      attach(pieces, edit rulings, at, layout.wishes[target.wish])
      working.push(at)
    } else if is_at_inner_comma(pieces, layout, at) {
      working.push(at)
    }
  }

  // One answer does for the whole phrase, and it's only asked where the answers differ.
  var outcomes = List<List<Bool>>()
  for is_taken in spreads(vocabulary, pieces, layout, targets) {
    invariant not targets.is_empty() or every outcome in outcomes { not outcome.has(true) }

    outcomes.push_unique(List.filled_by(is_taken.size, at => is_taken[at] and not is_essential[at]))
  }

  is_preferred = outcomes[choices.pick(outcomes.size, topic: :softeners)]
  for index, wish in layout.wishes {
    if is_preferred[index] {
      for at in wish.first..=wish.last { rulings[at].priority = :preferred }
    }
  }

  pass_over_brackets(pieces, layout, edit rulings)
  working
}

// Returns the wish that ends directly before `at`, if "essential" or "required" is there.
fn essential_wish(pieces: [Piece], layout: Layout, at: Size) -> Size? {
  if pieces[at].meaning is not :keyword(:insistence) { return none }

  before = try word_before(pieces, at)
  wish = try layout.owners[before]
  if layout.wishes[wish].last == before { wish } else { none }
}

// Puts the marker at `at` to use, for the wish that it's nearest to.
fn attach(pieces: [Piece], edit rulings: [Ruling], at: Size, wish: Placed) {
  proved require at < pieces.size and pieces[at].meaning is :keyword(_)
  claim may_replace(old rulings, rulings, pieces)
  claim if needs_softener(old rulings, pieces) { needs_softener(rulings, pieces) }

  own = with_brackets(pieces, at)
  span = pieces[own.first].span.through(pieces[own.last].span)
  rulings[at].term.role = :grammar
  for inner in wish.first..=wish.last {
    rulings[inner].marked_span = span.joined_with(rulings[inner].marked_span)
  }
}

// Parentheses aren't reported if they hold a marker that was used, unless they cut into a wish.
fn pass_over_brackets(pieces: [Piece], layout: Layout, edit rulings: [Ruling]) {
  claim may_replace(old rulings, rulings, pieces)
  claim if needs_softener(old rulings, pieces) { needs_softener(rulings, pieces) }

  var opens = List<Size>(), last_used = -1
  for at, piece in pieces {
    invariant are_keywords(pieces, opens)

    match piece.meaning {
      :keyword(:open) => opens.push(at)
      :keyword(:leading | :trailing | :insistence) if rulings[at].term.role is :grammar =>
        last_used = at
      :keyword(:close) => {
        open = opens.pop() else continue
        if open < last_used and layout.owners[open] is none and layout.owners[at] is none {
          rulings[open].term.role = :grammar
          rulings[at].term.role = :grammar
        }
      }
      else => {}
    }
  }
}

// Finds the wish that a softener such as "ideally" or "would be nice" is nearest to.

import ./layout { Layout }
import ./lists { word_after, word_before }
import ./pieces { Piece }
import ./stretches { Stretch }

pub table Direction | step: Int {
  forward           | 1
  back              | -1
}

// The nearest wish that a softener takes, and the side that it's on.
pub data Target { wish: Size, direction: Direction }

// What a softener meets first on one side. An edge is the mark that ends its clause, or is just
// outside the phrase.
type Sight = wish(Size) | unknown | edge(Int)

// Returns none if the softener at `at` takes nothing.
pub fn target_of(pieces: [Piece], layout: Layout, at: Size) -> Target? {
  if layout.owners[at] is not none or follows_no_or_or(pieces, at) { return none }

  own = with_brackets(pieces, at)
  ahead = look(pieces, layout, own.last, :forward)
  behind = look(pieces, layout, own.first, :back)
  match (behind, ahead) {
    // It's alone in the last clause, as in "with a garden, if possible".
    (:edge(start), :edge(_)) => {
      is_last = at >= layout.end_of_words and pieces.get(start)?.meaning is some(:keyword(:comma))
      if is_last { target_in(look(pieces, layout, start, :back), :back) } else { none }
    }
    (:edge(_), _) => target_in(ahead, :forward)
    (_, :edge(_)) => target_in(behind, :back)
    _ if pieces[at].meaning is :keyword(:leading) => target_in(ahead, :forward)
    else => target_in(behind, :back)
  }
}

// Says whether the softener at `at` is at a comma inside a choice, with no "or" there. Another
// reading may end the choice there, as that of "in Camden, ideally Kew or Bow" does.
pub fn is_at_inner_comma(pieces: [Piece], layout: Layout, at: Size) -> Bool {
  if layout.owners[at] is none or follows_no_or_or(pieces, at) { return false }

  var first = at, end = at + 1
  while pieces.get(first - 1)?.meaning is some(:keyword(_)) { first -= 1 }
  while pieces.get(end)?.meaning is some(:keyword(_)) { end += 1 }
  gap = pieces[first..end]
  gap.any(piece => piece.meaning is :keyword(:comma))
    and not gap.any(piece => piece.meaning is :keyword(:disjunction))
}

// Returns the piece at `at`, along with any parentheses round just that and small words, as in "(a
// bonus)".
pub fn with_brackets(pieces: [Piece], at: Size) -> Stretch {
  if word_before(pieces, at) is some(first)
      and pieces[first].meaning is :keyword(:open)
      and word_after(pieces, at) is some(last)
      and pieces[last].meaning is :keyword(:close) {
    return Stretch { first, last }
  }

  Stretch { first: at, last: at }
}

fn follows_no_or_or(pieces: [Piece], at: Size) -> Bool {
  before = pieces[..at].last_where(piece => {
    not piece.meaning.is_small_word() and piece.meaning is not :keyword(:open)
  })

  before is some(word) and (word.meaning.means_no() or word.meaning is :keyword(:disjunction))
}

fn target_in(sight: Sight, direction: Direction) -> Target? {
  if sight is :wish(wish) { Target { wish, direction } } else { none }
}

// It doesn't look out of parentheses, so "flat (optional garden)" is about the garden.
fn look(pieces: [Piece], layout: Layout, from: Size, direction: Direction) -> Sight {
  var at = from + direction.step
  while pieces.get(at) is some(piece) {
    if layout.owners[at] is some(wish) { return :wish(wish) }

    match (piece.meaning, direction) {
      _ if piece.meaning.ends_clause() => break
      (:keyword(:close), :forward) | (:keyword(:open), :back) => break
      _ if not layout.is_unknown[at] => at += direction.step
      (_, :forward) if described_feature(pieces, layout, at) is some(wish) => return :wish(wish)
      else => return :unknown
    }
  }

  :edge(at)
}

// Returns the wish that begins with a feature, if the unknown words at `at` directly precede one.
fn described_feature(pieces: [Piece], layout: Layout, at: Size) -> Size? {
  next =
    at + try pieces[at..].find_where(piece => piece.meaning is not :unknown | :bare_count(_, _))
  if pieces[next].meaning.as_condition()?.quality is some(:feature(_)) {
    layout.owners[next]
  } else {
    none
  }
}

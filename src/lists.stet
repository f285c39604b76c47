// The shape of a list such as "garden, lift or parking", which goes by the words between its items.

import ./items { Item }
import ./pieces { Meaning, Piece }

// What a list may have between two entries. A comma may come before an "or" or an "and" too.
pub type Separator = comma | disjunction | conjunction

pub fn separator_before(pieces: [Piece], items: [Item], at: Size) -> Separator? {
  if at == 0 or at == items.size { return none }

  // "No auctions, need a lift or parking" has turned from refusing to asking. So has
  // "no auctions, ideally a lift or parking".
  between = pieces[items[at - 1].piece + 1..items[at].piece]
  if between.any(piece => piece.meaning is :keyword(:wanting) or piece.meaning.is_softener()) {
    return none
  }

  match words_before(pieces, items, at) {
    [:keyword(:comma)] => :comma
    [:keyword(:disjunction)] | [:keyword(:comma), :keyword(:disjunction)] => :disjunction
    [:keyword(:conjunction)] | [:keyword(:comma), :keyword(:conjunction)] => :conjunction
    else => none
  }
}

// Says whether `count` entries make a list, if `ending` is before the last and commas are between
// the others.
pub fn make_a_list(count: Size, ending: Separator, follows_exclusion: Bool) -> Bool {
  match ending {
    :comma => false
    :disjunction => count >= 3
    :conjunction => count >= (if follows_exclusion { 2 } else { 3 })
  }
}

// Returns the last item of the list of floors that begins at `first`, if there is one.
pub fn last_of_floors(pieces: [Piece], items: [Item], first: Size) -> Size? {
  if not may_be_floor(pieces, items[first]) { return none }

  // Half of a list isn't one.
  if separator_before(pieces, items, first) is not none and may_be_floor(pieces, items[first - 1]) {
    return none
  }

  for at in first + 1..items.size {
    if not may_be_floor(pieces, items[at]) { return none }

    separator = try separator_before(pieces, items, at)
    if separator is :comma { continue }

    // Two floors will do if they share their unit, as in "ground or first floor".
    is_list = make_a_list(at - first + 1, separator, items[first].follows_exclusion)
      or (separator is :disjunction and items[first].is_elliptic)

    return if is_list and items[at].is_floor() { at } else { none }
  }

  none
}

// An ordinal with no unit may take one from the end of its list, as in "first and second floor".
pub fn may_be_floor(pieces: [Piece], item: Item) -> Bool {
  item.is_floor() or pieces[item.piece].meaning is :bare_count(_, true)
}

pub fn words_before(pieces: [Piece], items: [Item], at: Size) -> List<Meaning> {
  words_between(pieces, items[at - 1].piece, items[at].piece)
}

// Returns what stands between two pieces, apart from small words such as "a" and "on the".
// Softeners are left out too, so that one can be found to be inside a refusal.
pub fn words_between(pieces: [Piece], left: Size, right: Size) -> List<Meaning> {
  pieces[left + 1..right]
    .map(piece => piece.meaning)
    .filter(word => not word.is_small_word() and not word.is_softener())
}

// Returns the last piece before `at` that isn't a small word such as "is".
pub fn word_before(pieces: [Piece], at: Size) -> Size? {
  pieces[..at].find_last_where(piece => not piece.meaning.is_small_word())
}

// Returns the first such piece after `at`.
pub fn word_after(pieces: [Piece], at: Size) -> Size? {
  skipped = try pieces[at + 1..].find_where(piece => not piece.meaning.is_small_word())
  at + 1 + skipped
}

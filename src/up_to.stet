// Decides whether "up to" makes a range, as in "300k up to 450k", or begins a limit of its own, as
// in "300 up to 450k". A limit is first read with "up to" taken for "to", and then settled here.

import ./figures { Figure }
import ./limits { Limit, after_colon, meaning_of, quantity_of, read_figure, read_limit }
import ./ranges { max_likely_area }
import ./settings { Settings }
import ./tokens { Token, key_at }

// Returns where the last figure of a range would begin, if "up to" is at `at`.
pub fn after_up_to(tokens: [Token], at: Size) -> Size? {
  match (key_at(tokens, at), key_at(tokens, at + 1)) {
    ("upto", _) => after_colon(tokens, at + 1)
    ("up", "to") => after_colon(tokens, at + 2)
    else => none
  }
}

// Returns the limit as it is, unless it has an "up to" that makes no range. What's left of it then
// is any limit that the words before that make. It was read as if the phrase ended at `cut`.
pub fn settle_up_to(settings: Settings, tokens: [Token], limit: Limit, cut: Size) -> Limit? {
  if limit.last is none or after_up_to(tokens, limit.first.end) is none { return limit }
  if joins_two_limits(settings, tokens[..cut], limit) { return limit }

  // A range stays one when a name takes its last words, as Bath may in "1 bath up to 2 bath".
  if cut < tokens.size
      and read_limit(tokens, limit.start) is some(uncut)
      and joins_two_limits(settings, tokens, uncut) {
    return limit
  }

  read_limit(tokens[..limit.first.end], limit.start)
}

// Says whether it's a range with "up to" whose ends are each a limit on their own, and on the same
// thing.
fn joins_two_limits(settings: Settings, tokens: [Token], range: Limit) -> Bool {
  from = after_up_to(tokens, range.first.end) else return false
  last = read_figure(tokens, from, label: none, has_colon: false) else return false
  low = Limit { ..range, last: none }
  if last != range.last or low.is_mislabelled() or range.is_mislabelled() { return false }

  high = Limit { ..low, label: none, first: last }
  if [low, high].any(end => meaning_of(settings, end) is not some(:condition(_))) { return false }

  // On its own, the 15000 in "area: 12000 up to 15000" would be a price.
  quantity_of(settings, low) == quantity_of(settings, high)
    or (quantity_of(settings, range) == :area and could_be_areas(range.first, last))
}

// Says whether two figures go up, and neither is too large to be a floor area.
fn could_be_areas(first: Figure, last: Figure) -> Bool {
  first.whole() is some(low) and last.whole() is some(high) and low <= high <= max_likely_area
}

// Decides whether two figures with a dash, a "to" or an "up to" between them can make a range. One
// with "up to" has to pass the rule in up_to.stet as well.

import ./figures { Figure, Scale, Unit, read_number }
import ./filters { Quantity }
import ./limits { after_colon, measured_by, with_later_unit }
import ./tokens { Token, key_at }

// In either unit. A larger number after a dash is a price, whatever came before.
pub const max_likely_area = 99_999

// A smaller number beside a dash is too small to be the price of a home. This only tells the two
// sides of a dash apart, so it doesn't follow `least_bare_price` or `least_unlikely_area`.
const least_likely_price = 10_000

// Returns where the last figure of a range would begin, if a dash or a "to" follows the first.
pub fn after_joint(tokens: [Token], label: Quantity?, first: Figure) -> Size? {
  match key_at(tokens, first.end) {
    "to" => after_colon(tokens, first.end + 1)
    "-" => first.end + 1
    _ if has_hyphen_between_rooms(tokens, label, first) => first.end
    else => none
  }
}

// A hyphen before a word is no token. It's only a dash between counts of rooms, as in "two-three
// bed". Those may get their unit later, as in "one-two or four bed".
fn has_hyphen_between_rooms(tokens: [Token], label: Quantity?, first: Figure) -> Bool {
  if tokens.get(first.end)?.follows_hyphen != true { return false }

  last = read_number(tokens, first.end) else return false
  if [first, last].any(figure => figure.is_ordinal or not figure.could_be_count()) { return false }

  unit = first.unit else with_later_unit(tokens, last)?.unit
  if unit is none {
    label is none | some(:bedrooms | :bathrooms)
  } else {
    unit is some(:bedrooms | :bathrooms)
  }
}

// Says whether two figures measure the same thing, as those in "2 bed - 450k" don't.
pub fn make_a_range(first: Figure, last: Figure) -> Bool {
  match (first.unit, last.unit) {
    (some(unit), some(other)) => unit == other
    (none, none) => true
    (none, some(:bedrooms | :bathrooms | :floor)) => first.could_be_count()
    (some(:bedrooms | :bathrooms | :floor), none) => last.could_be_count()
    (none, some(:money(_))) | (some(:money(_)), none) =>
      not first.is_ordinal and not last.is_ordinal
    (none, some(:area(_) | :length(_))) => first.scale is :ones or first.scale == last.scale
    (some(:area(_) | :length(_)), none) => false
  }
}

// The first figure is in thousands in both "400-450k" and "900-1.2m".
pub fn scaled_like(first: Figure, last: Figure, label: Quantity?) -> Figure {
  if first.scale is not :ones or not first.is_below(1000) { return first }

  is_in_thousands = last.scale is :millions and not first.is_below(100) and last.is_below(100)
  scale: Scale = if is_in_thousands { :thousands } else { last.scale }
  if (label == :area or last.unit is some(:area(_))) and not first.is_below(100) {
    first
  } else {
    Figure { ..first, scale }
  }
}

// Says whether a dash stands between two wishes, as in "2 bed - 80-100 sqm". It can if the first
// figure is a limit by itself, and the last isn't plainly more of the same.
pub fn are_two_wishes(
  tokens: [Token],
  label: Quantity?,
  first: Figure,
  last_start: Size,
  last: Figure,
) -> Bool {
  if key_at(tokens, first.end) is "to" | "and"
      or (first.unit is not none and last.unit is not none) {
    return false
  }

  has_count_unit = first.unit is some(:bedrooms | :bathrooms | :floor)
  if not is_spaced_dash(tokens, first.end) and not has_count_unit { return false }

  quantity = quantity_alone(label, first, last) else return false
  if leads_to_other_unit(tokens, last_start, quantity) { return true }

  match quantity {
    :price => is_small(last) and last.is_below((first.whole() else 0) / 10)
    :area => is_large(last) and not is_large(first)
    :floor if first.is_ordinal and last.is_ordinal => false
    :bedrooms | :bathrooms if last.is_ordinal => true
    // The 10 in "2 bed - 10 minutes away" counts something else.
    _ if has_count_unit => key_at(tokens, last.end) is not "" | "," | ";" | "."
    else => first.could_be_count() and not last.could_be_count()
  }
}

// Returns what the first figure limits, if that's clear without the last one's unit.
fn quantity_alone(label: Quantity?, first: Figure, last: Figure) -> Quantity? {
  if first.unit is some(unit) { return measured_by(unit) }

  is_price = is_small(last) and not is_small(first)
  if label is none and is_price { :price } else { label }
}

fn is_small(figure: Figure) -> Bool {
  figure.scale is :ones and figure.is_below(least_likely_price)
}

fn is_large(figure: Figure) -> Bool { figure.whole() is some(amount) and amount > max_likely_area }

fn is_spaced_dash(tokens: [Token], at: Size) -> Bool {
  key_at(tokens, at) == "-"
    and not (tokens[at - 1].touches(tokens[at])
      and tokens.get(at + 1) is some(next)
      and tokens[at].touches(next))
}

// Says whether the number at `start` is of another quantity. Its unit may be some way off, as in
// "2+ bath", "80-100 sqm" and "1, 2 or 3 bath".
fn leads_to_other_unit(tokens: [Token], start: Size, quantity: Quantity) -> Bool {
  number = read_number(tokens, start) else return false
  if last_of_choice(tokens, number) is some(last) {
    return own_unit(tokens, last) is some(unit)
      and unit is :bedrooms | :bathrooms | :floor
      and measured_by(unit) != quantity
  }

  if not is_spaced_dash(tokens, number.end)
      and after_joint(tokens, none, number) is some(last_start)
      and read_number(tokens, last_start) is some(last) {
    if own_unit(tokens, last) is some(unit) { return measured_by(unit) != quantity }
    return last.scale is not :ones and quantity is not :price
  }

  own_unit(tokens, number) is some(unit) and measured_by(unit) != quantity
}

// Returns the 3 of "1, 2 or 3", given the 1.
fn last_of_choice(tokens: [Token], first: Figure) -> Figure? {
  var number = first, last: Figure? = none
  while number.could_be_count() and key_at(tokens, number.end) is "," | "or" | "/" {
    is_last = key_at(tokens, number.end) != ","
    next = read_number(tokens, number.end + 1) else break

    // A list goes up, so the 3 in "beds: 2 - 3, 1 or 2 bath" isn't in one.
    if not is_last and next.is_below(number.whole() else 0) { break }

    number = next
    if is_last { last = number }
  }

  last
}

// The "baths" in "3 baths: 1" and "3 baths 1" is the next number's label, and not this one's unit.
fn own_unit(tokens: [Token], number: Figure) -> Unit? {
  figure = with_later_unit(tokens, number) else return number.unit
  labels_next = key_at(tokens, figure.end) == ":"
    or (read_number(tokens, figure.end) is some(next)
      and not has_hyphen_between_rooms(tokens, none, figure)
      and next.could_be_count()
      and next.unit is none
      and with_later_unit(tokens, next) is none)

  if labels_next { none } else { figure.unit }
}

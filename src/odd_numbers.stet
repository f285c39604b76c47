// Finds numbers that are written in a way that isn't read, such as "450 000", "1,5" and "1/2". Each
// is several tokens, and no one of those may be taken for the number.

import ./figures { currency_at, scale_at, unit_at }
import ./tokens { Token, key_at }

// The largest Int has this many groups of digits. Going on from each of a longer run would take
// quadratic time.
const max_parts = 7

// Returns where such a number ends, if the numeral at `at` is part of one.
pub fn end_of_odd_number(tokens: [Token], at: Size) -> Size? {
  if tokens[at].kind is :word {
    is_part = is_large_word(key_at(tokens, at - 1))
      or (key_at(tokens, at - 1) == "and" and key_at(tokens, at - 2) == "hundred")
      or key_at(tokens, at + 1) == "hundred"

    return if is_part { at + 1 } else { none }
  }

  has_currency = at > 0 and currency_at(tokens, at - 1) is not none
  var last = at
  for _ in 1..max_parts { last = next_part(tokens, last, has_currency) else break }
  if last > at { last + 1 } else { none }
}

fn is_large_word(key: Str) -> Bool {
  key is "twenty" | "thirty" | "forty" | "fifty" | "sixty" | "seventy" | "eighty" | "ninety"
    | "hundred"
}

// Returns the token that goes on from the digits at `at`, if one does.
fn next_part(tokens: [Token], at: Size, has_currency: Bool) -> Size? {
  next = try tokens.get(at + 1)
  if tokens[at].kind is not :number or tokens[at].key.size > 3 { return none }

  if next.kind is :word {
    is_fraction = ["½", "¼", "¾"].any(fraction => next.key.starts_with(fraction))
    return if is_fraction { at + 1 } else { none }
  }

  if next.kind is :number {
    // The 600 in "£950 600 sq ft" is a number of its own.
    is_thousands = next.key.size == 3
      and (next.key.starts_with("0") or (has_currency and not is_measured(tokens, at + 2)))

    is_half = ["1", "/", "2"] == [1, 2, 3].map(n => key_at(tokens, at + n))
      and unit_at(tokens, at + 4) == :bathrooms

    return if is_half { at + 3 } else if is_thousands { at + 1 } else { none }
  }

  after = try tokens.get(at + 2)
  if after.kind is not :number or not tokens[at].touches(next) or not next.touches(after) {
    return none
  }

  // "1,2 or 3 bed" and "1/2 bed" are choices.
  is_count =
    after.key.size <= 2 and not after.key.starts_with("0") and not is_measured(tokens, at + 3)
  match key_at(tokens, at + 1) {
    "," if not is_count => at + 2
    "/" if not is_count and tokens[at].key.size == 1 => at + 2
    else => none
  }
}

// Says whether a scale is at `at`, or a unit that counts no rooms or floors.
fn is_measured(tokens: [Token], at: Size) -> Bool {
  scale_at(tokens, at) is not none or unit_at(tokens, at) is some(:money(_) | :area(_) | :length(_))
}

// Puts one condition into words.

import ./figures { max_likely_count, millimetres_per_mile }
import ./filters { Amount, Condition, Distance, Quantity, Range }
import ./settings { Settings }
import ./tokens { quote }
import ./vocabulary { Vocabulary }

// A filter has an id that isn't in the lists.
pub type UnknownId = place(Text) | feature(Text)

UnknownId is Shown {
  fn text(self) -> Text {
    match self {
      :place(id) => "no place has the id {id}"
      :feature(id) => "no feature has the id {id}"
    }
  }
}

// Words it as a person would, which a name in the lists may make ambiguous.
pub fn plain_words(vocabulary: Vocabulary, condition: Condition) -> Text fails UnknownId {
  words = match condition.quality {
    :feature(id) => feature_name(vocabulary, id)
    :place(id, distance) => "{plain_distance(distance)} {place_name(vocabulary, id)}"
    :limit(quantity, range) => plain_limit(vocabulary.settings, quantity, range)
  }

  with_negation(condition, words)
}

// Words it with quoted names and labelled limits, which read the same whatever the lists hold.
pub fn exact_words(vocabulary: Vocabulary, condition: Condition) -> Text fails UnknownId {
  words = match condition.quality {
    :feature(id) => quote(feature_name(vocabulary, id))
    :place(id, distance) => "{plain_distance(distance)} {quote(place_name(vocabulary, id))}"
    :limit(quantity, range) => labelled_limit(quantity, range)
  }

  with_negation(condition, words)
}

fn feature_name(vocabulary: Vocabulary, id: Str) -> Text fails UnknownId {
  vocabulary.features.name_of(id) else fail :feature(id)
}

fn place_name(vocabulary: Vocabulary, id: Str) -> Text fails UnknownId {
  vocabulary.places.name_of(id) else fail :place(id)
}

fn with_negation(condition: Condition, words: Str) -> Text {
  if not condition.is_negated { return words }

  takes_no = condition.quality is :feature(_) or words == "ground floor"
  if takes_no { "no {words}" } else { "not {words}" }
}

fn plain_distance(distance: Distance) -> Text {
  match distance {
    :inside => "in"
    :near => "near"
    :within_metres(metres) => "within {length_words(metres)} of"
  }
}

// Uses miles for a distance that's what some number of quarter miles is read as.
fn length_words(metres: Amount) -> Text {
  if metres > 0 and metres % 1000 == 0 { return "{metres / 1000} km" }

  quarters = (i128(metres) * 4000 + millimetres_per_mile / 2) / millimetres_per_mile
  is_in_miles = quarters > 0 and (quarters * millimetres_per_mile + 2000) / 4000 == metres
  if not is_in_miles or quarters > 400 { return "{metres} metres" }
  if quarters == 4 { "1 mile" } else { "{F64(Int(quarters)) / 4.0} miles" }
}

fn labelled_limit(quantity: Quantity, range: Range) -> Text {
  "{quantity.name}: {range_words(range, says_exactly: not quantity.is_count, amount => "{amount}")}"
}

fn plain_limit(settings: Settings, quantity: Quantity, range: Range) -> Text {
  if quantity.is_count and max(range.low, range.high else 0) > max_likely_count {
    return labelled_limit(quantity, range)
  }

  match quantity {
    :price => price_words(settings.currency.sign, range)
    :bedrooms => range_words(range, says_exactly: false, amount => "{amount}") + " bed"
    :bathrooms => range_words(range, says_exactly: false, amount => "{amount}") + " bath"
    :floor => range_words(range, says_exactly: false, ordinal) + " floor"
    :area => {
      unit = if settings.area_unit is :square_feet { "sq ft" } else { "sqm" }
      strict_words(range, 10, amount => amount.with_commas()) + " " + unit
    }
  }
}

fn price_words(sign: Str, range: Range) -> Text {
  // "£500-£400k" would be read as starting at £500k.
  if 0 < range.low < 1000 and range.high is not none {
    return range_words(range, says_exactly: true, amount => sign + amount.with_commas())
  }

  strict_words(range, 1000, amount => sign + short_price(amount))
}

fn short_price(amount: Amount) -> Text {
  if 1_000_000 <= amount and amount % 10_000 == 0 {
    hundredths = (amount / 10_000 % 100).zero_pad(2)
    return "{amount / 1_000_000}.{hundredths}".without_trailing_zeros() + "m"
  }

  if 10_000 <= amount < 1_000_000 and amount % 1000 == 0 {
    "{amount / 1000}k"
  } else {
    amount.with_commas()
  }
}

// Says "under" or "over" if that makes the number a multiple of `round`.
fn strict_words(range: Range, round: u16, show: fn(Amount) -> Text) -> Text {
  require round > 1

  match range.high {
    none if range.low > 1 and range.low % round == 1 => "over {show(range.low - 1)}"
    some(high) if range.low == 0 and high % round == round - 1 and high < Int.max_value() =>
      "under {show(high + 1)}"
    else => range_words(range, says_exactly: true, show)
  }
}

fn range_words(range: Range, says_exactly: Bool, show: fn(Amount) -> Text) -> Text {
  high = range.high else return "at least {show(range.low)}"
  if high == range.low {
    return if says_exactly { "exactly {show(high)}" } else { show(high) }
  }

  if range.low == 0 { "up to {show(high)}" } else { "{show(range.low)}-{show(high)}" }
}

fn ordinal(floor: Amount) -> Text {
  if floor == 0 { return "ground" }

  ending = match floor % 10 {
    _ if 11 <= floor % 100 <= 13 => "th"
    1 => "st"
    2 => "nd"
    3 => "rd"
    else => "th"
  }

  "{floor}{ending}"
}

// Reads one number along with its unit, such as "£1.2m", "two bed", "3rd floor" or "80 sqm".

import ./filters { Amount }
import ./lexicon { Lexicon }
import ./odd_numbers { end_of_odd_number }
import ./settings { AreaUnit, Currency }
import ./tokens { Token, key_at }

pub type Unit =
  | money(Currency)
  | bedrooms
  | bathrooms
  | floor
  | area(AreaUnit)
  // It holds the millimetres in one unit.
  | length(u32)

pub data Figure {
  // The number before any "k" or "m", or none if it has too many digits for an Int or is written in
  // a way that isn't read.
  number: Fraction?,
  scale: Scale = :ones,
  unit: Unit? = none,
  is_ordinal: Bool = false,
  end: Size,
}

pub data Fraction { numerator: Int, denominator: Int } where numerator >= 0 and denominator >= 1

pub table Scale | factor: Int {
  ones          | 1
  thousands     | 1000
  millions      | 1_000_000
}

pub const millimetres_per_mile = 1_609_344

const cardinals = "zero one two three four five six seven eight nine ten"
const ordinals = "ground first second third fourth fifth sixth seventh eighth ninth tenth"

const units: Lexicon<Unit> = Lexicon<Unit>.of([
  (:money(:pound), "£|pounds|gbp"),
  (:money(:dollar), "$|dollars|usd"),
  (:money(:euro), "€|euro|euros|eur"),
  (:bedrooms, "bed|beds|bedroom|bedrooms|bedroomed|br|bd"),
  (:bathrooms, "bath|baths|bathroom|bathrooms|ba"),
  (:floor, "floor|floors"),
  (:area(:square_feet), "sq ft|sqft|ft2|ft²|square feet|square foot"),
  (:area(:square_metres), "sq m|sqm|m2|m²|square metres|square meters"),
  (:length(1000), "m|metre|metres|meter|meters"),
  (:length(1_000_000), "km|kms|kilometre|kilometres|kilometer|kilometers"),
  (:length(millimetres_per_mile), "mi|mile|miles"),
])

// Reads a number, with any currency sign before it and any scale after it.
pub fn read_number(tokens: [Token], start: Size) -> Figure? {
  currency = currency_at(tokens, start)
  var figure = try read_numeral(tokens, if currency is none { start } else { start + 1 })
  if currency is some(sign) { figure.unit = :money(sign) }
  if scale_after(tokens, figure) is some(scale) {
    figure.scale = scale
    figure.end += 1
  }

  figure
}

// Returns the figure with the unit that's at `at`, if there is one that suits it.
pub fn Figure.with_unit_at(self, tokens: [Token], at: Size) -> Figure? {
  if @unit is not none or is_sign_of_next_number(tokens, self, at) { return none }

  found = try units.longest(tokens, at)
  suits = match found.meaning {
    // "2 floors" isn't the second floor.
    :floor => @is_ordinal
    :bedrooms | :bathrooms => (@could_be_count() or @number is none) and not @is_ordinal
    :money(_) | :area(_) | :length(_) => not @is_ordinal
  }

  if suits { Figure { ..self, unit: found.meaning, end: found.end } } else { none }
}

// A larger number isn't a count of rooms or floors, unless it's labelled as in "bathrooms: 100". So
// "under 300000 Bath" is a price and a city.
pub const max_likely_count = 99

pub fn Figure.could_be_count(self) -> Bool { @scale is :ones and @is_below(max_likely_count + 1) }

// Compares the number as it's written, before any "k" or "m".
pub fn Figure.is_below(self, limit: Int) -> Bool {
  @number is some(number) and number.numerator / number.denominator < limit
}

// Returns the figure's value if it's a whole number that fits in an Int.
pub fn Figure.whole(self) -> Amount? {
  number = try @number

  // Whoever types "£450.000" doesn't mean £450.
  if @scale is :ones and number.denominator == 1000 { return none }

  scaled = i128(number.numerator) * @scale.factor
  if scaled % number.denominator != 0 { return none }
  Amount.of(try Int.of(scaled / number.denominator))
}

// Converts between two units, given their sizes in any third one, to the nearest whole number.
pub fn Figure.converted(self, from_size: u32, to_size: u32) -> Amount? {
  require to_size > 0

  number = try @number
  numerator = i128(number.numerator) * @scale.factor * from_size
  denominator = i128(number.denominator) * to_size
  Amount.of(try Int.of((2 * numerator + denominator) / (2 * denominator)))
}

fn read_numeral(tokens: [Token], at: Size) -> Figure? {
  token = try tokens.get(at)
  if token.kind is :number {
    if end_of_odd_number(tokens, at) is some(end) { return Figure { number: none, end } }

    is_ordinal =
      key_at(tokens, at + 1) is "st" | "nd" | "rd" | "th" and token.touches(tokens[at + 1])
    end = if is_ordinal { at + 2 } else { at + 1 }
    return Figure { number: parse_decimal(token.key), is_ordinal, end }
  }

  key = key_at(tokens, at)
  ordinal = position_in(ordinals, key)
  numerator = try (ordinal else position_in(cardinals, key))
  Figure {
    number: if end_of_odd_number(tokens, at) is none {
      Fraction { numerator, denominator: 1 }
    } else {
      none
    },
    is_ordinal: ordinal is not none,
    end: at + 1,
  }
}

fn position_in(words: Str, key: Str) -> Size? {
  for position, word in words.split(' ') {
    if word == key { return position }
  }

  none
}

fn parse_decimal(digits: Str) -> Fraction? {
  (whole, fraction) = digits.cut('.')
  places = fraction else ""
  Fraction {
    numerator: try "{whole}{places}".to_int(),
    denominator: try 10.checked_pow(places.size),
  }
}

pub fn unit_at(tokens: [Token], at: Size) -> Unit? { units.longest(tokens, at)?.meaning }

pub fn currency_at(tokens: [Token], at: Size) -> Currency? {
  copy Currency.all.first_where(currency => currency.sign == key_at(tokens, at))
}

// The sign in "2 £450k" goes with the second number, and the one in "450€ 2 bed" with the first.
fn is_sign_of_next_number(tokens: [Token], figure: Figure, at: Size) -> Bool {
  currency_at(tokens, at) is not none
    and read_numeral(tokens, at + 1) is not none
    and not tokens[figure.end - 1].touches(tokens[at])
}

pub fn scale_at(tokens: [Token], at: Size) -> Scale? {
  match key_at(tokens, at) {
    "k" | "thousand" | "grand" => :thousands
    "m" | "million" | "mil" | "mn" => :millions
    else => none
  }
}

fn scale_after(tokens: [Token], figure: Figure) -> Scale? {
  is_length =
    key_at(tokens, figure.end) == "m" and figure.unit is none and means_metres(tokens, figure)
  if figure.is_ordinal or is_length { none } else { scale_at(tokens, figure.end) }
}

// An "m" is metres in "500m" and "50m from Kew", and millions in "1.2m".
fn means_metres(tokens: [Token], figure: Figure) -> Bool {
  after = figure.end + 1
  has_colon = key_at(tokens, after) is "from" | "to" and key_at(tokens, after + 1) == ":"
  next = if has_colon { after + 2 } else { after + 1 }
  leads_to_place = key_at(tokens, after) is "of" | "from" | "to" | "away"
    and currency_at(tokens, next) is none
    and tokens.get(next)?.kind != :number

  leads_to_place or not figure.is_below(100)
}

// What differs from one portal to the next, apart from its lists.

pub table Currency | sign: Str {
  pound            | "£"
  dollar           | "$"
  euro             | "€"
}

pub type AreaUnit = square_feet | square_metres

pub type ReadingCount = Int where it >= 1

pub data Settings {
  // A price in any other currency is reported as unrecognized.
  currency: Currency = :pound,
  // An area in the other unit is converted, to the nearest whole number.
  area_unit: AreaUnit = :square_feet,
  // A number with no unit is taken for a price from here up. A portal for rents would lower it.
  least_bare_price: Int = 10_000,
  // How many readings of a phrase to try. Each ambiguity can double their number.
  max_readings: ReadingCount = 16,
}

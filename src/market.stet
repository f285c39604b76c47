// How a portal measures prices and areas.

pub table Currency | sign: Str {
  pound            | "£"
  dollar           | "$"
  euro             | "€"
}

pub type AreaUnit = square_feet | square_metres

pub data Market {
  // A price in any other currency is reported as unrecognized.
  currency: Currency = :pound,
  // An area in the other unit is converted, to the nearest whole number.
  area_unit: AreaUnit = :square_feet,
  // A number with no unit is taken for a price from here up. A portal for rents would lower it.
  least_bare_price: Int = 10_000,
}

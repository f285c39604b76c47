// Draws a limit or a distance, types it in one of the ways that people do, and checks the values
// that pass. The wordings are written out here, so a slip in the library's own lists shows.

import /homesearch { Phrasebook }
import /src/filters { Condition, Filter, Quantity }
import /src/settings { Settings }
import /src/vocabulary { Place }
import ./generated { Jumble, phrase_for }
import ./portal { book, features, filters_offered, places, reading_of, readings, show }

table Comparison | prefixes: Str | suffixes: Str {
  under          | "under|below|less than|fewer than|lower than|cheaper than|smaller than|<" | ""
  at_most        | "up to|upto|max|maximum|at most|<=|≤|no more than|no higher than|no bigger than" | "max|maximum|at most|tops|or less|or fewer|or lower|or smaller|or under|or below|and under|and below"
  exactly        | "exactly|="   | ""
  at_least       | "from|min|minimum|at least|>=|≥|no less than|no fewer than|no lower than|no smaller than" | "+|plus|min|minimum|at least|or more|or higher|or bigger|or larger|or over|or above|and over|and above|and up|upwards"
  over           | "over|above|more than|greater than|higher than|bigger than|larger than|>" | ""
}

fn Comparison.holds(self, value: Int, amount: Int) -> Bool {
  match self {
    :under => value < amount
    :at_most => value <= amount
    :exactly => value == amount
    :at_least => value >= amount
    :over => value > amount
  }
}

// The # stands for the number.
table units(quantity: Quantity) -> Str {
  :price     => "£#|# pounds|# GBP|#£"
  :bedrooms  => "# bed|#-bed|# beds|# bedroom|# bedrooms|# bedroomed|# br|# bd"
  :bathrooms => "# bath|# baths|# bathroom|# bathrooms|# ba"
  :area      => "# sq ft|# sqft|# ft2|# ft²|# square feet|# square foot"
  :floor     => "# floor|# floors"
}

table labels(quantity: Quantity) -> Str {
  :price     => "price|priced|budget|cost|costing"
  :bedrooms  => "bed|beds|bedroom|bedrooms"
  :bathrooms => "bath|baths|bathroom|bathrooms"
  :area      => "area|size|floor area"
  :floor     => "floor|floors"
}

// What a number means with no comparison.
table usual(quantity: Quantity) -> Comparison {
  :price                            => :at_most
  :area                             => :at_least
  :bedrooms or :bathrooms or :floor => :exactly
}

// Takes the spellings in turn as `n` goes up.
fn one_of(spellings: Str, n: Int) -> Text {
  all = spellings.split('|').list()
  all[n % all.size]
}

type Multiple = Int where 1 <= it <= 999

// `style` picks among the ways to type it.
data Number { quantity: Quantity, size: Multiple, style: u8 }

fn Number.amount(self) -> Int {
  match @quantity {
    :price => @size * [1000, 10_000, 12_345][@style % 3]
    :area => @size * 7
    :bedrooms | :bathrooms | :floor => 1 + @size % if @style % 2 == 0 { 10 } else { 99 }
  }
}

fn Number.digits(self) -> Text {
  amount = @amount()
  match @quantity {
    :price if @style % 3 == 0 => "{@size}{one_of("k|K| k| thousand| grand", @style / 3)}"
    :price if @style % 3 == 1 =>
      "{@size / 100}.{(@size % 100).zero_pad(2)}{one_of("m| million| mil|mn", @style / 3)}"
    :price | :area => if @style / 3 % 2 == 0 { amount.with_commas() } else { "{amount}" }
    :floor if @style % 4 == 0 =>
      one_of("ground|first|second|third|fourth|fifth|sixth|seventh|eighth|ninth|tenth", amount)
    :floor => "{amount}{if amount / 10 == 1 { "th" } else { one_of("th|st|nd|rd|th|th|th|th|th|th", amount) }}"
    _ if @style % 4 == 0 => one_of("zero|one|two|three|four|five|six|seven|eight|nine|ten", amount)
    else => "{amount}"
  }
}

// A price needs no unit, since each that's drawn has a "k" or an "m" or is large enough.
fn Number.with_unit(self, digits: Str, n: u8) -> Text {
  one_of(if @quantity is :price { "#|{units(:price)}" } else { units(@quantity) }, n)
    .replace("#", digits)
}

type Wording = bare | prefix(Comparison) | suffix(Suffixed) | labelled(Comparison?)
type Suffixed = Comparison where it is :at_most | :at_least

data Limit { number: Number, wording: Wording, unit: u8, spelling: u8 }

fn Limit.words(self) -> Text {
  figure = @number.with_unit(@number.digits(), @unit)
  match @wording {
    :bare => figure
    :prefix(comparison) => "{one_of(comparison.prefixes, @spelling)} {figure}"
    :suffix(comparison) => "{figure} {one_of(comparison.suffixes, @spelling)}".replace(" +", "+")
    :labelled(comparison) => {
      prefix = if comparison is some(typed) { one_of(typed.prefixes, @spelling) } else { "" }
      "{one_of(labels(@number.quantity), @unit)}: {prefix} {@number.digits()}"
    }
  }
}

fn Limit.comparison(self) -> Comparison {
  match @wording {
    :bare | :labelled(none) => usual(@number.quantity)
    :prefix(comparison) | :labelled(some(comparison)) => comparison
    :suffix(comparison) => comparison
  }
}

// Says whether a home whose `quantity` has this value passes a filter, which has to be on that.
fn passes(filter: Filter, quantity: Quantity, value: Int) -> Bool {
  :one(Condition { quality: :limit(limited, range), is_negated }) =
    filter else panic("it isn't one limit")
  if limited != quantity { panic("it limits the {limited.name}") }

  is_negated != (range.low <= value and (range.high is none or value <= (range.high else 0)))
}

fn values_around(amount: Int) -> List<Int> { [0, amount - 1, amount, amount + 1, Int.max_value()] }

fn Limit.is_read_as(self, filter: Filter, is_negated: Bool = false) -> Bool {
  values_around(@number.amount()).all(value => {
    is_wanted = @comparison().holds(value, @number.amount()) != is_negated
    passes(filter, @number.quantity, value) == is_wanted
  })
}

// Returns the filters of the first reading, in which every word has to be understood.
fn filters_of(phrase: Str, settings: Settings = Settings {}) -> List<Filter> {
  reading = book(settings).parse(phrase).readings[0]
  if not reading.unrecognized_words().is_empty() { panic("some of '{phrase}' wasn't understood") }
  reading.filters()
}

test "a limit passes just the values that its words say" (limit: Limit) {
  expect filters_of(limit.words()) is [only] and limit.is_read_as(only)
  expect filters_of("not {limit.words()}") is [only] and limit.is_read_as(only, is_negated: true)
}

test "every spelling of a comparison, a unit and a label has its meaning" {
  number = Number { quantity: each(Quantity.all), size: 5, style: 0 }
  for comparison in Comparison.all {
    var wordings: List<Wording> = [:bare, :prefix(comparison), :labelled(comparison)]
    if comparison is :at_most | :at_least { wordings.push(:suffix(comparison)) }
    for wording in wordings {
      for n in 0..15 {
        limit = Limit { number, wording, unit: u8(n), spelling: u8(n) }
        expect filters_of(limit.words()) is [only] and limit.is_read_as(only)
      }
    }
  }
}

type Limits = List<Limit> where 2 <= it.size <= 4

test "each number goes with its own quantity and comparison" (limits: Limits) {
  for separator in [", ", "; ", " with ", " flat "] {
    // Before a word, "plus" means "and".
    phrase = limits.map(limit => limit.words()).join(separator).replace(" plus ", " plus, ")
    filters =
      filters_of(phrase).filter(filter => filter != :one(Condition { quality: :feature("flat") }))

    expect filters.size == limits.size
    for at, limit in limits { expect limit.is_read_as(filters[at]) }
  }
}

test "a range passes its ends and the values between, and isn't swapped" (
  first: Number,
  size: Multiple,
  unit: u8,
) {
  last = Number { ..first, size }

  // A hyphen that touches a word counts as a space, unless it's between counts of rooms.
  dashed = if last.digits()[0].is_letter() and first.quantity is :floor { "< - >" } else { "<->" }
  for shape in [dashed, "< to >", "from < to >", "between < and >", "between: < and >"] {
    for opening in [first.digits(), first.with_unit(first.digits(), unit)] {
      phrase = shape.replace("<", opening).replace(">", last.with_unit(last.digits(), unit))
      [only] = filters_of(phrase) else panic("'{phrase}' isn't one filter")
      for value in values_around(first.amount()) + values_around(last.amount()) {
        expect passes(only, first.quantity, value) == (first.amount() <= value <= last.amount())
      }
    }
  }
}

type Rooms = Int where 0 <= it <= 10

test "a range of rooms means the same in words as in digits" (
  low: Rooms,
  high: Rooms,
  picks: (u8, u8, u8),
) {
  before =
    one_of("|no|from|top floor|Kew area|near work|baths: 1 -|area: 800 -|£450k -|4 bed or", picks.0)
  shape =
    one_of("<-> bed|<–> baths|<-bed->-bed|< bed-> bed|beds: <->|<-> or 5 bed|<->-bedroom", picks.1)
  after = one_of("|flats|, garden|in Kew|or more|under 450k", picks.2)
  phrase = "{before} {shape} {after}"

  // Far from its unit, a number counts no rooms after a label, or in the name of an unlisted place.
  if before is "top floor" | "Kew area" | "near work" and shape.contains(" or ") { return }

  words = "zero|one|two|three|four|five|six|seven|eight|nine|ten"
  in_digits = filters_offered(phrase.replace("<", "{low}").replace(">", "{high}"))
  for first in ["{low}", one_of(words, low)] {
    expect filters_offered(phrase.replace("<", first).replace(">", one_of(words, high)))
      == in_digits
  }
}

test "a range's first figure takes the thousands of its last" (low: Multiple, high: Multiple) {
  expect filters_of("{low}-{high}k") == filters_of("{low}000 pounds to {high}000 pounds")
}

test "an area in the other unit is the nearest whole number" (size: u16) {
  unit = each("sqm", "sq m", "m2", "m²", "square metres", "square meters")
  square_feet = (F64(size) / (0.3048 * 0.3048)).round()
  expect filters_of("{size} {unit}") == filters_of("{square_feet} sq ft")

  metric = Settings { area_unit: :square_metres }
  square_metres = (F64(size) * 0.3048 * 0.3048).round()
  expect filters_of("{size} sq ft", metric) == filters_of("{square_metres} {unit}", metric)
}

table Length | units: Str                                         | millimetres: Int {
  metre      | "metre|metres|meter|meters|m"                      | 1000
  kilometre  | "km|kms|kilometre|kilometres|kilometer|kilometers" | 1_000_000
  mile       | "mi|mile|miles"                                    | 1_609_344
}

test "a distance is the nearest whole number of metres" (tenths: u16, length: Length, n: u8) {
  figure = "{tenths / 10}.{tenths % 10} {one_of(length.units, n)}"
  metres = (tenths * length.millimetres + 5000) / 10_000
  within = Condition { quality: :place("Kew", :within_metres(metres)) }
  for phrase in ["within {figure} of Kew", "{figure} from Kew", "under {figure} away from Kew"] {
    expect filters_of(phrase) == [:one(within)]
  }

  for phrase in ["over {figure} from Kew", "at least {figure} from Kew"] {
    expect filters_of(phrase) == [:one(Condition { ..within, is_negated: true })]
  }
}

test "further and closer read as more and less do before a distance" (
  before: Jumble,
  after: Jumble,
  picks: (u8, u8, u8),
  length: Length,
  seed: u64,
) {
  left = "{phrase_for(before, seed)} {one_of("|no|not|within|near work|2 bed or", picks.0)}"
  distance = "{100 + Int(picks.1)} {one_of(length.units, picks.1)}"
  right = "{distance} {one_of("from Kew|to Kew or Bow|away from Ely|", picks.2)} {phrase_for(after, seed)}"
  for (word, plain) in [
    ("further", "more"),
    ("farther", "more"),
    ("closer", "less"),
    ("nearer", "less"),
  ] {
    expect readings("{left} {word} than {right}")
      == readings("{left} {plain} than {right}").replace("{plain} than", "{word} than")
  }
}

// A wish that begins with a number, which may be some way from its unit.
type Numbered =
  | limit(Limit)
  | range(Number, last_size: Multiple, unit: u8)
  | choice(Number, last_size: Multiple, unit: u8)
  | at_least(Number, unit: u8)
  | distance(Multiple)

fn Numbered.number(self) -> Number? {
  match self {
    :limit(limit) => limit.number
    :range(number, _, _) | :choice(number, _, _) | :at_least(number, _) => number
    :distance(_) => none
  }
}

fn Numbered.words(self) -> Text {
  match self {
    :limit(limit) => limit.words()
    :range(first, size, unit) => {
      last = Number { ..first, size }
      joint = if last.digits()[0].is_letter() or unit % 2 == 0 { " to " } else { "-" }
      first.digits() + joint + last.with_unit(last.digits(), unit)
    }
    :choice(first, size, unit) => {
      last = Number { ..first, size }
      opening = if first.quantity.is_count {
        "{first.digits()}, ".repeat(unit % 2) + first.digits()
      } else {
        first.with_unit(first.digits(), unit)
      }

      "{opening} or {last.with_unit(last.digits(), unit)}"
    }
    :at_least(number, unit) => if number.quantity is :price {
      number.with_unit(number.digits(), unit) + "+"
    } else {
      number.with_unit("{number.digits()}+", unit).replace("+-", "+ ")
    }
    :distance(size) => "{size} miles from Kew"
  }
}

// It's drawn from 100,000 up, since "area: 800 - 20,000" may well be a range.
fn Numbered.with_likely_price(self) -> Numbered {
  match self {
    :limit(limit) => :limit(Limit { ..limit, number: limit.number.with_likely_price() })
    :range(first, size, unit) => :range(first.with_likely_price(), size, unit)
    :choice(first, size, unit) => :choice(first.with_likely_price(), size, unit)
    :at_least(number, unit) => :at_least(number.with_likely_price(), unit)
    :distance(_) => self
  }
}

fn Number.with_likely_price(self) -> Number {
  if @quantity is :price { Number { ..self, size: max(@size, 100) } } else { self }
}

test "a dash parts wishes about two things just as a semicolon does" (
  first: Numbered,
  second: Numbered,
) {
  if first.number()?.quantity == second.number()?.quantity { return }

  (left, right) = (first.with_likely_price().words(), second.with_likely_price().words())
  for dash in [" - ", " – "] {
    expect filters_of("{left}{dash}{right}") == filters_of("{left}; {right}")
  }
}

// Each could go on from the limit before it.
const first_words =
  "Mile|Metre|Grand|Million|K|Euro|Square Foot|Bath|Floor|Max|Tops|Plus|Or More|To Nine"

test "a limit and a place mean the same with no comma between them" (limit: Limit, n: u8) {
  name = "{one_of(first_words, n)} End"
  phrasebook = Phrasebook.new([Place { id: "End", name }], [], Settings {})
  apart = phrasebook.parse("{limit.words()}, {name}").readings[0]
  expect apart.wishes.size == 2 and apart.problems.is_empty()
  expect phrasebook.parse("{limit.words()} {name}").readings.any(reading => {
    reading.filters() == apart.filters() and reading.problems.is_empty()
  })
}

const sequels =
  "in Kew|near Kew|with a lift|house|a garden|no lift|Camden|2 bath|2-3 bath|under 2 bath"

test "a comparison after a limit is offered whatever follows it" (
  number: Number,
  comparison: Suffixed,
  spelling: u8,
  n: u8,
) {
  words = Limit { number, wording: :suffix(comparison), unit: 0, spelling }.words()
  sequel =
    one_of(sequels, n).replace("bath", if number.quantity is :bathrooms { "bed" } else { "bath" })
  apart = filters_of("{words}; {sequel}")
  expect book().parse("{words} {sequel}").readings.any(reading => reading.filters() == apart)
}

test "a range that's followed by or more has no top" (first: Number, size: Multiple, spelling: u8) {
  range = Numbered.range(first, size, 0).words()
  suffix = one_of(Comparison.at_least.suffixes, spelling)
  [only] = filters_of("{range} {suffix}") else panic("it isn't one filter")
  for value in values_around(first.amount()) {
    expect passes(only, first.quantity, value) == (value >= first.amount())
  }
}

type Digit = Int where 1 <= it <= 9

// Ways of writing a number that the library doesn't read.
type OddNumber =
  | spaced(thousands: Multiple, rest: Multiple)
  | decimal_comma(Digit, tenths: Digit)
  | fraction(Digit, Digit)
  | half(Digit)
  | in_words(tens: Digit, ones: Digit)

fn OddNumber.phrases(self) -> List<Text> {
  (number, shapes) = match self {
    :spaced(thousands, rest) =>
      ("{thousands} {(rest - 1).zero_pad(3)}", "£#|under £#|£#-£900k|£100k-£#|£# 000|from £# to 2m")
    :decimal_comma(ones, tenths) =>
      ("{ones},{tenths}", "£#m|under #m|#5 million|within # km of Kew|9# sqm|1-#m")
    :fraction(top, bottom) => ("{top}/{bottom}", "# mile from Kew|within 1 # miles of Kew|£#m")
    :half(ones) => ("{ones}", "#½ bath|# 1/2 baths|£#½m|within #¼ miles of Kew")
    :in_words(tens, ones) => (
      one_of("two hundred and|twenty|thirty|forty|fifty|sixty|seventy|eighty|ninety", tens - 1)
        + one_of("-| ", ones)
        + one_of("one|two|three|four|five|six|seven|eight|nine", ones - 1),
      "# thousand|under # grand|# bed|within # miles of Kew|# sqm",
    )
  }

  shapes.split('|').map(shape => shape.replace("#", number))
}

test "no filter is made of part of a number" (number: OddNumber) {
  for phrase in number.phrases() {
    for reading in book().parse("flat, {phrase}, garden").readings {
      expect reading.wishes.size == 2 and not reading.unrecognized_words().is_empty()
    }
  }
}

// A wish whose words have a # after each comparison, "from" or "to", where a colon may go.
type Colons = prefixed(Number, Comparison, spelling: u8) | range(Number, last_size: Multiple)

fn Colons.words(self, n: u8) -> Text {
  match self {
    :prefixed(number, comparison, spelling) => {
      shape = one_of("P# N|P# the N|P of# N|L P# N|L: P# N", n)
      shape
        .replace("L", one_of(labels(number.quantity), n))
        .replace("N", number.with_unit(number.digits(), n).lower_ascii())
        .replace("P", one_of(comparison.prefixes, spelling))
    }
    :range(first, size) => {
      last = Number { ..first, size }
      "{one_of("from# |", n)}{first.digits()} to# {last.with_unit(last.digits(), n / 2)}"
    }
  }
}

type ColonWishes = List<(Colons, u8, u8)> where 1 <= it.size <= 3

test "a colon before a number changes no filter and gets no word reported" (
  wishes: ColonWishes,
  before: Jumble,
  seed: u64,
) {
  var phrase = phrase_for(before, seed)
  for (wish, n, joint) in wishes {
    phrase.add(one_of(" |, | or | and | - | 2 bed | 450k | 450k or | no ", joint) + wish.words(n))
  }

  (plain, with_colons) = (phrase.replace("#", ""), phrase.replace("#", each(":", " :")))
  expect filters_offered(with_colons) == filters_offered(plain)
  expect reported_words(with_colons) == reported_words(plain)
}

// "The" is left out, since "1km from the 1st floor" reports it and "1km from: the 1st floor"
// doesn't.
fn reported_words(phrase: Str) -> Text {
  reading_of(phrase)
    .unrecognized_words()
    .join("")
    .replace(":", "")
    .replace(" ", "")
    .replace("the", "")
}

// Returns a limit that's a single number, with its unit or its label.
fn Number.alone(self, n: u8) -> Text {
  figure = @with_unit(@digits(), n / 3)
  if n % 3 == 0 { "{one_of(labels(@quantity), n / 3)}: {figure}" } else { figure }
}

test "up to between two limits passes its ends and the values between" (
  first: Number,
  size: Multiple,
  style: u8,
  picks: (u8, u8),
) {
  last = Number { ..first, size, style }
  phrase = "{first.alone(picks.0)} {each("up to", "upto")} {last.with_unit(last.digits(), picks.1)}"
  [only] = filters_of(phrase) else panic("'{phrase}' isn't one filter")
  for value in values_around(first.amount()) + values_around(last.amount()) {
    expect passes(only, first.quantity, value) == (first.amount() <= value <= last.amount())
  }
}

test "a range reads the same with up to as with to, whatever is round it" (
  first: Number,
  size: Multiple,
  picks: (u8, u8, u8, u8),
  before: Jumble,
  after: Jumble,
  seed: u64,
) {
  last = Number { ..first, size }
  other = if first.quantity is :bathrooms { "1 bed" } else { "1 bath" }
  lead = one_of(",|flat|no|or|between|near work|on the|don't need|ideally|{other} -", picks.2)
  sequel = one_of(",|flat|or more,|max,|or|in Kew|if possible|Mile End", picks.3)
  phrase = "{phrase_for(before, seed)}; {lead} {first.alone(picks.0)} _ "
    + "{last.with_unit(last.digits(), picks.1)} {sequel} {phrase_for(after, seed)}"

  phrasebook =
    Phrasebook.new(places + [Place { id: "End", name: "Mile End" }], features, Settings {})
  with_to = phrasebook.parse(phrase.replace("_", "to")).readings
  with_up_to = phrasebook.parse(phrase.replace("_", "up to")).readings
  expect with_up_to.map(reading => reading.requests()) == with_to.map(reading => reading.requests())

  // Neither makes a range of "£300k to 450k Mile End", where just "to" is then reported.
  if sequel == "Mile End" and first.quantity is :price { return }

  expect with_up_to.map(reading => show(reading).replace("up to", "to"))
    == with_to.map(reading => show(reading).replace("up to", "to"))
}

test "up to parts limits on two things just as a semicolon does" (
  first: Number,
  last: Number,
  picks: (u8, u8),
) {
  if first.quantity == last.quantity { return }

  (left, right) = (first.with_likely_price(), last.with_likely_price())
  (low, high) = (left.alone(picks.0), right.with_unit(right.digits(), picks.1))
  expect filters_of("{low} up to {high}") == filters_of("{low}; up to {high}")
}

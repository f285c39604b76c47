// Reads a limit on a quantity, such as "2-3 bed", "under 450k" or "beds: 2+".

import ./figures { Figure, Unit, read_number }
import ./filters { Amount, Condition, Quantity, Range }
import ./keywords { keywords }
import ./lexicon { Lexicon, Match }
import ./settings { AreaUnit, Settings }
import ./pieces { Meaning, Step }
import ./ranges { after_joint, are_two_wishes, make_a_range, scaled_like }
import ./spellings { name_meant }
import ./tokens { Token, key_at }
import ./up_to { after_up_to, settle_up_to }

pub type Comparison = under | at_most | exactly | at_least | over
type Chance = nil | unlikely | likely | certain

// A limit as it was typed, in the tokens from `start` up to `end`. It's a range if it has a `last`
// figure, and a comparison then opens its top, as in "2-3 bed+".
pub data Limit {
  label: Quantity?,
  // Whether that's "area" or "size" with no colon, which may be no label at all.
  has_loose_label: Bool,
  comparison: Comparison?,
  first: Figure,
  last: Figure?,
  start: Size,
  end: Size,
}

// The words before a limit's first figure, which begins at `end`.
data Opening {
  label: Quantity?,
  has_loose_label: Bool,
  // Whether they begin with a label and a colon, after which a count may be of any size.
  has_colon: Bool,
  comparison: Comparison?,
  range_word: RangeWord?,
  end: Size,
}

// "From" is a comparison unless a range follows it, and "between" has to have one.
type RangeWord = from | between

// From here up, a number with no unit is too large to be made an area by a loose label.
const least_unlikely_area = 10_000

const prefixes: Lexicon<Comparison> = Lexicon<Comparison>.of([
  (:under, "under|below|less than|fewer than|lower than|cheaper than|smaller than|<"),
  (:at_most, "up to|upto|max|maximum|at most|<=|≤"),
  (:at_most, "no more than|no higher than|no bigger than"),
  (:exactly, "exactly|="),
  (:at_least, "from|min|minimum|at least|>=|≥"),
  (:at_least, "no less than|no fewer than|no lower than|no smaller than"),
  (:over, "over|above|more than|greater than|higher than|bigger than|larger than|>"),
])

// These are only comparisons before a distance.
const distance_prefixes: Lexicon<Comparison> = Lexicon<Comparison>.of([
  (:under, "closer than|nearer than"),
  (:at_most, "no further than|no farther than"),
  (:at_least, "no closer than|no nearer than"),
  (:over, "further than|farther than"),
])

const suffixes: Lexicon<Comparison> = Lexicon<Comparison>.of([
  (:at_most, "max|maximum|at most|tops|or less|or fewer|or lower|or smaller"),
  (:at_most, "or under|or below|and under|and below"),
  (:at_least, "+|plus|min|minimum|at least|or more|or higher|or bigger|or larger"),
  (:at_least, "or over|or above|and over|and above|and up|upwards"),
])

const labels: Lexicon<Quantity> = Lexicon<Quantity>.of([
  (:price, "price|priced|budget|cost|costing"),
  (:bedrooms, "bed|beds|bedroom|bedrooms"),
  (:bathrooms, "bath|baths|bathroom|bathrooms"),
  (:area, "area|size|floor area"),
  (:floor, "floor|floors"),
])

// Returns the ways to read a limit that begins at `start`, with the likeliest first.
pub fn limit_steps(settings: Settings, tokens: [Token], start: Size) -> List<Step> {
  claim every step in result {
    step.meaning is not :keyword(_) and name_meant(step.meaning) is none
  }

  typed = read_limit(tokens, start) else return []
  typed.steps(settings, tokens, cut: tokens.size)
}

// Does the same for a limit that was read as if the phrase ended at `cut`.
pub fn Limit.steps(self, settings: Settings, tokens: [Token], cut: Size) -> List<Step> {
  claim every step in result {
    step.meaning is not :keyword(_) and name_meant(step.meaning) is none
  }

  limit = @settled(settings, tokens, cut) else return []
  plain = step_for(settings, limit)
  suffix = suffixes.longest(tokens[..cut], limit.end) else return [plain]
  if limit.comparison is not none or (limit.last is not none and suffix.meaning is not :at_least) {
    return [plain]
  }

  suffixed = step_for(settings, Limit { ..limit, comparison: suffix.meaning, end: suffix.end })
  match chance_of_suffix(settings, tokens[..cut], limit, suffix.meaning) {
    :certain => [suffixed]
    :likely => [suffixed, plain]
    :unlikely => [plain, suffixed]
    :nil => [plain]
  }
}

// A distance such as "within 2 miles of", whose place should begin at `end`. `metres` is none if it
// can't be used, as a range can't.
pub data Radius { metres: Amount?, is_outside: Bool, end: Size }

pub fn read_radius(settings: Settings, tokens: [Token], start: Size) -> Radius? {
  claim if result is some(radius) { start <= radius.end }

  typed = try read_limit(tokens, if key_at(tokens, start) == "within" { start + 1 } else { start })
  some(:length(millimetres)) = typed.unit() else return none
  limit = try typed.settled(settings, tokens, cut: tokens.size)

  link = if key_at(tokens, limit.end) == "away" { limit.end + 1 } else { limit.end }
  if key_at(tokens, link) is not "of" | "from" | "to" { return none }

  is_usable = limit.last is none and limit.comparison != :exactly
  metres = if is_usable { limit.first.converted(millimetres, 1000) } else { none }
  Radius { metres, is_outside: limit.comparison is some(:at_least | :over), end: link + 1 }
}

// Says how the limit at `start` is introduced: as in "beds: 2", as in "beds 2", or by no label.
pub type Labelling = with_colon | without_colon | unlabelled

pub fn labelling_at(tokens: [Token], start: Size) -> Labelling {
  label = labels.longest(tokens, start) else return :unlabelled
  if key_at(tokens, label.end) == ":" { :with_colon } else { :without_colon }
}

fn settled_limit_at(settings: Settings, tokens: [Token], start: Size) -> Limit? {
  (try read_limit(tokens, start)).settled(settings, tokens, cut: tokens.size)
}

// Returns what the words come to, which may be a shorter limit or none.
fn Limit.settled(self, settings: Settings, tokens: [Token], cut: Size) -> Limit? {
  limit = try settle_up_to(settings, tokens, self, cut)
  if limit.is_mislabelled() { none } else { limit }
}

// The "area" in "the Camden area under 430k" labels nothing.
pub fn Limit.is_mislabelled(self) -> Bool {
  @has_loose_label and @unit() is none and [@scaled_first(), @last else @first].any(figure => {
    figure.whole() is some(amount) and amount >= least_unlikely_area
  })
}

// Goes by the form of the words alone, so what it returns has yet to be settled.
pub fn read_limit(tokens: [Token], start: Size) -> Limit? {
  opening = read_opening(tokens, start)
  first = try read_figure(tokens, opening.end, opening.label, opening.has_colon)
  single = Limit {
    label: opening.label,
    has_loose_label: opening.has_loose_label,
    comparison: opening.comparison,
    first,
    last: none,
    start,
    end: first.end,
  }

  if last_of_range(tokens, opening, first) is some(last) {
    return Limit { ..single, comparison: none, last, end: last.end }
  }

  if opening.range_word == :between { none } else { with_infix(tokens, single) else single }
}

fn read_opening(tokens: [Token], start: Size) -> Opening {
  var at = start
  var comparison = take_prefix(tokens, edit at)
  has_loose_label = key_at(tokens, at) is "area" | "size" and key_at(tokens, at + 1) != ":"
  label = take_label(tokens, edit at)
  if comparison is none and label is not none { comparison = take_prefix(tokens, edit at) }

  range_word = range_word_at(tokens, at, comparison)
  if range_word == :between { at = after_colon(tokens, at + 1) }
  if at > start and key_at(tokens, at) == "the" { at += 1 }

  has_colon = label is not none and labelling_at(tokens, start) is :with_colon
  Opening { label, has_loose_label, has_colon, comparison, range_word, end: at }
}

// Finds a "between" at `at`, or a "from" that has just been taken for the comparison.
fn range_word_at(tokens: [Token], at: Size, comparison: Comparison?) -> RangeWord? {
  if comparison is none {
    return if key_at(tokens, at) == "between" { :between } else { none }
  }

  last_word = if key_at(tokens, at - 1) == ":" { at - 2 } else { at - 1 }
  if key_at(tokens, last_word) == "from" { :from } else { none }
}

// Returns the last figure of the range that begins with `first`, if there is one.
fn last_of_range(tokens: [Token], opening: Opening, first: Figure) -> Figure? {
  joint_end = match (opening.comparison, opening.range_word) {
    (_, some(:between)) if key_at(tokens, first.end) == "and" => first.end + 1
    (none, _) => try (after_joint(tokens, opening.label, first) else after_up_to(tokens, first.end))
    (_, some(:from)) => try after_joint(tokens, opening.label, first)
    else => return none
  }

  last = try read_figure(tokens, joint_end, opening.label, opening.has_colon)
  is_range =
    make_a_range(first, last) and not are_two_wishes(tokens, opening.label, first, joint_end, last)

  if is_range { last } else { none }
}

// The comparison can come before the unit, as in "2+ bed" and "2 or more beds".
fn with_infix(tokens: [Token], single: Limit) -> Limit? {
  if single.comparison is not none or single.label is not none { return none }

  infix = try suffixes.longest(tokens, single.end)
  figure = try single.first.with_unit_at(tokens, infix.end)
  Limit { ..single, comparison: infix.meaning, first: figure, end: figure.end }
}

fn take_prefix(tokens: [Token], edit at: Size) -> Comparison? {
  found = try (prefixes.longest(tokens, at) else distance_prefix_at(tokens, at))
  at = after_colon(
    tokens,
    if key_at(tokens, found.end) == "of" { found.end + 1 } else { found.end },
  )
  found.meaning
}

fn distance_prefix_at(tokens: [Token], at: Size) -> Match<Comparison>? {
  // This runs at nearly every word, and is quicker than looking one up.
  if key_at(tokens, at + 1) != "than" and key_at(tokens, at + 2) != "than" { return none }

  found = try distance_prefixes.longest(tokens, at)
  figure = try read_figure(tokens, after_colon(tokens, found.end), label: none, has_colon: false)
  if figure.unit is some(:length(_)) { found } else { none }
}

fn take_label(tokens: [Token], edit at: Size) -> Quantity? {
  found = try labels.longest(tokens, at)

  // A dash comes between this word and the number in "two bed-three bed".
  if at > 0
      and read_figure(tokens, at - 1, label: none, has_colon: false) is some(count)
      and after_joint(tokens, none, count) == found.end {
    return none
  }

  at = if key_at(tokens, found.end) is ":" | "of" | "is" { found.end + 1 } else { found.end }
  found.meaning
}

// After a label, another quantity's unit is left for the next limit, as in "beds 2 baths 1".
pub fn read_figure(tokens: [Token], at: Size, label: Quantity?, has_colon: Bool) -> Figure? {
  number = try read_number(tokens, at)
  with_unit = number.with_unit_at(tokens, number.end)
  quantity = label else return (with_unit else number)
  if with_unit?.unit is some(unit) and measured_by(unit) == quantity { return with_unit }

  // After "budget", the "m" in "2m to spend" isn't metres.
  if quantity is :price and number.scale is :ones and key_at(tokens, number.end) == "m" {
    return Figure { ..number, scale: :millions, end: number.end + 1 }
  }

  suits = if quantity.is_count {
    number.unit is none and (has_colon or number.could_be_count())
  } else {
    not number.is_ordinal and (number.unit is none or quantity is :price)
  }

  if suits { number } else { none }
}

// Returns the number with its unit, which may follow a comparison, as in "2+ bed".
pub fn with_later_unit(tokens: [Token], number: Figure) -> Figure? {
  number.with_unit_at(tokens, after_suffix(tokens, number.end))
}

// Passes over any words at `at` such as "max" or "or more".
pub fn after_suffix(tokens: [Token], at: Size) -> Size {
  if suffixes.longest(tokens, at) is some(found) { after_colon(tokens, found.end) } else { at }
}

// Passes over a colon at `at`, if a number follows it.
pub fn after_colon(tokens: [Token], at: Size) -> Size {
  if key_at(tokens, at) != ":" { return at }

  start = if key_at(tokens, at + 1) == "the" { at + 2 } else { at + 1 }
  if read_number(tokens, start) is none { at } else { at + 1 }
}

// Says whether the colon at `at` is between a comparison or a "to" and a number. It then parts
// nothing, even if it's in no limit, as in "450k max: 2 bed".
pub fn is_idle_colon(tokens: [Token], at: Size) -> Bool {
  after_colon(tokens, at) > at
    and (key_at(tokens, at - 1) == "to"
      or [1, 2, 3].any(size => size <= at and prefixes.longest(tokens, at - size)?.end == at))
}

// Says whether the comparison after a limit is its own. It may begin the next limit, as in "2 bed
// and under 450k", or just join two wishes, as in "2 bed + garden".
fn chance_of_suffix(
  settings: Settings,
  tokens: [Token],
  limit: Limit,
  suffix: Comparison,
) -> Chance {
  match key_at(tokens, limit.end) {
    "+" | "plus" => chance_of_plus(tokens, limit.end)
    "or" | "and" => chance_after_joint(settings, tokens, limit, suffix)
    _ if settled_limit_at(settings, tokens, limit.end) is none => :certain
    // The "max" in "450k max 2 bed" could go either way, and is likelier to go with the price.
    _ if quantity_of(settings, limit) == :price and limit.last is none => :likely
    else => :unlikely
  }
}

fn chance_after_joint(
  settings: Settings,
  tokens: [Token],
  limit: Limit,
  suffix: Comparison,
) -> Chance {
  with_comparison = settled_limit_at(settings, tokens, limit.end + 1) else return :certain

  // The next limit may be longer without the comparison, as in "450k or under 2-3 bed".
  rest = settled_limit_at(settings, tokens, after_suffix(tokens, limit.end))
  next = if rest is some(range) and range.end > with_comparison.end {
    range
  } else {
    with_comparison
  }

  quantity = quantity_of(settings, limit) else return :nil
  other = quantity_of(settings, next) else return :nil

  // The writer relies on "2 bed or under £450k" having one reading.
  is_as_written =
    quantity.is_count and not other.is_count and key_at(tokens, limit.end + 1) is "under" | "over"

  if other == quantity or is_as_written { return :nil }

  // The "or under" in "450k or under 2 bed" only says what a price means anyway.
  if key_at(tokens, limit.end) == "or" and suffix == usual_comparison(quantity) {
    :likely
  } else {
    :unlikely
  }
}

fn chance_of_plus(tokens: [Token], at: Size) -> Chance {
  next = tokens.get(at + 1) else return :certain
  if next.kind is :mark and read_number(tokens, at + 1) is none { return :certain }

  if tokens[at].kind is :mark {
    return if tokens[at - 1].touches(tokens[at]) and not tokens[at].touches(next) {
      :certain
    } else {
      :unlikely
    }
  }

  match keywords.longest(tokens, at + 1)?.meaning {
    some(:inside | :near | :including | :conjunction | :disjunction | :stop) => :likely
    else => :unlikely
  }
}

fn step_for(settings: Settings, limit: Limit) -> Step {
  Step { meaning: meaning_of(settings, limit) else :unknown, end: limit.end }
}

pub fn meaning_of(settings: Settings, limit: Limit) -> Meaning? {
  quantity = quantity_of(settings, limit) else return as_bare_count(settings, limit)
  range = try range_of(settings, limit, usually: usual_comparison(quantity))
  :condition(Condition { quality: :limit(quantity, range) })
}

fn as_bare_count(settings: Settings, limit: Limit) -> Meaning? {
  if limit.unit() is not none or not (limit.last else limit.first).could_be_count() { return none }
  :bare_count(try range_of(settings, limit, usually: :exactly), limit.first.is_ordinal)
}

fn Limit.unit(self) -> Unit? { @first.unit else @last?.unit }

// The first figure of a range may take its scale from the last, as in "400-450k".
fn Limit.scaled_first(self) -> Figure {
  if @last is some(last) { scaled_like(@first, last, @label) } else { @first }
}

pub fn quantity_of(settings: Settings, limit: Limit) -> Quantity? {
  if limit.unit() is some(unit) {
    is_foreign = unit is :money(currency) and currency != settings.currency
    return if is_foreign { none } else { measured_by(unit) }
  }

  largest = limit.last else limit.first
  is_price = not largest.is_ordinal
    and (largest.scale is not :ones or not largest.is_below(settings.least_bare_price))

  if limit.label is none and is_price { :price } else { limit.label }
}

pub table measured_by(unit: Unit) -> Quantity? {
  :money(_)  => :price
  :bedrooms  => :bedrooms
  :bathrooms => :bathrooms
  :floor     => :floor
  :area(_)   => :area
  :length(_) => none
}

// What a number means with no comparison: "450k" is a budget, and "80 sqm" is the least that will
// do.
table usual_comparison(quantity: Quantity) -> Comparison {
  :price                            => :at_most
  :area                             => :at_least
  :bedrooms or :bathrooms or :floor => :exactly
}

fn range_of(settings: Settings, limit: Limit, usually: Comparison) -> Range? {
  amount = try amount_of(settings, limit.scaled_first(), limit.unit())
  if limit.last is some(last) and limit.comparison is none {
    return Range { low: amount, high: try amount_of(settings, last, limit.unit()) }
  }

  compared(limit.comparison else usually, amount)
}

fn compared(comparison: Comparison, amount: Amount) -> Range? {
  match comparison {
    :under => Range { high: try Amount.of(amount - 1) }
    :at_most => Range { high: amount }
    :exactly => Range { low: amount, high: amount }
    :at_least => Range { low: amount }
    :over => Range { low: try amount.checked_add(1) }
  }
}

fn amount_of(settings: Settings, figure: Figure, unit: Unit?) -> Amount? {
  if unit is some(:area(typed)) and typed != settings.area_unit {
    figure.converted(relative_size(typed), relative_size(settings.area_unit))
  } else {
    figure.whole()
  }
}

// A square foot is exactly 0.09290304 square metres.
table relative_size(unit: AreaUnit) -> u32 {
  :square_feet   => 9_290_304
  :square_metres => 100_000_000
}

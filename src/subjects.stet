// Sees every condition as a range of values of one subject, so that they can be tested against each
// other in one way.

import ./filters { Amount, Condition, Filter, Quality, Quantity, Range }

// A feature and nearness are 0 for a home that lacks them. A distance is in metres, and is 0 inside
// the place.
pub type Subject = quantity(Quantity) | feature(Text) | nearness(Text) | distance(Text)

pub fn subject_of(quality: Quality) -> Subject {
  match quality {
    :limit(quantity, _) => :quantity(quantity)
    :feature(id) => :feature(id)
    :place(id, :near) => :nearness(id)
    :place(id, :inside | :within_metres(_)) => :distance(id)
  }
}

pub fn range_of(quality: Quality) -> Range {
  match quality {
    :limit(_, range) => range
    :feature(_) | :place(_, :near) => Range { low: 1 }
    :place(_, :inside) => Range { high: 0 }
    :place(_, :within_metres(metres)) => Range { high: metres }
  }
}

pub fn is_about(condition: Condition, subject: Subject) -> Bool {
  subject_of(condition.quality) == subject
}

// Says whether a home with this value could meet the conditions, if all else about it suited.
pub fn all_allow(conditions: [Condition], subject: Subject, value: Amount) -> Bool {
  conditions.all(condition => {
    not is_about(condition, subject)
      or range_of(condition.quality).has(value) != condition.is_negated
  })
}

pub fn allows(filter: Filter, subject: Subject, value: Amount) -> Bool {
  match filter {
    :one(condition) => all_allow([condition], subject, value)
    :any_of(options) => options.any(option => all_allow(option, subject, value))
  }
}

// Returns values that pass all of the filters. The answer can only change where a range begins or
// ends, so those are the values that it tries.
pub fn allowed_values(filters: [Filter], subject: Subject) -> List<Amount> {
  var values = Set<Amount>()
  values.add(0)
  for condition in filters.flat_map(filter => filter.conditions()) {
    if not is_about(condition, subject) { continue }

    range = range_of(condition.quality)
    values.add(range.low)
    if range.high is some(high) and high < Int.max_value() { values.add(high + 1) }
  }

  values.keys().filter(value => filters.all(filter => allows(filter, subject, value)))
}

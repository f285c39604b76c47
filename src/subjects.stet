// Sees every condition as a range of values of one subject, so that they can be tested against each
// other in one way.

import ./filters { Alternative, Amount, Condition, Filter, Quality, Quantity, Range }
import ./meanings { concerns, could_meet_all, could_pass }

// A feature and nearness are 0 for a home that lacks them. A distance is in metres, and is 0 inside
// the place. Closeness is what those two have in common: 0 inside, 1 if just near, and more if not.
pub type Subject =
  | quantity(Quantity)
  | feature(Text)
  | nearness(Text)
  | distance(Text)
  | closeness(Text)

pub fn subject_of(quality: Quality) -> Subject {
  match quality {
    :limit(quantity, _) => :quantity(quantity)
    :feature(id) => :feature(id)
    :place(id, :near) => :nearness(id)
    :place(id, :inside | :within_metres(_)) => :distance(id)
  }
}

pub fn range_of(quality: Quality) -> Range {
  match quality {
    :limit(_, range) => range
    :feature(_) | :place(_, :near) => Range { low: 1 }
    :place(_, :inside) => Range { high: 0 }
    :place(_, :within_metres(metres)) => Range { high: metres }
  }
}

fn range_on(subject: Subject, quality: Quality) -> Range {
  if subject is :closeness(_) and quality is :place(_, :near) {
    Range { high: 1 }
  } else {
    range_of(quality)
  }
}

pub fn is_about(condition: Condition, subject: Subject) -> Bool {
  claim result == concerns(condition, subject)

  :closeness(id) = subject else return subject_of(condition.quality) == subject
  condition.quality is :place(named, :inside | :within_metres(0) | :near) and named == id
}

// Says whether a home with this value could meet the conditions, if all else about it suited.
pub fn all_allow(conditions: [Condition], subject: Subject, value: Amount) -> Bool {
  claim result == could_meet_all(conditions, subject, value)

  conditions.all(condition => {
    not is_about(condition, subject)
      or range_on(subject, condition.quality).has(value) != condition.is_negated
  })
}

pub fn allows(filter: Filter, subject: Subject, value: Amount) -> Bool {
  claim result == could_pass(filter, subject, value)

  match filter {
    :one(condition) => all_allow([condition], subject, value)
    :any_of(options) => options.any(option => all_allow(option, subject, value))
  }
}

pub spec fn all_pass(filters: [Filter], subject: Subject, value: Amount) -> Bool {
  every filter in filters { allows(filter, subject, value) }
}

pub spec fn options_of(filter: Filter) -> [Alternative] {
  if filter is :any_of(options) { options } else { [] }
}

// Returns some values that pass all of the filters, if there are any. If one that passes would meet
// an option, so does one of these.
pub fn allowed_values(filters: [Filter], subject: Subject) -> List<Amount> {
  claim every value in result { all_pass(filters, subject, value) }
  claim every value: Amount {
    if all_pass(filters, subject, value) { not result.is_empty() }
  }

  claim every filter in filters {
    every option in options_of(filter) {
      every value: Amount {
        if all_pass(filters, subject, value) and all_allow(option, subject, value) {
          any point in result { all_allow(option, subject, point) }
        }
      }
    }
  }

  points = turning_points(filters, subject)
  prove every value: Amount {
    if all_pass(filters, subject, value) {
      any point in points { all_pass(filters, subject, point) }
    }
  } by {
    some_point_passes(filters, [], subject, points, value)
  }

  // An option is one more thing that the lowered value still meets.
  prove every filter in filters {
    every option in options_of(filter) {
      every value: Amount {
        if all_pass(filters, subject, value) and all_allow(option, subject, value) {
          any point in points {
            all_pass(filters, subject, point) and all_allow(option, subject, point)
          }
        }
      }
    }
  } by {
    // It's the same argument as above.
    some_point_passes(filters, option, subject, points, value)
  }

  points.filter(point => filters.all(filter => allows(filter, subject, point)))
}

// Returns 0 and each value where a range begins or has just ended. No filter's answer changes
// anywhere else.
fn turning_points(filters: [Filter], subject: Subject) -> List<Amount> {
  claim result.has(0) and every filter in filters { turns_only_at(filter, subject, result) }

  var points: List<Amount> = [0]
  for filter in filters {
    match filter {
      :one(condition) => add_ends(edit points, [condition], subject)
      :any_of(options) => for index, option in options {
        invariant every done in options[..index] { has_ends(points, done, subject) }

        add_ends(edit points, option, subject)
      }
    }
  }

  points
}

fn add_ends(edit points: List<Amount>, conditions: [Condition], subject: Subject) {
  claim has_ends(points, conditions, subject)
  claim every point in old points { points.has(point) }

  for condition in conditions {
    if not is_about(condition, subject) { continue }

    range = range_on(subject, condition.quality)
    points.push_unique(range.low)
    if range.high is some(high) and high < Int.max_value() { points.push_unique(high + 1) }
  }
}

spec fn has_ends(points: [Amount], conditions: [Condition], subject: Subject) -> Bool {
  every condition in conditions {
    if is_about(condition, subject) {
      points.has(range_on(subject, condition.quality).low)
        and if range_on(subject, condition.quality).high is some(high) and high < Int.max_value() {
          points.has(high + 1)
        } else {
          true
        }
    }
  }
}

spec fn turns_only_at(filter: Filter, subject: Subject, points: [Amount]) -> Bool {
  match filter {
    :one(condition) => has_ends(points, [condition], subject)
    :any_of(options) => every option in options { has_ends(points, option, subject) }
  }
}

// A value that passes can be lowered until it reaches a turning point.
proof fn some_point_passes(
  filters: [Filter],
  option: [Condition],
  subject: Subject,
  points: [Amount],
  value: Amount,
) {
  require points.has(0), every filter in filters { turns_only_at(filter, subject, points) }
  require has_ends(points, option, subject)
  claim if all_pass(filters, subject, value) and all_allow(option, subject, value) {
    any point in points {
      all_pass(filters, subject, point) and all_allow(option, subject, point)
    }
  }

  if not points.has(value) {
    some_point_passes(filters, option, subject, points, value - 1)
  }
}

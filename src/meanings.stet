// What a filter means, in terms that only claims use. It calls none of the code, and has to stay
// that way, or one slip could change both the search for contradictions and what's claimed of it.

import ./filters { Amount, Condition, Filter, Range }
import ./subjects { Subject }

// Says whether a home with this value could pass the filter, if all else about it suited.
pub spec fn could_pass(filter: Filter, subject: Subject, value: Amount) -> Bool {
  match filter {
    :one(condition) => could_meet(condition, subject, value)
    :any_of(options) => any option in options { could_meet_all(option, subject, value) }
  }
}

pub spec fn could_meet_all(conditions: [Condition], subject: Subject, value: Amount) -> Bool {
  every condition in conditions { could_meet(condition, subject, value) }
}

pub spec fn could_meet(condition: Condition, subject: Subject, value: Amount) -> Bool {
  not concerns(condition, subject)
    or condition.is_negated != match condition.quality {
      :limit(_, range) => is_within(value, range)
      :feature(_) | :place(_, :near) => value != 0
      :place(_, :inside) => value == 0
      :place(_, :within_metres(metres)) => value <= metres
    }
}

pub spec fn concerns(condition: Condition, subject: Subject) -> Bool {
  match subject {
    :quantity(quantity) => condition.quality is :limit(limited, _) and limited == quantity
    :feature(id) => condition.quality is :feature(named) and named == id
    :nearness(id) => condition.quality is :place(named, :near) and named == id
    :distance(id) =>
      condition.quality is :place(named, distance) and distance != :near and named == id
  }
}

spec fn is_within(value: Amount, range: Range) -> Bool {
  match range.high {
    none => value >= range.low
    some(high) => value >= range.low and value <= high
  }
}

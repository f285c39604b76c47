// What a filter means, in terms that only claims use. It calls none of the code, and has to stay
// that way, or one slip could change both the search for contradictions and what's claimed of it.

import ./filters { Amount, Condition, Filter, Range }
import ./subjects { Subject }

// All that a filter can ask about a home. It's 0 metres from a place that it's in, and near that
// place as well as those in `places_near`.
pub data Home {
  price: Amount,
  bedrooms: Amount,
  bathrooms: Amount,
  area: Amount,
  floor: Amount,
  features: Set<Text>,
  places_near: Set<Text>,
  metres_to: Map<Text, Amount>,
}

pub spec fn passes(home: Home, filter: Filter) -> Bool {
  match filter {
    :one(condition) => meets(home, condition)
    :any_of(options) => any option in options { meets_all(home, option) }
  }
}

pub spec fn meets_all(home: Home, conditions: [Condition]) -> Bool {
  every condition in conditions { meets(home, condition) }
}

pub spec fn meets(home: Home, condition: Condition) -> Bool {
  every subject: Subject { could_meet(condition, subject, value_of(home, subject)) }
}

pub spec fn value_of(home: Home, subject: Subject) -> Amount {
  match subject {
    :quantity(:price) => home.price
    :quantity(:bedrooms) => home.bedrooms
    :quantity(:bathrooms) => home.bathrooms
    :quantity(:area) => home.area
    :quantity(:floor) => home.floor
    :feature(id) => if home.features.has(id) { 1 } else { 0 }
    :nearness(id) => if is_in(home, id) or home.places_near.has(id) { 1 } else { 0 }
    :distance(id) => home.metres_to.get(id) else Int.max_value()
    :closeness(id) => if is_in(home, id) { 0 } else if home.places_near.has(id) { 1 } else { 2 }
  }
}

spec fn is_in(home: Home, id: Text) -> Bool { home.metres_to.get(id) == 0 }

// Says whether a home with this value could pass the filter, if all else about it suited.
pub spec fn could_pass(filter: Filter, subject: Subject, value: Amount) -> Bool {
  match filter {
    :one(condition) => could_meet(condition, subject, value)
    :any_of(options) => any option in options { could_meet_all(option, subject, value) }
  }
}

pub spec fn could_meet_all(conditions: [Condition], subject: Subject, value: Amount) -> Bool {
  every condition in conditions { could_meet(condition, subject, value) }
}

pub spec fn could_meet(condition: Condition, subject: Subject, value: Amount) -> Bool {
  not concerns(condition, subject)
    or condition.is_negated != match condition.quality {
      :limit(_, range) => is_within(value, range)
      :feature(_) => value != 0
      :place(_, :near) => if subject is :closeness(_) { value <= 1 } else { value != 0 }
      :place(_, :inside) => value == 0
      :place(_, :within_metres(metres)) => value <= metres
    }
}

pub spec fn concerns(condition: Condition, subject: Subject) -> Bool {
  match subject {
    :quantity(quantity) => condition.quality is :limit(limited, _) and limited == quantity
    :feature(id) => condition.quality is :feature(named) and named == id
    :nearness(id) => condition.quality is :place(named, :near) and named == id
    :distance(id) =>
      condition.quality is :place(named, distance) and distance != :near and named == id
    :closeness(id) => condition.quality is :place(named, distance)
      and named == id
      and (distance is not :within_metres(_) or distance == :within_metres(0))
  }
}

spec fn is_within(value: Amount, range: Range) -> Bool {
  match range.high {
    none => value >= range.low
    some(high) => value >= range.low and value <= high
  }
}

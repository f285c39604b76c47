// A model of which homes pass a filter, for worlds that are small enough to try every home in.

import /src/filters { Condition, Filter }

// `features` includes the kind. A world whose phrases say nothing of bedrooms leaves them out.
pub data Home { floor: Int, beds: Int? = none, features: List<Text> }

pub fn Home.passes(self, filter: Filter) -> Bool {
  match filter {
    :one(condition) => @meets(condition)
    :any_of(options) => options.any(option => option.all(condition => @meets(condition)))
  }
}

fn Home.meets(self, condition: Condition) -> Bool {
  condition.is_negated != match condition.quality {
    :feature(id) => @features.has(id)
    :limit(:floor, range) => range.has(@floor)
    :limit(:bedrooms, range) if @beds is some(beds) => range.has(beds)
    else => panic("no phrase in this world is about that")
  }
}

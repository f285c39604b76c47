// What a search asks for. A home has to pass every filter that's required.

pub type Amount = Int where it >= 0

// Prices and areas are in the units of the Settings, and the ground floor is floor 0.
pub table Quantity | is_count: Bool {
  price            | false
  bedrooms         | true
  bathrooms        | true
  area             | false
  floor            | true
}

// The whole numbers from `low` to `high`, including both. It has none if `low` is the greater.
pub data Range { low: Amount = 0, high: Amount? = none }

pub fn Range.has(self, value: Int) -> Bool { @low <= value and value <= (@high else value) }

pub fn Range.is_empty(self) -> Bool { not @has(@low) }

// How close to a place a home has to be. The server decides how far "near" is, and has to count
// a home that's inside as near too.
pub type Distance = inside | near | within_metres(Amount)

// Something that's true or false of a home. The ids are those of the supplied lists.
pub type Quality = place(Text, Distance) | feature(Text) | limit(Quantity, Range)

// A quality that a home has to have, or has to lack.
pub data Condition { quality: Quality, is_negated: Bool = false }

// Conditions that all have to hold.
pub type Alternative = List<Condition> where it.size >= 1

// With fewer than two, there would be a second way to say the same filters.
pub type Alternatives = List<Alternative> where it.size >= 2

pub type Filter =
  // The condition has to hold.
  | one(Condition)
  // At least one of the options has to hold.
  | any_of(Alternatives)

pub fn Filter.conditions(self) -> List<Condition> {
  match self {
    :one(condition) => [condition]
    :any_of(options) => options.flat_map(option => option)
  }
}

// A home that fails a preferred filter is still shown.
pub type Priority = required | preferred

// A filter, and how much it's wanted.
pub data Request { filter: Filter, priority: Priority = :required }

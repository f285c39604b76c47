// What a search asks for. A home has to pass every filter.

// How close to a place a home has to be. The server decides how far "near" is.
pub type Distance = inside | near

// Something that's true or false of a home. The ids are those of the supplied lists.
pub type Quality = place(Text, Distance) | feature(Text)

// A quality that a home has to have, or has to lack.
pub data Condition { quality: Quality, is_negated: Bool = false }

pub type Filter =
  // The condition has to hold.
  | one(Condition)

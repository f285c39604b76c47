// The small words and marks that hold a phrase together.

import ./lexicon { Lexicon }

pub type Keyword =
  // It can be left out without changing the search.
  | filler
  | comma
  | stop
  | conjunction
  | having
  | inside
  | near

pub const keywords: Lexicon<Keyword> = Lexicon<Keyword>.of([
  (:filler, "a|an|the|any|i|i'm|i'd|we|we're|we'd|please|want|need|like|would like|looking for"),
  (:filler, "show me|find|find me|for|home|homes|property|properties|somewhere|something|that|is"),
  (:comma, ",|-|:"),
  (:stop, ".|;|!|?"),
  (:conjunction, "and|plus|+"),
  (:having, "with|w/|has|have|having|must have"),
  (:inside, "in|inside|within|at|on"),
  (:near, "near|near to|close to|next to|around|by"),
])

// "With no", "that isn't" and the like, after a refused kind of home.

import ./generated { Jumble, phrase_for }
import ./portal { best, filters_offered, reading_of, readings }
import ./word_lists { denials }

fn absences(phrase: Str) -> Text { best(phrase) }

test absences {
  "2 bed, no flats with no lift"              => "bedrooms=2 (-flat|lift)"
  "no flats that have no lift"                => "(-flat|lift)"
  "no flats that don't have a lift"           => "(-flat|lift)"
  "no flats that aren't freehold"             => "(-flat|freehold)"
  "no flats with no lift or garden"           => "(-flat|lift|garden)"

  // Where they don't mean "without"
  "flat with no lift"                         => "flat -lift"
  "no flats, with no lift"                    => "-flat -lift"
  "no flats with no chain"                    => "(-flat|-chainfree)"
  "no flats with no more than 2 beds"         => "-flat bedrooms<=2"
  "no flats having no lift"                   => "-flat -lift"
  "no flats aren't leasehold"                 => "-flat -leasehold"
  "no flats with a garden or with no lift"    => "(-flat|-garden|-lift)"

  // With no feature after them
  "no flats that aren't on the ground floor"  => "-flat floor=0 ?<aren't>"
  "no flats that are not on the ground floor" => "-flat -floor=0 ?<are>"
  "no flats that don't have a big garden"     => "-flat garden ?<don't> ?<big>"
  "no flats that aren't Garden Park view"     => "-flat in:GardenPark view ?<aren't>"
  "no garden, flats that aren't in Kew"       => "-garden flat -in:Kew"
}

test "the refusal's span runs from the first no to the feature" {
  phrase = "2 bed, no flats with no lift"
  expect reading_of(phrase).wishes[1].span.text_in(phrase) == "no flats with no lift"
}

// Each ends in a kind that its first reading refuses.
const refused_kinds: List<Text> = [
  "no flats",
  "avoid a house",
  "no big flats",
  "no flat homes",
  "no basement flats",
  "no houses or flats",
  "no lift, leasehold or flats",
  "garden or no flats",
  "isn't a flat",
]

test "each wording reads as without does, between a refused kind and a feature" (
  before: Jumble,
  after: Jumble,
  picks: (u8, u8),
  seed: u64,
) {
  // Only a later reading refuses the last one's flats.
  kinds = refused_kinds + ["no lift, leasehold and flats"]
  features: List<Text> = [
    "lift", "a balcony", "any pool", "house", "lift or garden", "lift, view or pool",
  ]
  left = "{phrase_for(before, seed)} {kinds[picks.0 % kinds.size]}"
  right = "{features[picks.1 % features.size]} {phrase_for(after, seed)}"

  with_without = filters_offered("{left} without {right}")
  for words in denials.map(denial => "that {denial}")
      + ["with no", "w/ no", "that have no", "that has no"] {
    expect filters_offered("{left} {words} {right}") == with_without
  }
}

test "with no feature after it, a wording is read a word at a time" (
  after: Jumble,
  picks: (u8, u8),
  seed: u64,
) {
  sequels: List<Text> = [
    "on the ground floor",
    "2 beds",
    "in Kew",
    "Kew",
    "a big garden",
    "no lift",
    ";",
  ]
  left = refused_kinds[picks.0 % refused_kinds.size]
  right = "{sequels[picks.1 % sequels.size]} {phrase_for(after, seed)}"
  for words in denials {
    // Alone, only these words mean anything.
    garbled = words.words()
      .map(word => if word is "is" | "has" | "have" | "not" { "{word}" } else { "zz{word}" })
    expect readings("{left} that {words} {right}")
      == readings("{left} that {garbled.join(" ")} {right}").replace("zz", "")
  }
}

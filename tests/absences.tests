// "With no", "that isn't" and the like, after a refused kind of home.

import ./portal { best, reading_of }

fn absences(phrase: Str) -> Text { best(phrase) }

test absences {
  "2 bed, no flats with no lift"              => "bedrooms=2 (-flat|lift)"
  "no flats that have no lift"                => "(-flat|lift)"
  "no flats that don't have a lift"           => "(-flat|lift)"
  "no flats that aren't freehold"             => "(-flat|freehold)"
  "no flats with no lift or garden"           => "(-flat|lift|garden)"

  // Where they don't mean "without"
  "flat with no lift"                         => "flat -lift"
  "no flats, with no lift"                    => "-flat -lift"
  "no flats with no chain"                    => "(-flat|-chainfree)"
  "no flats with no more than 2 beds"         => "-flat bedrooms<=2"
  "no flats having no lift"                   => "-flat -lift"
  "no flats aren't leasehold"                 => "-flat -leasehold"
  "no flats with a garden or with no lift"    => "(-flat|-garden|-lift)"

  // With no feature after them
  "no flats that aren't on the ground floor"  => "-flat floor=0 ?<aren't>"
  "no flats that are not on the ground floor" => "-flat -floor=0 ?<are>"
  "no flats that don't have a big garden"     => "-flat garden ?<don't> ?<big>"
  "no garden, flats that aren't in Kew"       => "-garden flat -in:Kew"
}

test "the refusal's span runs from the first no to the feature" {
  phrase = "2 bed, no flats with no lift"
  expect reading_of(phrase).wishes[1].span.text_in(phrase) == "no flats with no lift"
}

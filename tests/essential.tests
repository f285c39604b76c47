// "Essential" and "required", directly after a wish.

import ./portal { best }

fn essentials(phrase: Str) -> Text { best(phrase) }

test essentials {
  "garden essential"                         => "garden"
  "2 or 3 bed required, a lift is essential" => "(bedrooms=2|bedrooms=3) lift"
  "no basement flats essential"              => "(-basement|-flat)"
  "in good condition essential"              => "sound"
  "garden essential, balcony or terrace"     => "garden (balcony|terrace)"

  // With no wish directly before it
  "essential: garden"                        => "garden ?<essential>"
  "garden, essential"                        => "garden ?<essential>"
  "garden fireplace required"                => "garden ?<fireplace required>"
  "garden essential or balcony"              => "(garden|balcony) ?<essential>"
  "near Essential Garden"                    => "?<near Essential Garden>"
}

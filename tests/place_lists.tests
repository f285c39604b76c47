import ./portal { best, readings }

// Ely isn't listed.
fn unlisted_places(phrase: Str) -> Text { best(phrase) }

test unlisted_places {
  "outside Ely or Kew"            => "-in:Kew ?<outside Ely or>"
  "near Ely or Kew"               => "near:Kew ?<near Ely or>"
  "not in Camden, Ely or Kew"     => "-in:Camden -in:Kew ?<Ely>"
  "outside Camden, Ely and Kew"   => "-in:Camden -in:Kew ?<Ely>"
  "outside Camden, Kew and Ely"   => "-in:Camden -in:Kew ?<Ely>"
  "far from Camden or Ely or Kew" => "-near:Camden -near:Kew ?<or Ely>"
}

test "words that may be no place don't first lead a list across a comma" {
  expect readings("outside space, Camden or Kew")
    == "(in:Camden|in:Kew) ?<outside space> / -in:Camden -in:Kew ?<outside space>"
}

fn other_joints(phrase: Str) -> Text { best(phrase) }

test other_joints {
  "not in either Camden or Kew"          => "-in:Camden -in:Kew"
  "near either Camden or Kew"            => "(near:Camden|near:Kew)"
  "outside either Ely or Kew"            => "-in:Kew ?<outside either Ely or>"
  "neither near Camden nor Kew"          => "-near:Camden -near:Kew"
  "neither 2 nor 3 bed"                  => "-bedrooms=2 -bedrooms=3"
  "neither ground nor first floor flats" => "(-floor=1|-flat) ?<neither ground>"
  "outside Camden, Hackney, Kew"         => "-in:Camden -in:Hackney -in:Kew"
}

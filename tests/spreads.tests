// Which other wishes a softener takes along with its nearest.

import /src/settings { Settings }
import ./portal { best, book, readings, show }

fn in_lists(phrase: Str) -> Text { best(phrase) }

test in_lists {
  "nice to have: garden, parking and lift"   => "~garden ~parking ~lift"
  "house, garden and parking would be nice"  => "house ~garden ~parking"
  "a garden, a pool, and a lift if possible" => "~garden ~pool ~lift"
  "ideally garden and pool and lift"         => "~garden ~pool ~lift"
  "ideally garden, lift and pool essential"  => "~garden ~lift pool"
  "ideally a garden and big balcony"         => "~garden ~balcony ?<big>"
  "garden, fireplace and lift would be nice" => "~garden ~lift ?<fireplace>"
  "ideally garden, lift and fireplace, pool" => "~garden ~lift pool ?<fireplace>"

  // Where a list stops
  "ideally garden, parking, lift"            => "~garden parking lift"
  "ideally garden and lift, pool and view"   => "~garden ~lift pool view"
  "ideally garden, lift and in Kew"          => "~garden lift in:Kew"
  "ideally a flat and a garden"              => "~flat garden"
  "ideally a garden and no lift"             => "~garden -lift"
  "ideally a garden and need a lift"         => "~garden lift"
  "garden and ideally parking"               => "garden ~parking"
  "garden preferred and parking"             => "~garden parking"
  "garden needed and parking preferred"      => "garden ~parking ?<needed>"
}

fn refused(phrase: Str) -> Text { best(phrase) }

test refused {
  "ideally no auctions, leasehold or basement"           => "~-auction ~-leasehold ~-basement"
  "no auctions, leasehold or basement flats if possible" => "~-auction ~-leasehold ~(-basement|-flat)"
  "ideally no basement flats or auctions"                => "~(-basement|-flat) ~-auction"
  "ideally neither lift nor parking"                     => "~-lift ~-parking"
  "outside Kew, Bow and Camden if possible"              => "~-in:Kew ~-in:Bow ~-in:Camden"

  // Each of these has a no of its own.
  "ideally no auctions and no leasehold"                 => "~-auction -leasehold"
  "no lift, no pets or garden if possible"               => "-lift ~-garden ?<no pets>"
  "no lift, outside Ely or Kew if possible"              => "-lift ~-in:Kew ?<outside Ely or>"
}

fn parted(phrase: Str) -> Text { readings(phrase) }

// No reading has a "no" reach across a softener.
test parted {
  "no auctions, ideally parking or lift"       => "-auction ~(parking|lift)"
  "no auctions, ideally big garden or balcony" => "-auction ~(garden|balcony) ?<big>"
  "no garden if possible, balcony or terrace"  => "~-garden (balcony|terrace)"
  "avoid auctions and ideally parking"         => "-auction ~parking"
  "no pets ideally a garden"                   => "~garden ?<no pets>"
  "outside Kew and ideally Bow"                => "-in:Kew ~in:Bow"

  // Nor does a list of bare places.
  "in Kew or Bow, ideally Kew"                 => "(in:Kew|in:Bow) ~in:Kew"
  "near Kew and ideally Bow"                   => "near:Kew ~near:Bow"

  // It would be inside a choice, so it's an unknown word.
  "no garden if possible or lift"              => "-garden -lift ?<if possible> / (-garden|lift) ?<if possible>"
}

fn later(phrase: Str) -> Text { readings(phrase) }

test later {
  "flat ideally with a garden under 400k"       => "flat ~garden price<=399999 / flat ~garden ~price<=399999"
  "house, garden and parking would be nice"     => "house ~garden ~parking / house garden ~parking"
  "flat with garden and lift if possible"       => "flat ~garden ~lift / flat garden ~lift / ~flat ~garden ~lift"
  "in Kew; flat with a garden, if possible"     => "in:Kew flat ~garden / in:Kew ~flat ~garden"
  "ideally no auctions and no leasehold"        => "~-auction -leasehold / ~-auction ~-leasehold"
  "ideally a lift quiet 2 bed essential in Kew" => "~lift bedrooms=2 in:Kew ?<quiet> / ~lift bedrooms=2 ~in:Kew ?<quiet>"

  // The softeners are taken together.
  "ideally lift and view; 2 bed flat optional"  => "~lift ~view bedrooms=2 ~flat / ~lift view bedrooms=2 ~flat / ~lift ~view ~bedrooms=2 ~flat"

  // Where they don't differ
  "2 bed flat, garden would be nice"            => "bedrooms=2 flat ~garden"
  "flat with fireplace preferred"               => "flat ?<fireplace preferred>"
}

test "both are offered however many other readings there are" {
  offered =
    book().parse("no cosy lift, ".repeat(20) + "flat with garden and pool if possible").readings
  expect show(offered[1]).contains("flat garden ~pool")
    and show(offered[2]).contains("~flat ~garden ~pool")
}

test "a softener uses up no readings where they don't differ" {
  expect not book(Settings { max_readings: 1 }).parse("flat, ideally a garden").may_have_more
}

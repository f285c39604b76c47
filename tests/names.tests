import /homesearch { Phrasebook }
import /src/settings { Settings }
import /src/vocabulary { Place }
import ./portal { book, reading_of, readings, show }

fn names(phrase: Str) -> Text { readings(phrase) }

test names {
  ""                                  => ""
  "I'm looking for an Apartment with a garden, please!" => "flat garden"
  "flat in Camden near Kew"           => "flat in:Camden near:Kew"

  // A place keeps its words.
  "near Garden Square"                => "near:GardenSquare"
  "garden square"                     => "in:GardenSquare"
  "garden near the Garden Square"     => "garden near:GardenSquare"
  "in Pool with a lift"               => "in:Pool lift"
  "no mans land"                      => "in:NoMansLand"
  "Elephant & Castle"                 => "in:Elephant"
  "Newcastle under Lyme"              => "in:Newcastle"

  // So does a place that isn't listed.
  "flat near Garden Lane with a lift" => "flat lift ?<near Garden Lane>"
  "in Pool Street"                    => "in:Pool ?<Street>"
  "in Terrace Road"                   => "?<in Terrace Road>"
  "near parking"                      => "?<near parking>"
  "in good condition"                 => "sound"

  // Readings compete.
  "pool"                              => "pool / in:Pool"
  "garden park view"                  => "in:GardenPark view / garden parkview"
  "near Garden Park view"             => "near:GardenPark view"
  "in Richmond"                       => "in:RichmondL / in:RichmondY"
  "in Richmond, Yorkshire"            => "in:RichmondY"

  // Quotation marks settle it.
  `"pool" "Pool"`                     => "pool in:Pool"
  `"garden" "park view"`              => "garden parkview"

  "really cosy flat 🏠, near"         => "flat ?<really cosy> ?<🏠> ?<near>"
  `"cosy flat"`                       => `?<"cosy flat">`
}

test "each filter has the span of its words" {
  phrase = "café flat near Garden Square"
  expect reading_of(phrase).wishes.map(wish => "{wish.span.text_in(phrase)}")
    == ["flat", "near Garden Square"]
}

test "the caller is told when there may be more readings" {
  for limit in 1..=9 {
    parsed = book(Settings { max_readings: limit }).parse("pool pool pool")
    expect parsed.readings.size == min(limit, 8) and parsed.may_have_more == (limit < 8)
  }
}

test "a limit leaves a place the first word of its name" {
  places =
    ["Mile End", "Grand Avenue", "Nine Elms", "To Kwa Wan"].map(name => Place { id: name, name })
  london = Phrasebook.new(places, [], Settings {})
  expect london.parse("under 450k Mile End").readings.map(show) == ["price<=449999 in:Mile End"]
  expect london.parse("£450,000 Grand Avenue").readings.map(show)
    == ["price<=450000 in:Grand Avenue"]
  expect london.parse("beds: 2 - Nine Elms").readings.map(show) == ["bedrooms=2 in:Nine Elms"]
  expect london.parse("1.2m To Kwa Wan").readings.map(show) == ["price<=1200000 in:To Kwa Wan"]
}

test "any apostrophe will do, in a phrase or in a list" {
  (typed, listed) = (each("", "'", "’", "‘", "ʼ", "´", "`"), each("'", "’", "‘", "ʼ", "´", "`"))
  kings = Phrasebook.new([Place { id: "KX", name: "King{listed}s Cross" }], [], Settings {})
  expect kings.parse("near King{typed}s Cross").readings.map(show) == ["near:KX"]
  expect readings("don{typed}t want a flat, can{typed}t be in Kew") == "-flat -in:Kew"
}

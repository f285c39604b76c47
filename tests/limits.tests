import /homesearch { Phrasebook }
import /src/settings { Settings }
import /src/vocabulary { Feature }
import ./portal { book, reading_of, readings, show }

fn limits(phrase: Str) -> Text { readings(phrase) }

test limits {
  "2-3 bed near Garden Square under 450k" => "bedrooms=2..3 near:GardenSquare price<=449999"
  "two-bed 1 bath 450k 800 sq ft"         => "bedrooms=2 bathrooms=1 price<=450000 area>=800"
  "2-bed-2-bath"                          => "bedrooms=2 bathrooms=2"
  "over 80m2"                             => "area>=862"
  "on the ground floor"                   => "floor=0"
  "above the 2nd floor"                   => "floor>=3"

  "near work max 450k"                    => "price<=450000 ?<near work>"

  // Comparisons
  "more than 2 beds, no more than £1.2m"  => "bedrooms>=3 price<=1200000"
  "2+ bed 2 or more baths 300k+"          => "bedrooms>=2 bathrooms>=2 price>=300000"
  "3 bed or fewer, 3rd floor and up"      => "bedrooms<=3 floor>=3"
  "from 300k up to 450k"                  => "price>=300000 price<=450000"
  "2 bed and up to 450k"                  => "bedrooms=2 price<=450000"
  "2 bed + garden"                        => "bedrooms=2 garden / bedrooms>=2 garden"
  "2 bed + £450k"                         => "bedrooms=2 price<=450000 / bedrooms>=2 price<=450000"
  "2 bed+ garden"                         => "bedrooms>=2 garden"
  "2 bed max 450k"                        => "bedrooms=2 price<=450000 / bedrooms<=2 price<=450000"
  "450k max 2 bed"                        => "price<=450000 bedrooms=2 / price<=450000 bedrooms<=2"

  // Ranges
  "between: 300k and 450k"                => "price=300000..450000"
  "between: the 1st and 3rd floor"        => "floor=1..3"
  "between: 300k"                         => "price<=300000 ?<between>"
  "between 2 and 4 bedrooms"              => "bedrooms=2..4"
  "from £400 to 450k"                     => "price=400000..450000"
  "900-1.2m"                              => "price=900000..1200000"
  "800-1.2k sq ft"                        => "area=800..1200"
  "1st-3rd floor"                         => "floor=1..3"
  "2 bed - 450k"                          => "bedrooms=2 price<=450000"
  "450k - 800 sq ft - 2 bed"              => "price<=450000 area>=800 bedrooms=2"

  // Labels
  "beds 2 baths 1"                        => "bedrooms=2 bathrooms=1"
  "beds: 2-3, max budget of 900"          => "bedrooms=2..3 price<=900"
  "budget: 2m to spend"                   => "price<=2000000 ?<to spend>"
  "bathrooms: 100"                        => "bathrooms=100"
  "top floor 2 bed"                       => "bedrooms=2 ?<top floor> / floor=2 ?<top> ?<bed>"

  // Numbers in names
  "2 bath in Bath"                        => "bathrooms=2 in:Bath"
  "Bath 2 bed"                            => "in:Bath bedrooms=2"
  "under 300000 Bath"                     => "price<=299999 in:Bath"
  "Seven Sisters seven bed"               => "in:SevenSisters bedrooms=7"
  "Newcastle under Lyme under 200k"       => "in:Newcastle price<=199999"

  // What can't be a limit is shown whole.
  "flat under 900"                        => "flat ?<under 900>"
  "under $450k"                           => "?<under $450k>"
  "1.5 bath"                              => "?<1.5 bath>"
  "under 0 beds"                          => "?<under 0 beds>"
  "over £9223372036854775807"             => "?<over £9223372036854775807>"
  "£99999999999999999999"                 => "?<£99999999999999999999>"
  "-1 bed"                                => "bedrooms=1 ?<->"
}

fn hyphens(phrase: Str) -> Text { readings(phrase) }

test hyphens {
  "two-three bed"               => "bedrooms=2..3"
  "two–three bed"               => "bedrooms=2..3"
  "one bath-two baths"          => "bathrooms=1..2"
  "top floor two bed-three bed" => "bedrooms=2..3 ?<top floor> / floor=2 bedrooms=3 ?<top> ?<bed>"
  "baths: 1 - two bed-three"    => "bathrooms=1 bedrooms=2..3"
  "beds: 2-three"               => "bedrooms=2..3"
  "one-two or four bed"         => "(bedrooms=1..2|bedrooms=4)"

  // These aren't two counts of rooms.
  "two-bed-two-bath"            => "bedrooms=2 bathrooms=2"
  "two-bed-three-storey"        => "bedrooms=2 ?<three-storey>"
  "twenty-one bed"              => "?<twenty-one bed>"
  "first-third floor"           => "floor=3 ?<first>"
  "zone 3-Seven Sisters"        => "in:SevenSisters ?<zone 3>"
}

fn distances(phrase: Str) -> Text { readings(phrase) }

test distances {
  "within 2 miles of Kew"                   => "3219m:Kew"
  "under 1.2m within 500m of Garden Square" => "price<=1199999 500m:GardenSquare"
  "2 bed 50m from Kew"                      => "bedrooms=2 50m:Kew"
  ".5 km away from the Pool"                => "500m:Pool"
  "more than 1km from Camden"               => "-1000m:Camden"
  "within Seven Sisters"                    => "in:SevenSisters"
  "within 500m of Garden Lane"              => "?<within 500m of Garden Lane>"
  "1-2 miles from Kew"                      => "?<1-2 miles from Kew>"
  "under 500m"                              => "?<under 500m>"

  // Comparisons that are only for distances
  "no further than 2 miles from Kew"        => "3219m:Kew"
  "farther than 1km from Kew"               => "-1000m:Kew"
  "no closer than 1km to Kew"               => "-1000m:Kew"
  "nearer than 1km to Kew or Bow"           => "(1000m:Kew|1000m:Bow)"
  "further than 450k"                       => "price<=450000 ?<further than>"
}

test "the settings give the units" {
  rentals = book(Settings { currency: :euro, area_unit: :square_metres, least_bare_price: 100 })
  expect show(rentals.parse("up to 900, 861 sq ft, 500€+, £5").readings[0])
    == "price<=900 area>=80 price>=500 ?<£5>"
}

test "a listed feature takes the place of a limit with the same words" {
  listed = Phrasebook.new([], [Feature { id: "low", name: "ground floor" }], Settings {})
  expect listed.parse("ground floor, 1st floor").readings.map(show) == ["low floor=1"]
}

fn trailing_comparisons(phrase: Str) -> Text { readings(phrase) }

test trailing_comparisons {
  "£300k plus in Kew"           => "price>=300000 in:Kew / price<=300000 in:Kew"
  "3 bed plus or house"         => "(bedrooms>=3|house) / (bedrooms=3|house)"
  "3 bed plus house"            => "bedrooms=3 house / bedrooms>=3 house"
  "2-3 bed+"                    => "bedrooms>=2"
  "£400-450k or more"           => "price>=400000"
  "450k or under 2 bed"         => "price<=450000 bedrooms=2 / (price<=450000|bedrooms<=1)"
  "450k or under 2-3 bed"       => "price<=450000 bedrooms=2..3"
  "2nd floor and above 2 bed"   => "floor=2 bedrooms>=3 / floor>=2 bedrooms=2"

  "2 bed and under 450k"        => "bedrooms=2 price<=449999"
  "2 bed and under 900"         => "bedrooms=2 ?<under 900>"
  "1st floor or above the 3rd"  => "(floor=1|floor>=4)"
  "450k or under Seven Sisters" => "price<=450000 in:SevenSisters"
  "300k or over 500k"           => "(price<=300000|price>=500001)"
}

fn colons(phrase: Str) -> Text { show(reading_of(phrase)) }

test colons {
  "max: 450k min: 300k"           => "price<=450000 price>=300000"
  "minimum: 3 beds, under: 400k"  => "bedrooms>=3 price<=399999"
  "from: 300k to: 450k"           => "price=300000..450000"
  "from: 1m to: 2m"               => "price=1000000..2000000"
  "2 bed min: 300k"               => "bedrooms=2 price>=300000"
  "no further than: 1km from Kew" => "1000m:Kew"

  // These colons part two wishes.
  "3 bed min: price 450k"         => "bedrooms>=3 price<=450000"
  "2 bed plus: 450k"              => "bedrooms>=2 price<=450000"
  "450k or under: Seven Sisters"  => "price<=450000 in:SevenSisters"
}

fn odd_numbers(phrase: Str) -> Text { readings(phrase) }

test odd_numbers {
  "under £1,25m"              => "?<under £1,25m>"
  "under £450 000"            => "?<under £450 000>"
  "under 4,50,000"            => "?<under 4,50,000>"
  "within 1/2 mile of Kew"    => "?<within 1/2 mile of Kew>"
  "within 1,5 km of Kew"      => "?<within 1,5 km of Kew>"
  "2 1/2 bath"                => "?<2 1/2 bath>"
  "2½ bath"                   => "?<2½ bath>"
  "on the twenty-first floor" => "?<on the twenty-first floor>"
  "twenty five thousand"      => "?<twenty five thousand>"

  // These are two numbers each.
  "1,2 or 3 bed"              => "(bedrooms=1|bedrooms=2|bedrooms=3) / bedrooms=1 (bedrooms=2|bedrooms=3) !contradiction"
  "1/2 bed"                   => "(bedrooms=1|bedrooms=2)"
  "£950,2 bed"                => "price<=950 bedrooms=2"
  "£950 600 sq ft"            => "price<=950 area>=600"
  "beds 2 450k"               => "bedrooms=2 price<=450000"
}

import /src/filters { Condition, Filter }
import /src/settings { Settings }
import ./generated { FilterSketches, Lists, RequestSketches, hostile_lists }
import ./portal { book, features, places, reading_of }

fn tidied(phrase: Str) -> Text { book().write(reading_of(phrase).filters()) }

test tidied {
  ""                                      => ""
  "2-3 bed near Garden Square under 450k, no ground floor" => "2-3 bed, near Garden Square, under £450k, no ground floor"
  "3+ beds max 2 baths 11th-22nd floor"   => "at least 3 bed, up to 2 bath, 11th-22nd floor"
  "900-1.25m, over 2 million, exactly 123456" => "£900k-£1.25m, over £2m, exactly £123,456"
  "£500 to £400000"                       => "£500-£400,000"
  "over 1200 sq ft, no more than 200 sqm" => "over 1,200 sq ft, up to 2,153 sq ft"
  "2 miles from Kew, 2km from Bath, 500m from Camden" => "within 2 miles of Kew, within 2 km of Bath, within 500 metres of Camden"
  "2 or 3 bed, garden or balcony"         => "2 bed or 3 bed, either garden or balcony"
  "2 bed flat or 3 bed house"             => "(2 bed and flat) or (3 bed and house)"
  "no garden or no lift"                  => "(no garden) or (no lift)"
  "in Richmond"                           => "in Richmond, London"
  "baths: 100"                            => "bathrooms: 100"

  // Two kinds of home that both have to hold aren't written as neighbours.
  "2 bed house flat bungalow in Kew"      => "2 bed, house; flat; bungalow, in Kew"
  "flat or house; bungalow"               => "flat or house; bungalow"
  "(2 bed house flat) or bungalow"        => "(2 bed and house with flat) or bungalow"
  "flat; house or bungalow"               => "flat, either house or bungalow"
  "no flat, house, no bungalow"           => "no flat, house, no bungalow"
  "flat or (2 bed house); bungalow"       => "flat or (2 bed and house), bungalow"

  // Only a name that would be misread is quoted.
  "pool in Pool"                          => `"pool", in Pool`
  `no "no chain", lift`                   => "no no chain, lift"
}

fn with_priorities(phrase: Str) -> Text { book().write_requests(reading_of(phrase).requests()) }

test with_priorities {
  "2 bed flat, garden and lift would be nice"  => "2 bed, flat, ideally garden, ideally lift"
  "ideally in Kew or Bow; no lift if possible" => "ideally in Kew or in Bow, ideally no lift"
  "garden; balcony or terrace preferred"       => "garden, ideally either balcony or terrace"
  "ideally a flat; house; ideally a bungalow"  => "ideally flat; house, ideally bungalow"
}

test "filters alone are written as required" {
  expect tidied("flat, ideally a garden") == "flat, garden"
}

test "an id that isn't listed is refused" {
  expect book().write([:one(Condition { quality: :feature("Kew") })]) fails :feature("Kew")
  expect book().write([:one(Condition { quality: :place("lift", :near) })]) fails :place("lift")
}

test "what's written has one reading, with the same filters" (
  sketches: FilterSketches,
  settings: Settings,
) {
  lists = Lists { places, features }
  filters = sketches.map(sketch => lists.filter_for(sketch))
  phrasebook = lists.book(settings)
  expect phrasebook.parse(phrasebook.write(filters)).readings.map(reading => reading.filters())
    == [filters]
}

test "what's written reads back whatever the lists hold" (
  sketches: FilterSketches,
  names: [Text],
  settings: Settings,
) {
  lists = hostile_lists(names)
  filters = sketches.map(sketch => lists.filter_for(sketch))
  phrasebook = lists.book(settings)
  reading = phrasebook.parse(phrasebook.write(filters)).readings[0]
  expect reading.filters() == filters and reading.unrecognized_words().is_empty()
}

test "what's written has one reading, with the same priorities" (
  sketches: RequestSketches,
  settings: Settings,
) {
  lists = Lists { places, features }
  requests = lists.requests_for(sketches)
  phrasebook = lists.book(settings)
  expect phrasebook.parse(phrasebook.write_requests(requests)).readings
      .map(reading => reading.requests())
    == [requests]
}

test "priorities read back whatever the lists hold" (
  sketches: RequestSketches,
  names: [Text],
  settings: Settings,
) {
  lists = hostile_lists(names)
  requests = lists.requests_for(sketches)
  phrasebook = lists.book(settings)
  reading = phrasebook.parse(phrasebook.write_requests(requests)).readings[0]
  expect reading.requests() == requests and reading.unrecognized_words().is_empty()
}

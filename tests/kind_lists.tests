// Kinds of home that are neighbours, as in "flats and houses". Only flat and house share a group.

import /homesearch { Phrasebook }
import /src/settings { Settings }
import /src/vocabulary { Feature }
import ./portal { best_in, places, readings_in, show }

const features: List<Feature> = [
  Feature {
    id: "flat",
    name: "flat",
    aliases: ["flats", "apartment"],
    group: "type",
    is_kind: true,
  },
  Feature { id: "house", name: "house", aliases: ["houses"], group: "type", is_kind: true },
  Feature { id: "bungalow", name: "bungalow", aliases: ["bungalows"], is_kind: true },
  Feature { id: "studio", name: "studio", aliases: ["studios"], is_kind: true },
  Feature { id: "garden", name: "garden" },
  Feature { id: "parking", name: "parking" },
  // It's in their group, but is no kind of home.
  Feature { id: "newbuild", name: "new build", group: "type" },
]

pub fn kinds_book(settings: Settings = Settings {}) -> Phrasebook {
  Phrasebook.new(places, features, settings) catch e { panic("{e}") }
}

fn first(phrase: Str) -> Text { best_in(kinds_book(), phrase) }

test first {
  "flats, houses, bungalows"                      => "(flat|house|bungalow)"
  "a flat, a house, and a bungalow"               => "(flat|house|bungalow)"
  "flats and houses or bungalows"                 => "(flat|house|bungalow)"
  "bungalows & studios with a garden and parking" => "(bungalow|studio) garden parking"
  "cosy flats, houses in Bow"                     => "(flat|house) in:Bow ?<cosy>"
  "3 bed, ideally houses and bungalows"           => "bedrooms=3 ~(house|bungalow)"
  "a studio and an apartment would be nice"       => "~(studio|flat)"
  "studios, flats or houses"                      => "(studio|flat|house)"
  "garden or flats and houses"                    => "(garden|flat|house)"
  "3 bed house or 2 bed flat, studio"             => "(bedrooms=3 house|bedrooms=2 flat|studio)"
}

fn offered(phrase: Str) -> Text { readings_in(kinds_book(), phrase) }

test offered {
  "2 bed flats and houses in Kew under 450k" => "bedrooms=2 (flat|house) in:Kew price<=449999 / bedrooms=2 flat house in:Kew price<=449999"

  // The lists are taken together.
  "flats and houses; studios, bungalows"     => "(flat|house) (studio|bungalow) / flat house studio bungalow"

  // The choice takes in nothing else.
  "garden, bungalows and studios"            => "garden (bungalow|studio) / garden bungalow studio"
  "new build, flats and houses"              => "newbuild (flat|house) / newbuild flat house"
  "house with garden and studio and flat"    => "house garden (studio|flat) / house garden studio flat"

  // They're one choice already.
  "flats, houses, cottages or flats"         => "(flat|house|flat) ?<cottages> / flat house flat ?<cottages or>"
}

fn not_neighbours(phrase: Str) -> Text { offered(phrase) }

test not_neighbours {
  "studio flat"                  => "studio flat"
  "house with a studio"          => "house studio"
  "house, garden and parking"    => "house garden parking"
  "house, ideally a bungalow"    => "house ~bungalow"
  "2 bed flats and 3 bed houses" => "bedrooms=2 flat bedrooms=3 house !contradiction"
  "flats and big houses"         => "flat house ?<big>"
  "flat and the house"           => "flat house"
  "flats and any houses"         => "flat house"
  "flat, need a house"           => "flat house"
  "flat and with a studio"       => "flat studio"
  "flats plus houses"            => "flat house"
  "flats - houses"               => "flat house"
  "flats; houses"                => "flat house"
  "flats and, houses"            => "flat house"
}

fn not_asked_for(phrase: Str) -> Text { offered(phrase) }

test not_asked_for {
  "no flats, houses in Kew"                => "-flat house in:Kew"
  "don't need a flat, house"               => "house ?<don't need a flat>"
  "no flats and houses"                    => "-flat house / -flat -house"
  "flats and no houses"                    => "flat -house"
  "flats and houses not required"          => "flat ?<houses not required>"
  "flats and houses or studios not needed" => "flat ?<houses or studios not needed> / ?<flats and houses or studios not needed>"

  // The others are still joined.
  "no flats, houses and studios"           => "-flat (house|studio) / -flat -house -studio / -flat house studio"
  "don't need a flat, house and studio"    => "(house|studio) ?<don't need a flat> / house studio ?<don't need a flat>"
  "flats, houses, studios not required"    => "(flat|house) ?<studios not required> / flat house ?<studios not required>"

  // Only a later reading asks for both.
  "non-garden flats and houses"            => "(-garden|-flat) house / -garden (flat|house) / -garden flat house"
}

fn in_parentheses(phrase: Str) -> Text { offered(phrase) }

test in_parentheses {
  "(2 bed flats and houses) in Kew"      => "bedrooms=2 (flat|house) in:Kew ?<(> ?<)> / bedrooms=2 flat house in:Kew"
  "(flat and house) or studio"           => "(flat|house|studio) ?<(> ?<)> / (flat house|studio)"
  "(flats and houses no garden studios)" => "(flat|house) (-garden|-studio) ?<(> ?<)> / (flat|house) -garden studio ?<(> ?<)> / flat house (-garden|-studio) / flat house -garden studio"

  // These hold no joined kinds.
  "(no flat and house) or studio"        => "(-flat house|studio)"
  "flats and houses or (2 bed studio)"   => "(flat|house|bedrooms=2 studio) / flat (house|bedrooms=2 studio) / (flat house|bedrooms=2 studio)"
}

test "a softener works in each reading in which it has a wish" {
  // With no kinds joined, it's inside a choice.
  expect first("house and bungalow ideally studio or flat") == "(house|bungalow) ~(studio|flat)"

  // With them joined, its wish is essential.
  expect offered("ideally flats and houses essential") == "(flat|house) ?<ideally> / ~flat house"
}

fn choice_span(phrase: Str) -> Text {
  choice =
    kinds_book().parse(phrase).readings[0].wishes.first_where(wish => wish.filter is :any_of(_))
  (choice?.span else panic("there's no choice")).text_in(phrase)
}

test choice_span {
  "2 bed flats and houses in Kew under 450k"       => "flats and houses"
  "ideally a flat, a house, and a bungalow please" => "flat, a house, and a bungalow"
  "2 bed (a flat and a house)"                     => "flat and a house"
}

test "the reading that joins none is offered however many others there are" {
  phrase = "no cosy garden; ".repeat(20) + "flats and houses; studios and bungalows"
  expect show(kinds_book().parse(phrase).readings[1]).contains("flat house studio bungalow")
}

test "a list to rule out still has both of its readings among the first two" {
  readings = kinds_book(Settings { max_readings: 2 })
    .parse("flats, houses; no garden, parking and studios").readings
  expect readings.map(show)
    == ["(flat|house) -garden parking studio", "(flat|house) -garden -parking -studio"]
}

test "kinds that aren't joined use up no readings" {
  expect not kinds_book(Settings { max_readings: 1 }).parse("no flats, houses").may_have_more
}

test "the choice can be removed, and stays when another wish is replaced" {
  (book, phrase) = (kinds_book(), "2 bed flats and houses in Kew under 450k")
  expect first(book.rewrite(phrase, 0, :remove(1))) == "bedrooms=2 in:Kew price<=449999"

  in_bow = book.parse("in Bow").readings[0].wishes[0].filter
  expect book.rewrite(phrase, 0, :replace(2, in_bow)) == "2 bed flats and houses in Bow under 450k"
  expect first("2 bed flats and houses in Bow under 450k")
    == "bedrooms=2 (flat|house) in:Bow price<=449999"
}

// Refusing some homes of a kind, as in "no ground floor flats".

import /homesearch { Phrasebook }
import /src/settings { Settings }
import /src/vocabulary { Feature, Place }
import ./portal { show }

fn book(names_kinds: Bool = true) -> Phrasebook {
  places = ["Camden", "Kew"].map(name => Place { id: name, name })
  kinds = ["flat", "house"].map(name => Feature {
    id: name,
    name,
    aliases: ["{name}s"],
    is_kind: names_kinds,
  })

  others = ["basement", "garden", "lift", "leasehold"].map(name => Feature { id: name, name })
  Phrasebook.new(places, kinds + others, Settings {}) catch e { panic("{e}") }
}

fn refusals(phrase: Str) -> Text { book().parse(phrase).readings.map(show).join(" / ") }

test refusals {
  "3 bed in Camden, no ground floor flats" => "bedrooms=3 in:Camden (-floor=0|-flat) / bedrooms=3 in:Camden -floor=0 flat"
  "no flats above the 3rd floor"           => "(-flat|-floor>=4) / -flat floor>=4"
  "no flats without a lift"                => "(-flat|lift) / -flat -lift"
}

fn best(phrase: Str) -> Text { show(book().parse(phrase).readings[0]) }

test best {
  "no ground floor or basement flats in Kew"                 => "(-floor=0 -basement|-flat) in:Kew"
  "no flats on the ground or first floor"                    => "(-flat|-floor=0 -floor=1)"
  "no 2/3 bed houses"                                        => "(-bedrooms=2 -bedrooms=3|-house)"
  "no flats without a lift or garden"                        => "(-flat|lift|garden)"
  "no flats without a lift or without a garden"              => "(-flat|lift garden)"
  "no flats on the ground floor or without a lift or garden" => "(-flat|-floor=0 lift garden)"
  "no big flats w/o lift"                                    => "(-flat|lift) ?<big>"
  "neither leasehold houses nor basement flats"              => "(-leasehold|-house) (-basement|-flat)"

  // A description before the kind comes first, and leaves no room for one after it.
  "no basement flats with a garden"                          => "(-basement|-flat) garden"
}

test "any other wording is read as if there were no kinds" {
  expect refusals("no flats under 400k") == "-flat price<=399999"
  expect refusals("no garden 2 bed flat") == "-garden bedrooms=2 flat"
  expect refusals("no ground floor, flat") == "-floor=0 flat"

  for phrase in [
    "no ground floor - flat",
    "no (ground floor) flats",
    "(no ground floor) flat",
    "no garden and flat",
    "no cosy ground floor flats",
    "no ground floor cosy flats",
    "not in Kew flat",
    "no flat house",
    "no ground, first or second floor flats",
    "no ground floor, or basement flats",
    "not no garden flat",
    "no flats, ground floor",
    "no flats: with a lift",
    "no flats (ground floor)",
    "no flats garden",
    "no flats no lift",
    "no flats with no lift",
    "no flats must have lift",
    "no flats with 2 beds",
    "no flats and ground floor",
    "no flats in Kew",
    "no flats or houses without a lift",
    "no flats on the ground, first or second floor",
    "flat without a lift",
    "no garden without a lift",
  ] {
    expect book().parse(phrase) == book(names_kinds: false).parse(phrase)
  }
}

test "a portal that names no kinds has no refusals" {
  parsed = book(names_kinds: false).parse("3 bed in Camden, no ground floor flats")
  expect parsed.readings.map(show) == ["bedrooms=3 in:Camden -floor=0 flat"]
}

test "a refusal is one filter to change" {
  phrase = "3 bed in Camden, no ground floor flats"
  two_beds = book().parse("2 bed").readings[0].wishes[0].filter
  expect book().parse(phrase).readings[0].wishes[2].span.text_in(phrase) == "no ground floor flats"
  expect book().rewrite(phrase, 0, :remove(2)) == "3 bed in Camden"
  expect book().rewrite(phrase, 0, :replace(0, two_beds))
    == "2 bed in Camden, no ground floor flats"
}

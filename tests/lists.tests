// Lists of things to rule out, as in "no new builds, retirement homes or shared ownership".

import /homesearch { Phrasebook }
import /src/settings { Settings }
import /src/vocabulary { Feature, Place }
import ./portal { show }

fn feature(name: Text, group: Text? = none) -> Feature {
  Feature { id: name.replace(" ", ""), name, aliases: ["{name}s"], group, is_kind: group == "type" }
}

fn book(settings: Settings = Settings {}) -> Phrasebook {
  places = ["Leeds", "Kew"].map(name => Place { id: name, name })
  features = ["flat", "house"].map(name => feature(name, "type"))
    + ["garden", "balcony"].map(name => feature(name, "outside"))
    + ["new build", "retirement", "shared ownership", "auction"].map(name => feature(name))
    + ["leasehold", "basement", "lift", "parking"].map(name => feature(name))

  Phrasebook.new(places, features, settings) catch e { panic("{e}") }
}

fn best(phrase: Str) -> Text { show(book().parse(phrase).readings[0]) }

test best {
  "no ground floor, basement or leasehold"                          => "-floor=0 -basement -leasehold"
  "no auctions, new builds, leasehold, or ground floor, under 400k" => "-auction -newbuild -leasehold -floor=0 price<=399999"
  "excluding new builds, retirement and shared ownership"           => "-newbuild -retirement -sharedownership"
  "avoid auctions and leasehold"                                    => "-auction -leasehold"
  "no retirement flats, shared ownership or auctions"               => "(-retirement|-flat) -sharedownership -auction"
  "no auctions, leasehold or ground floor flats"                    => "-auction -leasehold (-floor=0|-flat)"
}

fn first_two(phrase: Str) -> Text {
  book().parse(phrase).readings.first_items(2).map(show).join(" / ")
}

test first_two {
  "3 bed in Leeds, no new builds, retirement homes or shared ownership" => "bedrooms=3 in:Leeds -newbuild -retirement -sharedownership / bedrooms=3 in:Leeds -newbuild (retirement|sharedownership)"
  "no ground floor, garden or balcony"                                  => "-floor=0 (garden|balcony) / -floor=0 -garden -balcony"
  "no new builds, ground or first floor"                                => "-newbuild (floor=0|floor=1) / -newbuild -floor=0 -floor=1"
  "no ground floor, garden and parking"                                 => "-floor=0 garden parking / -floor=0 -garden -parking"
}

test "other wordings are no list" {
  expect best("no new builds, 2 or 3 bed") == "-newbuild (bedrooms=2|bedrooms=3)"
  expect best("no new builds, with lift or parking") == "-newbuild (lift|parking)"
  expect best("no new builds; lift or parking") == "-newbuild (lift|parking)"
  expect best("no basement flats or houses") == "(-basement|-flat) -house"
}

test "a change to one entry leaves the others refused" {
  phrase = "3 bed in Leeds, no new builds, retirement homes or shared ownership"
  garden = book().parse("garden").readings[0].wishes[0].filter
  expect best(book().rewrite(phrase, 0, :remove(2)))
    == "bedrooms=3 in:Leeds -retirement -sharedownership"
  expect best(book().rewrite(phrase, 0, :replace(3, garden)))
    == "bedrooms=3 in:Leeds -newbuild garden -sharedownership"
}

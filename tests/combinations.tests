// Phrases in which several rules meet, where the answer depends on the order that they apply in.

import /homesearch { Phrasebook }
import /src/settings { Settings }
import /src/vocabulary { Feature, Place }
import ./portal { show }

fn small_book() -> Phrasebook {
  places = ["Camden", "Kew"].map(name => Place { id: name, name })
  kinds = ["flat", "house"].map(name => {
    Feature { id: name, name, aliases: ["{name}s"], group: "type", is_kind: true }
  })

  garden = Feature { id: "garden", name: "garden", aliases: ["gardens"] }
  others = ["parking", "lift", "leasehold"].map(name => Feature { id: name, name })
  Phrasebook.new(places, kinds + [garden] + others, Settings {}) catch e { panic("{e}") }
}

fn shown(phrase: Str) -> List<Text> { small_book().parse(phrase).readings.map(show) }

fn likeliest(phrase: Str) -> Text { shown(phrase)[0] }

test likeliest {
  // "Up to" among the other words of a limit
  "not 300k up to 450k"                    => "-price=300000..450000"
  "flat, ideally 300k up to 450k"          => "flat ~price=300000..450000"
  "between 300k up to 450k"                => "price=300000..450000"
  "2 bed up to 4 bed+"                     => "bedrooms>=2"
  "1km up to 2km from Kew"                 => "2000m:Kew ?<1km>"

  // Words that mean "no", in parentheses and beside a softener
  "(flat that isn't leasehold) or house"   => "(flat -leasehold|house)"
  "(flat with no lift) or house"           => "(flat -lift|house)"
  "avoid ideally flats"                    => "-flat ?<ideally>"
  "ideally no flats that aren't leasehold" => "~(-flat|leasehold)"
}

test "but makes no exception in a clause that has a word for no" {
  expect shown("any home except a flat but a garden") == ["-flat garden"]
  expect shown("any home that isn't leasehold but a flat") == ["-leasehold flat"]
}

test "an address has its other reading before kinds do, and kinds before softeners" {
  expect shown("flats and houses near Kew Gardens, ideally with parking under 400k")[..4] == [
    "(flat|house) near:Kew ~parking price<=399999 ?<Gardens>",
    "(flat|house) near:Kew garden ~parking price<=399999",
    "flat house near:Kew ~parking price<=399999 ?<Gardens>",
    "(flat|house) near:Kew ~parking ~price<=399999 ?<Gardens>",
  ]
}

test "a refusal has its other reading before an address does" {
  expect shown("houses near Kew Gardens; no ground floor flats")[..3] == [
    "house near:Kew (-floor=0|-flat) ?<Gardens>",
    "house near:Kew -floor=0 flat ?<Gardens>",
    "house near:Kew garden (-floor=0|-flat)",
  ]
}

test "a softener after an address works in the reading that keeps the feature" {
  expect shown("near Kew Gardens if possible")[..2]
    == ["near:Kew ?<Gardens if possible>", "near:Kew ~garden"]
}

test "a change puts a semicolon between two kinds, unless a softener parts them" {
  phrasebook = small_book()
  house = phrasebook.parse("house").readings[0].wishes[0].filter
  expect phrasebook.rewrite("garden or flat, lift, house", 0, :remove(1)) == "garden or flat; house"
  expect phrasebook.rewrite("flat, ideally a house, 2 bed", 0, :set_priority(1, :required))
    == "flat; house, 2 bed"
  expect phrasebook.rewrite("2 bed flat", 0, :add_as(house, :preferred))
    == "2 bed flat, ideally house"
}

// "For sale", where the town of Sale is listed.

import /homesearch { Phrasebook }
import /src/settings { Settings }
import /src/vocabulary { Feature, Place }
import ./generated { Jumble, phrase_for }
import ./portal { book, features, places, readings_in, sale, sale_book, show }

fn offered(phrase: Str) -> Text { readings_in(sale_book(), phrase) }

test offered {
  "2 bed flat for sale in Camden" => "bedrooms=2 flat in:Camden ?<sale>"
  "Houses For Sale in Sale"       => "house in:Sale ?<Sale>"
  "flat for-sale"                 => "flat ?<sale>"
  "looking for Sale"              => "?<Sale>"

  // These still name a place.
  "flat Sale"                     => "flat in:Sale"
  "looking for Sale Moor"         => "in:SaleMoor"
  `looking for "Sale"`            => "in:Sale"
  "for, Sale"                     => "in:Sale"
}

test "a listed feature is read after for" {
  name = each("sale", "for sale")
  listed = sale_book([Feature { id: "selling", name }])
  expect listed.parse("flat for sale").readings.map(show) == ["flat selling"]
}

test "a change that would put Sale after for keeps the place" {
  phrasebook = sale_book()
  expect phrasebook.rewrite("looking for flat Sale", 0, :remove(0)) == "Sale"
  expect phrasebook.rewrite("2 bed for Kew Sale", 0, :remove(1)) == "2 bed Sale"
}

test "a change that takes for away leaves sale unknown" {
  phrasebook = sale_book()
  expect phrasebook.rewrite("2 bed flat for sale in Camden", 0, :remove(1))
    == "2 bed for sale in Camden"
  expect offered(phrasebook.rewrite("flat for sale in Camden", 0, :remove(0)))
    == "in:Camden ?<sale>"
}

const leads: List<Text> = ["for ", "FOR ", "for-", "looking for ", "no need for ", "flat for\n"]

test "listing Sale changes nothing in a phrase that only has it after for" (
  before: Jumble,
  after: Jumble,
  pick: u8,
  is_alias: Bool,
  seed: u64,
) {
  town = if is_alias { Place { ..sale, name: "Sale, Trafford", aliases: ["Sale"] } } else { sale }
  words = leads[pick % leads.size] + each("sale", "Sale", "SALE")
  phrase = "{phrase_for(before, seed)} {words} {phrase_for(after, seed)}"
  listed = Phrasebook.new(places + [town], features, Settings {})
  expect listed.parse(phrase) == book().parse(phrase)
}

test "anywhere else, Sale is a place like any other" (before: Jumble, after: Jumble, seed: u64) {
  words = each("_", "for the _", `for "_"`, "for, _", "for a home in _")
  phrase = "{phrase_for(before, seed)} {words} {phrase_for(after, seed)}"
  expect offered(phrase.replace("_", "Sale"))
    == offered(phrase.replace("_", "Bow")).replace("Bow", "Sale")
}

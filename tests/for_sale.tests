// "For sale", where the town of Sale is listed.

import /homesearch { Phrasebook }
import /src/settings { Settings }
import /src/vocabulary { Feature, Place }
import ./portal { features, places, show }

const sale = Place { id: "Sale", name: "Sale" }
const sale_moor = Place { id: "SaleMoor", name: "Sale Moor" }

pub fn sale_book(more_features: [Feature] = []) -> Phrasebook {
  Phrasebook.new(places + [sale, sale_moor], features + more_features, Settings {}) catch e {
    panic("{e}")
  }
}

fn offered(phrase: Str) -> Text { sale_book().parse(phrase).readings.map(show).join(" / ") }

test offered {
  "2 bed flat for sale in Camden" => "bedrooms=2 flat in:Camden ?<sale>"
  "Houses For Sale in Sale"       => "house in:Sale ?<Sale>"
  "flat for-sale"                 => "flat ?<sale>"
  "looking for Sale"              => "?<Sale>"

  // These still name a place.
  "flat Sale"                     => "flat in:Sale"
  "looking for Sale Moor"         => "in:SaleMoor"
  `looking for "Sale"`            => "in:Sale"
  "for, Sale"                     => "in:Sale"
}

test "a listed feature is read after for" {
  name = each("sale", "for sale")
  listed = sale_book([Feature { id: "selling", name }])
  expect listed.parse("flat for sale").readings.map(show) == ["flat selling"]
}

test "a change that would put Sale after for keeps the place" {
  book = sale_book()
  expect book.rewrite("looking for flat Sale", 0, :remove(0)) == "Sale"
  expect book.rewrite("2 bed for Kew Sale", 0, :remove(1)) == "2 bed Sale"
}

test "a change that takes for away leaves sale unknown" {
  book = sale_book()
  expect book.rewrite("2 bed flat for sale in Camden", 0, :remove(1)) == "2 bed for sale in Camden"
  expect offered(book.rewrite("flat for sale in Camden", 0, :remove(0))) == "in:Camden ?<sale>"
}

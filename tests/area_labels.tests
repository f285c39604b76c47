// "Area" and "size", which are everyday words as well as the labels of a floor area.

import /homesearch { Phrasebook }
import /src/settings { Settings }
import /src/vocabulary { Place }
import ./portal { book, readings, show }

fn everyday(phrase: Str) -> Text { readings(phrase) }

test everyday {
  "in the Camden area under 430k" => "in:Camden price<=429999 ?<area>"
  "Camden area 400-450k"          => "in:Camden price=400000..450000 ?<area>"
  "any size up to 430k"           => "price<=430000 ?<size>"
  "quiet area 10,000"             => "price<=10000 ?<quiet area>"
  "area under 10k"                => "price<=9999 ?<area>"
  "max area 430k"                 => "price<=430000 ?<max area>"
  "area max: 430k"                => "price<=430000 ?<area>"
  "2nd floor area under 430k"     => "floor=2 price<=429999 ?<area>"
}

fn labelled(phrase: Str) -> Text { show(book().parse(phrase).readings[0]) }

test labelled {
  "area 9,999"       => "area>=9999"
  "area over 9,999"  => "area>=10000"
  "area: 12000"      => "area>=12000"
  "max size: 12000"  => "area<=12000"
  "floor area 12000" => "area>=12000"
  "size 12000 sq ft" => "area>=12000"
  "area 800 - 450k"  => "area>=800 price<=450000"
}

test "a small rent after area needs its currency sign" {
  rentals = book(Settings { least_bare_price: 300 })
  expect rentals.parse("Camden area under 1500").readings.map(show) == ["in:Camden area<=1499"]
  expect rentals.parse("Camden area under £1500").readings.map(show)
    == ["in:Camden price<=1499 ?<area>"]
}

test "the first word of a name doesn't make an area large" {
  london = Phrasebook.new([Place { id: "Grand", name: "Grand Avenue" }], [], Settings {})
  expect london.parse("area 500 Grand Avenue").readings.map(show) == ["area>=500 in:Grand"]
  expect london.parse("max size 500 Grand Avenue").readings.map(show) == ["area<=500 in:Grand"]
}

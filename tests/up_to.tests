// "Up to" between two limits on one thing, which makes a range of them.

import /homesearch { Phrasebook }
import /src/settings { Settings }
import /src/vocabulary { Place }
import ./portal { book, readings, show }

fn ranges(phrase: Str) -> Text { readings(phrase) }

test ranges {
  "300k up to 450k"             => "price=300000..450000"
  "£300,000 upto £450,000"      => "price=300000..450000"
  "1st floor up to 3rd floor"   => "floor=1..3"
  "450k up to 300k"             => "price=450000..300000 !contradiction"
  "300k up to: 450k"            => "price=300000..450000"
  "beds: 2 up to 4 beds"        => "bedrooms=2..4"
  "1 bath up to 2 bath"         => "bathrooms=1..2 / bathrooms=1..2 in:Bath"
  "Camden area 300k up to 450k" => "in:Camden price=300000..450000 ?<area>"

  // A number with no unit may be the other end of a floor area.
  "area: 12000 up to 15000"     => "area=12000..15000"
  "12000 up to 15000 sq ft"     => "area=12000..15000"
}

fn apart(phrase: Str) -> Text { readings(phrase) }

test apart {
  // They're on two things.
  "2 bed up to 450k"              => "bedrooms=2 price<=450000"
  "beds: 2 up to 450k"            => "bedrooms=2 price<=450000"
  "area: 800 up to 450k"          => "area>=800 price<=450000"
  "area: 800 up to 1200 pounds"   => "area>=800 price<=1200"
  "size 800 up to 95,000"         => "area>=800 price<=95000"
  "95,000 up to 800 sq ft"        => "price<=95000 area<=800"
  "area 300,000 up to 800 sq ft"  => "price<=300000 area<=800 ?<area>"

  // The first isn't a single number with no comparison.
  "from 300k up to 450k"          => "price>=300000 price<=450000"
  "300k+ up to 450k"              => "price>=300000 price<=450000"
  "2-3 bed up to 4 bed"           => "bedrooms=2..3 bedrooms<=4"

  // One of them is no limit on its own.
  "300 up to 450k"                => "price<=450000 ?<300>"
  "2 up to 4 bed"                 => "bedrooms<=4 ?<2>"
  "1.5 bath up to 2 bath"         => "bathrooms<=2 ?<1.5 bath>"
  "2 bed up to 10 minutes away"   => "bedrooms=2 ?<up to 10 minutes away>"
  "300k up to $450k"              => "price<=300000 ?<up to $450k>"

  // "To" would make no range.
  "300k, up to 450k"              => "price<=300000 price<=450000"
  "1st floor up to the 3rd floor" => "floor=1 floor<=3"
}

test "a range leaves a place the first word of its name" {
  london = Phrasebook.new([Place { id: "MileEnd", name: "Mile End" }], [], Settings {})
  expect london.parse("300k up to 450k Mile End").readings.map(show)
    == ["price=300000..450000 in:MileEnd"]

  // "To" makes no range here.
  expect london.parse("£300k up to 450k Mile End").readings.map(show)
    == ["price<=300000 price<=450000 in:MileEnd"]
}

test "a change that would make a range of two limits keeps them apart" {
  expect book().rewrite("2 bed garden up to 4 bed", 0, :remove(1)) == "2 bed, up to 4 bed"
}

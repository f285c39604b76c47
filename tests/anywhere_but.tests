// "Anywhere but" and "anything but", which mean "no" unless a wish of its own follows.

import /homesearch { Phrasebook }
import /src/settings { Settings }
import /src/vocabulary { Feature }
import ./portal { best, book, features, places, show }

fn goes_on(phrase: Str) -> Text { best(phrase) }

test goes_on {
  "anywhere but not in Camden"              => "-in:Camden ?<anywhere>"
  "anywhere but must have a garden"         => "garden ?<anywhere>"
  "anywhere but ideally Kew"                => "~in:Kew ?<anywhere>"
  "anywhere but under 400k"                 => "price<=399999 ?<anywhere>"
  "anything but no flats"                   => "-flat ?<anything>"
  "2 bed anywhere but far from Kew"         => "bedrooms=2 -near:Kew ?<anywhere>"

  // The "no" may begin a limit or a feature's name.
  "anything but no more than 400k"          => "price<=400000 ?<anything>"
  "anywhere but no further than 1km of Kew" => "1000m:Kew ?<anywhere>"
  "anything but no chain"                   => "chainfree ?<anything>"
}

fn refuses(phrase: Str) -> Text { best(phrase) }

test refuses {
  "anywhere but Camden"          => "-in:Camden"
  "anywhere but in Camden"       => "-in:Camden"
  "anything but a flat"          => "-flat"
  "anything but over 400k"       => "-price>=400001"
  "anywhere but 2 bed"           => "-bedrooms=2"
  "anything but having a garden" => "-garden"
  "anywhere but No Man's Land"   => "-in:NoMansLand"
}

test "a listed name that begins with such a word is still refused" {
  name = each("outside space", "ideally located", "ideally", "need modernising")
  listed = Phrasebook.new(places, features + [Feature { id: "listed", name }], Settings {})
  expect listed.parse("anything but {name}").readings.map(show) == ["-listed"]
}

test "a change that would have the but mean no keeps the wish" {
  expect best(book().rewrite("anywhere but ideally Kew", 0, :set_priority(0, :required)))
    == "in:Kew ?<anywhere>"
  expect best(book().rewrite("anywhere but under 400k Kew", 0, :remove(0))) == "in:Kew ?<anywhere>"
}

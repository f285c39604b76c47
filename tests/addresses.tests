// A feature that's likelier to be the rest of a place's name, as in "near Kew Gardens".

import /homesearch { Phrasebook }
import /src/settings { Settings }
import /src/vocabulary { Place }
import ./generated { Jumble, phrase_for }
import ./portal { best, book, features, filters_offered, reading_of, readings, show }

fn addresses(phrase: Str) -> Text { readings(phrase) }

test addresses {
  "near Kew Gardens under 400k" => "near:Kew price<=399999 ?<Gardens> / near:Kew garden price<=399999"
  "Kew Terrace Flat"            => "in:Kew flat ?<Terrace> / in:Kew terrace flat"
  "don't mind Kew Gardens"      => "?<don't mind Kew Gardens> / garden ?<don't mind Kew>"
  "1-2 miles from Kew Gardens"  => "?<1-2 miles from Kew Gardens> / garden ?<1-2 miles from Kew>"

  // Where it's still a feature
  "in Kew garden flat"          => "in:Kew garden flat"
  "in Kew, Garden"              => "in:Kew garden"
  "in Kew-Garden"               => "in:Kew garden"
  `in Kew "Garden"`             => "in:Kew garden"
  "in Kew Flat"                 => "in:Kew flat"
  "2 Bath Garden Flat"          => "bathrooms=2 garden flat"

  // A listed place's name
  "near Kew Garden Square"      => "near:Kew in:GardenSquare"
  "in Kew Pool"                 => "in:Kew pool / in:Kew in:Pool"
}

test "either reading can be changed" {
  phrase = "near Kew Gardens under 400k"
  expect best(book().rewrite(phrase, 1, :confirm)) == "near:Kew garden price<=399999"
  expect best(book().rewrite(phrase, 0, :remove(0))) == "price<=399999 ?<Gardens>"
}

const leads: List<Text> = [
  "", "in", "not near the", "within 1km of", "far from", "near Camden or", "don't need",
]

const endings: List<Text> = ["Gardens", "TERRACE", "View", "Lift", "Good Condition"]

test "a capital after a place is first an unknown word, and later the feature" (
  before: Jumble,
  after: Jumble,
  picks: (u8, u8),
  seed: u64,
) {
  // The jumbles are given no capitals of their own.
  left =
    "{phrase_for(before, seed).lower_ascii()}; {leads[picks.0 % leads.size]} Kew{each(" ", " \n")}"
  right = " {phrase_for(after, seed).lower_ascii()}"
  ending = endings[picks.1 % endings.size]
  unknown = ending.words().map(word => "zz{word}").join(" ")

  expect best(left + ending + right) == best(left + unknown + right).replace("zz", "")
  expect filters_offered(left + ending + right)
    .has(reading_of(left + ending.lower_ascii() + right).filters())
}

test "the feature is offered however many other readings there are" {
  phrase = "no cosy lift, ".repeat(20) + "near Kew Gardens, in Bow Terrace, no basement flats"
  offered = filters_offered(phrase)
  expect offered[1]
    == filters_offered(phrase.replace("Kew G", "Kew zzG").replace("Bow T", "Bow zzT"))[1]
  expect offered[2] == reading_of(phrase.lower_ascii()).filters()
}

test "a listed name that ends in a feature reads the same with or without capitals" {
  places = ["Kew", "Kew Gardens"].map(name => Place { id: name, name })
  listed = Phrasebook.new(places, features, Settings {})
  expect listed.parse("near Kew Gardens").readings.map(show)
    == ["near:Kew Gardens", "near:Kew garden"]
}

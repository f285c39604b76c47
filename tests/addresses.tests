// A feature that's likelier to be the rest of a place's name, as in "near Kew Gardens".

import ./portal { best, book, readings }

fn addresses(phrase: Str) -> Text { readings(phrase) }

test addresses {
  "near Kew Gardens under 400k" => "near:Kew price<=399999 ?<Gardens> / near:Kew garden price<=399999"
  "Kew Terrace Flat"            => "in:Kew flat ?<Terrace> / in:Kew terrace flat"
  "don't mind Kew Gardens"      => "?<don't mind Kew Gardens> / garden ?<don't mind Kew>"
  "1-2 miles from Kew Gardens"  => "?<1-2 miles from Kew Gardens> / garden ?<1-2 miles from Kew>"

  // Where it's still a feature
  "in Kew garden flat"          => "in:Kew garden flat"
  "in Kew, Garden"              => "in:Kew garden"
  "in Kew-Garden"               => "in:Kew garden"
  `in Kew "Garden"`             => "in:Kew garden"
  "in Kew Flat"                 => "in:Kew flat"
  "2 Bath Garden Flat"          => "bathrooms=2 garden flat"

  // A listed place's name
  "near Kew Garden Square"      => "near:Kew in:GardenSquare"
  "in Kew Pool"                 => "in:Kew pool / in:Kew in:Pool"
}

test "either reading can be changed" {
  phrase = "near Kew Gardens under 400k"
  expect best(book().rewrite(phrase, 1, :confirm)) == "near:Kew garden price<=399999"
  expect best(book().rewrite(phrase, 0, :remove(0))) == "price<=399999 ?<Gardens>"
}

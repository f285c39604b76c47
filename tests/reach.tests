import ./portal { reading_of, readings }

fn negations(phrase: Str) -> Text { readings(phrase) }

test negations {
  "2-3 bed near Garden Square under 450k, no ground floor" => "bedrooms=2..3 near:GardenSquare price<=449999 -floor=0"
  "not in Camden, without a lift"                          => "-in:Camden -lift"
  "not without a garden"                                   => "garden"
  "no chain, not in No Man's Land"                         => "chainfree -in:NoMansLand"
  "not more than 1km from Kew"                             => "1000m:Kew"
  "neither garden nor lift"                                => "-garden -lift"

  // Where it stops
  "no garden 2 bed"                                        => "-garden bedrooms=2"
  "no garden, balcony"                                     => "-garden balcony"
  "no garden but balcony"                                  => "-garden balcony"
  "no garden and under 300k"                               => "-garden price<=299999"

  // Where it may go on
  "no garden and lift"                                     => "-garden lift / -garden -lift"
  "not in Camden, Hackney and Kew"                         => "-in:Camden -in:Hackney -in:Kew / -in:Camden in:Hackney in:Kew"

  // Over words that aren't known
  "no pets, garden"                                        => "garden ?<no pets>"
  "no really big garden"                                   => "-garden ?<really big> / garden ?<no really big>"
  "no agents 2 bed"                                        => "bedrooms=2 ?<no agents> / -bedrooms=2 ?<agents>"
  "not near work, flat"                                    => "flat ?<not near work>"
  "garden: no, lift not"                                   => "garden lift ?<no> ?<not>"
  "flat, don't need a garden"                              => "flat ?<don't need a garden>"
}

test "a filter's span takes in its no" {
  phrase = "flat but without a garden"
  expect reading_of(phrase).wishes[1].span.text_in(phrase) == "without a garden"
}

import ./portal { reading_of, readings }

fn negations(phrase: Str) -> Text { readings(phrase) }

test negations {
  "2-3 bed near Garden Square under 450k, no ground floor" => "bedrooms=2..3 near:GardenSquare price<=449999 -floor=0"
  "not in Camden, without a lift"                          => "-in:Camden -lift"
  "not without a garden"                                   => "garden"
  "no chain, not in No Man's Land"                         => "chainfree -in:NoMansLand"
  "not more than 1km from Kew"                             => "1000m:Kew"
  "nothing on the ground floor"                            => "-floor=0"
  "outside Camden, far from Kew"                           => "-in:Camden -near:Kew"
  "not far from Camden or Kew"                             => "(near:Camden|near:Kew)"
  "outside parking"                                        => "parking ?<outside>"
  "neither garden nor lift"                                => "-garden -lift"

  // Where it stops
  "no garden 2 bed"                                        => "-garden bedrooms=2"
  "no garden, balcony"                                     => "-garden balcony"
  "not Camden, near Kew"                                   => "-in:Camden near:Kew"
  "no garden but balcony"                                  => "-garden balcony"
  "no garden and under 300k"                               => "-garden price<=299999"

  // Where it may go on
  "no garden or lift"                                      => "-garden -lift / (-garden|lift)"
  "no ground floor or view or lift"                        => "-floor=0 -view -lift / (-floor=0|view|lift)"
  "no lift or under 300k"                                  => "(-lift|price<=299999) / -lift -price<=299999"
  "not under 300k or over 500k"                            => "-price<=299999 -price>=500001 / (-price<=299999|price>=500001)"
  "no garden or no lift"                                   => "(-garden|-lift)"
  "no garden, balcony or terrace"                          => "-garden -balcony -terrace / -garden (balcony|terrace)"
  "no lift, garden or balcony"                             => "-lift (garden|balcony) / -lift -garden -balcony"
  "no garden, either balcony or terrace"                   => "-garden (balcony|terrace)"
  "no pets or garden"                                      => "-garden ?<no pets> / garden ?<no pets or>"
  "no garden and lift"                                     => "-garden lift / -garden -lift"
  "not in Camden, Hackney and Kew"                         => "-in:Camden -in:Hackney -in:Kew / -in:Camden (in:Hackney|in:Kew) / -in:Camden in:Hackney in:Kew"

  // Over words that aren't known
  "no pets, garden"                                        => "garden ?<no pets>"
  "no really big garden"                                   => "-garden ?<really big> / garden ?<no really big>"
  "no agents 2 bed"                                        => "bedrooms=2 ?<no agents> / -bedrooms=2 ?<agents>"
  "not near work, flat"                                    => "flat ?<not near work>"
  "garden: no, lift not"                                   => "garden lift ?<no> ?<not>"
  "flat, don't need a garden"                              => "flat ?<don't need a garden>"
}

fn options(phrase: Str) -> Text { readings(phrase) }

test options {
  "garden or balcony or terrace"                => "(garden|balcony|terrace)"
  "flat/house, garden and/or lift"              => "(flat|house) (garden|lift)"
  "2 bed flat or house"                         => "bedrooms=2 (flat|house) / (bedrooms=2 flat|house)"
  "garden or balcony and lift"                  => "(garden|balcony) lift / (garden|balcony lift)"
  "flat with garden or house"                   => "(flat garden|house)"
  "2 bed flat or 3 bed house or 4 bed bungalow" => "(bedrooms=2 flat|bedrooms=3 house|bedrooms=4 bungalow)"
  "2 bed flat or 3 bed house in Kew"            => "(bedrooms=2 flat|bedrooms=3 house) in:Kew / (bedrooms=2 flat|bedrooms=3 house in:Kew)"

  // Parentheses
  "(2 bed flat) or (house with a garden)"       => "(bedrooms=2 flat|house garden)"
  "(no garden) or lift"                         => "(-garden|lift)"
  "garden or (balcony and no lift)"             => "(garden|balcony -lift)"
  "flat (2 bed, lift"                           => "flat bedrooms=2 lift ?<(>"
  "no (garden or lift)"                         => "-garden -lift ?<(> ?<)> / (-garden|lift) ?<(> ?<)>"

  // Lists
  "garden, balcony, or terrace"                 => "(garden|balcony|terrace) / garden (balcony|terrace)"
  "flat, garden or balcony"                     => "flat (garden|balcony) / (flat|garden|balcony)"
  "lift, garden, balcony or terrace"            => "lift (garden|balcony|terrace) / lift garden (balcony|terrace)"
  "2 bed, garden or balcony"                    => "bedrooms=2 (garden|balcony)"
  "flat or house, garden or balcony"            => "(flat|house) (garden|balcony)"
  "flat; garden or balcony"                     => "flat (garden|balcony)"

  // Words that aren't known
  "garden or big balcony"                       => "(garden|balcony) ?<big> / garden balcony ?<or big>"
  "garden space or balcony"                     => "(garden|balcony) ?<space>"
  "garden or gazebo"                            => "garden ?<or gazebo>"
  "gazebo or garden"                            => "garden ?<gazebo or>"
  "garden or gazebo or balcony"                 => "(garden|balcony) ?<or gazebo>"
  "or garden or"                                => "garden ?<or> ?<or>"
}

fn shared_words(phrase: Str) -> Text { readings(phrase) }

test shared_words {
  "2 or 3 bed flat"                              => "(bedrooms=2|bedrooms=3) flat"
  "2/3 bed, 1 bath or 2"                         => "(bedrooms=2|bedrooms=3) (bathrooms=1|bathrooms=2)"
  "1, 2 or 4+ beds"                              => "(bedrooms=1|bedrooms=2|bedrooms>=4) / bedrooms=1 (bedrooms=2|bedrooms>=4) !contradiction"
  "not ground or first floor"                    => "-floor=0 -floor=1 / (-floor=0|floor=1)"
  "ground or 2 bed"                              => "bedrooms=2 ?<ground or>"
  "for 2, 3 bed"                                 => "bedrooms=3 ?<2>"
  "2 or 450k"                                    => "price<=450000 ?<2 or>"
  "flat near Camden or Kew"                      => "flat (near:Camden|near:Kew)"
  "near Camden and Kew"                          => "near:Camden near:Kew"
  "near Garden Square, Camden"                   => "near:GardenSquare in:Camden"
  "near Bath, Camden or Kew"                     => "(near:Bath|near:Camden|near:Kew) / near:Bath (near:Camden|near:Kew)"
  "over 1km from Camden or Kew"                  => "-1000m:Camden -1000m:Kew"
  "in Camden, Hackney and Kew"                   => "(in:Camden|in:Hackney|in:Kew) / in:Camden in:Hackney in:Kew"
  "far from Camden, Bath or Kew"                 => "-near:Camden -near:Bath -near:Kew"
  "outside Camden or Kew"                        => "-in:Camden -in:Kew"
  "outside Camden, Bath and Kew"                 => "-in:Camden -in:Bath -in:Kew"
  "outside Camden, Kew"                          => "-in:Camden in:Kew"
  "far from Camden but not Kew"                  => "-near:Camden -in:Kew"
  "far from Camden and not Kew"                  => "-near:Camden -in:Kew"
  "in Camden, in Kew"                            => "in:Camden in:Kew"
  "flat in Camden or Kew with garden or balcony" => "flat (in:Camden|in:Kew) (garden|balcony)"
}

test "a filter's span takes in its no" {
  phrase = "flat but without a garden"
  expect reading_of(phrase).wishes[1].span.text_in(phrase) == "without a garden"
}

fn signs(phrase: Str) -> Text { readings(phrase) }

test signs {
  "flat !leasehold"       => "flat leasehold ?<!>"
  "floor != ground floor" => "floor=0 ?<floor !>"
  "flat, +450k"           => "flat price<=450000 ?<+>"

  // These are punctuation.
  "flat! garden!lift !"   => "flat garden lift"
  "flat +2 bed"           => "flat bedrooms=2"
}

fn exceptions(phrase: Str) -> Text { readings(phrase) }

test exceptions {
  "any home but a flat"               => "-flat / flat"
  "any flat but ground floor"         => "flat -floor=0 / flat floor=0"
  "anywhere in Camden but Kew"        => "in:Camden -in:Kew ?<anywhere> / in:Camden in:Kew ?<anywhere>"
  "any garden but a lift"             => "garden lift / garden -lift"

  // These only go on to another wish.
  "any flat but under 400k"           => "flat price<=399999"
  "don't want any flats but a garden" => "-flat garden"
  "any flat but with a lift"          => "flat lift"
  "any flat but not leasehold"        => "flat -leasehold"
  "any flat, no garden but a balcony" => "flat -garden balcony"
}

test "a choice isn't matched with what was refused before it" {
  expect readings("no garden with lift or balcony")
    == "-garden (lift|balcony) / -garden -lift -balcony / (-garden lift|balcony)"
}

const places: List<Place> = [
  Place { id: "garden", name: "Garden" },
  Place { id: "square", name: "Garden Square" },
  Place { id: "ives", name: "St Ives" },
  Place { id: "london", name: "Richmond, London", aliases: ["Richmond"] },
  Place { id: "yorks", name: "Richmond (Yorkshire)", aliases: ["Richmond"] },
  Place { id: "germany", name: "Münster" },
  Place { id: "ireland", name: "Munster" },
]

// Lists the places that begin the phrase, and how many tokens each takes.
fn found(phrase: Str) -> Text {
  matches = Vocabulary.new(places, []).places.matches(tokenize(phrase), 0)
  matches.map(each => "{each.meaning}:{each.end}").join(" ")
}

test found {
  "garden SQUARE flat" => "square:2 garden:1"
  "garden, square"     => "garden:1"
  "St. Ives"           => "ives:2"
  "St"                 => ""
  "Richmond, London"   => "london:3 london:1 yorks:1"
  "richmond yorkshire" => "yorks:2 london:1 yorks:1"
  "Munster"            => "germany:1 ireland:1"
  `"Munster"`          => "ireland:1"
  `"garden square"`    => "square:1"
  `"Garden" Square`    => "garden:1"
  `"Garden flat"`      => ""
  "[Garden]"           => ""
  ""                   => ""
}

test "a list is refused if a filter or a phrase couldn't pick out each entry" {
  kew = Place { id: "kew", name: "Kew" }
  expect Vocabulary.new([kew, Place { id: "kew", name: "Bow" }], []) fails :duplicate_id("kew")
  expect Vocabulary.new([kew, Place { id: "bow", name: "Kew" }], []) fails :duplicate_name("Kew")
  expect Vocabulary.new([Place { ..kew, aliases: [" - "] }], []) fails :blank_name("kew")
  expect Vocabulary.new([], [Feature { id: "lift", name: "" }]) fails :blank_name("lift")
}

test "a place and a feature may share a name and an id" {
  expect Vocabulary.new(
    [Place { id: "a", name: "Pool" }],
    [Feature { id: "a", name: "Pool" }],
  ) succeeds
}

test "only a feature that the portal calls a kind of home is one" {
  vocabulary = Vocabulary.new(
    [Place { id: "flat", name: "Flat" }],
    [Feature { id: "flat", name: "flat", is_kind: true }, Feature { id: "lift", name: "lift" }],
  )
  expect vocabulary.is_kind(:feature("flat"))
  expect not vocabulary.is_kind(:feature("lift"))
    and not vocabulary.is_kind(:place("flat", :inside))
}

// A small portal with awkward names, and a short notation for what it makes of a phrase.

import /homesearch { Phrasebook }
import /src/filters { Condition, Filter }
import /src/settings { Settings }
import /src/readings { Problem, Reading, Wish }
import /src/spans { Span }
import /src/vocabulary { Feature, Place }

pub const places: List<Place> = [
  Place { id: "Camden", name: "Camden" },
  Place { id: "Hackney", name: "Hackney" },
  Place { id: "Kew", name: "Kew" },
  Place { id: "Bow", name: "Bow" },
  Place { id: "Bath", name: "Bath" },
  Place { id: "Pool", name: "Pool" },
  Place { id: "GardenSquare", name: "Garden Square" },
  Place { id: "GardenPark", name: "Garden Park" },
  Place { id: "NoMansLand", name: "No Man's Land" },
  Place { id: "SevenSisters", name: "Seven Sisters" },
  Place { id: "Elephant", name: "Elephant and Castle" },
  Place { id: "Newcastle", name: "Newcastle-under-Lyme" },
  Place { id: "RichmondL", name: "Richmond, London", aliases: ["Richmond"] },
  Place { id: "RichmondY", name: "Richmond, Yorkshire", aliases: ["Richmond"] },
]

pub const features: List<Feature> = [
  Feature {
    id: "flat",
    name: "flat",
    aliases: ["flats", "apartment"],
    group: "type",
    is_kind: true,
  },
  Feature { id: "house", name: "house", aliases: ["houses"], group: "type", is_kind: true },
  Feature { id: "bungalow", name: "bungalow", group: "type", is_kind: true },
  Feature { id: "garden", name: "garden", aliases: ["gardens"], group: "outside" },
  Feature { id: "balcony", name: "balcony", group: "outside" },
  Feature { id: "terrace", name: "terrace", group: "outside" },
  Feature { id: "parking", name: "parking" },
  Feature { id: "pool", name: "pool" },
  Feature { id: "lift", name: "lift" },
  Feature { id: "auction", name: "auction", aliases: ["auctions"] },
  Feature { id: "basement", name: "basement" },
  Feature { id: "leasehold", name: "leasehold" },
  Feature { id: "freehold", name: "freehold" },
  Feature { id: "view", name: "view" },
  Feature { id: "parkview", name: "park view" },
  Feature { id: "chainfree", name: "no chain" },
  Feature { id: "sound", name: "good condition" },
]

pub fn book(settings: Settings = Settings {}) -> Phrasebook {
  Phrasebook.new(places, features, settings) catch e { panic("{e}") }
}

pub const sale = Place { id: "Sale", name: "Sale" }
const sale_moor = Place { id: "SaleMoor", name: "Sale Moor" }

// The same portal, with two places whose names begin with an everyday word.
pub fn sale_book(more_features: [Feature] = []) -> Phrasebook {
  Phrasebook.new(places + [sale, sale_moor], features + more_features, Settings {}) catch e {
    panic("{e}")
  }
}

pub fn reading_of(phrase: Str) -> Reading { book().parse(phrase).readings[0] }

pub fn best(phrase: Str) -> Text { best_in(book(), phrase) }

pub fn readings(phrase: Str) -> Text { readings_in(book(), phrase) }

// Shows the likeliest reading.
pub fn best_in(phrasebook: Phrasebook, phrase: Str) -> Text {
  show(phrasebook.parse(phrase).readings[0])
}

// Shows every reading, with / between them.
pub fn readings_in(phrasebook: Phrasebook, phrase: Str) -> Text {
  show_all(phrasebook.parse(phrase).readings)
}

// Returns the filters of every reading.
pub fn filters_offered(phrase: Str) -> List<List<Filter>> {
  book().parse(phrase).readings.map(reading => reading.filters())
}

pub fn show_all(all_readings: [Reading]) -> Text { all_readings.map(show).join(" / ") }

// Shows the filters and then the problems, with spaces between them.
pub fn show(reading: Reading) -> Text {
  (reading.wishes.map(show_wish) + reading.problems.map(show_problem)).join(" ")
}

// Shows the words that a problem points to.
pub fn words_at(spans: [Span], phrase: Str) -> Text {
  spans.map(span => span.text_in(phrase)).join(" + ")
}

// One that's only preferred has a ~ before it.
fn show_wish(wish: Wish) -> Text {
  (if wish.priority is :preferred { "~" } else { "" }) + show_filter(wish.filter)
}

fn show_filter(filter: Filter) -> Text {
  match filter {
    :one(condition) => show_condition(condition)
    :any_of(options) =>
      "(" + options.map(option => option.map(show_condition).join(" ")).join("|") + ")"
  }
}

fn show_condition(condition: Condition) -> Text {
  quality = match condition.quality {
    :feature(id) => id
    :place(id, :inside) => "in:{id}"
    :place(id, :near) => "near:{id}"
    :place(id, :within_metres(metres)) => "{metres}m:{id}"
    :limit(quantity, range) => match range.high {
      none => "{quantity.name}>={range.low}"
      some(high) if high == range.low => "{quantity.name}={high}"
      some(high) if range.low == 0 => "{quantity.name}<={high}"
      some(high) => "{quantity.name}={range.low}..{high}"
    }
  }

  if condition.is_negated { "-{quality}" } else { quality }
}

fn show_problem(problem: Problem) -> Text {
  match problem {
    :unrecognized(words, _) => "?<{words}>"
    :contradiction(_) => "!contradiction"
    :impossible_part(_) => "!impossible"
  }
}

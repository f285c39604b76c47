// Makes filters, lists and phrases from generated values.

import random
import /homesearch { Phrasebook }
import /src/filters { Amount, Condition, Distance, Filter, Priority, Quantity, Range, Request }
import /src/settings { Settings }
import /src/vocabulary { Feature, Place }

// Stands for a condition, with positions in the lists where that has ids.
pub data Sketch { shape: Shape, is_negated: Bool }

pub type Shape = place(u8, Distance) | feature(u8) | limit(Quantity, Round, Round?)

// Round numbers and their neighbours each have a wording of their own.
pub type Round = any(Amount) | small(u8) | thousands(u16) | just_under(u16) | just_over(u16)

pub type FilterSketch = one(Sketch) | any_of(OptionSketches)
pub type OptionSketch = List<Sketch> where 1 <= it.size <= 3
pub type OptionSketches = List<OptionSketch> where 2 <= it.size <= 3
pub type FilterSketches = List<FilterSketch> where it.size <= 5
pub type RequestSketches = List<(FilterSketch, Priority)> where it.size <= 5

pub data Lists { places: List<Place>, features: List<Feature> }

pub fn Lists.book(self, settings: Settings) -> Phrasebook {
  Phrasebook.new(@places, @features, Settings { ..settings, max_readings: 16 }) catch e {
    panic("{e}")
  }
}

pub fn Lists.filter_for(self, sketch: FilterSketch) -> Filter {
  match sketch {
    :one(only) => :one(@condition_for(only))
    :any_of(options) => :any_of(options.map(option => option.map(each => @condition_for(each))))
  }
}

pub fn Lists.requests_for(self, sketches: RequestSketches) -> List<Request> {
  sketches.map(((sketch, priority)) => Request { filter: @filter_for(sketch), priority })
}

fn Lists.condition_for(self, sketch: Sketch) -> Condition {
  Condition {
    quality: match sketch.shape {
      :place(index, distance) => :place(@places[index % @places.size].id, distance)
      :feature(index) => :feature(@features[index % @features.size].id)
      :limit(quantity, low, high) =>
        :limit(quantity, Range { low: amount(low), high: high.map(amount) })
    },
    is_negated: sketch.is_negated,
  }
}

fn amount(round: Round) -> Amount {
  match round {
    :any(number) => number
    :small(number) => number % 6
    :thousands(count) => Int(count) * 1000
    :just_under(count) => Int(count) * 1000 + 999
    :just_over(count) => Int(count) * 1000 + 1
  }
}

// Every name is both a place and a feature, and most are grammar too. Some are kinds of home.
pub fn hostile_lists(more_names: [Text] = []) -> Lists {
  var names = Set.of(
    "no|not|or|and|either|in|near|the|2 bed|ground floor|up to|price|bedrooms: 2|at least|no no|or no|a, b|a|b|A|b or a|(a|\"a\"|[a]|a\"|1|within|km of|, either".split(
      '|'
    ).map(name => "{name}")
  )
  names.extend(["ideally", "ideally:", "ideally no", ", ideally", "if possible", "essential"])
  names.extend(more_names.map(name => name + "x"))
  Lists {
    places: names.map(name => Place { id: "place {name}", name, aliases: ["a"] }),
    features: names.map(name => Feature {
      id: "feature {name}",
      name,
      aliases: ["b"],
      is_kind: name.size % 2 == 0,
    }),
  }
}

// Bits of phrases, which mostly make sense to the portal in tests/portal.tests.
const fragments: List<Text> = """
  no|no|not|or|or|or|and|with|but|either|nor|,|,|,|.|(|)|-|+|in|near|the|a|b|"|[|]|“|”|"pool"|[so]
  flat|house|garden|balcony|lift|pool|park view|no chain|Camden|Kew|Bath|Richmond|Garden Square|Garden Park
  2|3|seven|2 bed|3 bed|2-3|bed|bath|floor|ground|1st|450k|£300k|1.5|m|sq ft|price|:|within|1km|of|from
  under|over|max|up to|at least|more|between|to|cosy|Square|don't need
  on|on the|first|without|can't be|no flats|no garden|basement flats
  avoid|need|plus|no lift,|garden,|ground,|or 2nd floor|or flats
  """.replace("\n", "|")
  .split('|')
  .map(fragment => "{fragment}")

pub type Jumble = List<u16> where it.size <= 14

pub fn phrase_for(jumble: Jumble, seed: u64) -> Text {
  var rng = random.new(seed), phrase = ""
  for pick in jumble {
    phrase.add(fragments[(pick + rng.below(fragments.size)) % fragments.size])
    if rng.below(12) > 0 { phrase.push(' ') }
  }

  phrase
}

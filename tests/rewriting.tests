import /src/filters { Condition, Filter }
import /src/rewriter { Change, NotFound }
import /src/settings { Settings }
import ./generated { FilterSketch, Jumble, Lists, hostile_lists, phrase_for }
import ./portal { book, features, places, reading_of }

fn filter(phrase: Str) -> Filter { reading_of(phrase).wishes[0].filter }

fn replaced(phrase: Str, at: Size, wish: Str) -> Text {
  book().rewrite(phrase, 0, :replace(at, filter(wish)))
}

test replaced {
  "2-3 bed near Garden Square under 450k, no ground floor", 2, "under 500k" => "2-3 bed near Garden Square under £500k, no ground floor"
  "I want a cosy Apartment in Kew!", 1, "near Bath"                         => "I want a cosy Apartment near Bath!"
  "over 500k under 400k", 0, "over 300k"                                    => "over £300k under 400k"
  "flat with garden in Kew", 1, "garden or balcony"                         => "flat, either garden or balcony, in Kew"
  "Flats, no garden or lift", 1, "garden"                                   => "flat, garden, no lift"
  "garden in Kew", 1, "Garden Square"                                       => "garden in Garden Square"
  "no shared garden, 2 beds", 0, "lift"                                     => "lift, shared, 2 beds"
}

fn removed(phrase: Str, at: Size) -> Text { book().rewrite(phrase, 0, :remove(at)) }

test removed {
  "2-3 bed near Garden Square under 450k", 1 => "2-3 bed under 450k"
  "a flat with a garden", 0                  => "garden"
  "a flat with a garden", 1                  => "a flat"
  "flat", 0                                  => ""
  "no garden or lift", 0                     => "no lift"
  "cosy flat please", 0                      => "cosy please"

  // The words on each side mustn't close up into a place.
  "garden 2 bed square", 1                   => "garden, square"
}

fn added(phrase: Str, wish: Str) -> Text { book().rewrite(phrase, 0, :add(filter(wish))) }

test added {
  "", "2 bed"                    => "2 bed"
  "Cosy flat.", "no lift"        => "Cosy flat, no lift"
  "garden", "balcony or terrace" => "garden, either balcony or terrace"
  "garden or", "lift"            => "garden, lift, or"
}

fn confirmed(phrase: Str, position: Size) -> Text { book().rewrite(phrase, position, :confirm) }

test confirmed {
  "Flats in Richmond", 0 => "Flats in Richmond"
  "Flats in Richmond", 1 => "Flats, in Richmond, Yorkshire"
  "no garden or lift", 1 => "(no garden) or lift"
  "no shared garden", 1  => "no shared, garden"
}

test "words are set aside if they would otherwise change their meaning" {
  rewritten = book().rewrite(`6" deep flat`, 0, :add(filter("pool")))
  expect rewritten == `flat, "pool", [6" deep]`
  expect reading_of(rewritten).unrecognized_words() == [`6" deep`]
}

test "a change to something that isn't there is refused" {
  expect book().rewrite("flat", 1, :confirm) fails NotFound.reading(1)
  expect book().rewrite("flat", 0, :remove(1)) fails NotFound.wish(1)
  expect book().rewrite("flat", 0, :replace(1, filter("lift"))) fails NotFound.wish(1)
  expect book().rewrite("flat", 0, :add(:one(Condition { quality: :feature("moat") }))) fails
}

test "a change leaves the other filters and the unrecognized words" (
  jumble: Jumble,
  seed: u64,
  sketch: FilterSketch,
  at: u8,
  position: u8,
  is_hostile: Bool,
) {
  lists = if is_hostile { hostile_lists() } else { Lists { places, features } }
  phrasebook = lists.book(Settings {})
  phrase = phrase_for(jumble, seed)
  readings = phrasebook.parse(phrase).readings
  before = readings[position % readings.size]
  new = lists.filter_for(sketch)

  var changes: List<Change> = [:confirm, :add(new)]
  if before.wishes.size > 0 {
    changes.append([:remove(at % before.wishes.size), :replace(at % before.wishes.size, new)])
  }

  for change in changes {
    var wanted = before.filters()
    match change {
      :confirm => {}
      :add(filter) => wanted.push(filter)
      :remove(index) => _ = wanted.remove(index)
      :replace(index, filter) => wanted[index] = filter
    }

    after =
      phrasebook.parse(phrasebook.rewrite(phrase, position % readings.size, change)).readings[0]
    expect after.filters() == wanted
    expect after.unrecognized_words() == before.unrecognized_words()
  }
}

// Each is read by what stands beside it, which a change may take away or put there.
const touchy: List<Text> = [
  "no flats with no lift",
  "no flats that aren't",
  "flat that doesn't have",
  "near Kew Gardens",
  "Kew 2 bed Garden",
  "no further than 1km",
  "max: 450k min:",
  "two-three",
  "in Kew, far from Kew",
]

test "a wording that depends on its neighbours reads back after any change" (
  before: Jumble,
  after: Jumble,
  picks: (u8, u8),
  seed: u64,
) {
  phrasebook = book()
  phrase = "{phrase_for(before, seed)} {touchy[picks.0 % touchy.size]} {phrase_for(after, seed)}"
  readings = phrasebook.parse(phrase).readings
  position = picks.1 % readings.size
  filters = readings[position].filters()
  expect reading_of(phrasebook.write(filters)).filters() == filters

  var changes: List<(Change, List<Filter>)> = [(:confirm, filters)]
  for at in 0..filters.size {
    changes.push((:remove(at), filters[..at] + filters[at + 1..]))
  }

  for (change, wanted) in changes {
    changed = phrasebook.parse(phrasebook.rewrite(phrase, position, change)).readings[0]
    expect changed.filters() == wanted
    expect changed.unrecognized_words() == readings[position].unrecognized_words()
  }
}

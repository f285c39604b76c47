import /src/filters { Condition, Filter, Priority, Request }
import /src/rewriter { Change, NotFound }
import /src/settings { Settings }
import ./generated { FilterSketch, Jumble, Lists, hostile_lists, phrase_for }
import ./portal { book, features, places, reading_of, sale_book }

fn filter(phrase: Str) -> Filter { reading_of(phrase).wishes[0].filter }

fn replaced(phrase: Str, at: Size, wish: Str) -> Text {
  book().rewrite(phrase, 0, :replace(at, filter(wish)))
}

test replaced {
  "2-3 bed near Garden Square under 450k, no ground floor", 2, "under 500k" => "2-3 bed near Garden Square under £500k, no ground floor"
  "I want a cosy Apartment in Kew!", 1, "near Bath"                         => "I want a cosy Apartment near Bath!"
  "over 500k under 400k", 0, "over 300k"                                    => "over £300k under 400k"
  "flat with garden in Kew", 1, "garden or balcony"                         => "flat, either garden or balcony, in Kew"
  "Flats, no garden or lift", 1, "garden"                                   => "flat, garden, no lift"
  "2 bed up to 450k", 1, "up to 4 bed"                                      => "2 bed, up to 4 bed"
  "anywhere but no flats", 0, "garden"                                      => "anywhere, garden"
  "garden in Kew", 1, "Garden Square"                                       => "garden in Garden Square"
  "no shared garden, 2 beds", 0, "lift"                                     => "lift, shared, 2 beds"

  // It stays preferred.
  "flat ideally with a garden under 400k", 1, "lift"                        => "flat ideally with a lift under 400k"
  "2 bed, garden (optional)", 1, "near Kew"                                 => "2 bed, near Kew (optional)"
  "ideally a garden and parking", 0, "2 bed"                                => "ideally 2 bed, ideally parking"
}

fn removed(phrase: Str, at: Size) -> Text { book().rewrite(phrase, 0, :remove(at)) }

test removed {
  "2-3 bed near Garden Square under 450k", 1    => "2-3 bed under 450k"
  "a flat with a garden", 0                     => "garden"
  "a flat with a garden", 1                     => "a flat"
  "flat", 0                                     => ""
  "no garden or lift", 0                        => "no lift"
  "cosy flat please", 0                         => "cosy please"

  // The words on each side mustn't close up into a place.
  "garden 2 bed square", 1                      => "garden, square"

  // Nor into a list of kinds.
  "Flats, garden, Houses", 1                    => "Flats; Houses"

  // Its softeners go with it, and those of other wishes stay.
  "2 bed, ideally a garden and parking", 1      => "2 bed, ideally parking"
  "flat ideally with a garden under 400k", 1    => "flat under 400k"
  "ideally a flat, garden would be nice", 1     => "ideally a flat"
  "ideally a big garden lift optional", 0       => "big, lift optional"
  "flat with a garden, if possible", 1          => "flat"
  "flat (ideally with a garden)", 1             => "flat"
  "flat, garden essential", 1                   => "flat"
  "garden (optional), 2 bed, ideally a lift", 1 => "garden (optional), ideally a lift"
}

fn added(phrase: Str, wish: Str) -> Text { book().rewrite(phrase, 0, :add(filter(wish))) }

test added {
  "", "2 bed"                         => "2 bed"
  "Cosy flat.", "no lift"             => "Cosy flat, no lift"
  "garden", "balcony or terrace"      => "garden, either balcony or terrace"
  "garden or", "lift"                 => "garden, lift, or"
  "ideally a garden", "lift"          => "ideally a garden, lift"
  "a garden would be nice", "lift"    => "a garden would be nice, lift"
  "a garden, if possible", "lift"     => "ideally garden, lift"
  "Cosy flats and houses", "bungalow" => "Cosy flats and houses; bungalow"
  "no flats", "house"                 => "no flats, house"
}

fn added_as(phrase: Str, wish: Str, priority: Priority) -> Text {
  book().rewrite(phrase, 0, :add_as(filter(wish), priority))
}

test added_as {
  "Cosy flat.", "no lift", :preferred        => "Cosy flat, ideally no lift"
  "garden", "balcony or terrace", :preferred => "garden, ideally either balcony or terrace"
  "ideally a garden", "lift", :required      => "ideally a garden, lift"
}

fn switched(phrase: Str, at: Size, priority: Priority) -> Text {
  book().rewrite(phrase, 0, :set_priority(at, priority))
}

test switched {
  "2 bed, ideally a garden and parking", 1, :required => "2 bed, garden, ideally parking"
  "2 bed, ideally a big Garden", 1, :required         => "2 bed, big Garden"
  "an Apartment (optional), 2 bed", 0, :required      => "an Apartment, 2 bed"
  "2 bed, a big Garden", 1, :preferred                => "2 bed, a big Garden if possible"
  "2 bed, a lift is essential", 1, :preferred         => "2 bed, a lift if possible"
  "flat with a garden in Kew", 1, :preferred          => "flat, ideally garden, in Kew"
  "no garden or lift", 1, :preferred                  => "no garden, ideally no lift"
  "Houses, ideally a bungalow", 1, :required          => "Houses; bungalow"
  "Flats and houses", 0, :preferred                   => "ideally flat or house"
  "A lift would be nice", 0, :preferred               => "A lift would be nice"
}

fn confirmed(phrase: Str, position: Size) -> Text { book().rewrite(phrase, position, :confirm) }

test confirmed {
  "Flats in Richmond", 0                                  => "Flats in Richmond"
  "Flats in Richmond", 1                                  => "Flats, in Richmond, Yorkshire"
  "no garden or lift", 1                                  => "(no garden) or lift"
  "Flats and houses", 1                                   => "Flats; house"
  "no shared garden", 1                                   => "no shared, garden"
  "2 bed flat in Kew ideally with a garden under 400k", 1 => "2 bed flat in Kew ideally with a garden, ideally under £400k"
}

test "words are set aside if they would otherwise change their meaning" {
  rewritten = book().rewrite(`6" deep flat`, 0, :add(filter("pool")))
  expect rewritten == `flat, "pool", [6" deep]`
  expect reading_of(rewritten).unrecognized_words() == [`6" deep`]
}

test "a change to something that isn't there is refused" {
  expect book().rewrite("flat", 1, :confirm) fails NotFound.reading(1)
  expect book().rewrite("flat", 0, :remove(1)) fails NotFound.wish(1)
  expect book().rewrite("flat", 0, :replace(1, filter("lift"))) fails NotFound.wish(1)
  expect book().rewrite("flat", 0, :set_priority(1, :preferred)) fails NotFound.wish(1)
  expect book().rewrite("flat", 0, :add(:one(Condition { quality: :feature("moat") }))) fails
}

test "a change leaves the other filters and the unrecognized words" (
  jumble: Jumble,
  seed: u64,
  sketch: FilterSketch,
  priority: Priority,
  at: u8,
  position: u8,
  is_hostile: Bool,
) {
  lists = if is_hostile { hostile_lists() } else { Lists { places, features } }
  phrasebook = lists.book(Settings {})
  phrase = phrase_for(jumble, seed)
  readings = phrasebook.parse(phrase).readings
  before = readings[position % readings.size]
  new = lists.filter_for(sketch)

  var changes: List<Change> = [:confirm, :add(new), :add_as(new, priority)]
  if before.wishes.size > 0 {
    chosen = at % before.wishes.size
    changes.append([:remove(chosen), :replace(chosen, new), :set_priority(chosen, priority)])
  }

  for change in changes {
    var wanted = before.requests()
    match change {
      :confirm => {}
      :add(filter) => wanted.push(Request { filter, priority: :required })
      :add_as(filter, _) => wanted.push(Request { filter, priority })
      :set_priority(index, _) => wanted[index].priority = priority
      :remove(index) => _ = wanted.remove(index)
      :replace(index, filter) => wanted[index].filter = filter
    }

    after =
      phrasebook.parse(phrasebook.rewrite(phrase, position % readings.size, change)).readings[0]
    expect after.requests() == wanted
    expect after.unrecognized_words() == before.unrecognized_words()
  }
}

test "kinds only get more semicolons than a written phrase has where commas won't do" {
  expect replaced("no flat, garden, lift", 1, "house") == "no flat, house, lift"
  expect replaced("no flat, garden, bungalow", 1, "house") == "no flat; house; bungalow"
  expect book().write(reading_of("no flat; house; bungalow").filters())
    == "no flat, house; bungalow"
}

// Each is read by what stands beside it, which a change may take away or put there.
const touchy: List<Text> = [
  "no flats with no lift",
  "no flats that aren't",
  "flat that doesn't have",
  "near Kew Gardens",
  "Kew 2 bed Garden",
  "no further than 1km",
  "max: 450k min:",
  "two-three",
  "in Kew, far from Kew",
  "ideally a big garden, lift and parking",
  "no lift or parking (optional)",
  "flat (ideally with a garden), if possible",
  "garden essential lift optional",
  "garden ideally optional lift",
  "lift not required",
  "ideally",
  "area flat under 430k",
  "size: 12000 area 430k",
  "floor lift area 12000",
  "looking for flat Sale",
  "flat for sale",
  "anywhere but Kew not in Camden",
  "anything but no flats lift",
  "anywhere but ideally Kew under 400k",
  "2 bed garden up to 4 bed",
  "300k up to 450k",
  "300k (optional) up to 450k",
  "flat with lift optional parking",
  "flat with an optional garden and parking",
]

test "a wording that depends on its neighbours reads back after any change" (
  before: Jumble,
  after: Jumble,
  picks: (u8, u8),
  seed: u64,
) {
  phrasebook = sale_book()
  phrase = "{phrase_for(before, seed)} {touchy[picks.0 % touchy.size]} {phrase_for(after, seed)}"
  readings = phrasebook.parse(phrase).readings
  position = picks.1 % readings.size
  requests = readings[position].requests()
  expect phrasebook.parse(phrasebook.write_requests(requests)).readings[0].requests() == requests

  var changes: List<(Change, List<Request>)> = [(:confirm, requests)]
  for at in 0..requests.size {
    changes.push((:remove(at), requests[..at] + requests[at + 1..]))

    var other = copy requests
    other[at].priority = if other[at].priority is :required { :preferred } else { :required }
    changes.push((:set_priority(at, other[at].priority), other))
  }

  for (change, wanted) in changes {
    changed = phrasebook.parse(phrasebook.rewrite(phrase, position, change)).readings[0]
    expect changed.requests() == wanted
    expect changed.unrecognized_words() == readings[position].unrecognized_words()
  }
}

import ./portal { best, reading_of, words_at }

// Shows each conflict with the words that it points to.
fn conflicts(phrase: Str) -> Text {
  shown = reading_of(phrase).problems.filter_map(problem => match problem {
    :contradiction(spans) => "none: {words_at(spans, phrase)}"
    :impossible_part(spans) => "part: {words_at(spans, phrase)}"
    :unrecognized(_, _) => none
  })

  shown.join("; ")
}

test conflicts {
  "over 500k, 2 bed, under 400k"             => "none: over 500k + under 400k"
  "at least 400k, up to 400k"                => ""
  "over 400k, up to 400k"                    => "none: over 400k + up to 400k"
  "over 2 bed, under 3 bed"                  => "none: over 2 bed + under 3 bed"
  "500-400k"                                 => "none: 500-400k"
  "2 bed 3 bed 1 bath 2 bath"                => "none: 2 bed + 3 bed; none: 1 bath + 2 bath"
  "2-3 bed, not 2 bed, not 3 bed"            => "none: 2-3 bed + not 2 bed + not 3 bed"
  "over 100 sqm, under 1000 sq ft"           => "none: over 100 sqm + under 1000 sq ft"
  "garden, no garden"                        => "none: garden + no garden"
  "in Kew, over 1km from Kew"                => "none: in Kew + over 1km from Kew"
  "near Kew, not in Kew"                     => ""
  "2 or 4 bed, 3 bed"                        => "none: 2 or 4 bed + 3 bed"
  "2 bed or lift, 3 bed, no lift"            => "none: 2 bed or lift + 3 bed + no lift"
  "garden or lift; no garden"                => "part: garden or lift + no garden"
  "5-3 bed or lift"                          => "part: 5-3 bed or lift"
  "not 5-3 bed"                              => "part: not 5-3 bed"
  "2 bed or lift; 3 bed or view"             => ""
  "not up to £9223372036854775807"           => "none: not up to £9223372036854775807"

  // A home in a place is near it, but the server decides how far "near" reaches.
  "in Kew, far from Kew"                     => "none: in Kew + far from Kew"
  "in Kew or Bow, far from Kew"              => "part: in Kew or Bow + far from Kew"
  "in Kew, near Kew, far from Kew"           => "none: in Kew + near Kew + far from Kew"
  "within 0km of Kew, not near Kew"          => "none: within 0km of Kew + not near Kew"
  "in Kew, far from Kew; lift or not in Kew" => "none: in Kew + far from Kew"
  "in Kew, far from Bow"                     => ""
  "within 1km of Kew, not near Kew"          => ""
  "near Kew, over 1km from Kew"              => ""
  "near Kew, in Kew, not in Kew"             => "none: in Kew + not in Kew"
  "near Kew, far from Kew, not in Kew"       => "none: near Kew + far from Kew"
}

fn clashes(phrase: Str) -> Text { conflicts(phrase) }

test clashes {
  "under 450k, ideally under 400k"                => ""
  "under 400k, ideally over 500k"                 => "part: under 400k + over 500k"
  "ideally 2 bed, ideally 3 bed"                  => "part: 2 bed + 3 bed"
  "ideally 500-400k"                              => "part: 500-400k"
  "in Kew, ideally far from Kew"                  => "part: in Kew + far from Kew"
  "under 400k, over 500k, ideally a garden"       => "none: under 400k + over 500k"
  "under 400k, over 500k, ideally under 300k"     => "none: under 400k + over 500k + under 300k"
  "2 bed, 3 bed, lift, ideally no lift"           => "none: 2 bed + 3 bed; part: lift + no lift"

  // A preference hides no contradiction.
  "2 bed or lift; 3 bed; no lift; ideally a lift" => "part: no lift + lift; part: 2 bed or lift + 3 bed; none: 2 bed or lift + 3 bed + no lift"
}

test "contradictory limits are both kept" {
  expect best("under 450k, ideally under 400k") == "price<=449999 ~price<=399999"
  expect best("under 400k, ideally over 500k") == "price<=399999 ~price>=500001 !impossible"
  expect best("under 400k, over 500k, ideally a garden")
    == "price<=399999 price>=500001 ~garden !contradiction"
  expect best("over 500k under 400k") == "price>=500001 price<=399999 !contradiction"
  expect best("in Kew, far from Kew") == "in:Kew -near:Kew !contradiction"
  expect best("in Kew or Bow, far from Kew") == "(in:Kew|in:Bow) -near:Kew !impossible"
}

// A world that's small enough to try every home in.
type Beds = Int where 0 <= it <= 3
type Ask = beds(Beds, Beds?) | garden | lift | in_kew | near_kew | close_to_kew
data Want { ask: Ask, is_negated: Bool }
type Wants = List<Want> where 1 <= it.size <= 2
type Demand = just(Want) | either(Wants, Wants)
type Demands = List<Demand> where it.size <= 4

// "Near" may reach more or less than 1km, so a home outside Kew can be either without the other.
type Position = inside | close_and_near | only_close | only_near | far
data Home { beds: Int, has_garden: Bool, has_lift: Bool, position: Position }

fn Home.has(self, want: Want) -> Bool {
  want.is_negated != match want.ask {
    :beds(low, none) => @beds >= low
    :beds(low, some(high)) => low <= @beds <= high
    :garden => @has_garden
    :lift => @has_lift
    :in_kew => @position is :inside
    :near_kew => @position is :inside | :close_and_near | :only_near
    :close_to_kew => @position is :inside | :close_and_near | :only_close
  }
}

fn Home.meets(self, demand: Demand) -> Bool {
  match demand {
    :just(want) => @has(want)
    :either(first, second) => first.all(want => @has(want)) or second.all(want => @has(want))
  }
}

fn some_home_meets(demands: [Demand]) -> Bool {
  homes = List.filled_by(100, n => Home {
    beds: n / 4 % 5,
    has_garden: n % 2 == 1,
    has_lift: n % 4 >= 2,
    position: Position.all[n / 20],
  })

  homes.any(home => demands.all(demand => home.meets(demand)))
}

fn want_words(want: Want) -> Text {
  words = match want.ask {
    :beds(low, none) => "{low}+ bed"
    :beds(low, some(high)) => "{low}-{high} bed"
    :garden => "garden"
    :lift => "lift"
    :in_kew => "in Kew"
    :near_kew => "near Kew"
    :close_to_kew => "within 1km of Kew"
  }

  if want.is_negated { "not {words}" } else { words }
}

fn demand_words(demand: Demand) -> Text {
  match demand {
    :just(want) => want_words(want)
    :either(first, second) =>
      "({first.map(want_words).join(" and ")}) or ({second.map(want_words).join(" and ")})"
  }
}

test "contradictions agree with trying every home" (demands: Demands) {
  reading = reading_of(demands.map(demand_words).join("; "))
  expect reading.wishes.size == demands.size

  is_reported = reading.problems.any(problem => problem is :contradiction(_))
  if demands.count(demand => demand is :either(_, _)) <= 1 {
    expect is_reported == not some_home_meets(demands)
  } else if is_reported {
    expect not some_home_meets(demands)
  }
}

// Returns the positions of the wishes that each clash points to, and whether it's a contradiction.
fn clashes_among(wishes: [Text]) -> List<(List<Int>, Bool)> {
  reading = reading_of(wishes.join("; "))
  reading.problems.filter_map(problem => match problem {
    :contradiction(spans) | :impossible_part(spans) => {
      positions = spans.filter_map(span => reading.wishes.find_where(wish => wish.span == span))
      (positions, problem is :contradiction(_))
    }
    :unrecognized(words, _) => panic("{words} wasn't understood")
  })
}

// Each says whether it's only preferred.
type Demanded = List<(Demand, Bool)> where it.size <= 5

test "a preference changes what a clash is called, and not whether it's shown" (drawn: Demanded) {
  plain = drawn.map(((demand, _)) => demand_words(demand))
  shown = clashes_among(List.filled_by(drawn.size, at => if drawn[at].1 {
    "ideally {plain[at]}"
  } else {
    plain[at]
  }))

  before = clashes_among(plain)
  expect shown.first_items(before.size).map(clash => clash.0) == before.map(clash => clash.0)

  for at, (positions, is_contradiction) in shown {
    required =
      positions.filter(position => not drawn[position].1).map(position => drawn[position].0)
    if is_contradiction {
      expect not some_home_meets(required)
    } else if before[at].1 and required.count(demand => demand is :either(_, _)) <= 1 {
      expect some_home_meets(required)
    }
  }

  alone = clashes_among(drawn.filter(wish => not wish.1).map(wish => demand_words(wish.0)))
  expect shown.any(clash => clash.1) == alone.any(clash => clash.1)
}

// Each of these may be ruled out, and `n` picks among them.
fn place_words(n: u8) -> Text {
  "{if n % 2 == 0 { "" } else { "not " }}{["in Kew", "near Kew", "in Kew", "near Kew", "lift"][n / 2 % 5]}"
}

type PlaceOptions = List<u8> where 1 <= it.size <= 3
type PlaceWishes = List<PlaceOptions> where 2 <= it.size <= 4

test "a clash with near is shown just as one with a distance is" (wishes: PlaceWishes) {
  phrase = wishes.map(options => options.map(n => "({place_words(n)})").join(" or ")).join("; ")
  if not phrase.contains("(in Kew") or not phrase.contains("not near") { return }

  with_distance = conflicts(phrase.replace("near", "within 1km of"))
  expect conflicts(phrase) == with_distance.replace("within 1km of", "near")
}

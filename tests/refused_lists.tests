// Lists of things to rule out, as in "no new builds, retirement homes or shared ownership".

import /homesearch { Phrasebook }
import /src/filters { Filter }
import /src/readings { Reading }
import /src/settings { Settings }
import /src/spans { Span }
import /src/vocabulary { Feature, Place }
import ./home_model { Home }
import ./portal { best_in, show, show_all }

fn feature(name: Text, group: Text? = none) -> Feature {
  Feature { id: name.replace(" ", ""), name, aliases: ["{name}s"], group, is_kind: group == "type" }
}

fn lists_book(settings: Settings = Settings {}) -> Phrasebook {
  places = ["Leeds", "Kew"].map(name => Place { id: name, name })
  features = ["flat", "house"].map(name => feature(name, "type"))
    + ["garden", "balcony"].map(name => feature(name, "outside"))
    + ["new build", "retirement", "shared ownership", "auction"].map(name => feature(name))
    + ["leasehold", "basement", "lift", "parking"].map(name => feature(name))

  Phrasebook.new(places, features, settings) catch e { panic("{e}") }
}

fn likeliest(phrase: Str) -> Text { best_in(lists_book(), phrase) }

test likeliest {
  "no ground floor, basement or leasehold"                          => "-floor=0 -basement -leasehold"
  "no auctions, new builds, leasehold, or ground floor, under 400k" => "-auction -newbuild -leasehold -floor=0 price<=399999"
  "excluding new builds, retirement and shared ownership"           => "-newbuild -retirement -sharedownership"
  "avoid auctions and leasehold"                                    => "-auction -leasehold"
  "no retirement flats, shared ownership or auctions"               => "(-retirement|-flat) -sharedownership -auction"
  "no auctions, leasehold or ground floor flats"                    => "-auction -leasehold (-floor=0|-flat)"
}

test "floors that describe a kind are one entry" {
  low_flats = "(-floor=0 -floor=1|-flat)"
  expect likeliest("no ground or first floor flats, auctions or leasehold")
    == "{low_flats} -auction -leasehold"
  expect likeliest("no auctions, leasehold or ground or first floor flats")
    == "-auction -leasehold {low_flats}"
  expect likeliest("no auctions, ground or first floor flats, garden")
    == "-auction {low_flats} garden"
  expect likeliest("excluding auctions, ground and first floor flats") == "-auction {low_flats}"
  expect likeliest("no auctions, ground, first or second floor flats or leasehold")
    == "-auction (-floor=0 -floor=1 -floor=2|-flat) -leasehold"

  // With no comma before them, they end no list.
  expect likeliest("no garden or ground or first floor flats")
    == "(-garden -floor=0 -floor=1|-flat)"

  // Two floors that don't share their unit are two entries.
  expect likeliest("no auctions, ground floor or first floor flats")
    == "-auction -floor=0 (-floor=1|-flat)"
}

test "each entry is read as if it had a no of its own" {
  expect likeliest("avoid ground and first floor") == "-floor=0 -floor=1"
  expect likeliest("no auctions, leasehold or flats without a lift")
    == "-auction -leasehold (-flat|lift)"
  expect likeliest("no auctions, leasehold or basement or retirement villages")
    == "-auction -leasehold -basement -retirement ?<villages>"
  expect likeliest("(avoid auctions and leasehold) or garden") == "(-auction -leasehold|garden)"
  expect likeliest("auction, no leasehold, auctions or basement")
    == "auction -leasehold -auction -basement !contradiction"
}

test "an entry's span has just its own words" {
  phrase = "no auctions, a basement flat, or leasehold homes"
  expect lists_book().parse(phrase).readings[0].wishes.map(wish => "{wish.span.text_in(phrase)}")
    == ["no auctions", "basement flat", "leasehold"]
}

fn first_two(phrase: Str) -> Text { show_all(lists_book().parse(phrase).readings.first_items(2)) }

test first_two {
  "3 bed in Leeds, no new builds, retirement homes or shared ownership" => "bedrooms=3 in:Leeds -newbuild -retirement -sharedownership / bedrooms=3 in:Leeds -newbuild (retirement|sharedownership)"
  "no ground floor, garden or balcony"                                  => "-floor=0 (garden|balcony) / -floor=0 -garden -balcony"
  "no new builds, ground or first floor"                                => "-newbuild (floor=0|floor=1) / -newbuild -floor=0 -floor=1"
  "no flats, houses, garden or balcony"                                 => "-flat -house -garden -balcony / -flat house (garden|balcony)"
  "no ground floor, garden and parking"                                 => "-floor=0 garden parking / -floor=0 -garden -parking"
}

test "other wordings are no list" {
  expect likeliest("no new builds, 2 or 3 bed") == "-newbuild (bedrooms=2|bedrooms=3)"
  expect likeliest("no new builds, with lift or parking") == "-newbuild (lift|parking)"
  expect likeliest("no new builds; lift or parking") == "-newbuild (lift|parking)"
  expect likeliest("no basement flats or houses") == "(-basement|-flat) -house"

  for phrase in [
    "no auctions, either lift or parking",
    "no auctions - lift or parking",
    "no auctions: lift or parking",
    "no auctions, cosy, lift or parking",
    "no auctions, leasehold, no lift, parking",
    "no auctions and lift",
    "no auctions, lift, parking",
    "no auctions, in Leeds, lift or parking",
    "no 2 bed flats, lift or parking",
    "no flats with a garden, lift or parking",
    "no flats without a garden, lift or parking",
    "no big flats without a garden, lift or parking",
    "not without a garden, lift or parking",
    "no cosy garden, lift or parking",
    "no auctions, first, lift or parking",
    "avoid auctions, lift",
    "avoid auctions plus lift",
  ] {
    expect lists_book().parse(phrase).readings[0].filters() == filters_without_lists(phrase)
  }
}

test "a word that asks for something ends a list" {
  asks = each("need", "I want", "we'd like", "would like", "looking for", "show me", "find")
  expect likeliest("no auctions, {asks} a lift or parking") == "-auction (lift|parking)"
  expect likeliest("avoid auctions and {asks} a lift") == "-auction lift"
  expect likeliest("no flats on the ground floor, {asks} first or second floor")
    == "(-flat|-floor=0) (floor=1|floor=2)"
}

test "a choice beside a list takes none of its entries" {
  expect likeliest("No auctions, leasehold or garden with lift or balcony")
    == "-auction -leasehold -garden (lift|balcony)"
  expect likeliest("avoid garden and leasehold with lift or balcony")
    == "-garden -leasehold (lift|balcony)"
  expect likeliest("no auctions, leasehold or garden or basement with lift or balcony")
    == "-auction -leasehold -garden -basement (lift|balcony)"
  expect likeliest("flat with garden or house with no balcony, leasehold or auctions")
    == "(flat garden|house) -balcony -leasehold -auction"
}

test "a list may still be part of an option" {
  expect lists_book()
    .parse("flat or house excluding auctions and leasehold").readings
    .map(show)
    .has("(flat|house -auction -leasehold)")
  expect likeliest("garden or no auctions, leasehold or basement")
    == "(garden|-auction) -leasehold -basement"
  expect likeliest("no auctions, leasehold or garden or no lift")
    == "-auction -leasehold (-garden|-lift)"
}

test "a change to one entry leaves the others refused" {
  phrase = "3 bed in Leeds, no new builds, retirement homes or shared ownership"
  garden = lists_book().parse("garden").readings[0].wishes[0].filter
  expect likeliest(lists_book().rewrite(phrase, 0, :remove(2)))
    == "bedrooms=3 in:Leeds -retirement -sharedownership"
  expect likeliest(lists_book().rewrite(phrase, 0, :replace(3, garden)))
    == "bedrooms=3 in:Leeds -newbuild garden -sharedownership"
}

// Each floor and kind, with each mixture of four features.
const homes: List<Home> = List.filled_by(144, n => Home {
  floor: n % 3,
  features: [["flat", "house", "boat"][n / 3 % 3]]
    + [("garden", 1), ("balcony", 2), ("auction", 4), ("leasehold", 8)].filter_map(((id, bit)) => {
      if (n / 9) & bit != 0 { "{id}" } else { none }
    }),
})

table Entry         | words: Str            | group: Str? {
  garden            | "a garden"            | "outside"
  balcony           | "balcony"             | "outside"
  flat              | "flats"               | "type"
  house             | "any houses"          | "type"
  auction           | "auctions"            | none
  leasehold         | "leasehold homes"     | none
  ground            | "on the ground floor" | "floor"
  high              | "above the 1st floor" | "floor"
  garden_flat       | "a garden flat"       | none
  first_floor_house | "1st floor houses"    | none
}

fn Entry.describes(self, home: Home) -> Bool {
  match self {
    :garden | :balcony | :flat | :house | :auction | :leasehold => home.features.has(@name)
    :ground => home.floor == 0
    :high => home.floor > 1
    :garden_flat => home.features.has("garden") and home.features.has("flat")
    :first_floor_house => home.floor == 1 and home.features.has("house")
  }
}

table No       | words: Str        | is_exclusion: Bool {
  no           | "no"              | false
  not_wanted   | "not looking for" | false
  without      | "without"         | false
  must_not     | "mustn't be"      | false
  anything_but | "anything but"    | false
  excluding    | "excluding"       | true
  except       | "except for"      | true
  avoid        | "Avoid"           | true
}

type Entries = List<Entry> where 2 <= it.size <= 5

data Listing { no: No, entries: Entries, ends_in_or: Bool, has_last_comma: Bool }
  where entries.size >= 3 or (no.is_exclusion and not ends_in_or)

// Floors that lead up to a kind may be one description, which tests/refusals.tests tries.
type DrawnList = Listing
  where it.entries.last() != :first_floor_house or it.entries[it.entries.size - 2].group != "floor"

fn Listing.words(self) -> Text {
  words = @entries.map(entry => "{entry.words}")
  ending = "{if @has_last_comma { "," } else { "" }} {if @ends_in_or { "or" } else { "and" }} "
  "{@no.words} {words[..words.size - 1].join(", ")}{ending}{words[words.size - 1]}"
}

fn Listing.is_refused_first(self) -> Bool {
  group = @entries[@entries.size - 1].group
  ends_in_other_group =
    group is not none and @entries[@entries.size - 2].group == group and @entries[0].group != group

  @no.is_exclusion or (@ends_in_or and not ends_in_other_group)
}

// Says whether the filters within `span` turn away each home that fits an entry, and no others, and
// none of its words is reported.
fn Listing.is_refused_by(self, reading: Reading, span: Span) -> Bool {
  wishes = reading.wishes.filter(wish => span.covers(wish.span))
  reading.terms.all(term => term.role is not :unrecognized or not span.covers(term.span))
    and homes.all(home => {
      wishes.all(wish => home.passes(wish.filter)) != @entries.any(entry => entry.describes(home))
    })
}

// Returns the filters that a phrase would have first if there were no lists. Two commas read as one
// does and "avoid" reads as "no" does, but they make no list.
fn filters_without_lists(phrase: Str) -> List<Filter> {
  filters_without_exclusions(phrase.replace(",", ",,"))
}

// Does the same for just these lists. It doubles only the first comma of each, since a later one
// may join two kinds of home that are asked for.
fn filters_without(phrase: Str, lists: [Listing]) -> List<Filter> {
  var plain: Text = phrase
  for list in lists {
    words = list.words()
    if words.cut(',') is (first, some(rest)) { plain = plain.replace(words, "{first},,{rest}") }
  }

  filters_without_exclusions(plain)
}

fn filters_without_exclusions(phrase: Str) -> List<Filter> {
  var plain: Text = phrase
  for word in ["excluding", "except", "avoid", "Avoid"] { plain = plain.replace(word, "no") }
  lists_book().parse(plain).readings[0].filters()
}

const openings: List<Text> = ["", "3 bed in Leeds, ", "lift or parking and ", "cosy ", "no lift, "]

const endings: List<Text> = [
  "",
  " in Leeds or Kew",
  ", under 400k",
  ", with a lift",
  "; lift or parking",
  " please, cosy",
  ", no basement flats",
]

test "a list has a reading that turns away the homes that fit any entry, and no others" (
  list: DrawnList,
  opening: u8,
  ending: u8,
) {
  before = openings[opening % openings.size]
  phrase = before + list.words() + endings[ending % endings.size]
  span = Span { start: before.size, end: before.size + list.words().size }
  readings = lists_book(Settings { max_readings: 2 }).parse(phrase).readings

  // The two are one reading where the "no" would have reached every entry anyway.
  refusing = readings.find_where(reading => list.is_refused_by(reading, span))
  other = readings.find_where(reading => reading.filters() == filters_without(phrase, [list]))
  expect refusing is not none and other is not none
  expect (if list.is_refused_first() { refusing } else { other }) == 0
}

// Says whether the reading finds each home that fits no entry and one of the options, and no
// others.
fn Listing.is_read_with_choice(self, reading: Reading, options: [List<Entry>]) -> Bool {
  filters = reading.filters()
  reading.unrecognized_words().is_empty() and homes.all(home => {
    is_wanted = options.any(option => option.all(entry => entry.describes(home)))
      and not @entries.any(entry => entry.describes(home))

    filters.all(filter => home.passes(filter)) == is_wanted
  })
}

// A kind with a description is two wishes unless it's refused.
type Wanted = Entry where it is not :garden_flat | :first_floor_house

test "a list is refused whole when a choice follows it" (
  list: DrawnList,
  first: Wanted,
  second: Wanted,
) {
  phrasebook = lists_book()
  ends_in_kind = list.entries.last()?.group == "type"
  for link in [" with ", " and ", " plus ", " must have ", ", with ", " but ", " "] {
    // These make the choice a part of the last entry, as its kind or its description.
    if link == " " and (if ends_in_kind { "floor" } else { "type" }) == first.group { continue }
    if link == " with " and ends_in_kind and first.group is not some("type" | "floor") { continue }

    phrase = "{list.words()}{link}{first.words} or {second.words}"
    readings = phrasebook.parse(phrase).readings
    expect readings.any(reading => list.is_read_with_choice(reading, [[first], [second]]))
  }
}

test "a list is refused whole when a choice comes before it" (
  list: DrawnList,
  first: Wanted,
  second: Wanted,
) {
  phrasebook = lists_book()
  for link in [" with ", " and ", ", ", " but ", " "] {
    expect phrasebook.parse("{first.words} or {second.words}{link}{list.words()}").readings
      .any(reading => list.is_read_with_choice(reading, [[first], [second]]))

    // A second kind would be the whole of the left side, since it matches "houses".
    if first.group == "type" { continue }

    expect phrasebook.parse("flats with {first.words} or houses{link}{list.words()}").readings
      .any(reading => list.is_read_with_choice(reading, [[:flat, first], [:house]]))
  }
}

test "both readings are offered, however many lists and other doubts there are" (
  list: DrawnList,
  other: DrawnList,
) {
  var phrase = "no cosy garden; no basement flats; ".repeat(10)
  var spans = List<(Listing, Span)>()
  for one in [list, other, list, other, list, other] {
    spans.push((one, Span { start: phrase.size, end: phrase.size + one.words().size }))
    phrase.add("{one.words()}; ")
  }

  readings = lists_book(Settings { max_readings: 3 }).parse(phrase).readings
  expect readings.any(reading => spans.all(((one, span)) => one.is_refused_by(reading, span)))
  expect readings.any(reading => reading.filters() == filters_without(phrase, [list, other]))
}

test "removing or replacing one entry leaves the rest refused" (list: DrawnList, at: u8) {
  phrasebook = lists_book()
  whole = Span { start: 0, end: list.words().size }
  position = phrasebook.parse(list.words()).readings
      .find_where(reading => list.is_refused_by(reading, whole))
    else panic("no reading refuses the list")

  changed = at % list.entries.size
  rest = list.entries[..changed] + list.entries[changed + 1..]
  garden = phrasebook.parse("garden").readings[0].wishes[0].filter

  removed = phrasebook.parse(phrasebook.rewrite(list.words(), position, :remove(changed)))
  replaced = phrasebook.parse(phrasebook.rewrite(list.words(), position, :replace(changed, garden)))
  for home in homes {
    fits_none = not rest.any(entry => entry.describes(home))
    expect removed.readings[0].filters().all(filter => home.passes(filter)) == fits_none
    expect replaced.readings[0].filters().all(filter => home.passes(filter))
      == (fits_none and home.features.has("garden"))
  }
}

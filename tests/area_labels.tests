// "Area" and "size", which are everyday words as well as the labels of a floor area.

import /homesearch { Phrasebook }
import /src/filters { Condition }
import /src/settings { Settings }
import /src/vocabulary { Place }
import ./generated { Jumble, phrase_for }
import ./portal { book, readings, show }

fn everyday(phrase: Str) -> Text { readings(phrase) }

test everyday {
  "in the Camden area under 430k" => "in:Camden price<=429999 ?<area>"
  "Camden area 400-450k"          => "in:Camden price=400000..450000 ?<area>"
  "any size up to 430k"           => "price<=430000 ?<size>"
  "quiet area 10,000"             => "price<=10000 ?<quiet area>"
  "area under 10k"                => "price<=9999 ?<area>"
  "max area 430k"                 => "price<=430000 ?<max area>"
  "area max: 430k"                => "price<=430000 ?<area>"
  "2nd floor area under 430k"     => "floor=2 price<=429999 ?<area>"
}

fn labelled(phrase: Str) -> Text { show(book().parse(phrase).readings[0]) }

test labelled {
  "area 9,999"          => "area>=9999"
  "area over 9,999"     => "area>=10000"
  "area: 12000"         => "area>=12000"
  "max size: 12000"     => "area<=12000"
  "floor area 12000"    => "area>=12000"
  "size 12000 sq ft"    => "area>=12000"
  "from area 400-10000" => "area>=400 price<=10000"
  "area 800 - 450k"     => "area>=800 price<=450000"
}

test "a small rent after area needs its currency sign" {
  rentals = book(Settings { least_bare_price: 300 })
  expect rentals.parse("Camden area under 1500").readings.map(show) == ["in:Camden area<=1499"]
  expect rentals.parse("Camden area under £1500").readings.map(show)
    == ["in:Camden price<=1499 ?<area>"]
}

test "the first word of a name doesn't make an area large" {
  london = Phrasebook.new([Place { id: "Grand", name: "Grand Avenue" }], [], Settings {})
  expect london.parse("area 500 Grand Avenue").readings.map(show) == ["area>=500 in:Grand"]
  expect london.parse("max size 500 Grand Avenue").readings.map(show) == ["area<=500 in:Grand"]
}

// The L stands for a label, and the N for a number.
const shapes: List<Text> = [
  "L N", "L of N", "L is N", "L under N", "L at least N", "L max: N", "max L N", "min L of N",
  "L N+", "L N or less", "L 400-N", "L 900 to N", "L from 2000 to N", "L between 50 and N",
]

type Large = Int where 10_000 <= it <= 3_000_000
type Small = Int where 1000 <= it <= 9999

fn typed(amount: Int, style: u8) -> Text {
  match style % 4 {
    0 => "{amount}"
    1 => amount.with_commas()
    2 => "{amount / 1000}k"
    else => "{amount / 1_000_000}.{(amount / 10_000 % 100).zero_pad(2)} million"
  }
}

fn limit_words(label: Str, number: Str, shape: u8) -> Text {
  shapes[shape % shapes.size].replace("N", number).replace("L", label)
}

test "a large limit is only a floor area if its words say so" (
  before: Jumble,
  after: Jumble,
  amount: Large,
  picks: (u8, u8),
  seed: u64,
) {
  words = limit_words(each("area", "size"), typed(amount, picks.0), picks.1)
  phrase = "{phrase_for(before, seed)} {words} {phrase_for(after, seed)}"
  for term in book().parse(phrase).readings.flat_map(reading => reading.terms) {
    :condition(Condition { quality: :limit(:area, range), .. }) = term.role else continue
    said = term.span.text_in(phrase).replace(" ", "")
    expect max(range.low, range.high else 0) < 10_000
      or ["sqft", "floorarea", "area:", "size:"].any(sign => said.contains(sign))
  }
}

test "before a large number with no unit, area and size read as any unknown word does" (
  before: Jumble,
  after: Jumble,
  amount: Large,
  picks: (u8, u8),
  seed: u64,
) {
  label = each("area", "Size")
  words = limit_words("_", typed(amount, picks.0), picks.1)

  // A comparison would cut a range short, so the label in "max area 400-450k" only has the 400.
  is_range = words.contains("-") or words.contains(" to ")
  left = phrase_for(before, seed) + if is_range { " the" } else { "" }
  phrase = "{left} {words} in Kew {phrase_for(after, seed)}"
  if phrase.replace(" ", "").contains("floor_") and label == "area" { return }

  expect readings(phrase.replace("_", label))
    == readings(phrase.replace("_", "zzyzx")).replace("zzyzx", label)
}

test "a floor area of any size can still be asked for" (large: Large, small: Small, shape: u8) {
  for phrase in [
    limit_words("size:", "{large}", shape).replace(": of", ":").replace(": is", ":"),
    limit_words("floor area", "{large}", shape),
    limit_words("size", "{large} sq ft", shape),
    limit_words("area", "{small}", shape),
  ] {
    reading = book().parse(phrase).readings[0]
    expect reading.filters() is [:one(Condition { quality: :limit(:area, _), .. })]
    expect reading.unrecognized_words().is_empty()
  }
}

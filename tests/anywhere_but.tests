// "Anywhere but" and "anything but", which mean "no" unless a wish of its own follows.

import /homesearch { Phrasebook }
import /src/settings { Settings }
import /src/vocabulary { Feature }
import ./generated { Jumble, phrase_for }
import ./portal { best, book, features, filters_offered, places, readings, show }
import ./word_lists { denials, leading }

fn goes_on(phrase: Str) -> Text { best(phrase) }

test goes_on {
  "anywhere but not in Camden"              => "-in:Camden ?<anywhere>"
  "anywhere but must have a garden"         => "garden ?<anywhere>"
  "anywhere but ideally Kew"                => "~in:Kew ?<anywhere>"
  "anywhere but under 400k"                 => "price<=399999 ?<anywhere>"
  "anything but no flats"                   => "-flat ?<anything>"
  "2 bed anywhere but far from Kew"         => "bedrooms=2 -near:Kew ?<anywhere>"

  // The "no" may begin a limit or a feature's name.
  "anything but no more than 400k"          => "price<=400000 ?<anything>"
  "anywhere but no further than 1km of Kew" => "1000m:Kew ?<anywhere>"
  "anything but no chain"                   => "chainfree ?<anything>"
}

fn refuses(phrase: Str) -> Text { best(phrase) }

test refuses {
  "anywhere but Camden"          => "-in:Camden"
  "anywhere but in Camden"       => "-in:Camden"
  "anything but a flat"          => "-flat"
  "anything but over 400k"       => "-price>=400001"
  "anywhere but 2 bed"           => "-bedrooms=2"
  "anything but having a garden" => "-garden"
  "anywhere but No Man's Land"   => "-in:NoMansLand"
}

test "a listed name that begins with such a word is still refused" {
  name = each("outside space", "ideally located", "ideally", "need modernising")
  listed = Phrasebook.new(places, features + [Feature { id: "listed", name }], Settings {})
  expect listed.parse("anything but {name}").readings.map(show) == ["-listed"]
}

test "a change that would have the but mean no keeps the wish" {
  expect best(book().rewrite("anywhere but ideally Kew", 0, :set_priority(0, :required)))
    == "in:Kew ?<anywhere>"
  expect best(book().rewrite("anywhere but under 400k Kew", 0, :remove(0))) == "in:Kew ?<anywhere>"
}

const other_leads = """
  no|not|non|nothing|nowhere|neither|nor|other than|don't want|do not want|is not|must not be
  mustn't have|should not be|can't be|cannot have|except|excluding|avoid|without|w/o
  outside|outside of|far from|far away from|with|w/|has|have|must have|need|want
  """

// Each begins a wish of its own.
const leads: List<Text> =
  other_leads.replace("\n", "|").split('|').map(lead => "{lead}") + denials + leading

const things: List<Text> = [
  "a flat", "Kew", "in Camden", "garden or lift", "ground floor", "2 bed", "over 400k", "Ely",
]

const prices: List<Text> = [
  "400k",
  "under £400,000",
  "over 1.2m",
  "300-400k",
  "between 300k and 400k",
  "budget 400k",
  "price: 900",
  "max: 400k",
  "400k or less",
]

// Compares every reading with those of the phrase that has a comma before the "but".
fn reads_as_with_comma(left: Str, right: Str) -> Bool {
  readings("{left} but {right}") == readings("{left}, but {right}").replace(", but", " but")
}

test "every word that begins a wish of its own ends the clause" {
  (opening, lead) = (each("anywhere", "Anything"), each(leads))
  for thing in things { expect reads_as_with_comma(opening, "{lead} {thing}") }
}

test "the phrase then reads as with a comma, whatever is round it" (
  before: Jumble,
  after: Jumble,
  picks: (u8, u8, u8),
  seed: u64,
) {
  (opening, wish) = match picks.0 % 3 {
    0 => ("anywhere", prices[picks.1 % prices.size] + " flat")
    1 => ("anywhere", "{leads[picks.1 % leads.size]} {things[picks.2 % things.size]}")
    else => ("anything", "{leads[picks.1 % leads.size]} {things[picks.2 % things.size]}")
  }

  for lead in ["", "near ", "any home ", "in good condition "] {
    left = "{phrase_for(before, seed)} {lead}{opening}"
    expect reads_as_with_comma(left, "{wish} {phrase_for(after, seed)}")
  }
}

test "before anything else they mean no" (after: Jumble, pick: u8, seed: u64) {
  thing = (things + prices)[pick % (things.size + prices.size)]
  rest = "{thing} {phrase_for(after, seed)}"
  expect filters_offered("anything but {rest}") == filters_offered("other than {rest}")
  if thing != "over 400k" and not prices.has(thing) {
    expect filters_offered("anywhere but {rest}") == filters_offered("other than {rest}")
  }
}

// A trailing softener after "with" or "and", which is about what follows.

import ./generated { Jumble, phrase_for }
import ./portal { best, book, reading_of }
import ./word_lists { trailing }

fn looks_ahead(phrase: Str) -> Text { best(phrase) }

test looks_ahead {
  "2 bed flat with optional parking"            => "bedrooms=2 flat ~parking"
  "house with a garden and if possible parking" => "house garden ~parking"
  "flat with an optional garden and parking"    => "flat ~garden ~parking"
  "flat w/ optional garden"                     => "flat ~garden"
  "garden & a bonus lift"                       => "garden ~lift"
  "flat with (optional) parking"                => "flat ~parking"
  "in Camden and if possible Kew"               => "in:Camden ~in:Kew"

  // As "ideally" does, it looks back if nothing follows, and stops at an unknown word.
  "garden and optional"                         => "~garden"
  "flat with optional fireplace"                => "flat ?<optional fireplace>"
}

fn looks_back(phrase: Str) -> Text { best(phrase) }

test looks_back {
  "flat with parking optional"     => "flat ~parking"
  "garden optional parking"        => "~garden parking"
  "flat optional parking"          => "~flat parking"
  "flat with the optional parking" => "~flat parking"
  "flat plus optional parking"     => "~flat parking"
}

test "what it takes can be made required, or removed" {
  phrase = "2 bed flat with optional parking"
  expect book().rewrite(phrase, 0, :set_priority(2, :required)) == "2 bed flat with parking"
  expect book().rewrite(phrase, 0, :remove(2)) == "2 bed flat"
}

// The _ stands for the softener.
const joints: List<Text> = [
  "with _", "and _", "W/ _", "w/_", "& _", "with a _", "and an _", "& a _:", "with (_)",
  "and an (_)",
]

const wishes: List<Text> = [
  "parking", "a big garden", "house", "no lift", "3 bed", "under 450k", "in Kew", "garden or lift",
]

test "the wish after it is preferred, and the one before stays required" {
  (joint, softener) = (each(joints), each(trailing))
  for wish in wishes {
    reading = reading_of("2 bath {joint.replace("_", softener)} {wish}")
    expect reading.wishes.map(found => found.priority) == [:required, :preferred]
    expect reading.filters() == reading_of("2 bath; {wish}").filters()
  }
}

test "it takes what ideally would, in every reading" (
  before: Jumble,
  after: Jumble,
  picks: (u8, u8),
  seed: u64,
) {
  joint = joints[picks.0 % joints.size]
  phrase = "{phrase_for(before, seed)} {joint} {phrase_for(after, seed)}"
  softener = trailing[picks.1 % trailing.size]
  with_ideally = book().parse(phrase.replace("_", "ideally")).readings
  offered = book().parse(phrase.replace("_", softener)).readings

  // One that takes nothing is read a word at a time, and its "not" or "have" then counts.
  is_idle = with_ideally[0].wishes.all(wish => wish.priority is :required)
  if is_idle and softener.has(' ') {
    expect offered[0].wishes.all(wish => wish.priority is :required)
    return
  }

  expect offered.map(reading => reading.requests())
    == with_ideally.map(reading => reading.requests())
}

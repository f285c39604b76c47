// "Not required" and "not needed", which mean "don't need" before the wish that they follow.

import /homesearch { Phrasebook }
import /src/settings { Settings }
import /src/vocabulary { Feature }
import ./generated { Jumble, phrase_for }
import ./portal { best, features, reading_of, show }
import ./word_lists { denials }

fn dismissed(phrase: Str) -> Text { best(phrase) }

test dismissed {
  "2 bed, garden not required"                => "bedrooms=2 ?<garden not required>"
  "flat with a big garden not needed in Kew"  => "flat in:Kew ?<big garden not needed>"
  "a garden is not required"                  => "?<garden is not required>"
  "garden not required parking"               => "parking ?<garden not required>"
  "garden and parking not required"           => "garden ?<parking not required>"
  "2 or 3 bath not needed"                    => "?<2 or 3 bath not needed>"
  "garden not needed or balcony"              => "?<garden not needed or balcony>"
  "garden not needed, balcony or terrace"     => "(balcony|terrace) ?<garden not needed>"
  "no lift or garden not required"            => "-lift ?<or garden not required>"
  "flat or house; no lift not needed or view" => "(flat|house) -view ?<no lift not needed or>"
  "garden not needed; or a lift"              => "lift ?<garden not needed> ?<or>"
  "near Kew not needed; or Bow"               => "near:Bow ?<near Kew not needed> ?<or>"

  // With no wish directly before it
  "garden, not required"                      => "garden ?<not required>"
  "garden fireplace not required"             => "garden ?<fireplace not required>"
  "not required parking"                      => "-parking ?<required>"
}

const wishes: List<Text> = [
  "lift",
  "a balcony or terrace",
  "2 or 3 bed",
  "under 450k",
  "near Kew or Bow",
  "on the 1st floor",
]

test "each wording gives the filters that don't need does" (
  before: Jumble,
  after: Jumble,
  pick: u8,
  seed: u64,
) {
  // An "or" straight after the semicolon would go on from the wish, and could share its "near".
  (left, right) = (phrase_for(before, seed), "1 bath; {phrase_for(after, seed)}")
  wish = wishes[pick % wishes.size]
  with_need = reading_of("{left}; don't need {wish}; {right}").filters()
  for not_word in denials + ["not"] {
    for word in ["required", "needed"] {
      expect reading_of("{left}; {wish} {not_word} {word}; {right}").filters() == with_need
    }
  }
}

test "a listed name keeps its words" {
  listed = Phrasebook.new(
    [],
    [Feature { id: "sound", name: "repairs not needed" }, Feature { id: "work", name: "repairs" }],
    Settings {},
  )
  expect listed.parse("repairs not needed").readings.map(show) == ["sound"]
}

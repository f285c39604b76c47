// "Isn't", "doesn't have" and the like, which mean what "not" does.

import /homesearch { Phrasebook }
import /src/settings { Settings }
import /src/vocabulary { Feature }
import ./generated { Jumble, phrase_for }
import ./portal { best, filters_offered, readings, show }
import ./word_lists { denials }

fn isnt(phrase: Str) -> Text { best(phrase) }

test isnt {
  "flat that isn't on the ground floor" => "flat -floor=0"
  "houses that don’t have a basement"   => "house -basement"
  "house that does not have a basement" => "house -basement"
  "isnt leasehold or basement"          => "-leasehold -basement"
  "isn't not leasehold"                 => "leasehold"
  "don't need a garden"                 => "?<don't need a garden>"
}

test "each wording of isn't reads just as not does, wherever it stands" (
  before: Jumble,
  after: Jumble,
  seed: u64,
) {
  (left, right) = (phrase_for(before, seed), phrase_for(after, seed))
  with_not = readings("{left} NOT {right}")
  for words in denials {
    expect filters_offered("{left} {words} {right}") == filters_offered("{left} not {right}")

    // "Is" is a small word, so it isn't reported even with a "not" that is.
    if words != "is not" {
      expect readings("{left} {words} {right}") == with_not.replace("NOT", words)
    }
  }
}

test "a name keeps its not" {
  listed = Phrasebook.new([], [Feature { id: "private", name: "not overlooked" }], Settings {})
  expect listed.parse("is not overlooked").readings.map(show) == ["private"]
  expect listed.parse("are not overlooked").readings.map(show) == ["private ?<are>"]
}

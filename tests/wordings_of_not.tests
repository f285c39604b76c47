// "Isn't", "doesn't have", "must not be" and the like, which mean what "not" does.

import /homesearch { Phrasebook }
import /src/settings { Settings }
import /src/vocabulary { Feature }
import ./generated { Jumble, phrase_for }
import ./portal { best, book, readings, readings_in, show, show_all }
import ./word_lists { denials }

fn isnt(phrase: Str) -> Text { best(phrase) }

test isnt {
  "flat that isn't on the ground floor" => "flat -floor=0"
  "houses that don’t have a basement"   => "house -basement"
  "house that does not have a basement" => "house -basement"
  "isnt leasehold or basement"          => "-leasehold -basement"
  "isn't not leasehold"                 => "leasehold"
  "don't need a garden"                 => "?<don't need a garden>"
}

fn must_not(phrase: Str) -> Text { readings(phrase) }

test must_not {
  "flat, must not be on the ground floor" => "flat -floor=0"
  "can't be more than 500k"               => "-price>=500001"
  "shouldnt be leasehold"                 => "-leasehold"
  "mustn’t have a basement"               => "-basement"
  "cannot be far from Kew"                => "near:Kew"
  "near work should not have a lift"      => "-lift ?<near work>"
  "must have a garden"                    => "garden"
  "must not be haunted"                   => "?<must not be haunted>"
}

// Each is followed by "be" or "have", and typed with each apostrophe or with none.
const modals: List<Text> = ["must not", "mustn't", "should not", "shouldn't", "cannot", "can't"]
  .flat_map(modal => Set.of(["'", "’", ""].map(mark => modal.replace("'", mark))).keys())
  .flat_map(modal => ["be", "have"].map(verb => "{modal} {verb}"))

fn expect_read_as_not(wordings: [Text], left: Str, right: Str) {
  phrasebook = book()
  with_not = phrasebook.parse("{left} not {right}").readings

  // The capitals tell this word from any other "not" that's reported.
  shown = readings_in(phrasebook, "{left} NOT {right}")
  for words in wordings {
    offered = phrasebook.parse("{left} {words} {right}").readings
    expect offered.map(reading => reading.filters()) == with_not.map(reading => reading.filters())

    // "Is" is a small word, so it isn't reported even with a "not" that is.
    if words != "is not" { expect show_all(offered) == shown.replace("NOT", words) }
  }
}

test "each wording of isn't reads just as not does, wherever it stands" (
  before: Jumble,
  after: Jumble,
  seed: u64,
) {
  expect_read_as_not(denials, phrase_for(before, seed), phrase_for(after, seed))
}

test "each wording of must not reads just as not does, wherever it stands" (
  before: Jumble,
  after: Jumble,
  seed: u64,
) {
  expect_read_as_not(modals, phrase_for(before, seed), phrase_for(after, seed))
}

test "a name keeps its not" {
  listed = Phrasebook.new([], [Feature { id: "private", name: "not overlooked" }], Settings {})
  expect listed.parse("is not overlooked").readings.map(show) == ["private"]
  expect listed.parse("are not overlooked").readings.map(show) == ["private ?<are>"]
}

import ./generated { Jumble, phrase_for }
import ./portal { readings }

fn must_not(phrase: Str) -> Text { readings(phrase) }

test must_not {
  "flat, must not be on the ground floor" => "flat -floor=0"
  "can't be more than 500k"               => "-price>=500001"
  "shouldnt be leasehold"                 => "-leasehold"
  "mustn’t have a basement"               => "-basement"
  "cannot be far from Kew"                => "near:Kew"
  "near work should not have a lift"      => "-lift ?<near work>"
  "must have a garden"                    => "garden"
  "must not be haunted"                   => "?<must not be haunted>"
}

const modals: List<Text> = ["must not", "mustn't", "should not", "shouldn't", "cannot", "can't"]

test "each spelling reads just as not does, wherever it stands" (
  before: Jumble,
  after: Jumble,
  seed: u64,
) {
  left = phrase_for(before, seed)
  right = phrase_for(after, seed)
  with_not = readings("{left} NOT {right}")
  for modal in modals {
    for verb in ["be", "have"] {
      for words in Set.of(["'", "’", ""].map(mark => "{modal.replace("'", mark)} {verb}")) {
        expect readings("{left} {words} {right}") == with_not.replace("NOT", words)
      }
    }
  }
}

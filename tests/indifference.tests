import ./generated { Jumble, phrase_for }
import ./portal { readings }

fn unneeded(phrase: Str) -> Text { readings(phrase) }

test unneeded {
  "flat, don't need a garden or parking" => "flat ?<don't need a garden or parking>"
  "don't mind flat or house, in Kew"     => "in:Kew ?<don't mind flat or house>"
  "don't mind Kew"                       => "?<don't mind Kew>"
  "don't need 2 or 3 baths"              => "?<don't need 2 or 3 baths>"
  "no need for a big garden"             => "?<no need for a big garden>"
  "don't need a lift, view or parking"   => "?<don't need a lift, view or parking> / (view|parking) ?<don't need a lift>"
  "don't need a lift, garden or balcony" => "(garden|balcony) ?<don't need a lift> / ?<don't need a lift, garden or balcony>"
  "2 bed, doesn't have to be a flat"     => "bedrooms=2 ?<doesn't have to be a flat>"

  // Where it stops
  "don't need a lift, 2 or 3 bed"        => "(bedrooms=2|bedrooms=3) ?<don't need a lift>"
  "don't need much 2 bed"                => "bedrooms=2 ?<don't need much>"
  "don't need a lift with garden"        => "garden ?<don't need a lift>"
}

test "each wording of doesn't have to reads just as don't need does, wherever it stands" (
  before: Jumble,
  after: Jumble,
  seed: u64,
) {
  (left, right) = (phrase_for(before, seed), phrase_for(after, seed))
  with_need = readings("{left} DON'T NEED {right}")
  for not_word in ["doesn't", "doesn’t", "doesnt", "does not", "don't", "dont", "do not"] {
    for words in ["{not_word} have to be", "{not_word} have to have"] {
      expect readings("{left} {words} {right}") == with_need.replace("DON'T NEED", words)
    }
  }
}

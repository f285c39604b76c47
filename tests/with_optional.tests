// A trailing softener after "with" or "and", which is about what follows.

import ./portal { best, book }

fn looks_ahead(phrase: Str) -> Text { best(phrase) }

test looks_ahead {
  "2 bed flat with optional parking"            => "bedrooms=2 flat ~parking"
  "house with a garden and if possible parking" => "house garden ~parking"
  "flat with an optional garden and parking"    => "flat ~garden ~parking"
  "flat w/ optional garden"                     => "flat ~garden"
  "garden & a bonus lift"                       => "garden ~lift"
  "flat with (optional) parking"                => "flat ~parking"
  "in Camden and if possible Kew"               => "in:Camden ~in:Kew"

  // As "ideally" does, it looks back if nothing follows, and stops at an unknown word.
  "garden and optional"                         => "~garden"
  "flat with optional fireplace"                => "flat ?<optional fireplace>"
}

fn looks_back(phrase: Str) -> Text { best(phrase) }

test looks_back {
  "flat with parking optional"     => "flat ~parking"
  "garden optional parking"        => "~garden parking"
  "flat optional parking"          => "~flat parking"
  "flat with the optional parking" => "~flat parking"
  "flat plus optional parking"     => "~flat parking"
}

test "what it takes can be made required, or removed" {
  phrase = "2 bed flat with optional parking"
  expect book().rewrite(phrase, 0, :set_priority(2, :required)) == "2 bed flat with parking"
  expect book().rewrite(phrase, 0, :remove(2)) == "2 bed flat"
}

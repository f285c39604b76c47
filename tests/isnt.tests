// "Isn't", "doesn't have" and the like, which mean what "not" does.

import ./portal { best }

fn isnt(phrase: Str) -> Text { best(phrase) }

test isnt {
  "flat that isn't on the ground floor" => "flat -floor=0"
  "houses that don’t have a basement"   => "house -basement"
  "house that does not have a basement" => "house -basement"
  "isnt leasehold or basement"          => "-leasehold -basement"
  "don't need a garden"                 => "?<don't need a garden>"
}

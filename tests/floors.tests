import ./portal { readings }

fn floors(phrase: Str) -> Text { readings(phrase) }

test floors {
  "flat on the ground or first floor"         => "flat (floor=0|floor=1)"
  "not on the 1st or 2nd floor"               => "-floor=1 -floor=2 / (-floor=1|floor=2)"
  "flat on the ground, first or second floor" => "flat (floor=0|floor=1|floor=2) / flat floor=0 (floor=1|floor=2) !contradiction"
  "on the ground or on the first floor"       => "(floor=0|floor=1)"
  "on the 1st floor or on the 2nd"            => "(floor=1|floor=2)"
  "on either the ground or the first floor"   => "(floor=0|floor=1)"
  "not at ground or first floor"              => "-floor=0 -floor=1 / (-floor=0|floor=1)"

  // These aren't floors.
  "flat on the first"                         => "flat ?<on the first>"
  "on the first ground floor flat"            => "floor=0 flat ?<on the first>"
  "on the first or second"                    => "?<on the first or second>"
  "on First Terrace or ground floor"          => "floor=0 ?<on First Terrace or>"
  "ground floor or on Second Avenue"          => "floor=0 ?<or on Second Avenue>"
  "in Seven Sisters or ground floor"          => "(in:SevenSisters|floor=0)"
}

type Floor = Int where 0 <= it <= 3
type Joiner = disjunction | slash | comma | comma_or | conjunction | nor
data Entry { floor: Floor, is_in_digits: Bool, has_unit: Bool, joiner: Joiner }
type FloorList = List<Entry> where 1 <= it.size <= 4

table joiner_words(joiner: Joiner) -> Str {
  :disjunction => " or "
  :slash       => "/"
  :comma       => ", "
  :comma_or    => ", or "
  :conjunction => " and "
  :nor         => " nor "
}

fn list_words(list: FloorList) -> Text {
  var words = ""
  for at, entry in list {
    if at > 0 { words.add(joiner_words(entry.joiner)) }
    ordinals = if entry.is_in_digits {
      ["0th", "1st", "2nd", "3rd"]
    } else {
      ["ground", "first", "second", "third"]
    }

    words.add(ordinals[entry.floor])
    if entry.has_unit or at == list.size - 1 { words.add(" floor") }
  }

  words
}

// Leaves out where one run of unrecognized words ends and the next begins.
fn meanings(phrase: Str) -> Text { readings(phrase).replace("> ?<", " ") }

test "floors mean the same after on as without it" (list: FloorList) {
  before = each("", "flat ", "not ", "2 bed, nothing ", "garden or ", "near work, ")
  for words in [list_words(list), "either {list_words(list)}"] {
    bare = meanings("{before}{words} with a lift")
    for preposition in ["on", "on the", "at", "in the"] {
      expect meanings("{before}{preposition} {words} with a lift") == bare
    }
  }
}

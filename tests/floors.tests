import ./portal { readings }

fn floors(phrase: Str) -> Text { readings(phrase) }

test floors {
  "flat on the ground or first floor"         => "flat (floor=0|floor=1)"
  "not on the 1st or 2nd floor"               => "-floor=1 -floor=2 / (-floor=1|floor=2)"
  "flat on the ground, first or second floor" => "flat (floor=0|floor=1|floor=2) / flat floor=0 (floor=1|floor=2) !contradiction"
  "on the ground or on the first floor"       => "(floor=0|floor=1)"
  "on the 1st floor or on the 2nd"            => "(floor=1|floor=2)"
  "on either the ground or the first floor"   => "(floor=0|floor=1)"
  "not at ground or first floor"              => "-floor=0 -floor=1 / (-floor=0|floor=1)"

  // These aren't floors.
  "flat on the first"                         => "flat ?<on the first>"
  "on the first or second"                    => "?<on the first or second>"
  "on First Terrace or ground floor"          => "floor=0 ?<on First Terrace or>"
  "ground floor or on Second Avenue"          => "floor=0 ?<or on Second Avenue>"
  "in Seven Sisters or ground floor"          => "(in:SevenSisters|floor=0)"
}

import ./tokens { tokenize }

// Reads the number that begins the phrase, and its unit if it has one.
fn figure(phrase: Str) -> Figure {
  tokens = tokenize(phrase)
  number = read_number(tokens, 0) else panic("no number")
  number.with_unit_at(tokens, number.end) else number
}

fn value(phrase: Str) -> Int? { figure(phrase).whole() }

test value {
  "450k"                  => 450_000
  "£1.25m"                => 1_250_000
  "1,200"                 => 1200
  "two million"           => 2_000_000
  "ground"                => 0
  "22nd"                  => 22
  "2.0"                   => 2
  "2.5"                   => none
  "£450.000"              => none
  "9223372036854775807"   => 9223372036854775807
  "9223372036854775808"   => none
  "9223372036854776k"     => none
  "0.0000000000000000001" => none
}

fn unit(phrase: Str) -> Unit? { figure(phrase).unit }

test unit {
  "2bed"         => some(:bedrooms)
  "99 bath"      => some(:bathrooms)
  "100 bath"     => none
  "3k bath"      => none
  "£3 bath"      => some(:money(:pound))
  "2nd floor"    => some(:floor)
  "2 floors"     => none
  "2nd bathroom" => none
  "450€ 2 bed"   => some(:money(:euro))
  "2 £450k"      => none
  "80m²"         => some(:area(:square_metres))
  "500m"         => some(:length(1000))
  "50m from Kew" => some(:length(1000))
  "1m to 2m"     => none
  `2 "bed"`      => none
}

test "a conversion rounds to the nearest whole number, and a half rounds up" {
  expect figure("2.4").converted(1, 1) == 2 and figure("2.5").converted(1, 1) == 3
  expect figure("1.5").converted(millimetres_per_mile, 1000) == 2414
  expect figure("9223372036854775807 million").converted(u32.max_value(), 1) is none
}

import ./portal { readings }

fn dashes(phrase: Str) -> Text { readings(phrase) }

test dashes {
  // Between two wishes
  "2 bed - 80-100 sqm"            => "bedrooms=2 area=861..1076"
  "3 bed - 2+ bath"               => "bedrooms=3 bathrooms>=2"
  "2 bed - ground or first floor" => "bedrooms=2 (floor=0|floor=1)"
  "£450k - 2 or 3 bed"            => "price<=450000 (bedrooms=2|bedrooms=3)"
  "450000 - 800 sq ft"            => "price<=450000 area>=800"
  "95000 - 2 or 3 bed"            => "price<=95000 (bedrooms=2|bedrooms=3)"
  "bedrooms: 3 - 450k"            => "bedrooms=3 price<=450000"
  "price: 450k - 2 bed"           => "price<=450000 bedrooms=2"
  "2 bed - 10 minutes away"       => "bedrooms=2 ?<10 minutes away>"
  "£450k - 1930s house"           => "price<=450000 house ?<1930s>"

  // In a range
  "2 bed - 3"                     => "bedrooms=2..3"
  "1st floor - 3rd with a lift"   => "floor=1..3 lift"
  "beds: 2 - 3 - 450k"            => "bedrooms=2..3 price<=450000"
  "beds: 2 - 3, 2 bath"           => "bedrooms=2..3 bathrooms=2"
  "beds: 2 - 3, 1 or 2 bath"      => "bedrooms=2..3 (bathrooms=1|bathrooms=2)"
  "beds: 2 - 3 baths: 1"          => "bedrooms=2..3 bathrooms=1"
  "beds 2 - 3 baths 1"            => "bedrooms=2..3 bathrooms=1"
  "£400 - 450k or 3 bed"          => "(price=400000..450000|bedrooms=3)"
  "area: 800 - 1.2k"              => "area=800..1200"
  "£500,000 - 40,000"             => "price=500000..40000 !contradiction"
}

import ./portal { readings }

fn unneeded(phrase: Str) -> Text { readings(phrase) }

test unneeded {
  "flat, don't need a garden or parking" => "flat ?<don't need a garden or parking>"
  "don't mind flat or house, in Kew"     => "in:Kew ?<don't mind flat or house>"
  "don't mind Kew"                       => "?<don't mind Kew>"
  "don't need 2 or 3 baths"              => "?<don't need 2 or 3 baths>"
  "no need for a big garden"             => "?<no need for a big garden>"
  "don't need a lift, view or parking"   => "?<don't need a lift, view or parking> / (view|parking) ?<don't need a lift>"
  "don't need a lift, garden or balcony" => "(garden|balcony) ?<don't need a lift> / ?<don't need a lift, garden or balcony>"

  // Where it stops
  "don't need a lift, 2 or 3 bed"        => "(bedrooms=2|bedrooms=3) ?<don't need a lift>"
  "don't need much 2 bed"                => "bedrooms=2 ?<don't need much>"
  "don't need a lift with garden"        => "garden ?<don't need a lift>"
}

import /src/spans { Span }
import ./portal { best, reading_of }

// Shows each conflict with the words that it points to.
fn conflicts(phrase: Str) -> Text {
  shown = reading_of(phrase).problems.filter_map(problem => match problem {
    :contradiction(spans) => "none: {words_at(spans, phrase)}"
    :impossible_part(spans) => "part: {words_at(spans, phrase)}"
    :unrecognized(_, _) => none
  })

  shown.join("; ")
}

fn words_at(spans: [Span], phrase: Str) -> Text {
  spans.map(span => span.text_in(phrase)).join(" + ")
}

test conflicts {
  "over 500k, 2 bed, under 400k"   => "none: over 500k + under 400k"
  "at least 400k, up to 400k"      => ""
  "over 400k, up to 400k"          => "none: over 400k + up to 400k"
  "over 2 bed, under 3 bed"        => "none: over 2 bed + under 3 bed"
  "500-400k"                       => "none: 500-400k"
  "2 bed 3 bed 1 bath 2 bath"      => "none: 2 bed + 3 bed; none: 1 bath + 2 bath"
  "2-3 bed, not 2 bed, not 3 bed"  => "none: 2-3 bed + not 2 bed + not 3 bed"
  "over 100 sqm, under 1000 sq ft" => "none: over 100 sqm + under 1000 sq ft"
  "garden, no garden"              => "none: garden + no garden"
  "in Kew, over 1km from Kew"      => "none: in Kew + over 1km from Kew"
  "near Kew, not in Kew"           => ""
  "2 or 4 bed, 3 bed"              => "none: 2 or 4 bed + 3 bed"
  "2 bed or lift, 3 bed, no lift"  => "none: 2 bed or lift + 3 bed + no lift"
  "garden or lift; no garden"      => "part: garden or lift + no garden"
  "5-3 bed or lift"                => "part: 5-3 bed or lift"
  "not 5-3 bed"                    => "part: not 5-3 bed"
  "2 bed or lift; 3 bed or view"   => ""
  "not up to £9223372036854775807" => "none: not up to £9223372036854775807"
}

test "contradictory limits are both kept" {
  expect best("over 500k under 400k") == "price>=500001 price<=399999 !contradiction"
}

fn keys(phrase: Str) -> Text { tokenize(phrase).map(token => token.key).join("|") }

test keys {
  ""                              => ""
  "2-3 bed near Garden Square"    => "2|-|3|bed|near|garden|square"
  "under £450,000, 1,2 or 3bed"   => "under|£|450000|,|1|,|2|or|3|bed"
  "1.25m .5 miles garden.5 beds." => "1.25|m|.5|miles|garden|.|5|beds|."
  "2-bed in Stoke-on-Trent – E14" => "2|bed|in|stoke|on|trent|-|e14"
  "King’s Cross\u{a0}& CAFÉ"      => "kings|cross|and|cafe"
  "Cafe\u{301} 80m²"              => "cafe|80|m²"
  `in "St. Ives" “Or” [so so]`    => "in|St. Ives|Or|so so"
  "St. Ives. Max. 80 sq. m"       => "st|ives|.|max|80|sq|m"
  `6" [garden`                    => `6|"|[|garden`
}

test "a span counts bytes" {
  expect tokenize("£5 né").map(token => (token.span.start, token.span.end))
    == [(0, 2), (2, 3), (4, 7)]
}

test "any text survives being quoted or set aside" (text: Text) {
  expect tokenize(quote(text)).map(token => (token.kind, token.key)) == [(:quoted, text)]
  expect tokenize(set_aside(text)).map(token => (token.kind, token.key)) == [(:aside, text)]
}

test "only spaces and hyphens lie between tokens" (phrase: Text) {
  var between = "", at: Size = 0
  for token in tokenize(phrase) {
    expect at <= token.span.start < token.span.end
    between.add(phrase[at..token.span.start])
    at = token.span.end
  }

  between.add(phrase[at..])
  for c in between.chars {
    expect c.is_space() or unicode.category(c) is :dash_punctuation
  }
}

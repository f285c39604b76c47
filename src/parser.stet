// Turns a phrase into its competing readings.

import ./choices { Choices }
import ./lattice { Lattice }
import ./reach { rulings_for }
import ./readings { Reading }
import ./settings { ReadingCount }
import ./tokens { tokenize }
import ./vocabulary { Vocabulary }

pub data Parsed {
  // At least one reading, with the likeliest first. No two have the same filters.
  readings: List<Reading>,
  // Whether `max_readings` cut the search for readings short.
  may_have_more: Bool,
}

// Tries the readings in order of how many unlikely choices each takes.
pub fn parse(vocabulary: Vocabulary, phrase: Str, max_readings: ReadingCount) -> Parsed {
  lattice = Lattice.new(vocabulary, tokenize(phrase))
  var readings = List<Reading>(), waiting = Deque<Choices>()
  waiting.push_back(Choices.likeliest())
  for _ in 0..max_readings {
    var choices = waiting.pop_front() else break
    pieces = lattice.walk(edit choices)
    reading = Reading.of(phrase, rulings_for(vocabulary, pieces, edit choices))
    filters = reading.filters()
    if readings.all(earlier => earlier.filters() != filters) { readings.push(reading) }
    for run in choices.variations(max_readings - waiting.size) { waiting.push_back(run) }
  }

  Parsed { readings, may_have_more: not waiting.is_empty() }
}

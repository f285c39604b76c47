// Turns a phrase into its competing readings.

import ./addresses { read_addresses }
import ./choices { Choices }
import ./lattice { Lattice }
import ./passes { run_passes }
import ./readings { Reading }
import ./rules { is_sound }
import ./spans { are_apart }
import ./tokens { tokenize }
import ./vocabulary { Vocabulary }

pub data Parsed {
  // At least one reading, with the likeliest first. No two have the same filters and priorities.
  readings: List<Reading>,
  // Whether `max_readings` cut the search for readings short.
  may_have_more: Bool,
}

// Tries the readings in order of how many unlikely choices each takes.
pub fn parse(vocabulary: Vocabulary, phrase: Str) -> Parsed {
  claim result.readings.size >= 1
  claim every reading in result.readings { is_sound(reading, vocabulary, tokenize(phrase)) }

  max_readings = vocabulary.settings.max_readings
  lattice = Lattice.new(vocabulary, tokenize(phrase))

  var readings = List<Reading>(), waiting = Deque<Choices>()
  waiting.push_back(Choices.likeliest())
  for attempt in 0..max_readings {
    invariant readings.size >= 1 or (attempt == 0 and waiting.size >= 1)

    var choices = waiting.pop_front() else break
    reading = one_reading(vocabulary, phrase, lattice, edit choices)
    requests = reading.requests()
    if readings.all(earlier => earlier.requests() != requests) { readings.push(reading) }
    for run in choices.variations(max_readings - waiting.size) { waiting.push_back(run) }
  }

  Parsed { readings, may_have_more: not waiting.is_empty() }
}

fn one_reading(
  vocabulary: Vocabulary,
  phrase: Str,
  lattice: Lattice,
  edit choices: Choices,
) -> Reading {
  proved require are_apart(lattice.tokens.map(token => token.span))
  proved require lattice.is_spelled_by(vocabulary)
  claim is_sound(result, vocabulary, lattice.tokens)

  var pieces = lattice.walk(edit choices)
  read_addresses(vocabulary, lattice.tokens, edit pieces, edit choices)
  outcome = run_passes(vocabulary, lattice.tokens, pieces, edit choices, skipping: [])
  Reading.of(vocabulary, phrase, outcome.rulings)
}

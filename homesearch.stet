// Parses a home seeker's typed wishes into search filters, and writes filters back as a phrase.

import ./src/filters { Filter }
import ./src/market { Market }
import ./src/parser { Parsed, ReadingCount }
import ./src/vocabulary { BadList, Feature, Place, Vocabulary }
import ./src/wording { UnknownId }
import ./src/writer

// A portal's places and features, ready for phrases. Make one at startup, and share it between
// threads.
pub type Phrasebook { vocabulary: Vocabulary }

export fn Phrasebook.new(places: [Place], features: [Feature], market: Market) -> Phrasebook
    fails BadList {
  Phrasebook { vocabulary: Vocabulary.new(places, features, market) }
}

// Returns the readings of a phrase. Each ambiguity can double their number, so it tries no more
// than `max_readings`.
export fn Phrasebook.parse(self, phrase: Str, max_readings: ReadingCount) -> Parsed {
  parser.parse(@vocabulary, phrase, max_readings)
}

// Returns a phrase whose first reading has exactly these filters, in this order.
export fn Phrasebook.write(self, filters: [Filter]) -> Text fails UnknownId {
  writer.write(@vocabulary, filters)
}

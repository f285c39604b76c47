// Parses a home seeker's typed wishes into search filters, and writes filters back as a phrase.

import ./src/filters { Filter }
import ./src/rewriter { Change, NotFound }
import ./src/settings { Settings }
import ./src/parser { Parsed }
import ./src/vocabulary { BadList, Feature, Place, Vocabulary }
import ./src/wording { UnknownId }
import ./src/writer

// A portal's places and features, ready for phrases. Make one at startup, and share it between
// threads.
pub type Phrasebook { vocabulary: Vocabulary }

export fn Phrasebook.new(places: [Place], features: [Feature], settings: Settings) -> Phrasebook
    fails BadList {
  Phrasebook { vocabulary: Vocabulary.new(places, features, settings) }
}

// Returns the competing readings of a phrase.
export fn Phrasebook.parse(self, phrase: Str) -> Parsed {
  parser.parse(@vocabulary, phrase, @vocabulary.settings.max_readings)
}

// Returns a phrase whose first reading has exactly these filters, in this order.
export fn Phrasebook.write(self, filters: [Filter]) -> Text fails UnknownId {
  writer.write(@vocabulary, filters)
}

// Makes a change to the reading at `position` among those that `parse` gives. The first reading of
// the new phrase has the changed filters, and the same unrecognized words as before.
export fn Phrasebook.rewrite(self, phrase: Str, position: Size, change: Change) -> Text
    fails NotFound | UnknownId {
  rewriter.rewrite(@vocabulary, phrase, position, change)
}

// Parses a home seeker's typed wishes into search filters, and writes filters back as a phrase.

import ./src/filters { Filter, Request }
import ./src/rewriter { Change, NotFound, is_changed, is_there }
import ./src/rules { has_unknown_id, is_sound, says_just }
import ./src/settings { Settings }
import ./src/parser { Parsed }
import ./src/tokens { tokenize }
import ./src/vocabulary { BadList, Feature, Place, Vocabulary }
import ./src/wording { UnknownId }
import ./src/writer

// A portal's places and features, ready for phrases. Make one at startup, and share it between
// threads.
pub type Phrasebook { vocabulary: Vocabulary }

export fn Phrasebook.new(places: [Place], features: [Feature], settings: Settings) -> Phrasebook
    fails BadList {
  Phrasebook { vocabulary: Vocabulary.new(places, features, settings) }
}

// Returns the competing readings of a phrase.
export fn Phrasebook.parse(self, phrase: Str) -> Parsed {
  claim result.readings.size >= 1
  claim every reading in result.readings { is_sound(reading, @vocabulary, tokenize(phrase)) }

  parser.parse(@vocabulary, phrase)
}

// Returns a phrase whose first reading has exactly these filters, in this order and all required,
// and no unrecognized words.
export fn Phrasebook.write(self, filters: [Filter]) -> Text fails UnknownId {
  claim if succeeds {
    says_just(@parse(result).readings[0], filters.map(filter => Request {
      filter,
      priority: :required,
    }))
  }

  claim fails == any filter in filters { has_unknown_id(@vocabulary, filter) }

  writer.write(@vocabulary, filters.map(filter => Request { filter }))
}

// Does the same for filters that are each required or preferred.
export fn Phrasebook.write_requests(self, requests: [Request]) -> Text fails UnknownId {
  claim if succeeds { says_just(@parse(result).readings[0], requests) }
  claim fails == any request in requests { has_unknown_id(@vocabulary, request.filter) }

  writer.write(@vocabulary, requests)
}

// Makes a change to the reading at `position` among those that `parse` gives. The first reading of
// the new phrase has the changed wishes, and the same unrecognized words as before.
export fn Phrasebook.rewrite(self, phrase: Str, position: Size, change: Change) -> Text
    fails NotFound | UnknownId {
  claim if succeeds {
    is_changed(@parse(phrase).readings[position], change, @parse(result).readings[0])
  }

  claim (fails NotFound) == not is_there(@parse(phrase), position, change)

  rewriter.rewrite(@vocabulary, phrase, position, change)
}

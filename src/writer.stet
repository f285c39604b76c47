// Writes filters as a phrase. It reads back what it writes, and falls back on a stiffer style if a
// name in the lists gets in the way.

import ./filters { Condition, Filter }
import ./parser { Parsed, parse }
import ./rules { has_unknown_id, is_unlisted, says_just }
import ./vocabulary { Vocabulary }
import ./wording { UnknownId, exact_words, plain_words }

pub type Style =
  // Plain words, for each condition that they leave no doubt about.
  | natural
  | exact

pub fn write(vocabulary: Vocabulary, filters: [Filter]) -> Text fails UnknownId {
  claim if succeeds { says_just(parse(vocabulary, result).readings[0], filters) }
  claim fails == any filter in filters { has_unknown_id(vocabulary, filter) }

  natural = clauses(vocabulary, filters, :natural, is_first: true).join(", ")
  if means_only(parse(vocabulary, natural), filters) { return natural }

  exact = clauses(vocabulary, filters, :exact, is_first: true).join(", ")
  if not means(parse(vocabulary, exact), filters) {
    panic("a phrase in the exact style didn't read back")
  }

  exact
}

// Words each filter, for a list with commas between. `is_first` says that nothing will come before.
pub fn clauses(
  vocabulary: Vocabulary,
  filters: [Filter],
  style: Style,
  is_first: Bool,
) -> List<Text> fails UnknownId {
  claim fails == any filter in filters { has_unknown_id(vocabulary, filter) }

  var written = List<Text>()
  for at, filter in filters {
    words = filter_words(vocabulary, filter, style)

    // Without "either", the filter before it could be taken for one more option.
    needs_either = filter is :any_of(_) and (at > 0 or not is_first)
    written.push(if needs_either { "either {words}" } else { words })
  }

  written
}

fn filter_words(vocabulary: Vocabulary, filter: Filter, style: Style) -> Text fails UnknownId {
  claim fails == has_unknown_id(vocabulary, filter)

  match filter {
    :one(condition) => condition_words(vocabulary, condition, style)
    :any_of(options) => options.map(option => option_words(vocabulary, option, style)).join(" or ")
  }
}

fn option_words(vocabulary: Vocabulary, option: [Condition], style: Style) -> Text fails UnknownId {
  claim fails == any condition in option { is_unlisted(vocabulary, condition) }

  words = option.map(condition => condition_words(vocabulary, condition, style)).join(" and ")
  if option is [only] and not only.is_negated { words } else { "({words})" }
}

fn condition_words(vocabulary: Vocabulary, condition: Condition, style: Style) -> Text
    fails UnknownId {
  claim fails == is_unlisted(vocabulary, condition)

  if style is :natural {
    plain = plain_words(vocabulary, condition)
    if means_only(parse(vocabulary, plain), [:one(condition)]) { return plain }
  }

  exact_words(vocabulary, condition)
}

fn means(parsed: Parsed, filters: [Filter]) -> Bool {
  parsed.readings[0].filters() == filters and parsed.readings[0].unrecognized_words().is_empty()
}

fn means_only(parsed: Parsed, filters: [Filter]) -> Bool {
  parsed.readings.size == 1 and not parsed.may_have_more and means(parsed, filters)
}

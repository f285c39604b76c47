// Writes filters as a phrase. It reads back what it writes, and falls back on a stiffer style if a
// name in the lists gets in the way.

import ./clauses { Clause, join_clauses }
import ./filters { Condition, Filter, Priority, Request }
import ./parser { Parsed, parse }
import ./rules { has_unknown_id, is_unlisted, says_just }
import ./vocabulary { Vocabulary }
import ./wording { UnknownId, exact_words, plain_words }

pub type Style =
  // Plain words, for each condition that they leave no doubt about.
  | natural
  | exact

pub fn write(vocabulary: Vocabulary, requests: [Request]) -> Text fails UnknownId {
  claim if succeeds { says_just(parse(vocabulary, result).readings[0], requests) }
  claim fails == any request in requests { has_unknown_id(vocabulary, request.filter) }

  natural = join_clauses(vocabulary, clauses_for(vocabulary, requests, :natural, is_first: true))
  if means_only(parse(vocabulary, natural), requests) { return natural }

  exact = join_clauses(vocabulary, clauses_for(vocabulary, requests, :exact, is_first: true))
  if not means(parse(vocabulary, exact), requests) {
    panic("a phrase in the exact style didn't read back")
  }

  exact
}

// Returns a clause for each request. `is_first` says that nothing will come before them.
pub fn clauses_for(
  vocabulary: Vocabulary,
  requests: [Request],
  style: Style,
  is_first: Bool,
) -> List<Clause> fails UnknownId {
  claim fails == any request in requests { has_unknown_id(vocabulary, request.filter) }

  var written = List<Clause>()
  for at, request in requests {
    words = filter_words(vocabulary, request.filter, style)

    // Without "either", the filter before it could be taken for one more option.
    needs_either = request.filter is :any_of(_) and (at > 0 or not is_first)
    lead = softener_for(request.priority, style) + if needs_either { "either " } else { "" }
    written.push(Clause { words: lead + words, request })
  }

  written
}

// No listed name takes the place of a softener that has a colon.
table softener_for(priority: Priority, style: Style) -> Str {
  :required  | _        => ""
  :preferred | :natural => "ideally "
  :preferred | :exact   => "ideally: "
}

fn filter_words(vocabulary: Vocabulary, filter: Filter, style: Style) -> Text fails UnknownId {
  claim fails == has_unknown_id(vocabulary, filter)

  match filter {
    :one(condition) => condition_words(vocabulary, condition, style)
    :any_of(options) => options.map(option => option_words(vocabulary, option, style)).join(" or ")
  }
}

fn option_words(vocabulary: Vocabulary, option: [Condition], style: Style) -> Text fails UnknownId {
  claim fails == any condition in option { is_unlisted(vocabulary, condition) }

  var words = ""
  for at, condition in option {
    if at > 0 {
      // Between two kinds of home, "and" would mean "or".
      are_kinds = vocabulary.asks_for_kind(option[at - 1]) and vocabulary.asks_for_kind(condition)
      words.add(if are_kinds { " with " } else { " and " })
    }

    words.add(condition_words(vocabulary, condition, style))
  }

  if option is [only] and not only.is_negated { words } else { "({words})" }
}

fn condition_words(vocabulary: Vocabulary, condition: Condition, style: Style) -> Text
    fails UnknownId {
  claim fails == is_unlisted(vocabulary, condition)

  if style is :natural {
    plain = plain_words(vocabulary, condition)
    if means_only(parse(vocabulary, plain), [Request { filter: :one(condition) }]) { return plain }
  }

  exact_words(vocabulary, condition)
}

fn means(parsed: Parsed, requests: [Request]) -> Bool {
  parsed.readings[0].requests() == requests and parsed.readings[0].unrecognized_words().is_empty()
}

fn means_only(parsed: Parsed, requests: [Request]) -> Bool {
  parsed.readings.size == 1 and not parsed.may_have_more and means(parsed, requests)
}

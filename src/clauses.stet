// Joins clauses into a phrase. They get commas between them, but a comma between two kinds of home
// would mean "or", so those are kept apart by a semicolon.

import ./filters { Filter, Request }
import ./tokens { Token, tokenize }
import ./vocabulary { Vocabulary }

// Some words, and the wish that they were written for. The user's own words have none.
pub data Clause { words: Text, request: Request? = none }

// Which kinds of home get a semicolon between them.
pub type Semicolons =
  // Those that the clauses were written to ask for, which is enough if they were all written.
  | between_requests
  // Also any that the words name, since the user's may ask for one.
  | between_names

// Returns the ways that are worth trying for a phrase with some of the user's words, with the
// fewest semicolons first. It had the wishes in `before`, and a change brings in `added`.
pub fn semicolons_to_try(
  vocabulary: Vocabulary,
  before: [Request],
  added: [Request],
) -> List<Semicolons> {
  if count_kinds(vocabulary, before) + count_kinds(vocabulary, added) >= 2 {
    [:between_requests, :between_names]
  } else {
    [:between_requests]
  }
}

pub fn join_clauses(
  vocabulary: Vocabulary,
  clauses: [Clause],
  semicolons: Semicolons = :between_requests,
) -> Text {
  var phrase = ""
  for at, clause in clauses {
    if at > 0 {
      are_kinds = ask_for_kinds(vocabulary, clauses[at - 1], clause)
        or (semicolons is :between_names and name_kinds(vocabulary, clauses[at - 1], clause))

      phrase.add(if are_kinds { "; " } else { ", " })
    }

    phrase.add(clause.words)
  }

  phrase
}

// Says whether one clause was written to end in a kind, and the next to begin with one. A
// preference begins with its softener, and a choice with "either".
fn ask_for_kinds(vocabulary: Vocabulary, clause: Clause, next: Clause) -> Bool {
  next.request is some(Request { filter: :one(first), priority: :required })
    and vocabulary.asks_for_kind(first)
    and clause.request is some(request)
    and ends_in_kind(vocabulary, request.filter)
}

fn ends_in_kind(vocabulary: Vocabulary, filter: Filter) -> Bool {
  match filter {
    :one(condition) => vocabulary.asks_for_kind(condition)
    :any_of(options) => options[options.size - 1] is [only] and vocabulary.asks_for_kind(only)
  }
}

// Says whether one clause ends in the name of a kind, and the next begins with one.
fn name_kinds(vocabulary: Vocabulary, clause: Clause, next: Clause) -> Bool {
  if ends_of_names(vocabulary, tokenize(next.words), 0).is_empty() { return false }

  tokens = tokenize(clause.words)
  for start in reverse 0..tokens.size {
    if ends_of_names(vocabulary, tokens, start).has(tokens.size) { return true }
  }

  false
}

// Returns where each name of a kind ends that begins at `start`.
fn ends_of_names(vocabulary: Vocabulary, tokens: [Token], start: Size) -> List<Size> {
  vocabulary.features.matches(tokens, start)
    .filter(name => vocabulary.is_kind(:feature(name.meaning)))
    .map(name => name.end)
}

// Counts the wishes that ask for a kind of home.
fn count_kinds(vocabulary: Vocabulary, requests: [Request]) -> Int {
  requests.count(
    request => request.filter.conditions().any(condition => vocabulary.asks_for_kind(condition))
  )
}

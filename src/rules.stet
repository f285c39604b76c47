// What's proved of every reading, in terms that only claims use.

import ./filters { Amount, Condition, Filter, Quantity, Range, Request }
import ./grammar { is_softener }
import ./meanings { Home, concerns, could_pass, passes }
import ./readings { Problem, Reading, Term, Wish }
import ./spans { Span, are_apart }
import ./spellings { is_term_spelled }
import ./subjects { Subject }
import ./tokens { Token }
import ./vocabulary { Vocabulary }

pub spec fn is_sound(reading: Reading, vocabulary: Vocabulary, tokens: [Token]) -> Bool {
  gives_each_word_one_role(reading, tokens)
    and (every term in reading.terms { is_term_spelled(vocabulary, tokens, term) })
    and keeps_each_condition(reading.wishes, reading.terms)
    and shows_unrecognized(reading.problems, reading.terms)
    and prefers_only_if_softened(reading.wishes, tokens)
    and reports_clashes(reading.problems, reading.wishes)
    and reports_contradictions(reading.problems, required_of(reading.wishes))
    and reports_no_false_contradiction(reading.problems, required_of(reading.wishes))
}

pub spec fn required_of(wishes: [Wish]) -> [Wish] {
  wishes.filter(wish => wish.priority is :required)
}

// In a phrase that has none of the softeners in grammar.stet, every wish is required.
pub spec fn prefers_only_if_softened(wishes: [Wish], tokens: [Token]) -> Bool {
  (every wish in wishes { wish.priority is :required }) or any first in 0..tokens.size {
    any last in first..tokens.size { is_softener(tokens[first..last + 1]) }
  }
}

// Each token is in a term, and no two terms share any text.
pub spec fn gives_each_word_one_role(reading: Reading, tokens: [Token]) -> Bool {
  are_apart(reading.terms.map(term => term.span)) and every token in tokens {
    any term in reading.terms { term.span.covers(token.span) }
  }
}

// The filters hold the condition of each term once, in order, and no others.
pub spec fn keeps_each_condition(wishes: [Wish], terms: [Term]) -> Bool {
  conditions_of_wishes(wishes) == conditions_of_terms(terms)
}

pub spec fn shows_unrecognized(problems: [Problem], terms: [Term]) -> Bool {
  every term in terms {
    if term.role is :unrecognized {
      any problem in problems { problem is :unrecognized(_, span) and span.covers(term.span) }
    }
  }
}

// If no value of some subject passes all of the wishes, a contradiction points to them.
pub spec fn reports_contradictions(problems: [Problem], wishes: [Wish]) -> Bool {
  every subject: Subject {
    if is_at_stake(wishes, subject) and is_impossible(wishes, subject) {
      reports_subject(problems, wishes, subject)
    }
  }
}

// The same, where an impossible part will do.
pub spec fn reports_clashes(problems: [Problem], wishes: [Wish]) -> Bool {
  every subject: Subject {
    if is_at_stake(wishes, subject) and is_impossible(wishes, subject) {
      any problem in problems {
        problem is :contradiction(spans) | :impossible_part(spans)
          and names_each_limit(spans, wishes, subject)
      }
    }
  }
}

// Says that some problem points to both wishes, and that it's a contradiction if both are required.
spec fn shows_both(problems: [Problem], wish: Wish, other: Wish) -> Bool {
  any problem in problems {
    match problem {
      :contradiction(spans) => spans.has(wish.span) and spans.has(other.span)
      :impossible_part(spans) => spans.has(wish.span)
        and spans.has(other.span)
        and (wish.priority is :preferred or other.priority is :preferred)
      :unrecognized(_, _) => false
    }
  }
}

// Closeness adds nothing to nearness and distance, unless some wishes say "in" and "not near".
pub spec fn is_at_stake(wishes: [Wish], subject: Subject) -> Bool {
  :closeness(id) = subject else return true
  says(wishes, Condition { quality: :place(id, :inside) })
    and says(wishes, Condition { quality: :place(id, :near), is_negated: true })
}

spec fn says(wishes: [Wish], condition: Condition) -> Bool {
  any wish in wishes { conditions_of(wish.filter).has(condition) }
}

// A contradiction is only reported if no home could pass all of the wishes.
pub spec fn reports_no_false_contradiction(problems: [Problem], wishes: [Wish]) -> Bool {
  every home: Home {
    if suits(home, wishes) {
      every problem in problems { problem is not :contradiction(_) }
    }
  }
}

pub spec fn suits(home: Home, wishes: [Wish]) -> Bool {
  every wish in wishes { passes(home, wish.filter) }
}

pub spec fn reports_subject(problems: [Problem], wishes: [Wish], subject: Subject) -> Bool {
  any problem in problems {
    problem is :contradiction(spans) and names_each_limit(spans, wishes, subject)
  }
}

pub spec fn names_each_limit(spans: [Span], wishes: [Wish], subject: Subject) -> Bool {
  every wish in wishes {
    if wish.filter is :one(condition) and concerns(condition, subject) { spans.has(wish.span) }
  }
}

// The commonest case, from the user's side: if one limit ends below where another begins, they're
// shown together.
pub proof fn crossed_limits_are_shown(
  reading: Reading,
  vocabulary: Vocabulary,
  tokens: [Token],
  quantity: Quantity,
  upper: Wish,
  lower: Wish,
) {
  require is_sound(reading, vocabulary, tokens),
    reading.wishes.has(upper),
    reading.wishes.has(lower)
  require limit_on(quantity, upper) is some(below)
    and limit_on(quantity, lower) is some(above)
    and below.high is some(high)
    and high < above.low

  claim shows_both(reading.problems, upper, lower)

  // No value passes both limits, whatever their priorities.
  prove is_impossible(reading.wishes, :quantity(quantity))
  prove if upper.priority is :required and lower.priority is :required {
    is_impossible(required_of(reading.wishes), :quantity(quantity))
  }
}

// If I ask to be in a place and not near it, those wishes are shown together.
pub proof fn in_but_not_near_is_shown(
  reading: Reading,
  vocabulary: Vocabulary,
  tokens: [Token],
  place: Text,
  inside: Wish,
  far: Wish,
) {
  require is_sound(reading, vocabulary, tokens), reading.wishes.has(inside), reading.wishes.has(far)
  require inside.filter == :one(Condition { quality: :place(place, :inside) }),
    far.filter == :one(Condition { quality: :place(place, :near), is_negated: true })

  claim shows_both(reading.problems, inside, far)

  prove is_impossible(reading.wishes, :closeness(place))
  prove if inside.priority is :required and far.priority is :required {
    is_impossible(required_of(reading.wishes), :closeness(place))
  }
}

spec fn limit_on(quantity: Quantity, wish: Wish) -> Range? {
  :one(Condition { quality: :limit(limited, range), is_negated: false }) =
    wish.filter else return none
  if limited == quantity { range } else { none }
}

pub spec fn is_impossible(wishes: [Wish], subject: Subject) -> Bool {
  every value: Amount {
    any wish in wishes { not could_pass(wish.filter, subject, value) }
  }
}

// The reading has just these filters and priorities, and nothing in it is reported as unrecognized.
pub spec fn says_just(reading: Reading, requests: [Request]) -> Bool {
  requests_of(reading) == requests
    and every problem in reading.problems { problem is not :unrecognized(_, _) }
}

pub spec fn requests_of(reading: Reading) -> [Request] {
  reading.wishes.map(wish => Request { filter: wish.filter, priority: wish.priority })
}

pub spec fn unrecognized_of(reading: Reading) -> [Text] {
  reading.problems.filter_map(problem => if problem is :unrecognized(words, _) {
    words
  } else {
    none
  })
}

pub spec fn has_unknown_id(vocabulary: Vocabulary, filter: Filter) -> Bool {
  match filter {
    :one(condition) => is_unlisted(vocabulary, condition)
    :any_of(options) => any option in options {
      any condition in option { is_unlisted(vocabulary, condition) }
    }
  }
}

pub spec fn is_unlisted(vocabulary: Vocabulary, condition: Condition) -> Bool {
  match condition.quality {
    :place(id, _) => vocabulary.places.name_of(id) is none
    :feature(id) => vocabulary.features.name_of(id) is none
    :limit(_, _) => false
  }
}

pub spec fn conditions_of_wishes(wishes: [Wish]) -> [Condition] {
  wishes.flat_map(wish => conditions_of(wish.filter))
}

pub spec fn conditions_of_terms(terms: [Term]) -> [Condition] {
  terms.flat_map(term => if term.role is :condition(condition) { [condition] } else { [] })
}

pub spec fn conditions_of(filter: Filter) -> [Condition] {
  match filter {
    :one(condition) => [condition]
    :any_of(options) => options.flat_map(option => option)
  }
}

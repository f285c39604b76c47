// What's proved of every reading, in terms that only claims use.

import ./filters { Condition, Filter }
import ./readings { Problem, Reading, Term, Wish }
import ./spans { are_apart }
import ./tokens { Token }

pub spec fn is_sound(reading: Reading, tokens: [Token]) -> Bool {
  gives_each_word_one_role(reading, tokens)
    and keeps_each_condition(reading.wishes, reading.terms)
    and shows_unrecognized(reading.problems, reading.terms)
}

// Each token is in a term, and no two terms share any text.
pub spec fn gives_each_word_one_role(reading: Reading, tokens: [Token]) -> Bool {
  are_apart(reading.terms.map(term => term.span)) and every token in tokens {
    any term in reading.terms { term.span.covers(token.span) }
  }
}

// The filters hold the condition of each term once, in order, and no others.
pub spec fn keeps_each_condition(wishes: [Wish], terms: [Term]) -> Bool {
  conditions_of_wishes(wishes) == conditions_of_terms(terms)
}

pub spec fn shows_unrecognized(problems: [Problem], terms: [Term]) -> Bool {
  every term in terms {
    if term.role is :unrecognized {
      any problem in problems { problem is :unrecognized(_, span) and span.covers(term.span) }
    }
  }
}

pub spec fn conditions_of_wishes(wishes: [Wish]) -> [Condition] {
  wishes.flat_map(wish => conditions_of(wish.filter))
}

pub spec fn conditions_of_terms(terms: [Term]) -> [Condition] {
  terms.flat_map(term => if term.role is :condition(condition) { [condition] } else { [] })
}

pub spec fn conditions_of(filter: Filter) -> [Condition] {
  match filter {
    :one(condition) => [condition]
    :any_of(options) => options.flat_map(option => option)
  }
}

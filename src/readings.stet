// What the parser makes of a phrase.

import ./filters { Condition, Filter }
import ./spans { Span }

// One way to understand a phrase.
pub data Reading {
  // The filters, in the order that they were typed.
  wishes: List<Wish>,
  // What has to be shown to the user along with the results.
  problems: List<Problem>,
  // The whole phrase, cut up by what its words were taken for, as a highlighter needs it.
  terms: List<Term>,
}

// A filter, and the words that asked for it.
pub data Wish { filter: Filter, span: Span }

pub data Term { role: Role, span: Span }

pub type Role =
  // A place, a feature or a limit.
  | condition(Condition)
  // Punctuation, or a word such as "with", "no" or "or".
  | grammar
  | unrecognized

pub type Problem =
  // These words had no part in any filter.
  | unrecognized(words: Text, span: Span)

// What was decided about one term. If it's a condition, `extent` takes in its "no" too.
pub data Ruling { term: Term, extent: Span }

pub fn Reading.of(phrase: Str, rulings: [Ruling]) -> Reading {
  terms = rulings.map(ruling => ruling.term)
  Reading { wishes: wishes_in(rulings), problems: unrecognized_in(phrase, terms), terms }
}

pub fn Reading.filters(self) -> List<Filter> { @wishes.map(wish => wish.filter) }

fn wishes_in(rulings: [Ruling]) -> List<Wish> {
  rulings.filter_map(ruling => {
    :condition(condition) = ruling.term.role else return none
    Wish { filter: :one(condition), span: ruling.extent }
  })
}

// Unrecognized terms that stand side by side make one problem.
fn unrecognized_in(phrase: Str, terms: [Term]) -> List<Problem> {
  var spans = List<Span>()
  for at, term in terms {
    if term.role is not :unrecognized { continue }
    if at > 0 and terms[at - 1].role is :unrecognized {
      spans[spans.size - 1].end = term.span.end
    } else {
      spans.push(term.span)
    }
  }

  spans.map(span => Problem.unrecognized(span.text_in(phrase), span))
}

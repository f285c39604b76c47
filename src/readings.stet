// What the parser makes of a phrase.

import ./filters { Condition, Filter }
import ./pieces { Piece }
import ./spans { Span }

// One way to understand a phrase.
pub data Reading {
  // The filters, in the order that they were typed.
  wishes: List<Wish>,
  // What has to be shown to the user along with the results.
  problems: List<Problem>,
  // The whole phrase, cut up by what its words were taken for, as a highlighter needs it.
  terms: List<Term>,
}

// A filter, and the words that asked for it.
pub data Wish { filter: Filter, span: Span }

pub data Term { role: Role, span: Span }

pub type Role =
  // A place, a feature or a limit.
  | condition(Condition)
  // Punctuation, or a word such as "with", "no" or "or".
  | grammar
  | unrecognized

pub type Problem =
  // These words had no part in any filter.
  | unrecognized(words: Text, span: Span)

pub fn Reading.of(phrase: Str, pieces: [Piece]) -> Reading {
  terms = pieces.map(term_for)
  Reading { wishes: wishes_in(terms), problems: unrecognized_in(phrase, terms), terms }
}

pub fn Reading.filters(self) -> List<Filter> { @wishes.map(wish => wish.filter) }

fn term_for(piece: Piece) -> Term {
  role: Role = match piece.meaning {
    :condition(condition) => :condition(condition)
    :keyword(_) => :grammar
    :unknown => :unrecognized
  }

  Term { role, span: piece.span }
}

fn wishes_in(terms: [Term]) -> List<Wish> {
  terms.filter_map(term => {
    :condition(condition) = term.role else return none
    Wish { filter: :one(condition), span: term.span }
  })
}

// Unrecognized terms that stand side by side make one problem.
fn unrecognized_in(phrase: Str, terms: [Term]) -> List<Problem> {
  var spans = List<Span>()
  for at, term in terms {
    if term.role is not :unrecognized { continue }
    if at > 0 and terms[at - 1].role is :unrecognized {
      spans[spans.size - 1].end = term.span.end
    } else {
      spans.push(term.span)
    }
  }

  spans.map(span => Problem.unrecognized(span.text_in(phrase), span))
}

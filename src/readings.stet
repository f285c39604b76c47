// What the parser makes of a phrase.

import ./conflicts { conflicts_in }
import ./filters { Condition, Filter }
import ./spans { Span }
import ./tokens { without_brackets }

// One way to understand a phrase.
pub data Reading {
  // The filters, in the order that they were typed.
  wishes: List<Wish>,
  // What has to be shown to the user along with the results.
  problems: List<Problem>,
  // The whole phrase, cut up by what its words were taken for, as a highlighter needs it.
  terms: List<Term>,
}

// A filter, and the words that asked for it.
pub data Wish { filter: Filter, span: Span }

pub data Term { role: Role, span: Span }

pub type Role =
  // A place, a feature or a limit.
  | condition(Condition)
  // Punctuation, or a word such as "with", "no" or "or".
  | grammar
  | unrecognized

pub type Problem =
  // These words had no part in any filter. If they were set aside in square brackets, `words` is
  // what was inside.
  | unrecognized(words: Text, span: Span)
  // No home can satisfy all of the wishes at these spans.
  | contradiction(spans: List<Span>)
  // Part of a wish describes no home, as "garden" does in "garden or lift, no garden". The search
  // may still find some.
  | impossible_part(spans: List<Span>)

// How a condition joins the one before it.
pub type Join = new_filter | new_option | same_option

// What was decided about one term. If it's a condition, `extent` takes in its "no" too.
pub data Ruling { term: Term, extent: Span, join: Join = :new_filter }

pub fn Reading.of(phrase: Str, rulings: [Ruling]) -> Reading {
  terms = rulings.map(ruling => ruling.term)
  wishes = wishes_in(rulings)
  Reading { wishes, problems: unrecognized_in(phrase, terms) + conflicts_in(wishes), terms }
}

pub fn Reading.filters(self) -> List<Filter> { @wishes.map(wish => wish.filter) }

pub fn Reading.unrecognized_words(self) -> List<Text> {
  @problems.filter_map(problem => if problem is :unrecognized(words, _) { words } else { none })
}

// The conditions of one filter, if it turns out to have several options.
type Group = List<List<Mention>>

data Mention { condition: Condition, extent: Span }

fn wishes_in(rulings: [Ruling]) -> List<Wish> {
  var wishes = List<Wish>(), group: Group = []
  for ruling in rulings {
    :condition(condition) = ruling.term.role else continue
    if ruling.join is :new_filter { wishes.append(wishes_for(replace(edit group, []))) }
    if group.is_empty() or ruling.join is :new_option { group.push([]) }
    group[group.size - 1].push(Mention { condition, extent: ruling.extent })
  }

  wishes + wishes_for(group)
}

fn wishes_for(group: Group) -> List<Wish> {
  mentions = group.flat_map(option => option)
  if group.size < 2 {
    return mentions.map(mention => Wish { filter: :one(mention.condition), span: mention.extent })
  }

  filter = Filter.any_of(group.map(option => option.map(mention => mention.condition)))
  [Wish { filter, span: mentions[0].extent.through(mentions[mentions.size - 1].extent) }]
}

// Unrecognized terms that stand side by side make one problem.
fn unrecognized_in(phrase: Str, terms: [Term]) -> List<Problem> {
  var spans = List<Span>()
  for at, term in terms {
    if term.role is not :unrecognized { continue }
    if at > 0 and terms[at - 1].role is :unrecognized {
      spans[spans.size - 1].end = term.span.end
    } else {
      spans.push(term.span)
    }
  }

  spans.map(span => Problem.unrecognized(without_brackets(span.text_in(phrase)), span))
}

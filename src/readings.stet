// What the parser makes of a phrase.

import ./clashes { clashes_in }
import ./filters { Alternative, Condition, Filter, Priority, Request }
import ./rules {
  conditions_of_terms, conditions_of_wishes, keeps_each_condition, reports_clashes,
  reports_contradictions, reports_no_false_contradiction, required_of, shows_unrecognized,
}
import ./spans { Span, are_apart }
import ./tokens { without_brackets }
import ./vocabulary { Vocabulary }

// One way to understand a phrase.
pub data Reading {
  // The filters, in the order that they were typed.
  wishes: List<Wish>,
  // What has to be shown to the user along with the results.
  problems: List<Problem>,
  // The whole phrase, cut up by what its words were taken for, as a highlighter needs it.
  terms: List<Term>,
}

// A filter, how much it's wanted, and the words that asked for it.
pub data Wish {
  filter: Filter,
  priority: Priority,
  span: Span,
  // The span, widened to any softener or "essential" whose nearest wish this is.
  full_span: Span,
}

pub data Term { role: Role, span: Span }

pub type Role =
  // A place, a feature or a limit.
  | condition(Condition)
  // Punctuation, or a word such as "with", "no" or "or".
  | grammar
  | unrecognized

pub type Problem =
  // These words had no part in any filter. If they were set aside in square brackets, `words` is
  // what was inside.
  | unrecognized(words: Text, span: Span)
  // No home can satisfy all of the required wishes at these spans.
  | contradiction(spans: List<Span>)
  // Part of a wish describes no home, as "garden" does in "garden or lift, no garden", or
  // the wishes only clash with a preferred one among them. The search may still find some.
  | impossible_part(spans: List<Span>)

// How a condition joins the one before it.
pub type Join = new_filter | new_option | same_option

// What was decided about one term. If it's a condition, `extent` takes in its "no" too.
pub data Ruling {
  term: Term,
  extent: Span,
  join: Join = :new_filter,
  // Whether it goes on from the "no" of the condition before.
  shares_no: Bool = false,
  priority: Priority = :required,
  // Where its wish's markers are, if it has any.
  marked_span: Span? = none,
}

pub fn Reading.of(vocabulary: Vocabulary, phrase: Str, rulings: [Ruling]) -> Reading {
  proved require are_apart(rulings.map(ruling => ruling.term.span))
  claim result.terms == rulings.map(ruling => ruling.term)
  claim keeps_each_condition(result.wishes, result.terms)
  claim follow_priorities(result.wishes, rulings)
  claim shows_unrecognized(result.problems, result.terms)
  claim reports_clashes(result.problems, result.wishes)
  claim reports_contradictions(result.problems, required_of(result.wishes))
  claim reports_no_false_contradiction(result.problems, required_of(result.wishes))

  terms = rulings.map(ruling => ruling.term)
  wishes = wishes_in(rulings)
  Reading {
    wishes,
    problems: unrecognized_in(phrase, terms) + clashes_in(vocabulary, wishes),
    terms,
  }
}

pub fn Reading.filters(self) -> List<Filter> { @wishes.map(wish => wish.filter) }

pub fn Reading.requests(self) -> List<Request> {
  @wishes.map(wish => Request { filter: wish.filter, priority: wish.priority })
}

pub fn Reading.unrecognized_words(self) -> List<Text> {
  @problems.filter_map(problem => if problem is :unrecognized(words, _) { words } else { none })
}

spec fn follow_priorities(wishes: [Wish], rulings: [Ruling]) -> Bool {
  if every ruling in rulings { ruling.priority is :required } {
    every wish in wishes { wish.priority is :required }
  }
}

// The conditions since the last new filter, which make one filter if there are several options.
// `members` has their positions among the rulings.
data Group { options: List<Alternative> = [], members: List<Size> = [] }

pub fn wishes_in(rulings: [Ruling]) -> List<Wish> {
  claim keeps_each_condition(result, rulings.map(ruling => ruling.term))
  claim follow_priorities(result, rulings)

  var wishes = List<Wish>(), group = Group {}
  for at, ruling in rulings {
    invariant conditions_of_wishes(wishes) + group.conditions()
      == conditions_of_terms(rulings[..at].map(done => done.term))

    :condition(condition) = ruling.term.role else continue
    if ruling.join is :new_filter {
      wishes.append(group.wishes(rulings))
      group = Group {}
    }

    group.add(condition, ruling.join, at)
  }

  wishes + group.wishes(rulings)
}

spec fn Group.conditions(self) -> [Condition] { @options.flat_map(option => option) }

fn Group.add(edit self, condition: Condition, join: Join, at: Size) {
  claim @conditions() == (old self).conditions() + [condition]

  if join is not :new_option and @options.pop() is some(option) {
    @options.push(option + [condition])
  } else {
    @options.push([condition])
  }

  @members.push(at)
}

fn Group.wishes(self, rulings: [Ruling]) -> List<Wish> {
  claim conditions_of_wishes(result) == @conditions()
  claim follow_priorities(result, rulings)

  if @options.size >= 2 {
    return [wish_for(:any_of(@options), rulings[@members[0]], rulings[@members[@members.size - 1]])]
  }

  conditions = @options.flat_map(option => option)
  List.filled_by(
    conditions.size,
    at => wish_for(:one(conditions[at]), rulings[@members[at]], rulings[@members[at]]),
  )
}

fn wish_for(take filter: Filter, first: Ruling, last: Ruling) -> Wish {
  span = first.extent.through(last.extent)
  Wish { filter, priority: first.priority, span, full_span: span.joined_with(first.marked_span) }
}

// Unrecognized terms that stand side by side make one problem.
fn unrecognized_in(phrase: Str, terms: [Term]) -> List<Problem> {
  proved require are_apart(terms.map(term => term.span))
  claim shows_unrecognized(result, terms)
  claim every problem in result { problem is :unrecognized(_, _) }

  var spans = List<Span>()
  for at, term in terms {
    invariant every span in spans { at > 0 and span.start < span.end <= terms[at - 1].span.end }

    if term.role is not :unrecognized { continue }
    if at > 0 and terms[at - 1].role is :unrecognized {
      spans[spans.size - 1].end = term.span.end
    } else {
      spans.push(term.span)
    }
  }

  spans.map(span => Problem.unrecognized(without_brackets(span.text_in(phrase)), span))
}

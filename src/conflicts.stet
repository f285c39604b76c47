// Finds wishes that contradict each other. It only reports them, and leaves the filters alone.

import ./filters { Amount, Condition, Filter }
import ./readings { Problem, Wish }
import ./refusals { is_refusal }
import ./rules { is_impossible, names_each_limit, reports_contradictions, reports_subject }
import ./spans { Span }
import ./subjects { Subject, all_allow, allowed_values, allows, is_about, range_of, subject_of }
import ./vocabulary { Vocabulary }

// What the whole phrase leaves possible for one subject, and the wishes that narrowed it.
data Leeway { values: List<Amount>, spans: List<Span> }

pub fn conflicts_in(vocabulary: Vocabulary, wishes: [Wish]) -> List<Problem> {
  claim reports_contradictions(result, wishes)

  var leeways = Map<Subject, Leeway>(), problems = List<Problem>()
  subjects = subjects_in(wishes)
  for at, subject in subjects {
    invariant every done in subjects[..at] {
      if is_impossible(wishes, done) { reports_subject(problems, wishes, done) }
    }

    leeway = leeway_for(wishes, subject)
    if leeway.values.is_empty() { problems.push(:contradiction(leeway.spans)) }
    leeways[subject] = leeway
  }

  prove every subject: Subject { subjects.has(subject) or not is_impossible(wishes, subject) } by {
    prove subjects.has(subject) or every wish in wishes { allows(wish.filter, subject, 0) }
  }

  found = problems + wishes.filter_map(wish => problem_within(vocabulary, wish, leeways))
  if found.any(problem => problem is :contradiction(_)) { return found }

  found + contradictions_through_refusals(vocabulary, wishes, leeways)
}

fn subjects_in(wishes: [Wish]) -> List<Subject> {
  claim every wish in wishes {
    every subject: Subject {
      if mentions(wish.filter, subject) { result.has(subject) }
    }
  }

  conditions = wishes.flat_map(wish => wish.filter.conditions())
  Set.of(conditions.map(condition => subject_of(condition.quality))).keys()
}

fn leeway_for(wishes: [Wish], subject: Subject) -> Leeway {
  claim result.values.is_empty() == is_impossible(wishes, subject)
  claim names_each_limit(result.spans, wishes, subject)

  relevant = wishes.filter(wish => mentions(wish.filter, subject))
  values = allowed_values(relevant.map(wish => wish.filter), subject)
  prove every value in values {
    every wish in wishes { allows(wish.filter, subject, value) }
  }

  prove values.is_empty() or every wish in wishes { allows(wish.filter, subject, values[0]) }

  narrowing = relevant.filter(wish => narrows(wish.filter, subject))
  Leeway { values, spans: narrowing.map(wish => wish.span) }
}

fn mentions(filter: Filter, subject: Subject) -> Bool {
  match filter {
    :one(condition) => is_about(condition, subject)
    :any_of(options) => options.any(option => any_is_about(option, subject))
  }
}

fn narrows(filter: Filter, subject: Subject) -> Bool {
  match filter {
    :one(condition) => is_about(condition, subject)
    :any_of(options) => options.all(option => any_is_about(option, subject))
  }
}

fn any_is_about(conditions: [Condition], subject: Subject) -> Bool {
  conditions.any(condition => is_about(condition, subject))
}

// Finds options that can't hold, and ranges that exclude nothing because they run backwards.
fn problem_within(vocabulary: Vocabulary, wish: Wish, leeways: Map<Subject, Leeway>) -> Problem? {
  var spans = Set.of([wish.span])
  var has_futile_part = wish.filter.conditions().any(condition => {
    condition.is_negated and range_of(condition.quality).is_empty()
  })

  if wish.filter is :any_of(options) {
    obstacles = options.filter_map(option => subject_that_rules_out(option, leeways))
    for subject in Set.of(obstacles) { spans.extend(leeways[subject].spans) }
    if obstacles.size == options.size { return :contradiction(in_order(spans)) }

    // Whoever asks for flats and refuses some of them never meant "not a flat" as an option.
    if not obstacles.is_empty() and not is_refusal(vocabulary, wish.filter) {
      has_futile_part = true
    }
  }

  if has_futile_part { :impossible_part(in_order(spans)) } else { none }
}

// Once a flat is asked for, "no ground floor flats" just means "no ground floor". This looks again
// with each such refusal put that way.
fn contradictions_through_refusals(
  vocabulary: Vocabulary,
  wishes: [Wish],
  leeways: Map<Subject, Leeway>,
) -> List<Problem> {
  var plainer = List<Wish>(), obstacles_by_refusal = Map<Span, List<Subject>>()
  for wish in wishes {
    if is_refusal(vocabulary, wish.filter)
        and wish.filter is :any_of(options)
        and options.filter(option => subject_that_rules_out(option, leeways) is none) is [only] {
      plainer.append(only.map(condition => Wish { filter: :one(condition), span: wish.span }))
      obstacles_by_refusal[wish.span] =
        options.filter_map(option => subject_that_rules_out(option, leeways))
    } else {
      plainer.push(wish)
    }
  }

  if obstacles_by_refusal.is_empty() { return [] }

  conflicts_in(vocabulary, plainer).filter_map(problem => {
    :contradiction(spans) = problem else return none
    obstacles = spans.flat_map(span => obstacles_by_refusal.get(span) else [])
    reasons = Set.of(obstacles).keys().flat_map(subject => leeways[subject].spans)
    Problem.contradiction(in_order(Set.of(spans + reasons)))
  })
}

// A subject that has no values left has been reported already.
fn subject_that_rules_out(option: [Condition], leeways: Map<Subject, Leeway>) -> Subject? {
  for subject in Set.of(option.map(condition => subject_of(condition.quality))) {
    values = leeways[subject].values
    if not values.is_empty() and not values.any(value => all_allow(option, subject, value)) {
      return subject
    }
  }

  none
}

fn in_order(spans: Set<Span>) -> List<Span> { spans.keys().sorted_by(span => span.start) }

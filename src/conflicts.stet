// Finds wishes that contradict each other. It only reports them, and leaves the filters alone.

import ./filters { Amount, Condition, Filter }
import ./meanings { Home, meets_all, value_of }
import ./readings { Problem, Wish }
import ./refusals { is_refusal }
import ./rules {
  conditions_of, is_at_stake, is_impossible, names_each_limit, reports_contradictions,
  reports_no_false_contradiction, reports_subject, suits,
}
import ./spans { Span }
import ./subjects {
  Subject, all_allow, all_pass, allowed_values, allows, is_about, options_of, range_of, subject_of,
}
import ./vocabulary { Vocabulary }

// What the whole phrase leaves possible for one subject, and the wishes that narrowed it.
data Leeway { values: List<Amount>, spans: List<Span> }

pub fn conflicts_in(vocabulary: Vocabulary, wishes: [Wish]) -> List<Problem> {
  claim reports_contradictions(result, wishes)
  claim reports_no_false_contradiction(result, wishes)

  var leeways = Map<Subject, Leeway>(), problems = List<Problem>()
  subjects = subjects_in(wishes)
  for at, subject in subjects {
    invariant every done in subjects[..at] {
      if is_impossible(wishes, done) { reports_subject(problems, wishes, done) }
    }

    invariant problems.is_empty() or every home: Home { not suits(home, wishes) }

    leeway = leeway_for(wishes, subject)
    if leeway.values.is_empty() {
      // A place's closeness may have pointed to the same wishes.
      may_repeat = subject is :nearness(id) | :distance(id) and leeways.has(:closeness(id))
      if not may_repeat or not shows_together(problems, leeway.spans) {
        problems.push(:contradiction(leeway.spans))
      }
    }

    leeways[subject] = leeway
  }

  prove every subject: Subject {
    if is_at_stake(wishes, subject) { subjects.has(subject) or not is_impossible(wishes, subject) }
  }

  found = problems + wishes.filter_map(wish => problem_within(vocabulary, wish, leeways))
  prove every home: Home {
    every wish in wishes {
      if suits(home, wishes) {
        problem_within(vocabulary, wish, leeways) is not some(:contradiction(_))
      }
    }
  } by {
    some_option_is_left(home, wishes, wish, leeways)
  }

  if found.any(problem => problem is :contradiction(_)) { return found }

  found + contradictions_through_refusals(vocabulary, wishes, leeways)
}

fn subjects_in(wishes: [Wish]) -> List<Subject> {
  claim every wish in wishes {
    every subject: Subject {
      if mentions(wish.filter, subject) and is_at_stake(wishes, subject) { result.has(subject) }
    }
  }

  conditions = wishes.flat_map(wish => wish.filter.conditions())
  prove every wish in wishes {
    every condition in conditions_of(wish.filter) { conditions.has(condition) }
  }

  prove every id: Text {
    if is_at_stake(wishes, :closeness(id)) { may_clash(conditions, id) }
  }

  prove every wish in wishes {
    every subject: Subject {
      if mentions(wish.filter, subject) {
        any condition in conditions { is_about(condition, subject) }
      }
    }
  }

  subjects_among(conditions)
    .filter(subject => subject is not :closeness(id) or may_clash(conditions, id))
}

// Says whether there's both an "in" and a "not near" for the place.
fn may_clash(conditions: [Condition], place: Text) -> Bool {
  conditions.has(Condition { quality: :place(place, :near), is_negated: true })
    and (conditions.has(Condition { quality: :place(place, :inside) })
      or conditions.has(Condition { quality: :place(place, :within_metres(0)) }))
}

// A place's closeness comes before its other subjects.
fn subjects_among(conditions: [Condition]) -> List<Subject> {
  claim every condition in conditions {
    every subject: Subject {
      if is_about(condition, subject) { result.has(subject) }
    }
  }

  var subjects = Set<Subject>()
  for at, condition in conditions {
    invariant every done in conditions[..at] {
      every subject: Subject {
        if is_about(done, subject) { subjects.has(subject) }
      }
    }

    if condition.quality is :place(id, _) { subjects.add(:closeness(id)) }
    subjects.add(subject_of(condition.quality))
  }

  subjects.keys()
}

pub fn shows_together(problems: [Problem], spans: [Span]) -> Bool {
  problems.any(problem => problem is :contradiction(shown) and spans.all(span => shown.has(span)))
}

fn leeway_for(wishes: [Wish], subject: Subject) -> Leeway {
  claim result.values.is_empty() == is_impossible(wishes, subject)
  claim names_each_limit(result.spans, wishes, subject)
  claim is_fair(result, wishes, subject)
  claim every home: Home {
    if suits(home, wishes) { not result.values.is_empty() }
  }

  relevant = wishes.filter(wish => mentions(wish.filter, subject))
  values = allowed_values(relevant.map(wish => wish.filter), subject)
  prove every value in values {
    every wish in wishes { allows(wish.filter, subject, value) }
  }

  prove values.is_empty() or every wish in wishes { allows(wish.filter, subject, values[0]) }

  spec filters = relevant.map(wish => wish.filter)
  prove every home: Home {
    if suits(home, wishes) { all_pass(filters, subject, value_of(home, subject)) }
  }

  prove every home: Home {
    every wish in wishes {
      every option in options_of(wish.filter) {
        if suits(home, wishes) and meets_all(home, option) {
          any value in values { all_allow(option, subject, value) }
        }
      }
    }
  } by {
    prove all_allow(option, subject, value_of(home, subject))
  }

  narrowing = relevant.filter(wish => narrows(wish.filter, subject))
  Leeway { values, spans: narrowing.map(wish => wish.span) }
}

// The values stand for every home that suits the wishes: if it meets an option, so does one of
// them.
spec fn is_fair(leeway: Leeway, wishes: [Wish], subject: Subject) -> Bool {
  every home: Home {
    every wish in wishes {
      every option in options_of(wish.filter) {
        if suits(home, wishes) and meets_all(home, option) {
          any value in leeway.values { all_allow(option, subject, value) }
        }
      }
    }
  }
}

spec fn are_fair(leeways: Map<Subject, Leeway>, wishes: [Wish]) -> Bool {
  every subject, leeway in leeways { is_fair(leeway, wishes, subject) }
}

spec fn is_ruled_out(option: [Condition], leeways: Map<Subject, Leeway>) -> Bool {
  any subject, leeway in leeways {
    every value in leeway.values { not all_allow(option, subject, value) }
  }
}

proof fn some_option_is_left(
  home: Home,
  wishes: [Wish],
  wish: Wish,
  leeways: Map<Subject, Leeway>,
) {
  require are_fair(leeways, wishes), wishes.has(wish)
  claim if suits(home, wishes) and wish.filter is :any_of(options) {
    any option in options {
      meets_all(home, option) and not is_ruled_out(option, leeways)
    }
  }
}

fn mentions(filter: Filter, subject: Subject) -> Bool {
  match filter {
    :one(condition) => is_about(condition, subject)
    :any_of(options) => options.any(option => any_is_about(option, subject))
  }
}

fn narrows(filter: Filter, subject: Subject) -> Bool {
  match filter {
    :one(condition) => is_about(condition, subject)
    :any_of(options) => options.all(option => any_is_about(option, subject))
  }
}

fn any_is_about(conditions: [Condition], subject: Subject) -> Bool {
  conditions.any(condition => is_about(condition, subject))
}

// Finds options that can't hold, and ranges that exclude nothing because they run backwards.
fn problem_within(vocabulary: Vocabulary, wish: Wish, leeways: Map<Subject, Leeway>) -> Problem? {
  claim if result is some(:contradiction(_)) {
    wish.filter is :any_of(options) and every option in options { is_ruled_out(option, leeways) }
  }

  var spans = Set.of([wish.span])
  var has_futile_part = wish.filter.conditions().any(condition => {
    condition.is_negated and range_of(condition.quality).is_empty()
  })

  if wish.filter is :any_of(options) {
    obstacles = options.filter_map(option => subject_that_rules_out(option, leeways))
    for subject in Set.of(obstacles) { spans.extend(leeways[subject].spans) }
    if obstacles.size == options.size { return :contradiction(in_order(spans)) }

    // Whoever asks for flats and refuses some of them never meant "not a flat" as an option.
    if not obstacles.is_empty() and not is_refusal(vocabulary, wish.filter) {
      has_futile_part = true
    }
  }

  if has_futile_part { :impossible_part(in_order(spans)) } else { none }
}

// Once a flat is asked for, "no ground floor flats" just means "no ground floor". This looks again
// with each such refusal put that way.
fn contradictions_through_refusals(
  vocabulary: Vocabulary,
  wishes: [Wish],
  leeways: Map<Subject, Leeway>,
) -> List<Problem> {
  proved require are_fair(leeways, wishes)
  claim reports_no_false_contradiction(result, wishes)

  var plainer = List<Wish>(), obstacles_by_refusal = Map<Span, List<Subject>>()
  for wish in wishes {
    invariant every home: Home {
      if suits(home, wishes) { suits(home, plainer) }
    }

    if is_refusal(vocabulary, wish.filter)
        and wish.filter is :any_of(options)
        and options.filter(option => subject_that_rules_out(option, leeways) is none) is [only] {
      prove every home: Home {
        if suits(home, wishes) { meets_all(home, only) }
      } by {
        some_option_is_left(home, wishes, wish, leeways)
      }

      plainer.append(only.map(condition => Wish { ..wish, filter: :one(condition) }))
      obstacles_by_refusal[wish.span] =
        options.filter_map(option => subject_that_rules_out(option, leeways))
    } else {
      plainer.push(wish)
    }
  }

  if obstacles_by_refusal.is_empty() { return [] }

  conflicts_in(vocabulary, plainer).filter_map(problem => {
    :contradiction(spans) = problem else return none
    obstacles = spans.flat_map(span => obstacles_by_refusal.get(span) else [])
    reasons = Set.of(obstacles).keys().flat_map(subject => leeways[subject].spans)
    Problem.contradiction(in_order(Set.of(spans + reasons)))
  })
}

// A subject that has no values left has been reported already, and so has a place whose closeness
// has none.
fn subject_that_rules_out(option: [Condition], leeways: Map<Subject, Leeway>) -> Subject? {
  claim if result is not none { is_ruled_out(option, leeways) }

  for subject in subjects_among(option) {
    if subject is :closeness(_) and not leeways.has(subject) { continue }
    if subject is :nearness(id) | :distance(id)
        and leeways.get(:closeness(id)) is some(wider)
        and wider.values.is_empty() {
      continue
    }

    values = leeways[subject].values
    if not values.is_empty() and not values.any(value => all_allow(option, subject, value)) {
      return subject
    }
  }

  none
}

fn in_order(spans: Set<Span>) -> List<Span> { spans.keys().sorted_by(span => span.start) }

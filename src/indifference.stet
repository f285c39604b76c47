// Finds what "don't need" and the like are about. That's neither wanted nor refused, so it's
// reported along with them. `later` has the lattice's steps for the tokens that follow.

import ./keywords { Keyword }
import ./pieces { Meaning, Step }
import ./vocabulary { Vocabulary }

// Returns the ways to read "don't need", which ends at `at`, with the likeliest first.
pub fn steps_after_indifference(
  vocabulary: Vocabulary,
  later: [List<Step>],
  at: Size,
) -> List<Step> {
  claim every step in result { step.meaning is :unneeded }

  first = wish_from(later, at) else return [Step { meaning: :unneeded, end: at }]
  short = Step { ..last_of_choice(later, first), meaning: :unneeded }

  var last = first
  while past(later, last.end, :comma) is some(start)
      and plain_wish_at(later, start) is some(next)
      and are_alike(first.meaning, next.meaning) {
    last = next
  }

  final = next_option(later, last.end) else return [short]
  if last == first { return [short] }

  // As after "no", "a lift, garden or balcony" may go on to ask for outside space.
  long = Step { ..last_of_choice(later, final), meaning: :unneeded }
  if are_in_one_group(vocabulary, last, final) and not are_in_one_group(vocabulary, first, final) {
    [short, long]
  } else {
    [long, short]
  }
}

fn last_of_choice(later: [List<Step>], first: Step) -> Step {
  var last = first
  while next_option(later, last.end) is some(option) { last = option }
  last
}

fn next_option(later: [List<Step>], at: Size) -> Step? {
  joint = past(later, at, :comma) else at
  wish_from(later, try (past(later, joint, :disjunction) else past(later, joint, :nor)))
}

// Returns the last step of the wish at `at`. Unrecognized words are one, or else describe a
// feature.
fn wish_from(later: [List<Step>], at: Size) -> Step? {
  var unknown: Step? = none
  while plain_wish_at(later, unknown?.end else at) is some(step) {
    if step.meaning is not :unknown | :bare_count(_, _) {
      return if unknown is none or feature_in(step) is not none { step } else { unknown }
    }

    unknown = step
  }

  unknown
}

// Returns the first step from `at` on that isn't a small word such as "a", unless it's grammar.
fn plain_wish_at(later: [List<Step>], at: Size) -> Step? {
  var start = at
  while past(later, start, :filler) is some(next) { start = next }
  step = (try later.get(start))[0]
  if step.meaning is :keyword(_) | :unneeded { none } else { step }
}

// Returns where the keyword ends, if it's at `at`.
fn past(later: [List<Step>], at: Size, keyword: Keyword) -> Size? {
  step = (try later.get(at))[0]
  if step.meaning == :keyword(keyword) { step.end } else { none }
}

// Says whether one may follow the other in a list.
fn are_alike(first: Meaning, next: Meaning) -> Bool {
  match next {
    :bare_count(_, _) => first is :bare_count(_, _)
    :bare_place(_) => first.as_condition()?.quality is some(:place(_, _))
    :condition(condition) =>
      condition.quality is :feature(_) and first.as_condition()?.quality is some(:feature(_))
    else => false
  }
}

fn are_in_one_group(vocabulary: Vocabulary, step: Step, other: Step) -> Bool {
  feature_in(step) is some(id)
    and feature_in(other) is some(other_id)
    and vocabulary.are_in_one_group(id, other_id)
}

fn feature_in(step: Step) -> Text? {
  if step.meaning.as_condition()?.quality is some(:feature(id)) { id } else { none }
}

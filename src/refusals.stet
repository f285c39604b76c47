// Finds where a "no" refuses just some homes of a kind, as in "no ground floor flats". That's a
// choice between not fitting the description and not being of the kind.

import ./alternatives { whole_units }
import ./choices { Choices }
import ./ellipsis { share_along_list }
import ./filters { Condition, Filter }
import ./items { Item, are_true_to, is_kind }
import ./lists { last_of_floors, words_before, words_between }
import ./meanings { Home }
import ./negation { reads_well_after_no }
import ./pieces { Meaning, Piece }
import ./readings { Join }
import ./refusal_rule {
  all_hold, has, has_no_without, is_well_formed, meets_an_option, refuses_rightly, two_options,
}
import ./stretches { Stretch }
import ./vocabulary { Vocabulary }

// Makes a floor of each ordinal in a refusal's list of floors, before it's taken for an
// unrecognized word.
pub fn share_refused_floors(vocabulary: Vocabulary, pieces: [Piece], edit items: [Item]) {
  claim if are_true_to(old items, pieces) { are_true_to(items, pieces) }

  for first in 0..items.size {
    refusal = refusal_at(vocabulary, pieces, items, first) else continue
    share_along_list(pieces, edit items[first..refusal.last + 1])
  }
}

// Joins the items of each refusal, and leaves them for no other "no" or "or" to reach into.
pub fn join_refusals(
  vocabulary: Vocabulary,
  pieces: [Piece],
  edit items: [Item],
  edit choices: Choices,
) {
  claim if are_true_to(old items, pieces) { are_true_to(items, pieces) }

  var is_first = true, at: Size = 0
  while at < items.size {
    refusal = refusal_at(vocabulary, pieces, items, at) else {
      at += 1
      continue
    }

    // One answer does for the whole phrase, so there's one reading with no refusals.
    if is_first and not choices.decide(likely: true, topic: :refusals) { return }

    is_first = false
    at = refusal.last + 1
    if items[refusal.last].has_no { drop_list(edit items[at..]) }
    if at < items.size {
      set_apart_next(vocabulary, pieces, edit items, at, edit choices)
    }

    join_items(vocabulary, pieces, edit items, refusal)
  }
}

// Says whether a filter is one that a refusal could make. It goes by the filter and not by its
// words, since the writer spells a refusal out as a choice.
pub fn is_refusal(vocabulary: Vocabulary, filter: Filter) -> Bool {
  :any_of(options) = filter else return false
  if options is [description, last] and rules_out_a_kind(vocabulary, last) {
    return description.all(condition => {
      condition.is_negated
        and condition.quality is not :place(_, _)
        and not vocabulary.is_kind(condition.quality)
    })
  }

  rules_out_a_kind(vocabulary, options[0])
    and filter.conditions()[1..].all(condition => match condition.quality {
      :feature(_) => not vocabulary.is_kind(condition.quality)
      :limit(quantity, _) => quantity is :floor and condition.is_negated
      :place(_, _) => false
    })
}

fn rules_out_a_kind(vocabulary: Vocabulary, option: [Condition]) -> Bool {
  option is [only] and only.is_negated and vocabulary.is_kind(only.quality)
}

fn refusal_at(vocabulary: Vocabulary, pieces: [Piece], items: [Item], first: Size) -> Stretch? {
  item = items[first]
  if not item.has_no { return none }

  after_no = words_between(pieces, item.no_pieces[item.no_pieces.size - 1], item.piece)
  last = try if is_kind(vocabulary, item) and after_no.all(word => word is not :keyword(_)) {
    last_of_description(vocabulary, pieces, items, first)
  } else if after_no.is_empty() {
    described_kind(vocabulary, pieces, items, first)
  } else {
    none
  }

  refusal = Stretch { first, last }
  if is_part_of_an_option(items, refusal) { none } else { refusal }
}

// Returns where the kind is, if a description begins at `first` and leads straight up to one.
pub fn described_kind(
  vocabulary: Vocabulary,
  pieces: [Piece],
  items: [Item],
  first: Size,
) -> Size? {
  var at = first
  loop {
    last = last_of_floors(pieces, items, at) else at
    is_limit = items[last].condition?.quality is some(:limit(_, _))
    if not is_limit and not is_other_feature(vocabulary, items[last]) { return none }

    at = last + 1
    next = try items.get(at)
    match words_before(pieces, items, at) {
      [] if is_kind(vocabulary, next) => return at
      [:keyword(:disjunction)] if not next.is_later_entry => {}
      else => return none
    }
  }
}

// Returns the last item of the description that follows a kind, if there is one.
fn last_of_description(
  vocabulary: Vocabulary,
  pieces: [Piece],
  items: [Item],
  kind: Size,
) -> Size? {
  first: Size = kind + 1
  if first == items.size { return none }

  // "With no" and the like only mean "without" here, and not before a later part.
  var lead = words_before(pieces, items, first)
  if lead is [:keyword(:absence)] | [:keyword(:including | :having), :keyword(:absence)] {
    lead = [:keyword(:lacking)]
  }

  var last = try last_of_part(vocabulary, pieces, items, first, lead)
  while items.get(last + 1) is some(next) {
    words = words_before(pieces, items, last + 1)
    if words is [:keyword(:disjunction), ..]
        and last_of_part(vocabulary, pieces, items, last + 1, words[1..]) is some(end) {
      last = end
    } else if shares_with(vocabulary, pieces, items, last + 1) {
      last += 1
    } else if items[last].is_elliptic and next.is_floor() {
      // Half of "ground or first, second or third floor" isn't what was meant.
      return none
    } else {
      break
    }
  }

  last
}

// Returns the last item of a part of such a description, if `words` lead to one at `first`.
fn last_of_part(
  vocabulary: Vocabulary,
  pieces: [Piece],
  items: [Item],
  first: Size,
  words: [Meaning],
) -> Size? {
  match words {
    [] | [:keyword(:either)] => {
      last = last_of_floors(pieces, items, first) else first
      if items[last].is_floor() { last } else { none }
    }
    [:keyword(:including | :lacking)] if is_other_feature(vocabulary, items[first]) => first
    else => none
  }
}

// Says whether a feature goes with the "with" or "without" of the one before, as in "with a garden
// or lift".
fn shares_with(vocabulary: Vocabulary, pieces: [Piece], items: [Item], at: Size) -> Bool {
  words_before(pieces, items, at) is [:keyword(:disjunction)]
    and is_other_feature(vocabulary, items[at - 1])
    and is_other_feature(vocabulary, items[at])
}

// A filter can't have a choice within an option, as "(2 bed and no basement flats) or house" would.
fn is_part_of_an_option(items: [Item], refusal: Stretch) -> Bool {
  whole = whole_units(items, refusal)
  whole != refusal and [whole.first, whole.last + 1].any(at => items.get(at)?.link == :disjunction)
}

fn join_items(vocabulary: Vocabulary, pieces: [Piece], edit items: [Item], refusal: Stretch) {
  claim every at in refusal.first + 1..=refusal.last { items[at].link is :barrier }
  claim items[refusal.first].link is :barrier | :disjunction
  claim if is_well_formed(vocabulary, old items, refusal) {
    every home: Home { refuses_rightly(vocabulary, old items, items, refusal, home) }
  }

  claim if are_true_to(old items, pieces) { are_true_to(items, pieces) }

  Stretch { first, last } = refusal
  second_option = if is_kind(vocabulary, items[first]) { first + 1 } else { last }

  // "Without a lift or garden" means with neither, so having either one will do.
  var has_neither = items[second_option].has_no, is_lacking = false
  for at in first + 1..=last {
    invariant every index, item in items { item.condition == (old items)[index].condition }
    invariant every index, item in items {
      first < index < at or item.has_no == (old items)[index].has_no
    }

    invariant if first < last and has_no_without(old items, refusal) {
      not has_neither and not is_lacking and every done in first + 1..at { items[done].has_no }
    }

    invariant if at > first + 1 and is_kind(vocabulary, (old items)[first]) {
      items[first + 1].has_no != (old items)[first + 1].has_no
    }

    if not shares_with(vocabulary, pieces, items, at) {
      is_lacking = items[at].has_no
      if at > second_option { has_neither = false }
    }

    items[at].has_no = not is_lacking
  }

  for at in first + 1..=last {
    invariant every done in first + 1..at {
      items[done].join
        == if done == second_option or has_neither { Join.new_option } else { Join.same_option }
    }

    if at == second_option or has_neither {
      items[at].join = :new_option
    } else {
      items[at].tie_to_previous()
    }

    items[at].link = :barrier
  }

  if items[first].link is not :disjunction { items[first].start_filter() }
  for edit item in items[first..last + 1] { item.is_enclosed = true }

  // An "or" or a comma that only passes a "no" on isn't one of the refusal's own words.
  no = pieces[items[first].no_pieces[0]]
  if no.meaning.means_no() { items[first].extent.start = no.span.start }

  items[last].extent.end = pieces[items[last].piece].span.end
  prove if is_well_formed(vocabulary, old items, refusal) and not has_neither {
    every home: Home {
      meets_an_option(home, items, refusal)
        == (all_hold(home, items, first, second_option - 1)
          or all_hold(home, items, second_option, last))
    }
  } by {
    two_options(items, refusal, second_option)
  }

  prove if is_well_formed(vocabulary, old items, refusal) and second_option == first + 1 {
    every home: Home {
      has(home, items[first]) or meets_an_option(home, items, refusal)
    }
  }
}

// The "without" in "no flats without a lift, garden or parking" refuses nothing, so the entries
// that follow don't share it. Any list that a later "no" begins is left alone.
fn drop_list(edit items: [Item]) {
  claim every pieces: List<Piece> {
    if are_true_to(old items, pieces) { are_true_to(items, pieces) }
  }

  for edit item in items {
    if item.is_later_entry { item.leave_list() } else if item.has_no { return }
  }
}

// The item after a refusal starts a filter, unless an "or" makes it one more option. It's likelier
// that the "no" reaches across that, as in "no basement flats or ground floor houses".
fn set_apart_next(
  vocabulary: Vocabulary,
  pieces: [Piece],
  edit items: [Item],
  at: Size,
  edit choices: Choices,
) {
  claim items[at].link is :barrier or (old items)[at].link is :disjunction
  claim if are_true_to(old items, pieces) { are_true_to(items, pieces) }

  next = items[at]
  if next.link is :disjunction {
    if not next.no_pieces.is_empty() or next.is_enclosed or items[at - 1].is_enclosed { return }
    if next.softener is not none { return }

    is_likely = next.condition is none
      or reads_well_after_no(next)
      or described_kind(vocabulary, pieces, items, at) is not none
    if not choices.decide(likely: is_likely) { return }

    items[at].has_no = true
    items[at].tie_to_previous()
  }

  items[at].start_filter()
}

fn is_other_feature(vocabulary: Vocabulary, item: Item) -> Bool {
  item.condition?.quality is some(:feature(_)) and not is_kind(vocabulary, item)
}

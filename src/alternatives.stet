// Works out how far "or" reaches on each side.

import ./choices { Choices }
import ./items { Item, are_true_to, is_kind, respects_barriers }
import ./likeness { likeness, list_commas }
import ./pieces { Piece }
import ./stretches { Stretch }
import ./vocabulary { Vocabulary }

// Sets how each item joins the one before it.
pub fn group_options(vocabulary: Vocabulary, edit items: [Item], edit choices: Choices) {
  claim if (old choices).is_spent() {
    every at in 1..items.size {
      if borders_entry(old items, at) { items[at].join == (old items)[at].join }
    }
  }

  // What follows an "or" is an option of its own, as each joined kind but the first is.
  claim every at in 1..items.size {
    if (old items)[at].link is :disjunction { items[at].join is :new_option }
  }

  // Joined kinds make an option of nothing else.
  claim if has_only_kind_ors(vocabulary, old items) {
    every at in 1..items.size {
      items[at].join == (old items)[at].join
        or (items[at].join is :new_option and is_kind_after_kind(vocabulary, old items, at))
    }
  }

  claim respects_barriers(old items, items)
  claim every pieces: List<Piece> {
    if are_true_to(old items, pieces) { are_true_to(items, pieces) }
  }

  has_list_comma = list_commas(vocabulary, items)
  for at in 1..items.size {
    invariant if (old choices).is_spent() {
      choices.is_spent() and every index in 1..items.size {
        if borders_entry(old items, index) { items[index].join == (old items)[index].join }
      }
    }

    if items[at].link is not :disjunction { continue }

    // Joined kinds are a choice among just themselves, so "and" makes no option of anything else.
    stretches: List<Stretch> = if items[at].is_joined_kind {
      [Stretch { first: at - 1, last: at }]
    } else {
      stretches_around(vocabulary, items, at)
    }

    stretch = stretches[choices.pick(stretches.size)]
    for inner in stretch.first + 1..=stretch.last { items[inner].join = :same_option }
    items[at].join = :new_option
    if stretch.first == at - 1 {
      take_list(vocabulary, edit items, has_list_comma, at, edit choices)
    }
  }
}

spec fn has_only_kind_ors(vocabulary: Vocabulary, items: [Item]) -> Bool {
  every at in 1..items.size {
    if items[at].link is :disjunction {
      items[at].is_joined_kind and is_kind_after_kind(vocabulary, items, at)
    }
  }
}

spec fn is_kind_after_kind(vocabulary: Vocabulary, items: [Item], at: Int) -> Bool {
  0 < at < items.size and is_kind(vocabulary, items[at - 1]) and is_kind(vocabulary, items[at])
}

// Says that a refused entry of a list is at `at` or just before it, with no "or" between the two.
spec fn borders_entry(items: [Item], at: Int) -> Bool {
  0 < at < items.size
    and items[at].link is not :disjunction
    and ((items[at - 1].is_in_list and items[at - 1].has_no)
      or (items[at].is_in_list and items[at].has_no))
}

// Returns what the "or" before `at` may reach, with the likeliest first. That's as far as makes the
// two sides match, and first without reaching into a list. The last is from comma to comma.
fn stretches_around(vocabulary: Vocabulary, items: [Item], at: Size) -> List<Stretch> {
  claim every stretch in result { runs_through(items, at, stretch, may_enter_lists: true) }
  claim result.size >= 1 and runs_through(items, at, result[0], may_enter_lists: false)

  widest = run_around(items, at, may_enter_lists: true)
  matching = matching_sides(vocabulary, items, at, widest)
  likeliest = matching_sides(vocabulary, items, at, run_around(items, at, may_enter_lists: false))

  // Items that share words stay a choice of their own, as in "flat in Camden or Kew".
  is_pinned =
    [widest.first, at, widest.last + 1].any(index => shares_words(vocabulary, items, index))

  var stretches: List<Stretch> = [likeliest]

  // What's refused is a poor match for what's wanted, as in "no garden with lift or balcony".
  narrowest = Stretch { first: at - 1, last: at }
  if items[likeliest.first].has_no
      and not items[at].has_no
      and whole_units(items, narrowest) != whole_units(items, likeliest) {
    stretches = if likeness(vocabulary, items[at - 1], items[at]) is :unlike {
      [likeliest, narrowest]
    } else {
      [narrowest, likeliest]
    }
  }

  if whole_units(items, matching) != whole_units(items, likeliest) { stretches.push(matching) }
  if not is_pinned and whole_units(items, matching) != widest { stretches.push(widest) }
  stretches
}

spec fn runs_through(items: [Item], at: Size, stretch: Stretch, may_enter_lists: Bool) -> Bool {
  stretch.first < at <= stretch.last and every inner in stretch.first + 1..=stretch.last {
    inner == at or runs_on(items, inner, may_enter_lists)
  }
}

// Returns the items that run on from each side of the "or" before `at`, up to a comma or the like.
fn run_around(items: [Item], at: Size, may_enter_lists: Bool) -> Stretch {
  claim runs_through(items, at, result, may_enter_lists)

  var run = Stretch { first: at - 1, last: at }
  while runs_on(items, run.first, may_enter_lists) { run.first -= 1 }
  while runs_on(items, run.last + 1, may_enter_lists) { run.last += 1 }
  run
}

// Says whether the item at `at` runs on from the one before it.
fn runs_on(items: [Item], at: Size, may_enter_lists: Bool) -> Bool {
  0 < at < items.size
    and items[at].link is :adjacent | :conjunction
    and (may_enter_lists or not (items[at - 1].is_in_list or items[at].is_in_list))
}

// Returns as much of `run` as makes the two sides of the "or" before `at` match. That leaves out
// the place in "2 bed flat or 3 bed house in Kew".
fn matching_sides(vocabulary: Vocabulary, items: [Item], at: Size, run: Stretch) -> Stretch {
  proved require run.first < at <= run.last
  claim run.first <= result.first < at <= result.last <= run.last

  left: Size = at - 1
  var matching = Stretch { first: left, last: at }
  matching.first -= distance_to_likest(vocabulary, items[at], items[run.first..at].reversed())
  if matching.first < left {
    matching.last += distance_to_likest(vocabulary, items[left], items[at..run.last + 1])
  }

  matching
}

// Says whether there's an "or" before `at` with words that are said once for both sides.
fn shares_words(vocabulary: Vocabulary, items: [Item], at: Size) -> Bool {
  0 < at < items.size
    and items[at].link is :disjunction
    and (items[at - 1].is_elliptic or items[at].is_elliptic)
    and likeness(vocabulary, items[at - 1], items[at]) is :alike
}

// Returns the position of the first of `others` that's most like `item`.
fn distance_to_likest(vocabulary: Vocabulary, item: Item, others: [Item]) -> Size {
  others.find_max_by(other => Int(likeness(vocabulary, item, other)))
    else panic("an or has two sides")
}

// Widens a stretch to take in the items that are already tied to its ends.
pub fn whole_units(items: [Item], stretch: Stretch) -> Stretch {
  var whole = stretch
  while whole.first > 0 and items[whole.first].join is :same_option { whole.first -= 1 }
  while items.get(whole.last + 1)?.join == :same_option { whole.last += 1 }
  whole
}

// Decides whether the commas in "garden, balcony or terrace" mean "or" too.
fn take_list(
  vocabulary: Vocabulary,
  edit items: [Item],
  has_list_comma: [Bool],
  at: Size,
  edit choices: Choices,
) {
  claim every index, item in old items {
    items[index].join == item.join
      or (index > 0
        and index < has_list_comma.size
        and has_list_comma[index]
        and not (old items)[index - 1].has_no)
  }

  claim every index, item in items {
    item == (old items)[index] or item == Item { ..(old items)[index], join: :new_option }
  }

  claim if is_kind_after_kind(vocabulary, old items, at) and (old items)[at].is_joined_kind {
    every index, item in old items {
      items[index].join == item.join or is_kind_after_kind(vocabulary, old items, index)
    }
  }

  claim if (old choices).is_spent() { choices.is_spent() }

  var first = at - 1, is_likely = true
  while has_list_comma[first]
      and items[first].join is :new_filter
      and may_lead_list(items[first - 1]) {
    if items[at].is_joined_kind and not is_kind(vocabulary, items[first - 1]) { break }

    is_alike = likeness(vocabulary, items[first - 1], items[at]) is :alike
    if first == at - 1 { is_likely = is_alike } else if is_likely and not is_alike { break }
    first -= 1
  }

  if first < at - 1 and choices.decide(likely: is_likely) {
    for entry in first + 1..at { items[entry].join = :new_option }
  }
}

fn may_lead_list(item: Item) -> Bool { item.join is :new_filter and not item.has_no }

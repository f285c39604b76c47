// Which homes a refusal's items turn away, in terms that only claims use.

import ./items { Item }
import ./meanings { Home, meets }
import ./readings { Join }
import ./stretches { Stretch }
import ./vocabulary { Vocabulary }

// It has a "no", and at least two items, which are all understood. There's only a "without" in a
// description that follows its kind.
pub spec fn is_well_formed(vocabulary: Vocabulary, items: [Item], refusal: Stretch) -> Bool {
  refusal.first < refusal.last < items.size
    and items[refusal.first].has_no
    and (every at in refusal.first..=refusal.last { items[at].condition is not none })
    and (names_kind(vocabulary, items[refusal.first]) or has_no_without(items, refusal))
}

pub spec fn has_no_without(items: [Item], refusal: Stretch) -> Bool {
  every at in refusal.first + 1..=refusal.last { at < items.size and not items[at].has_no }
}

// Rule 6. No home of another kind is turned away, and one of this kind is just if it fits some part
// of the description. That's left unsaid where there's a "without" among several parts.
pub spec fn refuses_rightly(
  vocabulary: Vocabulary,
  typed: [Item],
  joined: [Item],
  refusal: Stretch,
  home: Home,
) -> Bool {
  Stretch { first, last } = refusal
  kind = if names_kind(vocabulary, typed[first]) { first } else { last }
  passes = meets_an_option(home, joined, refusal)
  if not has(home, typed[kind]) { return passes }

  if has_no_without(typed, refusal) {
    passes == every at in first..=last { at == kind or not has(home, typed[at]) }
  } else {
    kind != first or last > first + 1 or passes == has(home, typed[last])
  }
}

// An option runs from the first item, or one that begins an option, up to the next that does.
pub spec fn meets_an_option(home: Home, items: [Item], choice: Stretch) -> Bool {
  any from in choice.first..=choice.last {
    any to in from..=choice.last {
      (from == choice.first or items[from].join is :new_option)
        and (to == choice.last or items[to + 1].join is :new_option)
        and (every at in from + 1..=to { items[at].join is :same_option })
        and all_hold(home, items, from, to)
    }
  }
}

pub spec fn all_hold(home: Home, items: [Item], first: Int, last: Int) -> Bool {
  every at in first..=last {
    0 <= at < items.size and has(home, items[at]) != items[at].has_no
  }
}

pub proof fn two_options(items: [Item], choice: Stretch, second: Size) {
  require choice.first < second <= choice.last < items.size
  require every at in choice.first + 1..=choice.last {
    items[at].join == if at == second { Join.new_option } else { Join.same_option }
  }

  claim every home: Home {
    meets_an_option(home, items, choice)
      == (all_hold(home, items, choice.first, second - 1)
        or all_hold(home, items, second, choice.last))
  }
}

pub spec fn has(home: Home, item: Item) -> Bool {
  item.condition is some(condition) and meets(home, condition)
}

spec fn names_kind(vocabulary: Vocabulary, item: Item) -> Bool {
  item.condition is some(condition) and vocabulary.is_kind(condition.quality)
}

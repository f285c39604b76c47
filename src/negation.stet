// Works out how far "no" reaches.

import ./choices { Choices }
import ./items { Item, are_true_to, respects_barriers }
import ./likeness { likeness, list_commas }
import ./pieces { Piece }
import ./vocabulary { Vocabulary }

type Reach = stops | probably_stops | probably_continues

// Carries each "no" on to the items that share it. "No garden or lift" becomes "no garden and no
// lift".
pub fn extend_negations(vocabulary: Vocabulary, edit items: [Item], edit choices: Choices) {
  claim respects_barriers(old items, items)
  claim every pieces: List<Piece> {
    if are_true_to(old items, pieces) { are_true_to(items, pieces) }
  }

  has_list_comma = list_commas(vocabulary, items)
  var is_continuing = false
  for at in 1..items.size {
    is_continuing = match reach_to(vocabulary, items[at - 1], items[at], has_list_comma[at]) {
      :stops => false
      // One answer does for a whole list.
      _
        if is_continuing
          and likeness(vocabulary, items[at - 1], items[at]) is not :unlike
          and (has_list_comma[at] or items[at].link is :disjunction or items[at].is_elliptic) =>
            true
      :probably_stops => choices.decide(likely: false)
      :probably_continues => choices.decide(likely: true)
    }

    if is_continuing {
      items[at].has_no = true
      items[at].is_in_list = items[at - 1].is_in_list
      items[at].tie_to_previous()
    }
  }
}

fn reach_to(vocabulary: Vocabulary, previous: Item, item: Item, has_list_comma: Bool) -> Reach {
  if not previous.has_no or item.has_no or previous.is_enclosed or item.is_enclosed {
    return :stops
  }

  if item.softener is not none { return :stops }

  similarity = likeness(vocabulary, previous, item)
  shares_words = item.is_elliptic and similarity is :alike
  match item.link {
    :adjacent | :barrier => :stops
    _ if shares_words => :probably_continues
    :conjunction => if similarity is :unlike { :stops } else { :probably_stops }
    :comma if not has_list_comma => :stops
    :comma => if similarity is :alike { :probably_continues } else { :probably_stops }
    // "No ground floor or basement" rules out both, and "no lift or under 300k" is a choice.
    :disjunction => if similarity is not :unlike or reads_well_after_no(item) {
      :probably_continues
    } else {
      :probably_stops
    }
  }
}

pub fn reads_well_after_no(item: Item) -> Bool {
  item.condition?.quality is some(:feature(_) | :limit(:floor, _))
}

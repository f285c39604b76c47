// Gives each piece of a phrase its role, once the words around it have had their say.

import ./alternatives { group_options }
import ./choices { Choices }
import ./dismissals { dismiss_wishes }
import ./ellipsis { choose_among_places, share_distances, share_quantities }
import ./filters { Condition }
import ./groups { tie_groups, untie_joined_kinds }
import ./items { Item, are_true_to, items_in }
import ./kind_lists { join_kinds }
import ./negation { extend_negations }
import ./pieces { Piece }
import ./place_lists { without_unlisted_places }
import ./readings { Join, Role, Ruling, Term }
import ./refusals { join_refusals, share_refused_floors }
import ./refused_lists { refuse_lists }
import ./spellings { may_become }
import ./unknowns { without_bystanders }
import ./vocabulary { Vocabulary }

// `neighbouring_kinds` has the position of each kind of home that may be joined to the one before.
pub fn rulings_for(
  vocabulary: Vocabulary,
  pieces: [Piece],
  neighbouring_kinds: Set<Size>,
  edit choices: Choices,
) -> List<Ruling> {
  claim result.map(ruling => ruling.term.span) == pieces.map(piece => piece.span)
  claim every at, ruling in result { may_become(pieces[at].meaning, ruling.term.role) }
  claim every ruling in result { ruling.priority is :required }

  var items = items_in(pieces)
  tie_groups(pieces, edit items)
  share_quantities(vocabulary, pieces, edit items)
  refuse_lists(vocabulary, pieces, edit items, edit choices)
  share_refused_floors(vocabulary, pieces, edit items)
  items = without_unlisted_places(pieces, items, edit choices)
  items = without_bystanders(vocabulary, items, edit choices)
  share_distances(vocabulary, pieces, edit items)
  join_refusals(vocabulary, pieces, edit items, edit choices)
  extend_negations(vocabulary, edit items, edit choices)
  if not neighbouring_kinds.is_empty() {
    join_kinds(
      neighbouring_kinds,
      rulings_apart(vocabulary, pieces, items),
      edit items,
      edit choices,
    )
    untie_joined_kinds(pieces, edit items)
  }

  finish(vocabulary, pieces, items, edit choices)
}

// Finishes the reading with no kinds joined, to see which of them it asks for. Of the markers, only
// "not required" can change that.
fn rulings_apart(vocabulary: Vocabulary, pieces: [Piece], take items: List<Item>) -> List<Ruling> {
  proved require are_true_to(items, pieces)

  var choices = Choices.likeliest()
  var rulings = finish(vocabulary, pieces, items, edit choices)
  _ = dismiss_wishes(pieces, edit rulings)
  rulings
}

// Works out the reach of "or", once it's known what's refused and which kinds are joined.
fn finish(
  vocabulary: Vocabulary,
  pieces: [Piece],
  take items: List<Item>,
  edit choices: Choices,
) -> List<Ruling> {
  proved require are_true_to(items, pieces)
  claim result.map(ruling => ruling.term.span) == pieces.map(piece => piece.span)
  claim every at, ruling in result { may_become(pieces[at].meaning, ruling.term.role) }
  claim every ruling in result { ruling.priority is :required }

  choose_among_places(edit items, edit choices)
  group_options(vocabulary, edit items, edit choices)
  rulings_of(pieces, items)
}

fn rulings_of(pieces: [Piece], items: [Item]) -> List<Ruling> {
  proved require are_true_to(items, pieces)
  claim result.map(ruling => ruling.term.span) == pieces.map(piece => piece.span)
  claim every at, ruling in result { may_become(pieces[at].meaning, ruling.term.role) }
  claim every ruling in result { ruling.priority is :required }

  var rulings = pieces.map(piece => Ruling {
    term: Term { role: role_alone(piece), span: piece.span },
    extent: piece.span,
  })

  // An unrecognized item hands its join on, so "gazebo or garden" has just one option.
  var join = Join.new_filter, shares_no = true
  for item in items {
    invariant every at, ruling in rulings { may_become(pieces[at].meaning, ruling.term.role) }

    if Int(item.join) < Int(join) { join = item.join }
    shares_no = shares_no and (item.shares_no or item.follows_nor(pieces))
    condition = item.condition else continue
    is_negated = condition.is_negated != item.has_no
    rulings[item.piece].term.role = :condition(Condition { ..condition, is_negated })
    rulings[item.piece].extent = item.extent
    rulings[item.piece].join = join
    rulings[item.piece].shares_no = shares_no
    for at in item.no_pieces + item.bracket_pieces { rulings[at].term.role = :grammar }
    if join is :new_option {
      for at in item.or_pieces { rulings[at].term.role = :grammar }
    }

    join = :same_option
    shares_no = true
  }

  rulings
}

// Whatever could change a search counts as unrecognized until it's been put to use.
fn role_alone(piece: Piece) -> Role {
  if piece.meaning is :keyword(keyword) and not keyword.needs_a_wish {
    :grammar
  } else {
    :unrecognized
  }
}

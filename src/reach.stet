// Gives each piece of a phrase its role, once the words around it have had their say.

import ./choices { Choices }
import ./filters { Condition }
import ./items { Item, items_in }
import ./negation { extend_negations }
import ./pieces { Piece }
import ./readings { Role, Ruling, Term }
import ./unknowns { without_bystanders }
import ./vocabulary { Vocabulary }

pub fn rulings_for(vocabulary: Vocabulary, pieces: [Piece], edit choices: Choices) -> List<Ruling> {
  var items = without_bystanders(vocabulary, items_in(pieces), edit choices)
  extend_negations(vocabulary, edit items, edit choices)

  var rulings = pieces.map(piece => Ruling {
    term: Term { role: role_alone(piece), span: piece.span },
    extent: piece.span,
  })

  for item in items {
    condition = item.condition else continue
    is_negated = condition.is_negated != item.has_no
    rulings[item.piece].term.role = :condition(Condition { ..condition, is_negated })
    rulings[item.piece].extent = item.extent
    for at in item.no_pieces { rulings[at].term.role = :grammar }
  }

  rulings
}

// Whatever could change a search counts as unrecognized until it's been put to use.
fn role_alone(piece: Piece) -> Role {
  if piece.meaning is :keyword(keyword) and not keyword.needs_a_wish {
    :grammar
  } else {
    :unrecognized
  }
}

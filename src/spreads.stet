// Works out which other wishes a softener takes along with its nearest.

import ./layout { Layout, Placed }
import ./pieces { Piece }
import ./softeners { Target }
import ./vocabulary { Vocabulary }

// Returns the ways to spread all of the softeners, with the likeliest first. Each says for each
// wish whether it's taken. In the later two, a softener takes only its nearest wish, or else the
// rest of its clause.
pub fn spreads(
  vocabulary: Vocabulary,
  pieces: [Piece],
  layout: Layout,
  targets: [Target],
) -> List<List<Bool>> {
  claim not targets.is_empty() or every is_taken in result { not is_taken.has(true) }

  [
    spread(targets, ties_in_lists(vocabulary, pieces, layout)),
    spread(targets, List.filled(layout.wishes.size, false)),
    spread(targets, ties_in_clauses(pieces, layout)),
  ]
}

// Goes on from each target while the wishes are tied. `is_tied` says whether each is to the next.
fn spread(targets: [Target], is_tied: [Bool]) -> List<Bool> {
  claim not targets.is_empty() or not result.has(true)

  var is_taken = List.filled(is_tied.size, false)
  for target in targets {
    var at: Int = target.wish
    is_taken[at] = true
    while is_tied.get(min(at, at + target.direction.step)) == true {
      at += target.direction.step
      is_taken[at] = true
    }
  }

  is_taken
}

fn ties_in_clauses(pieces: [Piece], layout: Layout) -> List<Bool> {
  List.filled_by(layout.wishes.size, at => {
    layout.wishes.get(at + 1) is some(next)
      and not pieces[layout.wishes[at].last + 1..next.first].any(
        piece => piece.meaning.ends_clause()
      )
  })
}

// How a list of features goes on after one of them. It may end in unknown words, as "garden, lift
// and fireplace" does.
type Sequel = nothing | comma | conjunction | unknown_ending

// Says for each wish whether it's in a list of features with the next, or shares its "no" with
// that.
fn ties_in_lists(vocabulary: Vocabulary, pieces: [Piece], layout: Layout) -> List<Bool> {
  sequels = List.filled_by(layout.wishes.size, at => sequel_of(vocabulary, pieces, layout, at))
  var is_tied = List.filled(sequels.size, false)
  for at in reverse 0..sequels.size {
    is_tied[at] = match sequels[at] {
      :conjunction => true
      // A list ends after its "and", so the comma in "garden and lift, pool and view" is in none.
      :comma => sequels.get(at - 1) != :conjunction and match sequels[at + 1] {
        :nothing => false
        :comma => is_tied[at + 1]
        :conjunction | :unknown_ending => true
      }
      :nothing | :unknown_ending => layout.wishes.get(at + 1)?.shares_no == true
        and layout.wishes[at].filter.conditions().any(condition => condition.is_negated)
    }
  }

  is_tied
}

fn sequel_of(vocabulary: Vocabulary, pieces: [Piece], layout: Layout, wish: Size) -> Sequel {
  if not is_plain_feature(vocabulary, layout.wishes[wish]) { return :nothing }

  var separator = Sequel.nothing, otherwise = Sequel.nothing
  for at in layout.wishes[wish].last + 1..pieces.size {
    if layout.owners[at] is some(next) {
      return if is_plain_feature(vocabulary, layout.wishes[next]) { separator } else { otherwise }
    }

    match (separator, pieces[at].meaning) {
      (_, :keyword(:filler)) | (:comma, :unknown | :bare_count(_, _)) => {}
      (:nothing | :comma, :keyword(:comma)) => separator = :comma
      (_, :keyword(:conjunction)) => separator = :conjunction
      (:conjunction, :unknown | :bare_count(_, _)) => otherwise = :unknown_ending
      else => break
    }
  }

  otherwise
}

// Says whether it asks for a feature that's no kind of home.
fn is_plain_feature(vocabulary: Vocabulary, wish: Placed) -> Bool {
  wish.filter is :one(condition)
    and condition.quality is :feature(_)
    and not condition.is_negated
    and not vocabulary.is_kind(condition.quality)
}

// Which words each term of a reading may have, in terms that only claims use.

import ./filters { Condition }
import ./grammar { is_article, is_grammar, is_softener }
import ./pieces { Meaning, Piece, Step }
import ./readings { Role, Ruling, Term }
import ./spans { Span }
import ./tokens { Token }
import ./vocabulary { Vocabulary }

pub type Name = feature(Text) | place(Text)

// A term is a run of whole tokens, which suit its role.
pub spec fn is_term_spelled(vocabulary: Vocabulary, tokens: [Token], term: Term) -> Bool {
  any first in 0..tokens.size {
    any last in first..tokens.size {
      runs_between(term.span, tokens[first], tokens[last])
        and may_have_role(vocabulary, tokens, first, last + 1, term.role)
    }
  }
}

spec fn runs_between(span: Span, first: Token, last: Token) -> Bool {
  span.start == first.span.start and span.end == last.span.end
}

spec fn may_have_role(
  vocabulary: Vocabulary,
  tokens: [Token],
  start: Int,
  end: Int,
  role: Role,
) -> Bool {
  match role {
    :grammar => is_grammar(tokens, start, end)
    :condition(condition) => holds_name(vocabulary, tokens, start, end, name_in(condition))
    :unrecognized => true
  }
}

// A feature's words are its name and no more, and a place's end in the whole of its name. This says
// nothing of a limit, which has no name.
pub spec fn holds_name(
  vocabulary: Vocabulary,
  tokens: [Token],
  start: Int,
  end: Int,
  name: Name?,
) -> Bool {
  named = name else return true
  0 <= start < end <= tokens.size and match named {
    :feature(id) => vocabulary.features.spells(tokens[start..end], id)
    :place(id) => any from in start..end { vocabulary.places.spells(tokens[from..end], id) }
  }
}

pub spec fn name_in(condition: Condition?) -> Name? {
  match condition?.quality {
    some(:feature(id)) => :feature(id)
    some(:place(id, _)) => :place(id)
    some(:limit(_, _)) | none => none
  }
}

// The rest says the same of the steps and pieces that terms come from.

pub spec fn name_meant(meaning: Meaning) -> Name? {
  match meaning {
    :condition(condition) => name_in(condition)
    :bare_place(id) => :place(id)
    :bare_count(_, _) | :keyword(_) | :unlisted_place(_, _) | :unneeded | :dismissal | :unknown =>
      none
  }
}

spec fn may_mean(
  vocabulary: Vocabulary,
  tokens: [Token],
  start: Int,
  end: Int,
  meaning: Meaning,
) -> Bool {
  if meaning is :keyword(_) {
    return is_grammar(tokens, start, end)
      and (meaning is not :keyword(:leading | :trailing) or is_softener(tokens[start..end]))
  }

  holds_name(vocabulary, tokens, start, end, name_meant(meaning))
}

pub spec fn are_spelled(
  vocabulary: Vocabulary,
  tokens: [Token],
  start: Int,
  steps: [Step],
) -> Bool {
  every step in steps { may_mean(vocabulary, tokens, start, step.end, step.meaning) }
}

// What follows a word such as "in", which ends at `at`, is a place, is reported, or is no more than
// an article.
pub spec fn follow_preposition(
  vocabulary: Vocabulary,
  tokens: [Token],
  at: Size,
  steps: [Step],
) -> Bool {
  every step in steps {
    match step.meaning {
      :keyword(keyword) => keyword is :filler
        and (step.end == at or (step.end == at + 1 and at < tokens.size and is_article(tokens[at])))
      :condition(condition) => condition.quality is :place(id, _)
        and holds_name(vocabulary, tokens, at, step.end, Name.place(id))
      :unlisted_place(_, _) | :unknown => true
      :bare_place(_) | :bare_count(_, _) | :unneeded | :dismissal => false
    }
  }
}

pub spec fn is_piece_spelled(vocabulary: Vocabulary, tokens: [Token], piece: Piece) -> Bool {
  any first in 0..tokens.size {
    any last in first..tokens.size {
      runs_between(piece.span, tokens[first], tokens[last])
        and may_mean(vocabulary, tokens, first, last + 1, piece.meaning)
    }
  }
}

// Only a keyword becomes grammar, and a condition names just what its piece does.
pub spec fn may_become(meaning: Meaning, role: Role) -> Bool {
  match role {
    :grammar => meaning is :keyword(_)
    :condition(condition) => name_in(condition) == name_meant(meaning)
    :unrecognized => true
  }
}

// A marker moves no term, and only makes one reported or makes a keyword grammar.
pub spec fn may_replace(before: [Ruling], after: [Ruling], pieces: [Piece]) -> Bool {
  after.size == before.size and every at, ruling in after {
    ruling.term.span == before[at].term.span and match ruling.term.role {
      :unrecognized => true
      :grammar =>
        before[at].term.role is :grammar or (at < pieces.size and pieces[at].meaning is :keyword(_))
      :condition(_) => ruling.term.role == before[at].term.role
    }
  }
}

pub spec fn needs_softener(rulings: [Ruling], pieces: [Piece]) -> Bool {
  (every ruling in rulings { ruling.priority is :required })
    or any piece in pieces { piece.meaning is :keyword(:leading | :trailing) }
}

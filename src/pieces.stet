// What a run of tokens can mean by itself, before the words around it have had their say.

import ./filters { Condition }
import ./keywords { Keyword }
import ./spans { Span }

pub type Meaning = condition(Condition) | keyword(Keyword) | unknown

// One way to read the tokens from some position up to `end`.
pub data Step { meaning: Meaning, end: Size }

pub data Piece { meaning: Meaning, span: Span }

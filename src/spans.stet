// A stretch of a phrase, in UTF-8 bytes from `start` up to but not including `end`.
pub data Span { start: Size, end: Size }

pub fn Span.text_in(self, phrase: Str) -> Str {
  require phrase.slice(@start, @end) is not none, "the span is from another phrase"

  phrase[@start..@end]
}

// Returns the span from the start of this one to the end of a later one.
pub fn Span.through(self, last: Span) -> Span { Span { start: @start, end: last.end } }

// Says that each span has something in it, and ends before any later one starts.
pub spec fn are_apart(spans: [Span]) -> Bool {
  (every span in spans { span.start < span.end }) and every i in 0..spans.size {
    every j in i + 1..spans.size { spans[i].end <= spans[j].start }
  }
}

pub fn Span.covers(self, other: Span) -> Bool { @start <= other.start and other.end <= @end }

// Returns the shortest span that covers this one and any other.
pub fn Span.joined_with(self, other: Span?) -> Span {
  more = other else return self
  Span { start: min(@start, more.start), end: max(@end, more.end) }
}

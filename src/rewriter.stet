// Changes one filter of a phrase, and keeps as many of the user's own words as it can.

import ./filters { Filter, Request }
import ./parser { Parsed, parse }
import ./readings { Reading }
import ./rules { filters_of, unrecognized_of }
import ./spans { Span }
import ./tokens { set_aside }
import ./vocabulary { Vocabulary }
import ./wording { UnknownId }
import ./writer { Style, clauses }

// A position is that of a wish in the reading.
pub type Change =
  | add(Filter)
  | replace(Size, Filter)
  | remove(Size)
  // Changes no filter, but makes the reading the phrase's first, as when the user picks it.
  | confirm

// A position is past the end of its list.
pub type NotFound = reading(Size) | wish(Size)

NotFound is Shown {
  fn text(self) -> Text {
    match self {
      :reading(position) => "the phrase has no reading at position {position}"
      :wish(position) => "the reading has no wish at position {position}"
    }
  }
}

// The wishes from `first` up to `end` make way for `filters`.
data Edit { first: Size, end: Size, filters: List<Filter> }

pub fn rewrite(vocabulary: Vocabulary, phrase: Str, position: Size, change: Change) -> Text
    fails NotFound | UnknownId {
  claim if succeeds {
    position < parse(vocabulary, phrase).readings.size
      and is_changed(
        parse(vocabulary, phrase).readings[position],
        change,
        parse(vocabulary, result).readings[0],
      )
  }

  claim (fails NotFound) == not is_there(parse(vocabulary, phrase), position, change)

  original = parse(vocabulary, phrase)
  reading = original.readings.get(position) else fail NotFound.reading(position)
  filters = reading.filters()
  smallest = edit_for(change, filters.size)
  wanted = filters[..smallest.first] + smallest.filters + filters[smallest.end..]

  for draft in drafts(vocabulary, phrase, reading, smallest) {
    parsed = parse(vocabulary, draft)
    adds_doubt = parsed.readings.size > original.readings.size
    if is_faithful(parsed, wanted, reading) and not adds_doubt { return draft }
  }

  asides = reading.unrecognized_words().map(words => set_aside(words))
  for style in Style.all {
    whole =
      (clauses(vocabulary, all_required(wanted), style, is_first: true) + copy asides).join(", ")
    if is_faithful(parse(vocabulary, whole), wanted, reading) { return whole }
  }

  panic("a phrase in the exact style didn't read back")
}

// Says that `after` differs from `before` by just the change, and has the same unrecognized words.
pub spec fn is_changed(before: Reading, change: Change, after: Reading) -> Bool {
  was = filters_of(before)
  now = filters_of(after)
  unrecognized_of(after) == unrecognized_of(before) and match change {
    :add(filter) => now == was + [filter]
    :replace(at, filter) => at < was.size and now == was[..at] + [filter] + was[at + 1..]
    :remove(at) => at < was.size and now == was[..at] + was[at + 1..]
    :confirm => now == was
  }
}

// Says that there's a reading at `position`, and that it has the wish that's to be changed.
pub spec fn is_there(parsed: Parsed, position: Size, change: Change) -> Bool {
  reading = parsed.readings.get(position) else return false
  match change {
    :replace(at, _) | :remove(at) => at < reading.wishes.size
    :add(_) | :confirm => true
  }
}

fn edit_for(change: Change, count: Size) -> Edit fails NotFound {
  match change {
    :replace(at, _) | :remove(at) if at >= count => fail :wish(at)
    :replace(at, filter) => Edit { first: at, end: at + 1, filters: [filter] }
    :remove(at) => Edit { first: at, end: at + 1, filters: [] }
    :add(filter) => Edit { first: count, end: count, filters: [filter] }
    :confirm => Edit { first: count, end: count, filters: [] }
  }
}

fn all_required(filters: [Filter]) -> List<Request> { filters.map(filter => Request { filter }) }

fn is_faithful(parsed: Parsed, wanted: [Filter], original: Reading) -> Bool {
  parsed.readings[0].filters() == wanted
    and parsed.readings[0].unrecognized_words() == original.unrecognized_words()
}

// Returns phrases that may make the edit, with those that disturb the least first.
fn drafts(vocabulary: Vocabulary, phrase: Str, reading: Reading, smallest: Edit) -> List<Text>
    fails UnknownId {
  var found: List<Text> = [in_place(vocabulary, phrase, reading, smallest)]
  filters = reading.filters()

  // Neighbours may need rewording too, as "lift" does when "no garden or lift" loses its garden.
  for neighbours in [0, 1, 2, filters.size] {
    first: Size = max(smallest.first - neighbours, 0)
    end = min(smallest.end + neighbours, filters.size)
    wider = Edit {
      first,
      end,
      filters: filters[first..smallest.first] + copy smallest.filters + filters[smallest.end..end],
    }

    found.push_unique(between_commas(vocabulary, phrase, reading, wider))
  }

  found
}

// Swaps just the wish's own words. A wish that's removed takes the word or comma before it along.
fn in_place(vocabulary: Vocabulary, phrase: Str, reading: Reading, change: Edit) -> Text
    fails UnknownId {
  gap = span_of(reading, change, phrase)
  written = clauses(vocabulary, all_required(change.filters), :natural, is_first: true).join(", ")
  if change.first == change.end {
    return if written.is_empty() {
      phrase
    } else {
      between_commas(vocabulary, phrase, reading, change)
    }
  }

  if not written.is_empty() { return "{phrase[..gap.start]}{written}{phrase[gap.end..]}" }

  kept = with_small_words(reading, gap, phrase)
  if kept.start == 0 { phrase[kept.end..] } else { "{phrase[..kept.start]}{phrase[gap.end..]}" }
}

// Replaces the wishes, and the small words on each side of them, with clauses of their own.
fn between_commas(vocabulary: Vocabulary, phrase: Str, reading: Reading, change: Edit) -> Text
    fails UnknownId {
  gap = with_small_words(reading, span_of(reading, change, phrase), phrase)
  written = clauses(vocabulary, all_required(change.filters), :natural, is_first: gap.start == 0)
  stranded = unrecognized_spans(reading).filter(span => gap.covers(span))

  var parts: List<Text> = [phrase[..gap.start]]
  parts.append(written)
  for span in stranded { parts.push(span.text_in(phrase)) }
  parts.push(phrase[gap.end..])
  parts.filter(part => not part.is_empty()).join(", ")
}

// Something that's added goes at the end.
fn span_of(reading: Reading, change: Edit, phrase: Str) -> Span {
  if change.first == change.end { return Span { start: phrase.size, end: phrase.size } }
  reading.wishes[change.first].span.through(reading.wishes[change.end - 1].span)
}

// Widens a span up to the wishes or unrecognized words on each side of it.
fn with_small_words(reading: Reading, span: Span, phrase: Str) -> Span {
  var wider = Span { start: 0, end: phrase.size }
  for other in reading.wishes.map(wish => wish.span) + unrecognized_spans(reading) {
    if other.end <= span.start { wider.start = max(wider.start, other.end) }
    if other.start >= span.end { wider.end = min(wider.end, other.start) }
  }

  wider
}

fn unrecognized_spans(reading: Reading) -> List<Span> {
  reading.problems.filter_map(problem => if problem is :unrecognized(_, span) {
    span
  } else {
    none
  })
}

// Tries the rules on jumbled phrases, where the claims stop short of them.

import /src/spans { Span }
import ./generated { Jumble, phrase_for }
import ./portal { book }

// Puts `words` among others, and returns the phrase and where they are in it.
fn surround(words: Str, before: Jumble, after: Jumble, seed: u64) -> (Text, Span) {
  left = phrase_for(before, seed) + " "
  phrase = "{left}{words} {phrase_for(after, seed)}"
  (phrase, Span { start: left.size, end: left.size + words.size })
}

test "every reading shows a word that means nothing" (before: Jumble, after: Jumble, seed: u64) {
  (phrase, word) = surround("zzyzx", before, after, seed)
  for reading in book().parse(phrase).readings {
    expect reading.problems.any(problem => {
      problem is :unrecognized(words, span) and span.covers(word) and words.contains("zzyzx")
    })
  }
}

test "no reading takes a feature from Garden Square" (before: Jumble, after: Jumble, seed: u64) {
  (phrase, name) = surround(each("Garden Square", "near Garden Square"), before, after, seed)
  for reading in book().parse(phrase).readings {
    for term in reading.terms {
      if term.role is :condition(condition) and condition.quality is :feature(_) {
        expect term.span.end <= name.start or name.end <= term.span.start
      }
    }
  }
}

test "wishes are in order, and their spans hold their conditions" (jumble: Jumble, seed: u64) {
  for reading in book().parse(phrase_for(jumble, seed)).readings {
    var end = 0
    for wish in reading.wishes {
      expect end <= wish.span.start
      end = wish.span.end
      inside = reading.terms.filter_map(term => {
        if wish.span.covers(term.span) and term.role is :condition(condition) {
          condition
        } else {
          none
        }
      })

      expect inside == wish.filter.conditions()
    }
  }
}

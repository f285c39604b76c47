// Tries drawn lists of kinds of home, against the phrases that they should and shouldn't match.

import /src/filters { Condition, Filter }
import /src/readings { Reading }
import /src/spans { Span }
import ./kind_lists { kinds_book }

type Kind = flat | house | bungalow | studio

table Joint   | words: Str {
  comma       | ", "
  conjunction | " and "
  ampersand   | " & "
  both        | ", and "
}

table Article | words: Str {
  bare        | ""
  a           | "a "
  an          | "An "
}

type Later = List<(Joint, Article, Kind)> where 1 <= it.size <= 4

data Listing { first: Kind, later: Later }

fn Listing.words(self, joining: fn(Joint, Article) -> Text) -> Text {
  "{@first.name}s"
    + @later.map(((joint, article, kind)) => joining(joint, article) + kind.name).join("")
}

fn Listing.as_typed(self) -> Text { @words((joint, article) => "{joint.words}{article.words}") }

fn first_reading(phrase: Str) -> Reading { kinds_book().parse(phrase).readings[0] }

// What's round the list, which is at the _.
const settings: List<Text> = [
  "_",
  "2 bed _ in Kew under 450k",
  "cosy _ with a garden and parking",
  "garden, _, parking",
  "garden and _ and parking",
  "3 bed, ideally _",
  "_ would be nice, in Kew and Bow",
  "(2 bed _) near Kew",
  "no garden; _ essential",
  "no garden flats in Kew, _",
  "don't need a flat; _, no parking",
]

test "neighbouring kinds are first one choice, and later a wish each" (list: Listing) {
  setting = each(settings)
  start = setting.find('_') else panic("it has a place for the list")
  readings = kinds_book().parse(setting.replace("_", list.as_typed())).readings

  kinds = [list.first] + list.later.map(((_, _, kind)) => kind)
  choice = Filter.any_of(kinds.map(kind => [Condition { quality: :feature(kind.name) }]))
  span = Span { start, end: start + list.as_typed().size }
  expect readings[0].wishes.any(wish => wish.filter == choice and wish.span == span)

  with_or = first_reading(setting.replace("_", list.words((_, _) => " or ")))
  expect readings[0].requests() == with_or.requests()
  expect readings[0].unrecognized_words() == with_or.unrecognized_words()

  // "The" keeps them from being neighbours.
  apart = first_reading(setting.replace("_", list.words((joint, _) => "{joint.words}the ")))
  expect readings[1..].any(reading => reading.requests() == apart.requests())
}

test "neighbouring kinds join a choice beside them as they would with or" (list: Listing) {
  setting = each(
    "garden or _",
    "_ or studios",
    "_ with parking or flats",
    "2 bed house or 3 bed _",
    "flats, ideally _",
  )
  expect first_reading(setting.replace("_", list.as_typed())).requests()
    == first_reading(setting.replace("_", list.words((_, _) => " or "))).requests()
}

const words: List<Text> = [
  "flats",
  "houses",
  "a studio",
  "the bungalow",
  "garden",
  "parking",
  "new build",
  "2 bed",
  "cosy",
  "no flats",
  "no garden",
  "ideally houses",
  "don't need a studio",
  "houses not required",
]

const links: List<Text> = [" and ", " and ", ", ", ", and ", " & ", " with ", " "]

type Picks = List<(u8, u8)> where 2 <= it.size <= 7

test "with no or, a choice asks for nothing but kinds that were asked for" (picks: Picks) {
  phrase = picks.map(((word, link)) => words[word % words.size] + links[link % links.size]).join("")
  for reading in kinds_book().parse(phrase).readings {
    for wish in reading.wishes {
      :any_of(options) = wish.filter else continue

      // It may be a refusal of one kind, such as "no flats with no garden".
      if wish.filter.conditions().filter(is_of_kind) is [only] and only.is_negated { continue }

      expect options.all(option => option is [only] and is_of_kind(only) and not only.is_negated)
    }
  }
}

fn is_of_kind(condition: Condition) -> Bool {
  condition.quality is :feature(id) and Kind.from_name(id) is not none
}

// Words such as "ideally" and "would be nice", which make a wish preferred.

import /homesearch { Phrasebook }
import /src/settings { Settings }
import /src/vocabulary { Feature, Place }
import ./portal { best, features, reading_of, readings, show }
import ./word_lists { denials, leading, trailing }

test "each softener looks to its own side first, with or without its marks" {
  for shape in ["_", "_:", "(_)"] {
    for words in leading {
      expect best("lift {shape.replace("_", words)} 2 bed") == "lift ~bedrooms=2"
    }

    for words in trailing + denials.map(denial => "{denial} essential") {
      expect best("lift {shape.replace("_", words)} 2 bed") == "~lift bedrooms=2"
    }

    for words in leading + trailing {
      softener = shape.replace("_", words)
      for phrase in [
        "flat, {softener} a lift",
        "flat; lift {softener}",
        "flat with a lift, {softener}.",
      ] {
        expect best(phrase) == "flat ~lift"
      }
    }
  }
}

fn softened(phrase: Str) -> Text { best(phrase) }

test softened {
  "2 bed flat in Kew ideally with a garden under 400k" => "bedrooms=2 flat in:Kew ~garden price<=399999"
  "2 bed flat, garden would be nice"                   => "bedrooms=2 flat ~garden"
  "2 bed flat, garden (optional)"                      => "bedrooms=2 flat ~garden"
  "2 bed flat, optional garden"                        => "bedrooms=2 flat ~garden"
  "2 bed flat with a garden, if possible"              => "bedrooms=2 flat ~garden"
  "in Kew and parking would be nice"                   => "in:Kew ~parking"
  "garden essential and parking preferred"             => "garden ~parking"
  "I'd prefer a lift but a garden is a bonus"          => "~lift ~garden"
  "flat! Optional garden"                              => "flat ~garden"
  "ideally anything but a flat"                        => "~-flat"

  // A choice or a refusal is softened whole.
  "ideally in Kew or Bow"                              => "~(in:Kew|in:Bow)"
  "no ground floor flats if possible"                  => "~(-floor=0|-flat)"
  "garden, balcony or terrace would be nice"           => "~(garden|balcony|terrace)"
  "ideally (2 bed and flat) or house"                  => "~(bedrooms=2 flat|house)"

  // Parentheses
  "flat, garden (a bonus)"                             => "flat ~garden"
  "flat (ideally with a garden)"                       => "flat ~garden"
  "flat (optional garden)"                             => "flat ~garden"
  "flat (garden or balcony preferred)"                 => "flat ~(garden|balcony)"
  "flat (garden essential)"                            => "flat garden"
  "(garden or balcony) if possible"                    => "~(garden|balcony) ?<(> ?<)>"

  // Unknown words
  "ideally a big garden"                               => "~garden ?<big>"
  "1, ideally 2 or 3 bed"                              => "~(bedrooms=2|bedrooms=3) ?<1>"
  "ideally no big garden"                              => "~-garden ?<big>"
  "ideally in good condition"                          => "~sound"
  "in good condition preferred"                        => "~sound"
  "near work ideally with a garden"                    => "~garden ?<near work>"
  "don't need pets ideally a garden"                   => "~garden ?<don't need pets>"
}

fn idle(phrase: Str) -> Text { best(phrase) }

test idle {
  "ideally"                         => "?<ideally>"
  "garden, if possible, lift"       => "garden lift ?<if possible>"
  "garden but not essential"        => "garden ?<not essential>"
  "ideally garden essential"        => "garden ?<ideally>"
  "ideally garden not required"     => "?<ideally garden not required>"

  // It meets an unknown word.
  "flat ideally south facing"       => "flat ?<ideally south facing>"
  "flat with fireplace preferred"   => "flat ?<fireplace preferred>"
  "ideally big 2 bed"               => "bedrooms=2 ?<ideally big>"
  "ideally quiet with a garden"     => "garden ?<ideally quiet>"
  "fireplace nice to have garden"   => "garden ?<fireplace nice to>"
  "near Bonus Garden Lane"          => "?<near Bonus Garden Lane>"

  // It's inside a choice or a refusal, or follows "or" or a "no".
  "garden or preferably a balcony"  => "(garden|balcony) ?<preferably>"
  "garden (preferred) or balcony"   => "(garden|balcony) ?<(preferred)>"
  "no flats ideally without a lift" => "-flat -lift ?<ideally>"
  "no lift, if possible or parking" => "-lift parking ?<if possible or>"
  "gazebo or ideally a garden"      => "garden ?<gazebo or ideally>"
  "parking not optional"            => "parking ?<not optional>"
  "no optional parking"             => "-parking ?<optional>"
}

test "a softener at a comma inside a choice takes a wish in the reading that ends the choice there" {
  expect readings("in Camden, ideally Kew or Bow")
    == "(in:Camden|in:Kew|in:Bow) ?<ideally> / in:Camden ~(in:Kew|in:Bow)"
}

test "a wish's span leaves out its softener" {
  phrase = "ideally no lift, flat (garden optional), 2 or 3 bed if possible"
  expect reading_of(phrase).wishes.map(wish => wish.span.text_in(phrase))
    == ["no lift", "flat", "garden", "2 or 3 bed"]
}

test "a listed name takes the place of a softener" {
  more = ["bonus room", "room", "optional"].map(name => Feature { id: name, name })
  listed = Phrasebook.new([Place { id: "Nice", name: "Nice" }], features + more, Settings {})
  expect listed.parse("flat bonus room, lift optional").readings.map(show)
    == ["flat bonus room lift optional"]
  expect listed.parse("in Nice would be nice").readings.map(show) == ["~in:Nice"]
}

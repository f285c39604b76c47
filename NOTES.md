# Notes

## Rules that must always hold
1. A phrase that the library writes or rewrites for me reads back as the same wishes, each required or
   preferred as it should be.
2. A word that's part of a place's name isn't also taken as a feature in the same reading.
3. A word that wasn't understood is shown to me, and is still there after I change a filter.
4. If my limits contradict each other, or I ask to be in a place and not near it, no wish is dropped. I'm
   told which they are, unless it takes two choices and two things to see. It's only called a
   contradiction if the required ones clash.
5. Changing one wish changes no other. So the rest of a list that I ruled out stays refused, and a change
   to a preference leaves my required wishes as they were.
6. When I refuse a kind of home with a description, that filter turns away the homes that are both,
   and no others.
7. When I list things after "no", I'm offered a reading that turns away every home that fits any of
   them, and no others. The exception is a list with an "or" directly beside it, which may stay one
   side of that choice in every reading.
8. Saying "not" as "isn't", "aren't", "doesn't have", "don't have", "hasn't got" or "haven't got" gives me
   the same filters as "not" does, even spelled out or with no apostrophe. Directly after a refused kind
   of home, "that" with one of those gives the filters of "without" if a feature follows, and is read a
   word at a time if none does. The same goes for "with no", "that have no" and "that has no". "Doesn't
   have to be" and "doesn't have to have" aren't ways to say "not".
9. A wish is only preferred if my phrase has a softener that takes it, and a preference never hides a
   home.
10. When I name the kinds of home that I'd take, as in "flats and houses", a home of any one of them
    passes that wish. Features that aren't kinds of home are never made a choice by "and".
11. A limit of 10,000 or more is only a floor area if I give a unit of area, say "floor area", or put a
    colon after its label.
12. A range means the same with "up to" as with "to", when its ends are each a limit on their own, are
    on the same thing and have no comparison. A number with no unit may be the other end of a floor
    area, if the two go up, stay under 100,000, and don't cost "area" or "size" its place as a label. So
    "area: 12000 up to 15000" is a range, while "area: 800 up to 450k", "beds: 2 up to 450k" and "size 800
    up to 95,000" keep their budget.

## Other rules
README.md has the main rule for each wording, and these are the rest.

### Numbers
- "Under" and "over" are strict, so "under 450k" leaves out 450,000. "Up to", "max" and "at least"
  aren't. With no comparison, a price is the most, an area is the least, and rooms and floors are exact.
- A colon between a comparison, "between", "from" or "to" and the number after it is passed over. So "2 bed
  max: 450k" is first a budget. One after a comparison that can only follow its number, as in "2 bed plus:
  450k", parts two wishes.
- A number with no unit is a price if it has a "k" or an "m", or is at least `least_bare_price`.
- "m" is metres from 100 up or before "of", "from" or "to" and a name. Otherwise it's millions, as
  it always is after a currency sign or a label such as "budget".
- Rule 11 goes by the number that I typed, so "area over 9,999" is a floor area. The "floor" in "2nd floor
  area under 430k" goes with "2nd", and makes no "floor area".
- Prices, rooms and floors are whole numbers. "1.5 bath", "under 0 beds" and a price in another
  currency are unrecognized.
- A number such as "450 000", "1,5", "1/2", "2½" or "twenty-one" is unrecognized as a whole. "1/2 bed"
  and "1,2 or 3 bed" are choices.
- 100 or more rooms or floors needs a label with a colon, as in "beds: 100".
- The ground floor is floor 0, and the first floor is floor 1.
- A choice or list of floors means the same after "on", "at" or "in", with or without "the", as it
  does alone. Those words aren't reported.
- Distances are rounded to whole metres, and "under 1km from" is the same as "within 1km of".
- Only before a distance, "further than" and "farther than" mean "more than", and "closer than" and "nearer
  than" mean "less than".
- A backwards range, such as "500-400k", is kept as it was typed, and reported.
- A hyphen between a word or number and a letter counts as a space, so "first-third floor" is no range.
  One between two counts of rooms is a dash, as in "two-three bed". So is one before a digit, and
  "Zone-2" isn't Zone 2.
- A dash makes no range if the number after it is of something else, as in "2 bed - 80-100 sqm" and
  "£450k - 10 minutes away". After a labelled area, only 100,000 or more is taken for a price.
- "Plus" between a limit and another wish first means "and", and so does a "+" with a space before it.
  "At least" is a competing reading, which comes first for "plus" before "in", "near", "with" or "or".
- A "+" or an "or more" after a range takes away its top, so "2-3 bed+" is two or more.
- "Or under" and the like, between limits on two things, have a reading for each. But "under" or
  "over" between a count and a price or an area, as in "2 bed or under 450k", only goes with the second.

### Names and marks
- Case, accents, apostrophes and hyphens don't matter in a name. Its other punctuation may all be left
  out.
- Two places, or two features, can't have exactly the same name. They can share an alias.
- A place's words may be a feature in a competing reading, so a village called Pool doesn't stop
  anyone asking for a pool.
- A name may begin with a word that could end a limit, as in "under 450k Mile End".
- A listed feature, such as "ground floor", takes the place of a limit with the same words. A listed name,
  such as "bonus room", takes the place of a softener that has no colon after it.
- Words after "in" or "near" that aren't a listed place are unrecognized, so "near Garden Lane" asks
  for no garden. "In" may also lead to a feature or a limit, as in "in good condition".
- The rule for "near Kew Gardens" holds after a place that makes no filter too, as in "don't mind Kew
  Gardens". It leaves out words that are in a listed place's name.
- The rule for "for sale" leaves out a name in quotation marks, a longer name such as Sale Moor, and a
  listed feature.
- "/", "&", "w/" and "w/o" count as "or", "and", "with" and "without".
- Punctuation and a fixed list of small words, such as "a", "home" and "looking for", are passed over
  without being reported. A sign, as in "-garden", "!leasehold" or "+450k", is reported and not read.
- Parentheses only tie conditions that go together, or hold a softener or an "essential". Any others, such
  as those round an "or" or round kinds that are joined, are reported, and the rest is read.
- Text in square brackets is always unrecognized. A rewrite puts unrecognized words there if they
  would otherwise change their meaning.

### The order of readings
- Only the readings that explain the most words are offered. Among them a longer name comes first,
  and a feature comes before a place that has no "in" or "near".
- After the first reading come the other readings of lists to rule out, of refusals, of "near Kew
  Gardens", of neighbouring kinds and of softeners, in that order, and then the rest.
- Each of those five is settled for the whole phrase at once, so no reading joins one list of kinds and
  leaves another apart. It takes a `max_readings` of 2 to offer both readings of the lists to rule out, or
  3 if only some of them are refused first.

### No and or
- "Must not", "mustn't", "should not", "shouldn't", "cannot" and "can't", followed by "be" or "have",
  mean just what "not" means. These, "non" and "nor" are among the words that mean "no".
- In a clause with "any", "all" or the like and no "no", a "but" before a feature, a floor or a bare place
  first means "no", as in "any home but a flat". If "any" leads a feature that is no kind, as in
  "any garden", that is the later reading.
- After "anywhere but", "far away from" counts as "far from". A "no" begins a wish of its own even where it
  begins a limit or a feature, as in "anything but no more than 400k" and "anything but no chain". No other
  word does where it begins a longer listed name, and nor does a place's "no". So "anything but outside
  space" and "anywhere but No Man's Land" refuse those.
- "No" first reaches across "or", and across the commas of a list of like things that ends in "or".
  It first stops at "and", except before a bare place. The other way is a competing reading. The rule
  for ruling out a list goes ahead of this one.
- "Or" first reaches as far as makes its two sides match. From comma to comma is a competing reading.
  If the match is with something that's refused, just the two wishes beside the "or" are a reading too,
  and the first if they may be alike. Features in one group are alike, so "garden, balcony or terrace"
  first means any one of them.
- "In Camden and Hackney" and "in Camden, Hackney" first mean either. With "in" twice they mean both.
- "Outside", "far from" and "not near" rule out each place of a list that ends in "or" or "and", at
  the same distance, and first do so for three or more places with just commas. After any other comma a
  place is an address, so "outside Kew, London" is in London.
- "Either" may follow "in", "near" and the like. "Nor" shares a unit or a distance as "or" does,
  unless it begins a refusal of some homes of a kind.
- A place that isn't listed changes nothing for the rest of a list that ends in "or" or "and", so
  "outside Ely or Kew" rules out Kew. If it comes first and a comma follows, that's a later reading, since
  "outside space, Camden or Kew" looks the same.
- A "no" or an "or" with nothing known to act on is unrecognized.
- "Don't need", "don't mind", "doesn't have to be", "don't have to have" and the like make no filter, and
  are unrecognized along with the wish after them and any that "or" joins to it. They first take in a list
  of like things that ends in "or", unless its last two entries are in one group that the first isn't in.
  The other way is a competing reading.
- "Not required" or "not needed" directly after a wish takes that wish away, and is reported along with
  it. A choice goes whole, but "garden and parking not required" keeps the garden.

### Refusing some homes of a kind
- The filter's span runs from the "no" to the last word.
- Small words such as "a" and "on the" may come between a description and its "no" or its kind, but
  punctuation may not. A description can't hold an unrecognized word, so "no cosy basement flats" is no
  refusal. One before a kind that's described after it, as in "no big flats without a lift", is only
  reported.
- A list of floors is one description, as in "no flats on the ground, first or second floor". It has three
  or more, with commas between them and "or" or "and" before the last. Two will do if they share their
  unit across an "or", or are joined by "and" after "excluding", "except" or "avoid".
- Further from the kind, rule 8's "with no" and "that isn't" are a "no" of their own, as in "no flats with
  a garden or with no lift". The first reading settles, for them all, whether a "that isn't" is between a
  refused kind and something that's no feature.
- "No flats without a lift or garden" refuses those with neither. If the description has more parts
  than that, it refuses those that lack either one.
- A description is only about its own kind, so "no basement flats or houses" refuses all houses.
- A "no" first reaches across an "or" that follows a refusal, unless a place, a price, an area or a
  count of rooms comes next and describes no kind. It may begin another refusal there.
- A refusal that's one side of an "or" adds its options to that choice. In parentheses that are one
  side of an "or" and hold another wish too, it isn't read as a refusal.

### Ruling out a list
- A comma may come before the last "or" or "and", and small words such as "a" and "homes" may stand beside
  an entry. Anything else ends the list, including a dash, a colon, "plus", "with", "either", "want",
  "need", "looking for" and another "no". So "no auctions, need a lift or parking" asks for one of those.
- In README.md's table, floor limits count as a group, and a kind with a description is in none.
- An ordinal with no unit is a floor if the next entry begins with one, as in "avoid ground and first
  floor".
- A list of floors that describes a kind is part of one entry, and its "or" can end the whole list too. So
  "no auctions, ground or first floor flats" refuses auctions and the flats on those two floors.
- A "with" in the last entry describes its kind, so "no auctions, leasehold or flats with a garden" refuses
  only the flats that have one. The "without" in "no flats without a lift, garden or parking" describes
  the flats too, and begins no list.
- A later entry's span has just its own words.
- An "or" that isn't directly beside an entry first stops short of the list. So "no auctions,
  leasehold or garden with lift or balcony" refuses three things and asks for a lift or a balcony.
  Reaching into the list is a competing reading.

### Several kinds of home
- Neighbouring kinds needn't share a group. Their choice's span runs from its first kind to its last.
- The joining words are read as "or" would be, and aren't reported. But they never bring a feature that's
  no kind into the choice, put two wishes in one option, or split a list that's one choice already. So
  "house with a garden and a studio and a flat" has a choice of just the last two, and "flats, houses,
  cottages or bungalows" is one choice if cottages are unknown and the others share a group.
- Each reading settles which kinds I ask for before it joins any, and one that's refused or not needed
  stays out. So "no flats, houses and bungalows" refuses flats and asks for either of the others, "flats
  and houses not required" asks for a flat, and the reading of "non-leasehold flats and houses" that's no
  refusal has the choice.
- A written phrase keeps two kinds that both have to hold apart, as in "studio; flat" and "(house with
  studio) or flat".

### Preferences
- A softener may have a colon after it, or parentheses round it. One in parentheses with other words finds
  its wish inside them, as in "flat (optional garden)". A wish's `span` leaves its softener out, and its
  `full_span` takes it in.
- A clause ends at a comma, a semicolon, a full stop, "!", "?" or a "but" that doesn't mean "no". A side
  is empty if it has no wish or unknown word. A softener that's alone in the last clause looks back past
  the comma.
- A softener that meets an unknown word first takes nothing. But looking forward, it passes over unknown
  words that directly precede a feature, as in "ideally a big garden", and those are reported.
- A softener inside a choice or a refusal, or directly after "or" or a "no", takes nothing.
- Small words such as "a" and "is" don't count for "directly after" or "alone". But only "a" or "an" may
  come between "with" or "and" and a trailing softener that's to count as a leading one. That softener may
  have parentheses round it, as in "flat with (optional) parking".
- The list that a softener takes is of features that are no kinds of home, joined by "and" or by commas and
  a last "and". It goes on past unknown words that follow a comma or an "and", as in "garden, fireplace and
  parking". Any word that ends a list to rule out, such as "with" or "need", ends it.
- No "no" reaches across a softener. "Nor" goes on from the same "no", and "outside" and "far from" count
  as a "no".
- A softener ends a place that isn't listed, and a list of features or of numbers with no unit. So "garden
  and ideally parking" requires the garden, and "1, ideally 2 or 3 bed" reports "1".
- A bare place after a leading softener doesn't join the places before it, unless an "or" follows. So
  "in Kew or Bow, ideally Kew" prefers Kew.
- In one later reading every softener takes only its nearest wish, and in another each takes every wish on
  that side of its clause.
- A softener that takes nothing in the first reading is an unknown word in them all, unless it's at a
  comma inside a choice, follows the "Gardens" of "near Kew Gardens", or takes something when no kinds are
  joined. So is an "essential" or a "not required" that follows no wish there.
- "Essential" or "required" directly after a wish isn't reported. Only an "or" reaches across those, or
  across "not required".
- The "not" in "not essential", "not required" and "not needed" may be "isn't" or another of rule 8's
  wordings, but not "must not be" or the like.

### Contradictions
- A clash that takes a preferred wish, as in "under 400k, ideally over 500k", is an impossible part. A clash
  among required wishes is shown even if a preference would have hidden it.
- Asking for flats and refusing some of them is no problem, and nor is asking for the ground floor and
  refusing the flats there. Asking for just the homes that are refused is a contradiction. Both hold
  too for a refusal that's spelled out, as in "(no ground floor) or (no flat)".
- "Within 0 metres of" a place is in it. No other distance says whether a home is near, so "within 1km
  of Kew, not near Kew" isn't a contradiction.
- The library knows no geography, so "in Camden, in Hackney" isn't a contradiction.

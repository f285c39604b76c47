# Notes

## Rules that must always hold
1. A phrase that the library writes or rewrites for me reads back as the same wishes, each required or
   preferred as it should be.
2. A word that's part of a place's name isn't also taken as a feature in the same reading.
3. A word that wasn't understood is shown to me, and is still there after I change a filter.
4. If my limits contradict each other, none of them is dropped, and I'm told which, unless it takes two
   choices and two things to see. It's only called a contradiction if the required ones clash.
5. Changing one wish changes no other.
6. When I refuse a kind of home with a description, that filter turns away the homes that are both,
   and no others.
7. When I list things after "no", I'm offered a reading that turns away every home that fits any of
   them, and no others. The exception is a list with an "or" directly beside it, which may stay one
   side of that choice in every reading.
8. When I remove or replace one thing in such a list, the rest are still refused.
9. If I ask to be in a place and not near it, I'm told, and neither wish is dropped.
10. Saying "not" as "isn't", "doesn't have" or the like gives me the same filters as "not" does. After
    a refused kind of home, "that isn't", "with no" and the like give those of "without" if a feature
    follows, and are read a word at a time if none does. "Doesn't have to be" and "doesn't have to
    have" aren't ways to say "not".
11. A preference never hides a home. Adding, removing or replacing one leaves my required wishes just as
    they were.
12. A wish is only preferred if my phrase has a softener that takes it.
13. When I list the kinds of home that I'd take, a home of any one of them passes that wish.
14. Features that aren't kinds of home are never made a choice by "and".
15. A limit of 10,000 or more is only a floor area if I give a unit of area, say "floor area", or put a
    colon after its label.
16. A range means the same with "up to" as with "to", when its ends are each a limit on their own, are
    on the same thing and have no comparison. A number with no unit may be the other end of a floor
    area, if the two go up and stay under 100,000. So "area: 12000 up to 15000" is a range, while
    "area: 800 up to 450k" and "beds: 2 up to 450k" keep their budget.

## Other rules
Numbers
- "Under" and "over" are strict, so "under 450k" leaves out 450,000. "Up to", "max" and "at least"
  aren't.
- A colon between a comparison, "from" or "to" and the number after it changes nothing. So "2 bed max:
  450k" is first a budget, as "2 bed max 450k" is. One after a comparison that only follows its
  number, as in "2 bed plus: 450k", still parts two wishes. "Between:" makes a range, as
  "between" does.
- With no comparison, a price is the most, an area is the least, and rooms and floors are exact.
- A number with no unit is a price if it has a "k" or an "m", or is at least `least_bare_price`.
- The rule for "area" and "size" in README.md goes by the number that I typed, so "area over 9,999" is a
  floor area. The "floor" in "2nd floor area under 430k" goes with "2nd", and makes no "floor area".
- Prices, rooms and floors are whole numbers. "1.5 bath", "under 0 beds" and a price in another
  currency are unrecognized.
- A number such as "450 000", "1,5", "1/2", "2½" or "twenty-one" is unrecognized as a whole. "1/2 bed"
  and "1,2 or 3 bed" are choices.
- 100 or more rooms or floors needs a label with a colon, as in "beds: 100".
- "m" is metres from 100 up or before "of", "from" or "to" and a name. Otherwise it's millions, as
  it always is after a currency sign or a label such as "budget".
- The ground floor is floor 0, and the first floor is floor 1.
- A choice or list of floors means the same after "on", "at" or "in", with or without "the", as it
  does alone. Those words aren't reported.
- Distances are rounded to whole metres, and "under 1km from" is the same as "within 1km of".
- Before a distance, "further than" and "farther than" mean "more than", and "closer than" and "nearer
  than" mean "less than". Anywhere else they're unrecognized.
- A backwards range, such as "500-400k", is kept and reported. It isn't swapped.
- "Up to" makes no range that would cost "area" or "size" its place as a label, so "size 800 up to 95,000"
  is a floor area and a budget.
- A hyphen between a word or number and a letter counts as a space, so "first-third floor" is no range.
  One between two counts of rooms is a dash, as in "two-three bed". So is one before a digit, and
  "Zone-2" isn't Zone 2.
- A dash makes no range if the number after it is of something else, as in "2 bed - 80-100 sqm" and
  "£450k - 10 minutes away". After a labelled area, only 100,000 or more is taken for a price.
- "Plus" between a limit and another wish first means "and", and so does a "+" with a space before it.
  "At least" is a competing reading, which comes first for "plus" before "in", "near", "with" or "or".
- A "+" or an "or more" after a range takes away its top, so "2-3 bed+" is two or more.
- "Or under" and the like, between limits on two things, have a reading for each. But "under" or
  "over" between a count and a price or an area, as in "2 bed or under 450k", only goes with the second.

Names
- Case, accents, apostrophes and hyphens don't matter in a name. Its other punctuation may all be left
  out.
- Two places, or two features, can't have exactly the same name. They can share an alias.
- Only the readings that explain the most words are offered. Among them a longer name comes first,
  and a feature comes before a place that has no "in" or "near".
- A place's words may be a feature in a competing reading, so a village called Pool doesn't stop
  anyone asking for a pool.
- A name may begin with a word that could end a limit, as in "under 450k Mile End".
- A listed feature, such as "ground floor", takes the place of a limit with the same words.
- Words after "in" or "near" that aren't a listed place are unrecognized, so "near Garden Lane" asks
  for no garden. "In" may also lead to a feature or a limit, as in "in good condition".
- The rule for "near Kew Gardens" in README.md holds after a place that makes no filter too, as in
  "don't mind Kew Gardens". The reading that keeps the feature does so for the whole phrase, and comes
  directly after the other readings of its lists and refusals.
- Punctuation and a fixed list of small words, such as "a", "home" and "looking for", are passed over
  without being reported. A sign, as in "-garden", "!leasehold" or "+450k", is reported and not read.
- Text in square brackets is always unrecognized. A rewrite puts unrecognized words there if they
  would otherwise change their meaning.

No and or
- "Must not", "mustn't", "should not", "shouldn't", "cannot" and "can't", followed by "be" or "have",
  mean just what "not" means. So do "isn't", "aren't", "doesn't have", "don't have", "hasn't got" and
  "haven't got", spelled out or with no apostrophe.
- In a clause with "any", "all" or the like and no "no", a "but" before a feature, a floor or a bare place
  first means "no", as in "any home but a flat". If "any" leads a feature that is no kind, as in
  "any garden", that is the later reading.
- In the rule for "anywhere but" in README.md, "w/" counts as "with", and "far away from" as "far from".
  A "no" counts where it begins a limit or a feature, as in "anything but no more than 400k" and "anything
  but no chain". No other word counts where it begins a longer listed name, and nor does a place's "no".
  So "anything but outside space" and "anywhere but No Man's Land" refuse those.
- "No" first reaches across "or", and across the commas of a list of like things that ends in "or".
  It first stops at "and", except before a bare place. The other way is a competing reading. The rule
  for ruling out a list goes ahead of this one.
- "Or" first reaches as far as makes its two sides match. From comma to comma is a competing reading.
  If the match is with something that's refused, just the two wishes beside the "or" are a reading too,
  and the first if they may be alike.
- "In Camden and Hackney" and "in Camden, Hackney" first mean either. With "in" twice they mean both.
- "Outside", "far from" and "not near" rule out each place of a list that ends in "or" or "and", at
  the same distance, and first do so for three or more places with just commas. After any other comma a
  place is an address, so "outside Kew, London" is in London.
- "Either" may follow "in", "near" and the like. "Nor" shares a unit or a distance as "or" does,
  unless it begins a refusal of some homes of a kind.
- A place that isn't listed changes nothing for the rest of a list that ends in "or" or "and", so
  "outside Ely or Kew" rules out Kew. If it comes first and a comma follows, that's a later reading, since
  "outside space, Camden or Kew" looks the same.
- A "no" or an "or" with nothing known to act on is unrecognized.
- "Don't need", "don't mind" and the like make no filter, and are unrecognized along with the wish after
  them and any that "or" joins to it. They first take in a list of like things that ends in "or", unless
  its last two entries are in one group that the first isn't in. The other way is a competing reading.
- "Doesn't have to be" and "doesn't have to have" mean "don't need", also with "don't", spelled out or
  with no apostrophe.
- "Not required" or "not needed" directly after a wish takes that wish away, and is reported along with
  it. A choice goes whole, but "garden and parking not required" keeps the garden.
- Parentheses only tie conditions that go together, or hold a softener or an "essential". Any others
  are reported, and the rest is read.

Refusing some homes of a kind (README.md has the main rule)
- Any word that means "no" begins a refusal, including "non", "nor" and "must not be".
- "/", "w/" and "w/o" count as "or", "with" and "without". "That have" leads to no description
  unless "no" follows it.
- "With no" and the like only mean "without" directly after the kind, so not in "no flats with a garden
  or with no lift".
- The first reading settles, for them all, whether a "that isn't" is between a refused kind and
  something that's no feature.
- A description can't hold an unrecognized word, so "no cosy basement flats" is no refusal. One before
  a kind that's described after it, as in "no big flats without a lift", is only reported.
- "No flats without a lift or garden" refuses those with neither. If the description has more parts
  than that, it refuses those that lack either one.
- A list of floors has three or more, with commas between them and "or" or "and" before the last.
  Two will do if they share their unit across an "or", or are joined by "and" after "excluding",
  "except" or "avoid".
- A description is only about its own kind, so "no basement flats or houses" refuses all houses.
- A "no" first reaches across an "or" that follows a refusal, unless a place, a price, an area or a
  count of rooms comes next and describes no kind. It may begin another refusal there.
- A refusal that's one side of an "or" adds its options to that choice. In parentheses that are one
  side of an "or" and hold another wish too, it isn't read as a refusal.
- The second reading takes all of the phrase's refusals a word at a time, and not just one of them.
  If the phrase has a list to rule out, that list's other reading goes ahead of it.

Ruling out a list (README.md has the main rule)
- "/" and "&" count as "or" and "and". A dash or a colon isn't a comma, and "plus" isn't "and".
- An ordinal with no unit is a floor if the next entry begins with one, as in "avoid ground and first
  floor".
- The "without" in "no flats without a lift, garden or parking" describes the flats, and begins no
  list.
- A later entry's span has just its own words.
- An "or" that isn't directly beside an entry first stops short of the list. So "no auctions,
  leasehold or garden with lift or balcony" refuses three things and asks for a lift or a balcony.
  Reaching into the list is a competing reading.
- A phrase's lists are taken together. It has a reading that refuses every entry of them all, and one
  that takes none as a list, but not one for each mixture. It takes a `max_readings` of 2 to offer
  both, or 3 if only some of the lists are refused first.

Listing kinds of home (README.md has the main rule)
- Each reading settles for itself which kinds I ask for. So the reading of "non-leasehold flats and houses"
  that's no refusal has the choice.
- Kinds that I ask for are joined even where an "or" would have them refused or not needed. So "flats and
  houses not required" asks for a flat.
- Rules 13 and 14 go ahead of reading as with "or". So "house with a garden and a studio and a flat" has a
  choice of just the last two, and "flats, houses, cottages or bungalows" stays one choice if cottages are
  unknown and the others share a group.
- Parentheses round listed kinds are reported, as they are round an "or".
- The reading that joins no kinds comes after those of lists, refusals and "near Kew Gardens".
- A written phrase keeps two kinds that both have to hold apart, as in "studio; flat" and "(house with
  studio) or flat".

Preferences (README.md has the main rules)
- "!" and "?" end a clause, as a full stop does. A dash, a colon and a "but" that means "no" don't.
- Small words such as "a" and "is" don't count for "directly after" or "alone". But only "a" or "an" may
  come between "with" or "and" and a trailing softener that's to count as a leading one. That softener may
  have parentheses round it, as in "flat with (optional) parking".
- The "not" in "not essential", "not required" and "not needed" may be "isn't" or another of rule 10's
  wordings, but not "must not be" or the like.
- A softener that takes nothing in the first reading is an unknown word in them all, unless it's at a
  comma inside a choice, follows the "Gardens" of "near Kew Gardens", or takes something when no listed
  kinds are joined. So is an "essential" or a "not required" that follows no wish there.
- A listed name, such as "bonus room", takes the place of a softener that has no colon after it.
- A softener ends a place that isn't listed, and a list of features or of numbers with no unit. So "garden
  and ideally parking" requires the garden, and "1, ideally 2 or 3 bed" reports "1".
- A list of features goes on past unknown words that follow a comma or an "and", as in "garden,
  fireplace and parking". Any word that ends a list to rule out, such as "with" or "need", ends it.
- "Nor" goes on from the same "no", and "outside" and "far from" count as a "no".
- A bare place after a leading softener doesn't join the places before it, unless an "or" follows. So
  "in Kew or Bow, ideally Kew" prefers Kew.
- A softener in parentheses with other words finds its wish inside them, as in "flat (optional garden)".
- Only an "or" reaches across "essential", "required" or "not required".
- The two other readings of the softeners come after those of lists, refusals, "near Kew Gardens" and
  listed kinds, and before the rest.

Contradictions
- A clash among required wishes is shown even if a preference would have hidden it.
- Asking for flats and refusing some of them is no problem, and nor is asking for the ground floor and
  refusing the flats there. Asking for just the homes that are refused is a contradiction. Both hold
  too for a refusal that's spelled out, as in "(no ground floor) or (no flat)".
- "Within 0 metres of" a place is in it. No other distance says whether a home is near, so "within 1km
  of Kew, not near Kew" isn't a contradiction.
- The library knows no geography, so "in Camden, in Hackney" isn't a contradiction.

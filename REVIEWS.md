# Reviews

These have been fixed since: the first review's bugs 1 and 2, the second's bug 3, "flat with optional
garden" and "for sale". README.md gives each new rule and its limits, under "Everyday wordings".

## 2027-01-09, of b27158d

### What I tried
I called the built crate from Rust, through the example portal and a caller with longer lists.
- About 600 phrases by hand, on numbers, places, "no", "or", softeners, listed kinds and rewrites,
  and most of the gaps that README.md and NOTES.md name. All of the bugs came from these.
- 1.1 million jumbled phrases, each parsed, written and rewritten, and 320,000 drawn lists of filters
  written with names that are themselves grammar. None panicked, and no wish had a bad span.
- 100,000 drawn sets of filters with one choice each, against every home of a small world. A
  contradiction was reported just when no home passed.
- 22 repetitive phrases of 10 KB. The slowest took 41 ms to parse and 92 ms to rewrite.

### Bugs, worst first
These use the example portal's lists: `cargo run -q -- "PHRASE"` in hosts/rust. Each has one reading
and shows no problem, unless it says otherwise.

1. **A budget after the word "area" or "size" becomes a floor area.**
   - Input: "in the Camden area under 430k".
   - Right: in Camden, and a price under 430,000, with "area" perhaps reported. SPEC.md has numbers
     attached to the right qualities, and no home is 430,000 sq ft.
   - Got: in Camden, and under 430,000 sq ft. The budget is gone, so it shows 18 Canal Court at
     £445,000. "In Camden area 450k" asks for at least 450,000 sq ft and finds nothing. "Any size up to
     430k" shows every home.

2. **"Anywhere but" and "anything but" turn round a wish that follows the "but".**
   - Input: "anywhere but not in Camden".
   - Right: not in Camden, as "anywhere, but not in Camden" gives. It's the one place that was refused.
   - Got: in Camden, so it shows just the two Camden homes. Likewise "2 bed anywhere but no flats" asks
     for a flat, and "anywhere but must have a garden" refuses gardens.

3. **A small choice inside one side of an "or" breaks up the sides.**
   - Input: "2 bed flat or 3 or 4 bed house".
   - Right: a 2 bed flat, or a house with 3 or 4 bedrooms. SPEC.md has the library work out the reach of
     "or". If a filter can't say that, the user should be told.
   - Got: a house is required, so the 2 bed flat at 4 Mill Row is hidden. "3 or 4 bed flat or 2 bed
     house" takes any 3 bed home, and shows the 3 bed house at 7 Elm Road. "Flat with balcony or garden
     or house with parking" has four readings, none of them right, and the first finds nothing though
     all four homes fit.
   - Listed kinds now lead here with just one "or". With the lists of the "Flats and houses" ticket, "2
     bed flats and studios or 3 bed houses" first requires a 2 bed house and shows an impossible part.
     None of its three readings is right.

4. **"No parking required" refuses parking.**
   - Input: "house, no parking required".
   - Right: a house, with the rest reported, as for "house, parking not required". The user can do
     without parking, and hasn't ruled it out.
   - Got: a house with no parking, which hides both houses. "Required" isn't reported, though "needed"
     is in "no garden needed".

5. **"3 bed/1 bath" is a choice.**
   - Input: "3 bed/1 bath", or "3br/2ba".
   - Right: both counts. It's the usual way to write them, and nobody offers bedrooms or bathrooms as
     alternatives.
   - Got: 3 bedrooms or 1 bathroom. It shows all four homes, and none of them has both.

6. **A list of places that ends in "and", or has just commas, loses its distance.**
   - Input: "within 1km of Pool, Garden Square and Hackney".
   - Right: some reading has all three places at 1 km. "Within 1km of Pool and Hackney" shares the
     distance, and so does the same list with "or".
   - Got: within 1 km of Pool, or *in* Garden Square, or *in* Hackney. That hides the two homes 300 and
     900 metres from Garden Square. Its two later readings have "in" too. "Near" does the same.

7. **A "no" doesn't first reach across "or" to a limit on something else.**
   - Input: "nothing over 430k or under 3 bed".
   - Right: at most 430,000, and at least 3 bedrooms. NOTES.md says that "no" first reaches across "or".
   - Got: that's the second reading. The first is "not over 430k, or else under 3 bed", which shows the 2
     bed flat. tests/reach.tests expects the like of "no lift or under 300k", so NOTES.md may be what's
     wrong there, but no one means this phrase that way.

### For the owner to decide
I saw each of these. They follow a written rule or are a known gap, but could hurt a user. None shows
a problem.

Not yet in README.md or NOTES.md as a gap:
- "House or 2 bed flat" and "house or ground floor flat" first require a flat, so they hide every house.
  The second reading is right.
- "Houses and studio flats" requires a flat in every reading. "House or studio flat" has a right one.
- "Flat, house if possible" first makes the flat optional too, now that listed kinds are one choice.
  Does rule 11 cover a preference that's typed? "Flat, ideally house" keeps the flat required.
- "Any flat but garden essential" first refuses gardens. The second reading is right.
- "£250-450,000" starts at £250, though "£250-450k" starts at £250,000.
- "House with 200 sqm garden" asks for 200 sqm of floor area.
- "Within 1.5m of Garden Square" is 2 metres. A British user may mean miles.

Named there already, and with no right reading:
- "No flats under 400k" refuses all flats and sets a budget, and "no flats in Kew that aren't freehold"
  refuses every flat and every freehold. "No houses or flats without a lift" and "no flats except with a
  garden" refuse the lift and the garden.
- "No 2 bed basement flats" and "no 1, 2 or 3 bed flats" ask for a flat. "No auctions, leasehold,
  basement" and "avoid auctions, leasehold" ask for leasehold.
- "Flat with optional garden" prefers the flat and requires the garden. "Nice to have: garden, parking,
  lift" requires the last two.
- "Flats with a balcony and houses with a garden" asks for a home that's both a flat and a house.
- "Near kew gardens" requires a garden, and "near Kew House" a house, if only Kew is listed.
- The contradiction of two choices that README.md gives is still missed.

## 2027-01-09, of be35058

The code is the same as in the review above, so its findings stand and aren't repeated.

### What I tried
I called the built crate from Rust, through the example portal and a caller with real British names.
- 15,300 pairs of ordinary wishes, each compared with the two wishes read alone. A semicolon, a full stop
  or a "but" always kept them apart. A comma didn't, which gave bugs 1 and 2.
- Over 600 phrases by hand: rents, euros and square metres, postcodes and accents, names that are also
  everyday words, text laid out as a form, and choices whose sides differ in shape.
- 600,000 rewrites in chains of 20, from any reading, under five `Settings`, with four threads sharing a
  `Phrasebook`. None failed, and no phrase grew past 300 bytes.
- 200,000 phrases with any number of choices, refusals and preferences, against every home of a small
  world. Each contradiction pointed to required wishes that do clash. The 12 that were missed each took
  two or more choices to see, which is the gap that README.md gives.
- Lists of 500 places out of 200,000, with the default 16 readings. The slowest call took 0.2 s, or 1.1 s
  if each was an alias of 5,000 places.

### Bugs, worst first
These use the example portal's lists, and show no problem, unless it says otherwise.

1. **After "no X or Y", the "no" runs past the comma and refuses the next choice.**
   - Input: "no ground floor or parking, flat or house".
   - Right: not on the ground floor, no parking, and a flat or a house, which is 18 Canal Court. The
     refusal has ended, and "no pool, flat or house" does ask for either kind.
   - Got: no flat and no house, so it finds nothing. The only other reading has "not on the ground floor,
     or else parking", so none is right. "No ground floor or parking, garden or balcony" does the same,
     as does "no auctions or shared ownership, flat or house" where those are listed.

2. **A place that's ruled out is joined to the choice of places after it.**
   - Input: "outside Camden, near Hackney or Garden Square".
   - Right: not in Camden, and near either of the others, which is 7 Elm Road. "Outside Camden, near
     Hackney" keeps both wishes, and offering a second place can't let Camden back in.
   - Got: that's the second reading. The first is one choice of three, and shows all four homes, two of
     them in Camden. "Far from" does the same.
   - "Not in Hackney, near Camden or Garden Square" first refuses all three, and shows only the home
     that's near neither. NOTES.md's rule for "no" and commas may allow that, but the second part has a
     "near" of its own, and no one means it that way.

3. **"300k up to 450k" makes the bottom of the range the budget.**
   - Input: "300k up to 450k", or "£300,000 up to £450,000".
   - Right: 300,000 to 450,000, as "from 300k up to 450k" gives.
   - Got: at most 300,000 and at most 450,000, in its only reading. It hides both homes in the range, and
     shows the one at £240,000. "1st floor up to 3rd floor" likewise allows just the first floor.

4. **An "or" first asks for both kinds of home if only its second side begins with a count.**
   - Input: "flat under 430k or 3 bed house under 800k".
   - Right: either of the two, which is 4 Mill Row and 7 Elm Road. NOTES.md has "or" first reach as far as
     makes its sides match, and each has a kind and a price. With "2 bed" in front it's read rightly.
   - Got: that's the second reading. The first is a flat, and a house, and "under 430k or 3 bed", so it
     finds nothing. So do "flat in Camden or 3 bed house in Hackney" and "flat with garden or 3 bed house
     with parking".

5. **A range of rents from hundreds to "k" starts a thousand times too high.**
   - Input: "£900-1.2k", "800-1k" or "£950 to £1.2k", with `least_bare_price` at 300 as for a portal of
     rents. The example portal does the same with the first.
   - Right: £900 to £1,200, and so on. "800-1.2k sq ft" is read that way.
   - Got: £900,000 to £1,200, in its only reading, and a contradiction that the user didn't type.

6. **The "no" in a feature's name doesn't reach across "or", so what's refused is asked for.**
   - Input: "no chain or auctions", where "no chain" is an alias of the feature "chain free", and auctions
     are listed.
   - Right: chain free and no auction, in some reading. Failing that, the user should be told.
   - Got: chain free or an auction, in its only reading. "No chain, auctions or leasehold" first requires
     an auction or a leasehold, and no reading refuses them.

7. **Part of a number with points for thousands is taken for the number.**
   - Input: "under 1.200.000 €" or "1.250.500 €", with the currency set to euros.
   - Right: that price, or else unrecognized as a whole, as "450.000 €" and "450 000 €" are.
   - Got: a budget of €0 with "under 1.200" reported, and one of €500 with "1.250" reported. In the
     example portal "1.200 sqm" asks for at least 13 sq ft, and reports nothing.

### For the owner to decide
I saw each of these. They follow a written rule or are a known gap, but could hurt a user.

No problem is shown:
- If the town of Sale is listed, "2 bed flat for sale in Camden" has to be in both Sale and Camden, in its
  only reading. Any place that's also an everyday word can do this.
- "Flat, not ground floor, or a house" first refuses houses, and "flat, under 430k, or house, under 800k"
  requires a flat. Neither has a right reading, since "or" never reaches past those commas.
- "House with no balcony or flat with a garden" first refuses flats. The second reading is right.
- "Near Hackney, Pool or Camden" first takes Pool for the feature, and so loses the "near" for Camden too.
  The second reading is right.
- "Camden Hackney", or the two on separate lines, has to be in both.

Some words are reported, but the filter that's kept is the opposite of what was meant, or narrower:
- "No chain in Camden" and "nothing fancy in Camden" first rule out Camden, and report only "chain" or
  "fancy". The second reading is right.
- "Outside central Camden", "avoid: flats" and "garden: no" ask for the thing, in their only reading.
- "No lower ground floor" first requires the ground floor.
- "At or under 445k" hides the home at £445,000, and "at least 2-3 bed" asks for exactly 3.

# Reviews

## 2027-01-09, of b27158d

### What I tried
I called the built crate from Rust, through the example portal and a caller with longer lists.
- About 600 phrases by hand, on numbers, places, "no", "or", softeners, listed kinds and rewrites,
  and most of the gaps that README.md and NOTES.md name. All of the bugs came from these.
- 1.1 million jumbled phrases, each parsed, written and rewritten, and 320,000 drawn lists of filters
  written with names that are themselves grammar. None panicked, and no wish had a bad span.
- 100,000 drawn sets of filters with one choice each, against every home of a small world. A
  contradiction was reported just when no home passed.
- 22 repetitive phrases of 10 KB. The slowest took 41 ms to parse and 92 ms to rewrite.

### Bugs, worst first
These use the example portal's lists: `cargo run -q -- "PHRASE"` in hosts/rust. Each has one reading
and shows no problem, unless it says otherwise.

1. **A budget after the word "area" or "size" becomes a floor area.**
   - Input: "in the Camden area under 430k".
   - Right: in Camden, and a price under 430,000, with "area" perhaps reported. SPEC.md has numbers
     attached to the right qualities, and no home is 430,000 sq ft.
   - Got: in Camden, and under 430,000 sq ft. The budget is gone, so it shows 18 Canal Court at
     £445,000. "In Camden area 450k" asks for at least 450,000 sq ft and finds nothing. "Any size up to
     430k" shows every home.

2. **"Anywhere but" and "anything but" turn round a wish that follows the "but".**
   - Input: "anywhere but not in Camden".
   - Right: not in Camden, as "anywhere, but not in Camden" gives. It's the one place that was refused.
   - Got: in Camden, so it shows just the two Camden homes. Likewise "2 bed anywhere but no flats" asks
     for a flat, and "anywhere but must have a garden" refuses gardens.

3. **A small choice inside one side of an "or" breaks up the sides.**
   - Input: "2 bed flat or 3 or 4 bed house".
   - Right: a 2 bed flat, or a house with 3 or 4 bedrooms. SPEC.md has the library work out the reach of
     "or". If a filter can't say that, the user should be told.
   - Got: a house is required, so the 2 bed flat at 4 Mill Row is hidden. "3 or 4 bed flat or 2 bed
     house" takes any 3 bed home, and shows the 3 bed house at 7 Elm Road. "Flat with balcony or garden
     or house with parking" has four readings, none of them right, and the first finds nothing though
     all four homes fit.
   - Listed kinds now lead here with just one "or". With the lists of the "Flats and houses" ticket, "2
     bed flats and studios or 3 bed houses" first requires a 2 bed house and shows an impossible part.
     None of its three readings is right.

4. **"No parking required" refuses parking.**
   - Input: "house, no parking required".
   - Right: a house, with the rest reported, as for "house, parking not required". The user can do
     without parking, and hasn't ruled it out.
   - Got: a house with no parking, which hides both houses. "Required" isn't reported, though "needed"
     is in "no garden needed".

5. **"3 bed/1 bath" is a choice.**
   - Input: "3 bed/1 bath", or "3br/2ba".
   - Right: both counts. It's the usual way to write them, and nobody offers bedrooms or bathrooms as
     alternatives.
   - Got: 3 bedrooms or 1 bathroom. It shows all four homes, and none of them has both.

6. **A list of places that ends in "and", or has just commas, loses its distance.**
   - Input: "within 1km of Pool, Garden Square and Hackney".
   - Right: some reading has all three places at 1 km. "Within 1km of Pool and Hackney" shares the
     distance, and so does the same list with "or".
   - Got: within 1 km of Pool, or *in* Garden Square, or *in* Hackney. That hides the two homes 300 and
     900 metres from Garden Square. Its two later readings have "in" too. "Near" does the same.

7. **A "no" doesn't first reach across "or" to a limit on something else.**
   - Input: "nothing over 430k or under 3 bed".
   - Right: at most 430,000, and at least 3 bedrooms. NOTES.md says that "no" first reaches across "or".
   - Got: that's the second reading. The first is "not over 430k, or else under 3 bed", which shows the 2
     bed flat. tests/reach.tests expects the like of "no lift or under 300k", so NOTES.md may be what's
     wrong there, but no one means this phrase that way.

### For the owner to decide
I saw each of these. They follow a written rule or are a known gap, but could hurt a user. None shows
a problem.

Not yet in README.md or NOTES.md as a gap:
- "House or 2 bed flat" and "house or ground floor flat" first require a flat, so they hide every house.
  The second reading is right.
- "Houses and studio flats" requires a flat in every reading. "House or studio flat" has a right one.
- "Flat, house if possible" first makes the flat optional too, now that listed kinds are one choice.
  Does rule 11 cover a preference that's typed? "Flat, ideally house" keeps the flat required.
- "Any flat but garden essential" first refuses gardens. The second reading is right.
- "£250-450,000" starts at £250, though "£250-450k" starts at £250,000.
- "House with 200 sqm garden" asks for 200 sqm of floor area.
- "Within 1.5m of Garden Square" is 2 metres. A British user may mean miles.

Named there already, and with no right reading:
- "No flats under 400k" refuses all flats and sets a budget, and "no flats in Kew that aren't freehold"
  refuses every flat and every freehold. "No houses or flats without a lift" and "no flats except with a
  garden" refuse the lift and the garden.
- "No 2 bed basement flats" and "no 1, 2 or 3 bed flats" ask for a flat. "No auctions, leasehold,
  basement" and "avoid auctions, leasehold" ask for leasehold.
- "Flat with optional garden" prefers the flat and requires the garden. "Nice to have: garden, parking,
  lift" requires the last two.
- "Flats with a balcony and houses with a garden" asks for a home that's both a flat and a house.
- "Near kew gardens" requires a garden, and "near Kew House" a house, if only Kew is listed.
- The contradiction of two choices that README.md gives is still missed.

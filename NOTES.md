# Notes

## Open questions
- **Does "under 450k" include 450,000?** Here it doesn't: "under" and "over" are strict, and "up
  to", "max" and "at least" aren't. Some portals treat them all as inclusive.
- **May a place's words be a feature in a competing reading?** Here they may, if that reading
  explains just as many words. Otherwise a village called Pool would stop anyone asking for a pool.
  Within one reading they never are.

## Rules that must always hold
1. A phrase that the library writes for me reads back as the same filters.
2. A word that's part of a place's name isn't also taken as a feature that I asked for.
3. A word that wasn't understood is shown to me, and is still there after I change a filter.
4. If my limits contradict each other, I'm told which, and none of them is dropped.
5. Changing one filter changes no other.

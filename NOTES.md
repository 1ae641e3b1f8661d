# Notes

## Open questions about the spec
None.

## Rules that must always hold
Comments in the code cite these by number.

1. No simulated table has a negative or fractional count, and every place's parts add up exactly to it.
2. The same seed gives the same tables, from the SIMD version and the plain one, on any number of cores.
3. A setting with less noise than the board's minimum is never recommended, or offered by a search.
4. No allowed setting meets the board's targets better than the recommended one. None scores as well on
   every target and better on one.
5. Apart from chance, any bias in a report comes from the repair: the noise leans neither way, and no
   town gains from its place in a list.
6. The report counts each run that was asked for once, and no others.
7. On the search's runs, no division beats `found`, and `noisiest` meets every target.
8. Listing the added settings by hand in place of `search` gives the same tables and, apart from SEARCH,
   the same report.
9. In every table, each place at an exact level has its true count. A level above an exact one is exact
   too, and listing it or leaving it out changes no answer.
10. The levels that get noise together spend no more privacy than the setting's overall noise allows.
11. The lowest level is never exact.
12. A target's limit never changes the figure that's shown for a setting.

## Other rules

### The two files
- Spaces around a name or a count in the table are ignored, and the order of the rows has no effect. A
  town that's listed twice under the same parent is refused.
- Two names *look alike* if they differ only in invisible characters, in which control characters they
  have, in the kind or amount of space, or in how an accent was typed. Names that differ in case, or in a
  letter from another alphabet, don't. Two settings, two levels or two parts of one place whose names look
  alike are refused. So is a setting or level with an invisible name.
- A level may be called `run`, `true`, `published` or `overall`, though the output has a column or row of
  that name.
- Thresholds and sizes may come in any order.
- An unknown or repeated field in the board's file is refused, as is a target of 0, and an unknown or
  repeated level in `exact_levels`.
- A `null` for `town_bias` or `wrong_side_percent` is the same as leaving it out. One for `exact_levels`,
  `search` or any field of `search` is refused.
- Whatever value an exact level is given as its share, in a setting or in `search`, the refusal names the
  level and says that it's exact.
- With `search`, a listed setting can't look like `found` or `noisiest`, even if no `noisiest` is added.

### Noise
- A level's noise is rounded up to a thousandth, so rounding never lessens it. So is each noise that's
  tried for `noisiest`.
- A draw's chances are rounded to one in 2^32, and 0 gets what's left over. So at a noise of 10,000, a
  draw of 0 is 3% likelier than it should be.
- Every setting is simulated from the same seed, so adding or reordering settings changes no other's
  figures. A report's runs are the first runs that `tables` prints for that seed.

### Scores
- Settings and divisions are ranked by their worst score, then by their second-worst, and so on. If every
  score ties, the setting with more noise wins, and then the first listed. Among divisions, the smallest
  share for `total` wins, and then for each level below.
- Targets are judged on exact figures. A figure is printed with two decimals and a limit with up to three,
  so one that's printed as equal to its limit, or as under it, may still be a miss.
- The search for `noisiest` stops at the first miss, even if a louder noise would meet every target.

### Output
- The report shows no margin of error. So a band with few towns can show a bias that's only chance, and
  miss a tight target.
- A size of town that the table doesn't have is left out.
- The most inflated towns are ranked by their bias over all the settings, including any ruled out. If too
  few towns gain to fill the list, it goes on to those that lose people.
- `tables` prints names exactly as they were given, even one that a spreadsheet would run as a formula.
- `tables --setting noisiest` exits with 2 if the search adds no such setting. For a listed or unknown
  name it doesn't search, but it still refuses a faulty `search`.

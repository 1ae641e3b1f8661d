# Notes

## Open questions about the spec
- **Should the towns of an empty exact place count as having no protection?** If an exact county has
  nobody in it, each of its towns is always published as 0, however many there are. The ticket only counts
  a town that's alone in its place, so for now NOISE leaves these out.

## Rules that must always hold
1. No simulated table has a negative or fractional count, and every place's parts add up exactly to it.
2. The same seed gives the same tables, from the SIMD version and the plain one, on any number of cores.
3. A setting with less noise than the board's minimum is never recommended.
4. No allowed setting meets the board's targets better than the recommended one. None scores as well on
   every target and better on one.
5. Apart from chance, any bias that I'm shown comes from the repair: the noise leans neither way, and
   no town gains from its place in a list.
6. The report counts each run that I asked for once, and no others.
7. On the search's runs, no division beats `found`, and `noisiest` meets every target.
8. The search never offers less noise than the board's minimum.
9. If I list the added settings by hand in place of `search`, I get the same tables and, apart from
   SEARCH, the same report.
10. In every table, each place at an exact level has its true count.
11. The levels that get noise together spend no more privacy than the setting's overall noise allows.
12. The lowest level is never exact.
13. Listing a level above an exact one, or leaving it out, changes no answer.
14. A target's limit never changes the figure that's shown for a setting.

## Other rules
- A setting's overall noise is 1/ε for its whole privacy budget ε, and that's what is compared with the
  board's minimum. A setting exactly at the minimum is allowed.
- Making a level exact changes no other level's draws, so long as that level's own noise is the same.
- An empty `exact_levels` is the same as none. One that's `null`, or has an unknown or repeated level, is
  refused. So is a share for an exact level, in a setting or in `search`, and whatever its value, the
  message names the level and says that it's exact.
- If no allowed setting meets every target, the closest is still recommended, and the report says that
  it misses.
- The report judges the averages of its runs, and shows no margin of error. So a band with few towns can
  show a bias that's only chance, and miss a tight target.
- Spaces around a name or a count in the table are ignored. A town that's listed twice under the same
  parent is refused, and the order of the rows has no effect. Every row is a town, even a row of totals.
- A level's noise is rounded up to a thousandth, so rounding never lessens it.
- A draw's chances are rounded to one in 2^32, and 0 gets what's left over. So a level whose noise is
  under 0.044 gets none, and at 10,000 a draw of 0 is 3% likelier than it should be.
- Every setting is simulated from the same seed, so adding or reordering settings changes no other's
  figures. A report's runs are the first runs that `tables` prints for that seed.
- Targets are judged on exact figures, so one that's printed as equal to its limit may still be a miss.
  So may one that's printed as under it, since a figure has two decimals and a limit has three.
- Settings are ranked by their worst score, to a millionth of a target, then by their second-worst, and so
  on. Only a tie on every score goes to more noise, and then to the first listed.
- The most inflated towns are ranked by their bias over all the settings, including any ruled out.
  If too few towns gain to fill the list, it goes on to those that lose people.
- A size of town that the table doesn't have is left out. Thresholds and sizes may come in any order.
- Two names *look alike* if they differ only in invisible characters, in which control characters they
  have, in the kind or amount of space, or in how an accent was typed. Two settings, two levels or two
  parts of one place whose names look alike are refused. So is a setting or level with an invisible name.
- Names that differ in case, or in a letter from another alphabet, are different. A level may be called
  `run`, `true`, `published` or `overall`, though the output has a column or row of that name.
- `tables` prints names exactly as they were given, even one that a spreadsheet would run as a formula.
- An unknown or repeated field in the board's file is refused, as is a target of 0. A `null` for
  `town_bias` or `wrong_side_percent` is the same as leaving it out.
- A report that recommends nothing still exits with 0. Faulty input exits with 2, and lost output with 3.
- Divisions are ranked by their scores in the same way. A tie on every score goes to the smallest share for
  `total`, and then for each level below.
- The search for `noisiest` stops at the first noise that misses a target or passes the limit, even if a
  louder one would meet them all. Each noise is a percentage of the minimum, rounded up to a thousandth.
- With `search`, a listed setting can't look like `found` or `noisiest`, even if no `noisiest` is added.
- `tables --setting noisiest` exits with 2 if the search adds no such setting. For a listed or unknown
  name it doesn't search, but it still refuses a faulty `search`.
- A `null` in place of `search`, or of any of its fields, is refused.

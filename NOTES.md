# Notes

## Open questions about the spec
The spec is a short brief. These are the readings that the program takes.
- **What is "less noise" when the levels have different amounts?** A setting has one overall noise,
  1/ε for its whole privacy budget ε, and divides that budget among the levels. The overall noise is
  what's compared with the board's minimum. A setting exactly at the minimum is allowed.
- **Which noise, and which repair?** Discrete Laplace noise, and the nearest nonnegative whole counts
  by least squares. The grand total gets noise too, since an exact one would have no protection.
- **What is "best"?** The allowed setting whose worst result, as a share of its target, is smallest.
  If none meets every target, the closest is still recommended, and the report says that it misses.
- **Should the report allow for chance?** It judges the averages of its runs, and shows no margin of
  error. So a band with few towns can show a bias that's only chance, and miss a tight target. Two
  towns of 500,000 and 700,000, with a noise of 5 on the total and 20 on each, show 0.07 to 0.25 for
  seeds 1 to 6, where the true bias is 0. It could print margins, or say when a call is too close.
- **How alike may two names be?** Names that differ in case, or in a letter from another alphabet (a
  Latin a and a Cyrillic one), are different settings or places. A level may be called `run`, `true`,
  `published` or `overall`, though the output has a column or row of that name. These could be refused.
- **Will the output of `tables` be opened in a spreadsheet?** It has the names exactly as they were
  given, so a spreadsheet would run one that starts with `=`. Escaping those would change the names
  for programs that read them.

## Rules that must always hold
1. No simulated table has a negative or fractional count, and every place's parts add up exactly to it.
2. The same seed gives the same tables, from the SIMD version and the plain one, on any number of cores.
3. A setting with less noise than the board's minimum is never recommended.
4. No allowed setting meets the board's targets better than the recommended one.
5. Apart from chance, any bias that I'm shown comes from the repair: the noise leans neither way, and
   no town gains from its place in a list.
6. The report counts each run that I asked for once, and no others.

## Other rules
- Spaces around a name or a count in the table are ignored. A town that's listed twice under the same
  parent is refused, and the order of the rows has no effect.
- A level's noise is rounded up to a thousandth, so rounding never lessens it.
- A draw's chances are rounded to one in 2^32, and 0 gets what's left over. So a level whose noise is
  under 0.044 gets none, and at 10,000 a draw of 0 is 3% likelier than it should be.
- Every setting is simulated from the same seed, so adding or reordering settings changes no other's
  figures. A report's runs are the first runs that `tables` prints for that seed.
- Targets are judged on exact figures, so one that's printed as equal to its limit may still be a miss.
- Settings are ranked to a millionth of a target. A tie goes to more noise, and then to the first listed.
- The most inflated towns are ranked by their bias over all the settings, including any ruled out.
- A size of town that the table doesn't have is left out. Thresholds and sizes may come in any order.
- Two names *look alike* if they differ only in invisible characters, in which control characters they
  have, in the kind or amount of space, or in how an accent was typed. Two settings, two levels or two
  parts of one place whose names look alike are refused. So is a setting or level with an invisible name.
- An unknown or repeated field in the board's file is refused, as is a target of 0.
- A report that recommends nothing still exits with 0. Faulty input exits with 2, and lost output with 3.

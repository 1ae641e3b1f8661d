# Notes

## Open questions about the spec
The spec is a short brief. These are the readings that the program takes.
- **What is "less noise" when the levels have different amounts?** A setting has one overall noise,
  1/ε for its whole privacy budget ε, and divides that budget among the levels. The overall noise is
  what's compared with the board's minimum. A setting exactly at the minimum is allowed.
- **Which noise, and which repair?** Discrete Laplace noise, and the nearest nonnegative whole counts
  by least squares. The grand total gets noise too, since an exact one would have no protection.
- **What is "best"?** The allowed setting whose worst result, as a share of its target, is smallest.
  If none meets every target, the closest is still recommended, and the report says that it misses.

## Rules that must always hold
1. No simulated table has a negative or fractional count, and every place's parts add up exactly to it.
2. The same seed gives the same tables, from the SIMD version and the plain one, on any number of cores.
3. A setting with less noise than the board's minimum is never recommended.
4. No allowed setting meets the board's targets better than the recommended one.
5. Any bias that I'm shown comes from the repair: the noise leans neither way, and no town gains from
   its place in a list.
6. The report counts each run that I asked for once, and no others.

## Other rules
- Spaces around a name or a count in the table are ignored. A town that's listed twice under the same
  parent is refused, and the order of the rows has no effect.
- A level's noise is rounded up to a thousandth, so rounding never lessens it.
- Every setting is simulated from the same seed, so adding or reordering settings changes no other's
  figures. A report's runs are the first runs that `tables` prints for that seed.
- Targets are judged on exact figures, so one that's printed as equal to its limit may still be a miss.
- Settings are ranked to a millionth of a target. A tie goes to more noise, and then to the first listed.
- The most inflated towns are ranked by their bias over all the settings, including any ruled out.
- A size of town that the table doesn't have is left out. Thresholds and sizes may come in any order.
- Two names *look alike* if they differ only in invisible characters, in which control characters they
  have, in the kind or amount of space, or in how an accent was typed. Two settings, two levels or two
  parts of one place whose names look alike are refused, as is a setting or level whose name shows nothing.
- An unknown or repeated field in the board's file is refused, as is a target of 0.
- A report that recommends nothing still exits with 0. Faulty input exits with 2, and lost output with 3.

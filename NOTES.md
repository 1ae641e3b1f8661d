# Notes

## Open questions about the spec
The spec is a short brief. These are the readings that the program takes.
- **What is "less noise" when the levels have different amounts?** A setting has one overall noise,
  1/ε for its whole privacy budget ε, and divides that budget among the levels. The overall noise is
  what's compared with the board's minimum. A setting exactly at the minimum is allowed.
- **Which noise, and which repair?** Discrete Laplace noise, and the nearest nonnegative whole counts
  by least squares. The grand total gets noise too, since an exact one would have no protection.
- **What is "best"?** The allowed setting whose worst result, as a share of its target, is smallest.
  If none meets every target, the closest is still recommended, and the report says that it misses.

## Rules that must always hold
1. No simulated table has a negative or fractional count, and every place's parts add up exactly to it.
2. The same seed gives the same tables, from the SIMD version and the plain one, on any number of cores.
3. A setting with less noise than the board's minimum is never recommended.
4. No allowed setting meets the board's targets better than the recommended one.
5. Any bias that I'm shown comes from the repair: the noise leans neither way, and no town gains from
   its place in a list.
6. The report counts each run that I asked for once, and no others.

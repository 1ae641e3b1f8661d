# What Privacy Noise Costs

A census blurs its counts to protect residents, and then repairs them so that towns add up to regions.
A count can't go below zero, so the repair inflates tiny places, and their neighbors pay for it. This
command simulates that thousands of times, for several ways of dividing the noise among the levels.
It reports bias by town size, the most inflated towns, how often funding thresholds are wrongly
crossed, and which division best meets a review board's targets. It can also search for the best
division itself.

    stet build -o tmp/privacy-noise
    tmp/privacy-noise report examples/towns.csv examples/board.json

Part of what that prints:

    BIAS BY TOWN SIZE, in people that the repair adds to the average town
    true size       towns   even  top-first  tapered  towns-first  too-sharp
    0                   5  +6.62     +14.32    +3.60        +2.78      +1.83
    1 to 9             16  +4.81     +12.69    +1.99        +1.28      +0.65
    10 to 99           51  -0.67      +1.50    -0.49        -0.38      -0.23
    100 to 999         56  -1.27      -5.62    -0.42        -0.23      -0.14

    RECOMMENDED: tapered
    It meets every target.
    Ruled out: too-sharp has less noise than the minimum of 4.

`--runs` (10,000), `--seed` (1) and `--towns` (10 listed) change the defaults. The figures are averages
of random runs, so settle a close call with more runs. To see the simulated tables themselves, as CSV:

    tmp/privacy-noise tables examples/towns.csv examples/board.json --setting tapered --runs 3

With `--plain`, either command uses the plain version in place of the SIMD one, and prints the same.
The noise comes from a seed and protects nobody, so don't publish real data with it.

## The two files
**The table** is CSV with a row for each town. Its header names the levels from the top down, and ends
with `population`. The level above them all is called `total`.

**Delete any row of totals from a spreadsheet first.** Every row is taken for a town, with no warning, so
a row of totals would double the population.

**The board's file** is JSON, like [examples/board.json](examples/board.json).

| Field | Meaning |
|-|-|
| `settings` | Each has a `name`, an overall `noise`, and whole-number `shares` of the privacy budget for every level that isn't exact. A level's noise is `noise` × all the shares ÷ its own, so a larger share means less noise there. |
| `minimum_noise` | The least overall noise that the board accepts. A setting with at least this much is *allowed*. |
| `exact_levels` | Optional, and may be empty. The levels that are published with their true counts, as described below. |
| `funding_thresholds` | Optional. A town is funded when its count is at least the threshold. |
| `town_sizes` | Optional. Where each band of sizes starts: 1, 10, 100, 1,000 and 10,000 by default. |
| `targets` | One or more upper limits: `average_error` for any levels and `town_bias` for every band of sizes, both in people, and `wrong_side_percent` of towns at every threshold. |
| `search` | Optional, and described below. With it, `settings` may be empty or missing. |

Noise is the scale of a discrete Laplace distribution, 1/ε, which is about the average size of a draw
in people. The repair goes from the top down, and gives each place's parts the nearest nonnegative
whole counts that add up to it. The recommended setting is the allowed one whose worst figure, as a
share of its target, is smallest. If it still misses a target, the report says so.

The widest lanes have 32 bits, so the limits are 2 billion people, 100 levels and a noise of 10,000 at any
level. Input beyond them is refused. The exit code is 2 for faulty input, 3 if output was lost, and
otherwise 0, even when no setting is recommended.

## Publishing some levels exactly
With `"exact_levels": ["total", "region"]`, every setting publishes the true count of each place at
those levels, and their rows in NOISE say `exact`. They take no share, not even 0, so a setting's whole
`noise` is divided among the other levels. They may still have targets. The lowest level can't be exact.

**Exact counts have no protection, and the minimum noise covers only the other levels.**

Parts always add up, so every level above an exact one is exact too, whether or not you list it. And a
town that's the only one in an exact place always has its true count. If there are any, NOISE ends with:

    Towns with no protection: 2. Each is the only town in a place that's published exactly.

The towns of an exact place with nobody in it are always published as 0. They aren't counted in that line
unless they're alone, since nobody lives there.

## Searching for the best division
Add `"search": {}` to the board's file, and the command tries every *division* at the board's minimum
noise. A division gives each level that isn't exact, `total` included, a positive multiple of
`step`, and they add up to 100. One that would put a level's noise over the limit is left out. For the
example, the report gains:

    SEARCH
    Divisions: 969. Runs of each: 10,000. Seed: 0.
    Shares found: total 5, region 15, county 25, town 55.
    On these runs they meet every target up to a noise of 4.8.

| Field | Meaning |
|-|-|
| `step` | A whole number that divides 100. It's 5 by default. |
| `shares` | The least and most for any levels that take a share, from 1 to 100, as in `{"town": [40, 70]}`. |
| `runs`, `seed` | The search's own, 10,000 and 0 by default. No option changes what's found. |

The best division becomes a setting named `found`. If it meets every target, its shares are tried at
105%, 110% and so on to 400% of the minimum, and the last before a miss, or before the limit on noise,
becomes `noisiest`. Both are then ordinary settings, which `tables --setting` takes too. By default the
report judges them on fresh runs, where `noisiest` may just miss a target. A search with no division,
or with over 100,000, is refused.

## Speed
`bench/time.sh tmp/privacy-noise` times a made-up national table of 101,000 towns. These are the best
times on four cores with AVX-512.

| Command | Time | Memory |
|-|-|-|
| `report`, for 8 settings of 10,000 runs | 0.56 s | 28 MB |
| The same with only AVX2 | 1.4 s | 30 MB |
| The same for a million towns | 7.5 s | 75 MB |
| `tables`, for 100 runs, which is 510 MB in a file | 0.15 s | 30 MB |

`bench/search.sh tmp/privacy-noise 10000` compares a search of that table's 969 divisions with listing them
by hand. Both take about a minute, and the search is level or a few percent quicker. It takes 60 MB
where the listing takes 630 MB. It simulates 32 divisions at a time, so it needs about the memory of a
report on 32 settings, however many more there are. A loud minimum adds little time: one run each of 98,770
divisions of the example takes 1 to 2 s at any minimum, and from 9 MB at 4 to 43 MB at 1,000.

The plain version uses one core, and takes 2 s for just 100 of that report's runs.

Each lane is one run, with its own generator. The generators can leap ahead, so the cores share the
table out in sections. A report draws for eight settings from the same rolls, and repairs errors
rather than counts, in 16-bit lanes. It turns to 32-bit lanes, which are about four times slower,
for a level with a noise of over about 200, a family of thousands of places (or hundreds, if its noise
is loud), or towns that are near more than 16 thresholds each. `tables` always uses those. There each
threshold adds time, and each core needs about 130 bytes for every place in the largest family.

## How sure it is
Both versions are proved against one model. [src/model.stet](src/model.stet) defines the repair of a
*family*, which is one place's parts. [src/runs.stet](src/runs.stet) defines a whole table, and
[src/figures.stet](src/figures.stet) each of a report's sums. To read a module without its proofs, run
`stet doc src/job.stet --code`.

A target's *score* is its worst figure as a share of its limit, rounded up to a millionth.

**Proved,** apart from the gaps listed next:
- No count is negative, and every place's parts add up exactly to it. Moving a person from one part to
  another can't bring them nearer to their noisy counts.
- Each place at an exact level, or above one, has its true count. That holds in every setting, whether
  listed or added by a search. No other level is made exact, and the lowest never is. No share is spent
  on an exact level.
- The plain version and the SIMD one make the same tables from the same seed, with every place once, in
  order. No overflow changes a count.
- The average errors, biases and threshold crossings that a report works out are those of these tables,
  with each run counted once, however the work is shared out. Each town is in just one band of sizes.
- The report uses the table, seed and number of runs that were asked for. The code that writes `tables`
  is given those too, and the noise of the setting that was named.
- Each setting is simulated with its own noise, and scored on its own figures. A target's figure is the
  worst of those that it covers, whatever its limit.
- The report recommends the allowed setting whose worst score is least, or says that there's none if none
  is allowed. No allowed setting scores as well on every target and better on one. If any meets every
  target, so does the recommended one, and the next line says truly whether it does. No other setting's
  name looks like it, as [NOTES.md](NOTES.md) defines that.
- The recommended setting has at least the board's minimum noise. No setting overspends its privacy
  budget: over the levels that aren't exact, 1 ÷ each level's noise adds up to at most 1 ÷ the overall noise.
- A search scores every division that's allowed, and `found` is one of them. `found` has exactly the
  board's minimum noise, and `noisiest` has the same shares and more noise.
- On the search's runs, no division beats `found`, and `noisiest` meets every target. The search only
  concludes that no division meets them all when that's so.
- After a search, the report is that of the board as it was read, with `found` and any `noisiest` after
  its settings. No listed setting's name looks like either.

**Where the proofs stop:**
- Without `--plain`, a report or a search has a library run its jobs on the cores. The jobs are proved,
  and so is adding them up in any order. Handing them to the library (`fast_tally`) is only tested.
- The privacy budget is proved of the numbers in NOISE, which doesn't show that anyone is protected. A
  level whose noise is under 0.044 gets none, and the only town in an exact county has its true count.
  That the draws are random, and of the right size, is only tested.
- Reading the board's shares, targets and search is only tested. So the proofs don't show that a share
  goes to the level that the file names, or that a search keeps to the file's `step` and `shares`.
- Printing the figures and counts is only tested.
- Nothing proves that the program finishes, or never stops at one of its checks.

**Checked at run time:**
- The SIMD report stops if a job comes back twice, or never does.
- The search stops if a division turns out to be over the limit on noise.
- The true counts add up, each level's draws keep within a set size, an exact level only draws 0, a
  setting's lowest level has a share, and no level above an exact one has. The proofs rely on all five.
- The SIMD version stops if a family doesn't add up, or in 32-bit lanes has a negative count. The proofs
  don't rely on this.

**Only tested:**
- The two versions print the same, on one core or several. That's tried on generated tables, and by the
  built program on the national table, on 300,000 towns and at each limit.
- The noise is symmetric and has the right chances for its scale, and a town gains nothing from its
  position in a list.
- Which towns are listed as the most inflated.
- A search takes about as long at a loud minimum as at a quiet one.
- The number of divisions, which noises are tried for `noisiest`, and that it's the last before the first
  miss. So is what SEARCH prints, and when `tables` searches.
- Listing the search's settings by hand gives the same tables and, apart from SEARCH, the same report.
- Refusing a faulty `exact_levels` or a share for an exact level, which rows of NOISE say `exact`, and
  its count of towns with no protection.
- Listing a level above an exact one changes nothing that's printed.
- Making a level exact leaves the other levels' draws as they were.
- Telling whether two names look alike, and refusing places and levels whose names do.
- Reading the two files and the options, the rest of the report's layout and wording, and the tables'
  CSV, including how many runs it has. One test works out the recommendation from the printed tables
  alone, on generated inputs, and compares it with the report's.

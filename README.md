# What Privacy Noise Costs

A census adds random noise to its counts to protect residents, and then repairs them so that towns add up
to regions. A count can't go below zero, so the repair inflates tiny places, and their neighbors pay for it.

This command helps a review board choose how to divide the noise among the levels of a table. It simulates
each choice thousands of times, and reports the bias by town size, the most inflated towns, how often
funding thresholds are wrongly crossed, and which choice best meets the board's targets. It can also search
for the best division itself. Its noise comes from a seed and protects nobody, so don't publish real data
with it.

## Getting a report
Build the program, and give it a table of towns and the board's file:

    stet build -o tmp/privacy-noise
    tmp/privacy-noise report examples/towns.csv examples/board.json

The report has a column for each of the board's five *settings*, which are its ways of dividing the noise.
This part shows that `top-first` puts 14 people in the average empty town:

    BIAS BY TOWN SIZE, in people that the repair adds to the average town
    true size       towns   even  top-first  tapered  towns-first  too-sharp
    0                   5  +6.62     +14.32    +3.60        +2.78      +1.83
    1 to 9             16  +4.81     +12.69    +1.99        +1.28      +0.65
    10 to 99           51  -0.67      +1.50    -0.49        -0.38      -0.23
    100 to 999         56  -1.27      -5.62    -0.42        -0.23      -0.14
    1,000 to 9,999     41  -0.13      -0.87    -0.04        -0.04       0.00
    10,000 and up      15  -0.01      -0.06    +0.04        -0.01      +0.01

The report ends with its advice:

    RECOMMENDED: tapered
    It meets every target.
    Ruled out: too-sharp has less noise than the minimum of 4.

A setting is *allowed* if it has at least the board's minimum noise. Its *score* on a target is its worst
figure as a share of the target's limit, rounded up to a millionth. The report recommends the allowed setting
whose worst score is lowest, and says so if even that one misses a target.

By default it simulates 10,000 runs from seed 1, and lists the 10 most inflated towns. Use `--runs`, `--seed`
and `--towns` to change those. The figures are averages of random runs, so settle a close call with more runs.

To see the simulated tables themselves, as CSV, name a setting:

    tmp/privacy-noise tables examples/towns.csv examples/board.json --setting tapered --runs 3

Both commands use the processor's vector instructions (SIMD) and all of its cores, so a report on 100,000
towns takes about a second. With `--plain`, they use a slow and simple version that prints the same.
The exit code is 2 for faulty input, 3 if output was lost, and otherwise 0, even if nothing is recommended.

## The two files
**The table** is CSV with a row for each town. Its header names the levels from the top down, and ends
with `population`. The program adds a level above them all, called `total`.

    region,county,town,population
    Coast,Gull,Bramcombe,483
    Coast,Gull,Crowby,32716

**If the table comes from a spreadsheet, delete its row of totals.** Every row is taken for a town, with no
warning, so that row would double the population.

**The board's file** is JSON, like [examples/board.json](examples/board.json).

| Field | Meaning |
|-|-|
| `settings` | Each has a `name`, an overall `noise`, and whole-number `shares` for every level that isn't exact. |
| `minimum_noise` | This is the least overall noise that the board accepts. |
| `targets` | These are one or more upper limits: `average_error` for any levels and `town_bias` for every band of sizes, both in people, and `wrong_side_percent` of towns at every threshold. |
| `funding_thresholds` | This is optional. A town is funded when its count is at least the threshold. |
| `town_sizes` | This says where each band of sizes starts, which is 1, 10, 100, 1,000 and 10,000 by default. |
| `exact_levels` | This lists the levels that are published with their true counts. It may be empty or missing. |
| `search` | This is optional, and asks for a search. With it, `settings` may be empty or missing. |

Noise is about the average size of a random change, in people. Strictly, it's the scale of a discrete Laplace
distribution, 1/ε for a privacy budget of ε. A setting's shares divide that budget, so a level's noise is
`noise` × all the shares ÷ its own, and a larger share means less noise there. A level whose noise is under
0.044 is accepted, but gets none at all. The repair goes from the top down, and gives each place's parts the
nearest nonnegative whole counts that add up to it.

The program refuses more than 2 billion people, more than 100 levels, or a noise of over 10,000 at any level.
[NOTES.md](NOTES.md) has the finer rules, such as how ties are settled.

## Publishing some levels exactly
With `"exact_levels": ["total", "region"]`, every setting publishes the true count of each place at those
levels, and their rows in the report's NOISE section say `exact`. They take no share, not even 0, so a
setting's whole budget is divided among the other levels. They may still have targets. Parts always add up,
so every level above an exact one is exact too. The lowest level can't be exact.

**Exact counts have no protection, and the minimum noise covers only the other levels.** A town that's the
only one in an exact place has its true count published too. If there are any, NOISE ends with a line like
this:

    Towns with no protection: 2. Each is the only town in a place that's published exactly.

The towns of an exact place with nobody in it are always published as 0. They aren't counted in that line
unless they're alone, since nobody lives there.

## Searching for the best division
Add `"search": {}` to the board's file, and the command tries every *division* at the board's minimum
noise. A division gives each level that isn't exact, `total` included, a positive multiple of `step`, and
these shares add up to 100. One that would put a level's noise over the limit is left out. For the example,
the report gains this section:

    SEARCH
    Divisions: 969. Runs of each: 10,000. Seed: 0.
    Shares found: total 5, region 15, county 25, town 55.
    On these runs they meet every target up to a noise of 4.8.

| Field of `search` | Meaning |
|-|-|
| `step` | This is a whole number that divides 100. It's 5 by default. |
| `shares` | This gives the least and most for any levels that take a share, from 1 to 100, as in `{"town": [40, 70]}`. |
| `runs`, `seed` | The search has its own, which are 10,000 and 0 by default. No option of the command changes what's found. |

The best division becomes a setting named `found`. If it meets every target, its shares are tried at
105%, 110% and so on to 400% of the minimum. The last before a miss, or before the limit on noise, becomes a
setting named `noisiest`. Both are then ordinary settings, which `tables --setting` takes too. By default the
report judges them on fresh runs, where `noisiest` may just miss a target. A search with no division, or with
over 100,000, is refused. Searching a table of 100,000 towns takes about a minute.

## What is proved, and what is only tested
In short, the simulated counts, the figures that are worked out from them and the choice of a setting are
proved for every input. Reading the files, the randomness of the noise and printing are only tested.

### The tables
It's proved that:
- No count is negative, and every place's parts add up exactly to it. Moving a person from one part to
  another can't bring them nearer to their noisy counts.
- The plain version and the SIMD one make the same tables from the same seed, with every place once, in
  order. No overflow changes a count.
- `tables` gives the code that writes them the table, seed, number of runs and setting that you asked for.

It's only tested that the noise is symmetric and has the right chances, that no town gains from its place in
a list, and that the CSV has the right counts and number of runs.

### Privacy and exact levels
It's proved that:
- No setting overspends its budget. Over the levels that aren't exact, 1 ÷ each level's noise adds up to at
  most 1 ÷ the overall noise.
- In every setting, each place at an exact level, or above one, has its true count. No other level is made
  exact, and the lowest never is. No share is spent on an exact level.

The budget is proved of the numbers in NOISE, which doesn't show that anyone is protected. What NOISE says
about exact levels and unprotected towns is only tested. So is that making a level exact leaves the other
levels' draws alone, if their noise is the same, and that listing a level above an exact one changes nothing.

### The report
It's proved that:
- The report uses the table, seed and number of runs that you asked for, and each setting's own noise.
- Its average errors, biases and threshold crossings are those of the simulated tables. Each run is counted
  once, and each town is in just one band of sizes.
- Each setting is scored on its own figures. A target's figure is the worst that it covers, whatever its limit.
- The recommended setting has at least the minimum noise, and the lowest worst score of those that do. The
  report recommends nothing only if no setting is allowed.
- No allowed setting scores as well on every target and better on one. If any meets every target, so does the
  recommended one, and the report says truly whether it does.
- No other setting's name looks like the recommended one. Telling whether two names look alike is only tested.

Without `--plain`, a library shares the work among the cores. Each job is proved, and so is adding the jobs up
in any order, but handing them to the library is only tested. That goes for the search too. Which towns are
listed as the most inflated is only tested, and so is printing the figures.

### The search
It's proved that:
- The search scores every division that's allowed, and `found` is one of them. On the search's runs, no
  division beats it, and `noisiest` meets every target.
- `found` has exactly the minimum noise, and `noisiest` has the same shares and more noise.
- The search only concludes that no division meets every target when that's so.
- The report is then that of the board as it was read, with `found` and any `noisiest` after its settings. No
  listed setting's name looks like either.

It's only tested that `noisiest` is the last before the first miss, and that listing the two settings by hand
gives the same tables and report. So are the number of divisions, what SEARCH prints, when `tables` searches,
and that a search takes about as long at a loud minimum as at a quiet one.

### Everything else
Reading and refusing the two files and the options is only tested. So the proofs don't show that a share goes
to the level that the file names, or that a search keeps to the file's `step` and `shares`. Tests also compare
what the two versions print, on one core and on several, for generated tables, for 300,000 towns and at each
limit. One works out the recommendation again from the printed tables alone.

Some facts that the proofs rely on are checked as the program runs, and it stops if one fails:
- The true counts add up.
- Each level's draws keep within a set size, and an exact level only draws 0.
- A setting's lowest level has a share, and no level above an exact one has.
- Each job comes back just once, and no division is over the limit on noise.

The SIMD version also checks that the parts which it has repaired add up. Nothing proves that the program
finishes, or that it never stops at one of these checks.

## Working on it
`stet test --scripts` runs the tests, and `stet prove` checks the proofs. To read a module without its proofs,
run `stet doc src/job.stet --code`.

- [src/main.stet](src/main.stet) is the command, and [src/simulation.stet](src/simulation.stet) runs and
  scores settings for both the report and the search.
- Both versions are proved against one model. [src/model.stet](src/model.stet) defines the repair of one
  place's parts, [src/runs.stet](src/runs.stet) a whole table, and [src/figures.stet](src/figures.stet) each
  of a report's sums.
- [src/harness.tests](src/harness.tests) says where a test of the whole program goes.
- [bench/README.md](bench/README.md) has the timings, and explains where the speed comes from.

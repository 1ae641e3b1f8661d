# Reviews

## 2027-01-09, at e6558fb
Two bugs, both minor. No table, recommendation or search result was wrong, and nothing panicked.

### What was tried
- About 3,000 random tables and boards, with any choice of exact levels, noise from 0.001 to the limit,
  and 1 to 513 runs. A separate program worked out the target figures and the recommendation from the
  printed tables, and repeated about 1,400 searches by brute force. It also checked that parts add up, that
  exact levels are true, and that `--plain`, one core and listing by hand print the same. This found bug 1.
- The noise's average size and lean, and bias by position, over 200,000 runs at each of five scales.
- About 120 odd or faulty inputs: quotes, line ends, invisible names, numbers at and past each limit,
  faulty `exact_levels` and `search`, and files cut short or given twice. Also pipes and a full disk.
- Large inputs: 100 levels, a family of 300,000 towns, 999 thresholds, a billion runs and 98,770 divisions.

### Bugs
**1. With a very loose target, "bias, worst town size" shows a figure that isn't the worst.**
A board might set such a target to see the row without being bound by it. Run `report` on:

    town,population
    a,0
    b,0
    c,0
    d,0
    e,500

    {"minimum_noise": 4, "targets": {"town_bias": 1000000000},
     "settings": [{"name": "s", "noise": 4, "shares": {"total": 1, "town": 1}}]}

The row should say 7.95, since the same report gives the two sizes biases of +1.99 and -7.95, and a
limit can't change what's measured. It says 1.99, with or without `--plain`. With a target of 1000 it
says 7.95. On another table, a target of 60000 was enough to show 0.19 in place of 0.22.

**2. A large search at a loud minimum takes minutes, even for one run of a small table.**
Run `report` on examples/towns.csv, which has 184 towns, with:

    {"minimum_noise": 100, "targets": {"town_bias": 4},
     "search": {"step": 1, "runs": 1, "shares": {"town": [15, 100]}}}

It should take seconds: at a minimum of 4, the same 98,770 divisions take 7 s, or 21 s for 10,000 runs
each. It took 136 s, on one core of four. With 10,000 runs it took 197 s, so a user can't get a quick
look by asking for fewer.

### For the owner to decide
- **Should the report warn when a town's count is published exactly?** A town that's alone in an exact
  county always has its true count. With the rows `A,a,1` and `B,b,7`, and `total` and `county` exact,
  nobody is protected. Yet NOISE gives towns a noise of 4, and the setting is recommended. The ticket
  refuses an exact lowest level for just that reason.
- **Should a level above an exact one take a share?** This is the open question in NOTES.md, and it can
  change the answer. On the example's table, take a minimum of 4, a target of 4 for the towns' average
  error and `"search": {}`. With `"exact_levels": ["county"]`, a tenth of the budget is wasted, and the
  report says that no division meets every target. With `total` and `region` listed too, the same
  levels are exact, and the target is met up to a noise of 4.2. A setting can also be refused because it
  "would give total a noise of over 10,000", when the total would get none.
- **Should a noise under 0.044 be refused?** As NOTES.md says, such a level gets none. With a minimum
  and a noise of 0.01, and shares of 1, 1 and 2, every count is true. NOISE still shows 0.04, 0.04 and
  0.02, and the setting is recommended.
- **Should a share of 0 for an exact level get the message that names the level?** The ticket asks for
  the name, and 0 is a likely thing to write. The message is `"settings[0].shares.*": must be at least 1`,
  as NOTES.md allows, and a user who follows it is refused again.
- **Should a `null` target be refused?** Beside another target, `"town_bias": null` is dropped without a
  word, and the report can say "It meets every target." A `null` for `search` or `exact_levels` is refused.

## 2027-01-09, second review, at fe2beb6
One new bug, in how the recommendation settles a tie. No table or search result was wrong, and nothing
panicked. The code hasn't changed since the review above, so its two bugs and five questions still stand.

### What was tried
- About 3,500 random tables of up to 20,000 towns, with up to 17 settings, and with families, counts,
  noise and thresholds at the edges of the 16-bit lanes. Each printed the same with `--plain`, and from a
  build without AVX-512 on 1 to 64 cores. The 2,200 with no exact level printed what 048699a does.
- For about 1,400 of those, a separate program worked out BIAS, MOST INFLATED TOWNS, FUNDING THRESHOLDS
  and the average errors from the printed tables, and they agreed.
- A separate simulation, with its own generator and repair, gave the example's biases and average errors
  for two settings, apart from chance. Draws showed no correlation between places, levels, runs or seeds.
- 29,510 scales of noise, including every one up to 20, against `--plain`. Searches of the national table,
  with and without exact levels, against a listing of every division.
- Time and memory on about 60 loads, such as families of one, empty towns, a million accented names and
  10,000 settings. None took over 30 s.
- About 80 odd files and options, a link, a file replaced in mid-run, a slow reader, a closed output, and
  `tables` piped into `report`.

### Bugs
**1. When two settings tie on their worst target, one that's worse on every other can be recommended.**
Such ties aren't rare. Settings share their random draws, so any two that give `total` the same noise have
just the same error there. Run `report` on examples/towns.csv with:

    {"minimum_noise": 4,
     "targets": {"average_error": {"total": 15, "town": 9}, "town_bias": 4},
     "settings": [
       {"name": "a", "noise": 4, "shares": {"total": 10, "region": 35, "county": 35, "town": 20}},
       {"name": "b", "noise": 4, "shares": {"total": 10, "region": 15, "county": 25, "town": 50}}]}

It should recommend `b`, which has the same noise, meets two targets that `a` misses, and is no worse on
the third. SPEC.md asks which division best meets the targets, and rule 4 in NOTES.md is that no allowed
setting meets them better than the recommended one. It prints:

                               at most        a        b
    average error, total            15  * 39.88  * 39.88
    average error, town              9  * 17.98     7.62
    bias, worst town size            4   * 7.87     3.60
    worst, as % of its target               266      266

    RECOMMENDED: a
    No allowed setting meets every target. This one comes closest, and misses: average error, total; …

More runs, other seeds and `--plain` all give `a`. Listing `b` first gives `b`. With
`"search": {"shares": {"total": [10, 10]}}` in place of `b`, `a` is recommended over `found`, which also
misses only the first target, though the search itself ranks `found` above the shares of `a`.

This is what NOTES.md's line on ties describes ("to more noise, and then to the first listed"). So that
line and rule 4 disagree here, and the owner may want a say in which gives way.

### For the owner to decide
- **Should a row of totals in the table be noticed?** Spreadsheets often end with one. Add
  `Total,Total,Total,640774` to examples/towns.csv, and it's simulated as a town, with no warning. The
  population doubles to 1,281,548, and `tapered` is still recommended, on slightly different figures.
- **Should figures be printed as finely as targets?** A target has three decimals, and a figure has two.
  On the example's table, with `even`, one threshold of 2500 and a `wrong_side_percent` of 0.001, the row
  says `* 0.00`. That's a true miss, at 430% of its target, but it's printed as under the limit. NOTES.md
  only warns of a miss that's printed as equal to it.
- **Should MOST INFLATED TOWNS leave out towns that lose people?** When fewer towns gain than `--towns`
  asks for, the rest fill the list. With `A,a,1`, `A,b,50` and `B,c,7`, at a noise of 4 in equal shares,
  it lists `A / b` at -6.73.

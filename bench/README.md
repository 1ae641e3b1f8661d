# Benchmarks

`bench/time.sh tmp/privacy-noise` times a made-up national table of 101,000 towns. These are the best
times on four cores with AVX-512.

| Command | Time | Memory |
|-|-|-|
| `report`, for 8 settings of 10,000 runs | 0.56 s | 28 MB |
| The same with only AVX2 | 1.4 s | 30 MB |
| The same for a million towns | 7.5 s | 75 MB |
| `tables`, for 100 runs, which is 510 MB in a file | 0.15 s | 30 MB |

The plain version uses one core, and takes 2 s for just 100 of that report's runs.

`bench/search.sh tmp/privacy-noise 10000` compares a search of that table's 969 divisions with listing them
by hand. Both take about a minute, and the search is level or a few percent quicker. It takes 60 MB
where the listing takes 630 MB. It simulates 32 divisions at a time, so it needs about the memory of a
report on 32 settings, however many more there are. A loud minimum adds little time: one run each of 98,770
divisions of the example takes 1 to 2 s at any minimum, and from 9 MB at 4 to 43 MB at 1,000.

## Where the speed comes from
Each lane is one run, with its own generator. The generators can leap ahead, so the cores share the
table out in sections. A report draws for eight settings from the same rolls, and repairs errors
rather than counts, in 16-bit lanes. It turns to 32-bit lanes, which are about four times slower,
for a level with a noise of over about 200, a family of thousands of places (or hundreds, if its noise
is loud), or towns that are near more than 16 thresholds each. `tables` always uses those. There each
threshold adds time, and each core needs about 130 bytes for every place in the largest family.

After an edit to the jobs, read what `stet build` prints. If it says that `Worker.run_narrow` has no version
for AVX-512, the report takes half as long again, and no test notices.

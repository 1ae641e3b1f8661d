#!/bin/sh
# Runs the built program with exact levels, on the national table and at its limits.
set -eu

# Checks both commands on the table $1, which has $2 places that have to be true. They're the ones
# with no name in column $3.
check() {
  for command in report 'tables --setting found'; do
    "$PROGRAM" $command "$1" board.json --runs 33 > simd.txt
    "$PROGRAM" $command "$1" board.json --runs 33 --plain | cmp simd.txt -
  done

  awk -F, -v places="$2" -v column="$3" 'NR > 1 {
    if ($column == "") exact++
    if ($NF != $(NF - 1)) { if ($column == "") wrong++; else blurred++ }
  } END { exit wrong || !blurred || exact != 33 * places }' simd.txt
}

# The total isn't listed, but it's the sum of the states.
awk -f "$(dirname "$0")/../bench/towns.awk" > national.csv
cat > board.json <<'END'
{
  "minimum_noise": 4,
  "exact_levels": ["state"],
  "funding_thresholds": [50, 500],
  "targets": {"average_error": {"state": 0.001, "town": 5}},
  "search": {"step": 25, "runs": 8}
}
END
check national.csv 51 3

# The most levels, people and noise, with every level exact but the towns.
awk 'BEGIN {
  for (level = 1; level <= 99; level++) printf "%d,", level
  print "population"
  for (town = 0; town < 100; town++) {
    for (level = 1; level < 99; level++) printf "%s,", town < 50 ? "a" : "b"
    print town "," (town % 2 ? 40000000 : 0)
  }
}' > deep.csv
cat > board.json <<END
{
  "minimum_noise": 10000,
  "exact_levels": [$(seq -f '"%g",' 98) "total"],
  "targets": {"town_bias": 1},
  "search": {"step": 100, "runs": 8}
}
END
check deep.csv 197 100

#!/bin/sh
# Runs the built program on the example, on large tables and at its limits. Each report has to be
# the same from the plain version, and on any number of cores.
set -eu

same_reports() {
  "$PROGRAM" report "$@" > simd.txt
  STET_CORES=1 "$PROGRAM" report "$@" > one-core.txt
  "$PROGRAM" report "$@" --plain > plain.txt
  cmp simd.txt one-core.txt
  cmp simd.txt plain.txt
  grep -q '^RECOMMENDED: ' simd.txt
}

examples="$(dirname "$0")/../examples"
same_reports "$examples/towns.csv" "$examples/board.json"
grep -qx 'RECOMMENDED: tapered' simd.txt

# The load that the program was tuned on, which has several sections and a full group of settings.
bench="$(dirname "$0")/../bench"
awk -f "$bench/towns.awk" > national.csv
same_reports national.csv "$bench/board.json" --runs 70 --towns 500
tables() { "$PROGRAM" tables national.csv "$bench/board.json" --setting even --runs 33 "$@"; }
tables | cksum > simd.txt
tables --plain | cksum > plain.txt
cmp simd.txt plain.txt
test "$(cut -d ' ' -f 2 simd.txt)" -gt 100000000

# So many states that a job holds only a few settings at once.
awk 'BEGIN {
  print "state,county,town,population"
  for (i = 0; i < 50000; i++) print "s" i ",c,t," i % 70
}' > states.csv
same_reports states.csv "$bench/board.json" --runs 3

# Prints a table of 300,000 towns, with $1 in each county.
towns() {
  awk -v family="$1" 'BEGIN {
    print "region,county,town,population"
    for (i = 0; i < 300000; i++) {
      county = int(i / family)
      print "r" int(county / 60) ",c" county ",t" i "," (i * 7919) % (i % 2 ? 13000 : 30)
    }
  }'
}

# Prints a board for the levels named in $2, with equal shares and an overall noise of $1.
board() {
  shares='"total": 4294967295'
  for level in $2; do shares="$shares, \"$level\": 4294967295"; done
  echo "{\"minimum_noise\": 1, \"funding_thresholds\": [1, 25, 2000000000],
    \"targets\": {\"town_bias\": 0.001},
    \"settings\": [{\"name\": \"only\", \"noise\": $1, \"shares\": {$shares}}]}"
}

board 4 'region county town' > board.json
towns 25 > nested.csv
same_reports nested.csv board.json --runs 70

# The largest noise on one huge family, whose noisy counts add up past an i32.
board 2500 'region county town' > board.json
towns 300000 > flat.csv
same_reports flat.csv board.json --runs 35

# The most levels, people and noise, all at once.
levels=$(seq 99)
awk 'BEGIN {
  for (level = 1; level <= 99; level++) printf "%d,", level
  print "population"
  for (town = 0; town < 100; town++) {
    for (level = 1; level <= 99; level++) printf "%s,", level <= town ? "a" : "b"
    print 20000000
  }
}' > deep.csv
board 100 "$levels" > board.json
same_reports deep.csv board.json --runs 100

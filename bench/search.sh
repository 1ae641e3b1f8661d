#!/bin/sh
# Compares a search of 969 divisions on a national table with listing them by hand, as in
# `bench/search.sh tmp/main 1000`, where 1000 is the number of runs. They take turns, three times.
set -eu

program=$1 runs=$2
bench=$(dirname "$0")
work=$(mktemp -d)
trap 'rm -r "$work"' EXIT
awk -f "$bench/towns.awk" > "$work/towns.csv"

sed '/"settings"/,$d' "$bench/board.json" | tee "$work/search" > "$work/listing"
echo "\"search\": {\"runs\": $runs}}" >> "$work/search"
awk 'BEGIN {
  print "\"settings\": ["
  for (a = 5; a < 100; a += 5) for (b = 5; b < 100; b += 5) for (c = 5; a + b + c < 100; c += 5) {
    printf "%s{\"name\": \"%d-%d-%d\", \"noise\": 4, \"shares\": ", listed++ ? "," : "", a, b, c
    printf "{\"total\": %d, \"state\": %d, \"county\": %d, \"town\": %d}}\n", a, b, c, 100 - a - b - c
  }
  print "]}"
}' >> "$work/listing"

for try in 1 2 3; do
  for board in listing search; do
    /usr/bin/time -f "$board: %e s, %U s of user time, %M KB" \
      "$program" report "$work/towns.csv" "$work/$board" --runs "$runs" > /dev/null
  done
done

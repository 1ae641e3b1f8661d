#!/bin/sh
# Times each built program that it's given on a national table, as in `bench/time.sh tmp/main`.
# It prints the quickest of five tries. The simulated tables are about 510 MB.
set -eu

bench=$(dirname "$0")
work=$(mktemp -d)
trap 'rm -r "$work"' EXIT
awk -f "$bench/towns.awk" > "$work/towns.csv"

measure() {
  label=$1 output=$2 command=$3
  shift 3
  for try in 1 2 3 4 5; do
    rm -f "$work/output"
    /usr/bin/time -o "$work/time" -f "%e s, %U s of user time, %M KB" \
      "$program" "$command" "$work/towns.csv" "$bench/board.json" "$@" > "$output"
    cat "$work/time"
  done | sort -n | sed -n "1s|^|$program $label: |p"
}

for program in "$@"; do
  measure "report" "$work/output" report --runs 10000
  measure "tables, to a file" "$work/output" tables --setting tapered --runs 100
  measure "tables, discarded" /dev/null tables --setting tapered --runs 100
done

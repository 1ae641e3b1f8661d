#!/bin/sh
# Checks that the built program's search takes about as long at a loud minimum as at a quiet one.
set -eu

towns="$(dirname "$0")/../examples/towns.csv"

# Writes a board whose search has up to 98,770 divisions, at a minimum of $1.
searching() {
  echo "{\"minimum_noise\": $1, \"targets\": {\"town_bias\": 4},
    \"search\": {\"step\": 1, \"runs\": 1, \"shares\": {\"town\": [15, 100]}}}" > board.json
}

# The quiet search sets the pace for this machine. It goes by processor time, which other work
# hardly changes, and leaves a wide margin.
searching 4
limit=$( ("$PROGRAM" report "$towns" board.json --runs 1 > out.txt; times) |
  awk -F '[ms ]' 'END { print int(4 * (60 * $1 + $2)) + 3 }')
grep -qx 'Shares found: total 42, region 11, county 12, town 35.' out.txt

in_time() {
  (ulimit -t "$limit"; "$PROGRAM" "$@" --runs 1 > out.txt) ||
    { echo "failed, or took over $limit s: $*" >&2; head -c 200 board.json >&2; exit 1; }
}

# Checks each command that searches, at a minimum of $1, where it should find the shares $2.
check() {
  searching "$1"
  in_time tables "$towns" board.json --setting found
  for version in '' --plain; do
    in_time report "$towns" board.json $version
    grep -qx "Shares found: $2." out.txt
  done
}

# From noise that mostly fits 16-bit lanes, to noise that never does.
check 25 'total 18, region 18, county 16, town 48'
check 100 'total 4, region 40, county 8, town 48'
check 1000 'total 24, region 21, county 22, town 33'

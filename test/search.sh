#!/bin/sh
# Runs the built program's search on the example, on the national table and at its limits.
set -eu

# Prints the board in file $1, with the search $2 in place of its settings.
searching() { sed '/"settings"/,$d' "$1"; echo "\"search\": $2}"; }

# The same is found by the plain version, and on any number of cores.
examples="$(dirname "$0")/../examples"
searching "$examples/board.json" '{"runs": 70}' > board.json
"$PROGRAM" report "$examples/towns.csv" board.json --runs 70 > simd.txt
STET_CORES=1 "$PROGRAM" report "$examples/towns.csv" board.json --runs 70 | cmp simd.txt -
"$PROGRAM" report "$examples/towns.csv" board.json --runs 70 --plain | cmp simd.txt -
grep -qx 'Divisions: 969. Runs of each: 70. Seed: 0.' simd.txt

# The national table, which has several sections.
bench="$(dirname "$0")/../bench"
awk -f "$bench/towns.awk" > national.csv
searching "$bench/board.json" '{"runs": 64}' > board.json
"$PROGRAM" report national.csv board.json --runs 64 > simd.txt
grep -qx 'Shares found: total 5, state 15, county 20, town 60.' simd.txt

# The most divisions that are allowed. With no noise to speak of, they all tie.
printf 'a,b,c,d,town,population\na,b,c,d,e,5\n' > deep.csv
cat > board.json <<'END'
{
  "minimum_noise": 0.001,
  "targets": {"town_bias": 1000},
  "search": {
    "step": 1,
    "runs": 1,
    "shares": {"total": [3, 12], "a": [3, 12], "b": [3, 12], "c": [3, 12], "d": [3, 12]}
  }
}
END
"$PROGRAM" report deep.csv board.json > simd.txt
grep -qx 'Divisions: 100,000. Runs of each: 1. Seed: 0.' simd.txt
grep -qx 'Shares found: total 3, a 3, b 3, c 3, d 3, town 85.' simd.txt

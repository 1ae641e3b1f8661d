#!/bin/sh
# Checks the built program's tables, whose vector instructions the other tests only emulate.
set -eu

# 3,000 mostly tiny towns in families of many sizes, and one that brings the total near its limit.
awk 'BEGIN {
  print "region,county,town,population"
  print "r0,c0,giant,1999000000"
  for (i = 1; i < 3000; i++) {
    county = int(sqrt(i))
    print "r" county % 7 ",c" county ",t" i "," (i * 7919) % (i % 3 == 0 ? 900 : 4)
  }
}' > towns.csv

cat > board.json <<'END'
{
  "minimum_noise": 1,
  "targets": {"town_bias": 1},
  "settings": [
    {"name": "mild", "noise": 0.5, "shares": {"total": 1, "region": 1, "county": 2, "town": 4}},
    {"name": "loudest", "noise": 2500, "shares": {"total": 1, "region": 1, "county": 1, "town": 1}}
  ]
}
END

for setting in mild loudest; do
  "$PROGRAM" tables towns.csv board.json --setting $setting --runs 70 --seed -3 > simd.csv
  "$PROGRAM" tables towns.csv board.json --setting $setting --runs 70 --seed -3 --plain > plain.csv
  cmp simd.csv plain.csv

  # Every count is whole and nonnegative, and every place above the towns is the sum of its parts.
  awk -F, 'NR > 1 {
    if ($6 !~ /^[0-9]+$/) { print "bad count: " $0; bad = 1 }
    if ($4 == "") own[$1 "," $2 "," $3] = $6
    if ($4 != "") parts[$1 "," $2 "," $3] += $6
    else if ($3 != "") parts[$1 "," $2 ","] += $6
    else if ($2 != "") parts[$1 ",,"] += $6
  } END {
    for (place in own) {
      checked++
      if (own[place] != parts[place]) { print "parts differ: " place; bad = 1 }
    }
    exit bad || checked != 70 * (1 + 7 + 55)
  }' simd.csv
done

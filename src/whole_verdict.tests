// Runs the real main on boards whose scores tie. The outputs are the owner's.
import server/scenarios
import ./harness { counties, expect_output }

test "a tie on the worst target goes to the setting that's better on the others" with scenarios {
  set_time_limit(120s)
  board = `
    {
      "minimum_noise": 2,
      "targets": {"average_error": {"total": 5, "town": 6}, "town_bias": 4},
      "settings": [
        {"name": "ours", "noise": 2, "shares": {"total": 10, "county": 75, "town": 15}}
      ],
      "search": {"runs": 200, "shares": {"total": [10, 10]}}
    }
    `
  expected = """
    WHAT PRIVACY NOISE COSTS
    Population: 2,114. Towns: 7. Runs of each setting: 500. Seed: 1.

    SEARCH
    Divisions: 17. Runs of each: 200. Seed: 0.
    Shares found: total 10, county 25, town 65.
    On these runs no division meets every target.

    NOISE, in people
                   ours  found
    total            20     20
    county        2.667      8
    town         13.334  3.077
    overall           2      2
    at least 2?     yes    yes

    BIAS BY TOWN SIZE, in people that the repair adds to the average town
    true size       towns   ours  found
    0                   1  +4.88  +1.95
    1 to 9              2  +4.11  +1.18
    10 to 99            2  -2.29  -1.09
    100 to 999          1  -4.78  -1.24
    1,000 to 9,999      1  -3.52  -0.67

    ACCURACY TARGETS, where * is a miss
                               at most     ours    found
    average error, total             5  * 18.57  * 18.57
    average error, town              6   * 9.31     4.10
    bias, worst town size            4   * 4.88     1.95
    worst, as % of its target               372      372

    RECOMMENDED: found
    No allowed setting meets every target. This one comes closest, and misses: average error, total.

    """
  expect_output(counties, board, "report towns board --runs 500 --towns 0", expected)
}

test "only a tie on every score goes to more noise, and then to the first listed" with scenarios {
  set_time_limit(120s)
  board = `
    {
      "minimum_noise": 2,
      "targets": {"average_error": {"total": 50, "county": 90}},
      "settings": [
        {"name": "low", "noise": 2, "shares": {"total": 1, "county": 2, "town": 17}},
        {"name": "loud", "noise": 8, "shares": {"total": 4, "county": 2, "town": 14}},
        {"name": "middle", "noise": 4, "shares": {"total": 2, "county": 4, "town": 14}},
        {"name": "again", "noise": 4, "shares": {"total": 2, "county": 4, "town": 14}}
      ]
    }
    `
  expected = """
    WHAT PRIVACY NOISE COSTS
    Population: 2,114. Towns: 7. Runs of each setting: 500. Seed: 1.

    NOISE, in people
                   low    loud  middle  again
    total           40      40      40     40
    county          20      80      20     20
    town         2.353  11.429   5.715  5.715
    overall          2       8       4      4
    at least 2?    yes     yes     yes    yes

    BIAS BY TOWN SIZE, in people that the repair adds to the average town
    true size       towns    low    loud  middle  again
    0                   1  +3.17   +9.62   +3.67  +3.67
    1 to 9              2  +2.54   +9.37   +3.15  +3.15
    10 to 99            2  -1.53   -0.45   -2.15  -2.15
    100 to 999          1  -2.51  -13.81   -2.67  -2.67
    1,000 to 9,999      1  -3.22  -14.20   -3.55  -3.55

    ACCURACY TARGETS, where * is a miss
                               at most    low   loud  middle  again
    average error, total            50  37.38  37.38   37.38  37.38
    average error, county           90  24.38  63.64   24.38  24.38
    worst, as % of its target              75     75      75     75

    RECOMMENDED: middle
    It meets every target.

    """
  expect_output(counties, board, "report towns board --runs 500 --towns 0 --plain", expected)
}

test "a loose target shows the worst figure, though all its figures score alike" with scenarios {
  set_time_limit(120s)
  board = `
    {
      "minimum_noise": 4,
      "funding_thresholds": [20, 500, 900],
      "targets": {"town_bias": 1000000000, "wrong_side_percent": 1000000000},
      "settings": [{"name": "s", "noise": 4, "shares": {"total": 1, "town": 1}}]
    }
    `
  expected = """
    WHAT PRIVACY NOISE COSTS
    Population: 500. Towns: 5. Runs of each setting: 1,000. Seed: 1.

    NOISE, in people
                   s
    total          8
    town           8
    overall        4
    at least 4?  yes

    BIAS BY TOWN SIZE, in people that the repair adds to the average town
    true size   towns      s
    0               4  +1.91
    100 to 999      1  -7.88

    FUNDING THRESHOLDS WRONGLY CROSSED, in towns per run
                           s
    funded from 20
      wrongly funded    0.03
      wrongly refused   0.00
      % of all towns    0.68
    funded from 500
      wrongly funded    0.00
      wrongly refused   0.80
      % of all towns   15.92
    funded from 900
      wrongly funded    0.00
      wrongly refused   0.00
      % of all towns    0.00

    ACCURACY TARGETS, where * is a miss
                                  at most      s
    bias, worst town size      1000000000   7.88
    % wrong, worst threshold   1000000000  15.92
    worst, as % of its target                  1

    RECOMMENDED: s
    It meets every target.

    """
  towns = "town,population\na,0\nb,0\nc,0\nd,0\ne,500\n"
  expect_output(towns, board, "report towns board --runs 1000 --towns 0", expected)
}

test "a null target is left out, and a miss may be printed as under its limit" with scenarios {
  set_time_limit(120s)
  board = `
    {
      "minimum_noise": 2,
      "funding_thresholds": [1476],
      "targets": {"town_bias": null, "wrong_side_percent": 0.001},
      "settings": [
        {"name": "even", "noise": 2, "shares": {"total": 1, "county": 1, "town": 1}}
      ]
    }
    `
  expected = """
    WHAT PRIVACY NOISE COSTS
    Population: 2,114. Towns: 7. Runs of each setting: 5,000. Seed: 1.

    NOISE, in people
                 even
    total           6
    county          6
    town            6
    overall         2
    at least 2?   yes

    BIAS BY TOWN SIZE, in people that the repair adds to the average town
    true size       towns   even
    0                   1  +2.60
    1 to 9              2  +1.51
    10 to 99            2  -1.35
    100 to 999          1  -1.61
    1,000 to 9,999      1  -1.05

    FUNDING THRESHOLDS WRONGLY CROSSED, in towns per run
                       even
    funded from 1,476
      wrongly funded   0.00
      wrongly refused  0.00
      % of all towns   0.00

    ACCURACY TARGETS, where * is a miss
                               at most    even
    % wrong, worst threshold     0.001  * 0.00
    worst, as % of its target              286

    RECOMMENDED: even
    No allowed setting meets every target. This one comes closest, and misses: % wrong, worst threshold.

    """
  expect_output(counties, board, "report towns board --runs 5000 --towns 0", expected)
}

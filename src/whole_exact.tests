// Runs the real main on boards that have exact levels. The outputs that are written out in full are
// the owner's.
import json
import random
import server/scenarios { CommandResult, run_command }
import ./harness {
  counties, expect_output, expect_refusal, expect_to_add_up, read_rows, with_files,
}

const states = """
  state,county,town,population
  North,Fell,Ashby,0
  North,Fell,Birk,4
  North,Fell,Carr,27
  North,Fell,Dale,610
  North,Moor,Esk,1
  North,Moor,Ford,22
  North,Moor,Garth,1450
  South,Vale,Holt,0
  South,Vale,Ince,3
  South,Wold,Kirk,26
  """

const exact_states = `
  {
    "minimum_noise": 2,
    "exact_levels": ["state", "total"],
    "targets": {"average_error": {"state": 1, "county": 6, "town": 4}, "town_bias": 3},
    "settings": [
      {"name": "even", "noise": 2, "shares": {"county": 1, "town": 1}}
    ],
    "search": {"runs": 400}
  }
  `

test "the report says which levels are exact" with scenarios {
  set_time_limit(120s)
  board = `
    {
      "minimum_noise": 2,
      "exact_levels": ["total"],
      "funding_thresholds": [25],
      "targets": {"average_error": {"county": 10, "town": 5}, "town_bias": 3, "wrong_side_percent": 12},
      "settings": [
        {"name": "tapered", "noise": 2, "shares": {"county": 1, "town": 3}},
        {"name": "even", "noise": 2, "shares": {"county": 1, "town": 1}},
        {"name": "sharp", "noise": 1, "shares": {"county": 1, "town": 3}}
      ]
    }
    `
  stdout = """
    WHAT PRIVACY NOISE COSTS
    Population: 2,114. Towns: 7. Runs of each setting: 1,000. Seed: 1.

    NOISE, in people
                 tapered   even  sharp
    total          exact  exact  exact
    county             8      4      4
    town           2.667      4  1.334
    overall            2      2      1
    at least 2?      yes    yes     NO

    BIAS BY TOWN SIZE, in people that the repair adds to the average town
    true size       towns  tapered   even  sharp
    0                   1    +1.35  +1.81  +0.74
    1 to 9              2    +0.52  +0.79  +0.08
    10 to 99            2    -0.58  -0.90  -0.26
    100 to 999          1    -0.73  -0.88  -0.25
    1,000 to 9,999      1    -0.50  -0.72  -0.12

    MOST INFLATED TOWNS, in people added
    town          true size  tapered   even  sharp
    Fell / Ashby          0    +1.35  +1.81  +0.74
    Moor / Esk            1    +1.11  +1.46  +0.37

    FUNDING THRESHOLDS WRONGLY CROSSED, in towns per run
                       tapered  even  sharp
    funded from 25
      wrongly funded      0.23  0.21   0.07
      wrongly refused     0.33  0.35   0.12
      % of all towns      7.99  8.03   2.83

    ACCURACY TARGETS, where * is a miss
                               at most  tapered  even  sharp
    average error, county           10     5.88  2.90   2.90
    average error, town              5     2.67  3.08   1.37
    bias, worst town size            3     1.35  1.81   0.74
    % wrong, worst threshold        12     7.99  8.03   2.83
    worst, as % of its target                67    67     29

    RECOMMENDED: tapered
    It meets every target.
    Ruled out: sharp has less noise than the minimum of 2.

    """
  expect_output(counties, board, "report towns board --runs 1000 --towns 2", stdout)
}

test "tables has the true counts at exact levels" with scenarios {
  set_time_limit(120s)
  stdout = """
    run,state,county,town,true,published
    1,,,,2143,2143
    1,North,,,2114,2114
    1,South,,,29,29
    1,North,Fell,,641,637
    1,North,Moor,,1473,1477
    1,South,Vale,,3,3
    1,South,Wold,,26,26
    1,North,Fell,Ashby,0,0
    1,North,Fell,Birk,4,0
    1,North,Fell,Carr,27,30
    1,North,Fell,Dale,610,607
    1,North,Moor,Esk,1,2
    1,North,Moor,Ford,22,23
    1,North,Moor,Garth,1450,1452
    1,South,Vale,Holt,0,0
    1,South,Vale,Ince,3,3
    1,South,Wold,Kirk,26,26
    2,,,,2143,2143
    2,North,,,2114,2114
    2,South,,,29,29
    2,North,Fell,,641,638
    2,North,Moor,,1473,1476
    2,South,Vale,,3,4
    2,South,Wold,,26,25
    2,North,Fell,Ashby,0,0
    2,North,Fell,Birk,4,0
    2,North,Fell,Carr,27,24
    2,North,Fell,Dale,610,614
    2,North,Moor,Esk,1,2
    2,North,Moor,Ford,22,23
    2,North,Moor,Garth,1450,1451
    2,South,Vale,Holt,0,0
    2,South,Vale,Ince,3,4
    2,South,Wold,Kirk,26,25

    """
  expect_output(states, exact_states, "tables towns board --setting even --runs 2 --seed 7", stdout)
}

test "the search divides the noise among the other levels" with scenarios {
  set_time_limit(120s)
  stdout = """
    WHAT PRIVACY NOISE COSTS
    Population: 2,143. Towns: 10. Runs of each setting: 500. Seed: 1.

    SEARCH
    Divisions: 19. Runs of each: 400. Seed: 0.
    Shares found: county 35, town 65.
    On these runs they meet every target up to a noise of 3.1.

    NOISE, in people
                  even  found  noisiest
    total        exact  exact     exact
    state        exact  exact     exact
    county           4  5.715     8.858
    town             4  3.077      4.77
    overall          2      2       3.1
    at least 2?    yes    yes       yes

    BIAS BY TOWN SIZE, in people that the repair adds to the average town
    true size       towns   even  found  noisiest
    0                   2  +1.57  +1.41     +2.04
    1 to 9              3  +0.29  +0.38     +0.87
    10 to 99            3  -0.84  -0.88     -1.40
    100 to 999          1  -0.88  -0.79     -1.56
    1,000 to 9,999      1  -0.61  -0.54     -0.92

    ACCURACY TARGETS, where * is a miss
                               at most  even  found  noisiest
    average error, state             1  0.00   0.00      0.00
    average error, county            6  2.82   3.90      5.50
    average error, town              4  2.72   2.62      3.76
    bias, worst town size            3  1.57   1.41      2.04
    worst, as % of its target             68     66        94

    RECOMMENDED: found
    It meets every target.

    """
  expect_output(states, exact_states, "report towns board --runs 500 --towns 0", stdout)
}

test "with only towns left, there's one division" with scenarios {
  set_time_limit(120s)
  board = `
    {
      "minimum_noise": 3,
      "exact_levels": ["total", "county"],
      "targets": {"average_error": {"town": 4}},
      "search": {"runs": 200}
    }
    `
  stdout = """
    WHAT PRIVACY NOISE COSTS
    Population: 2,114. Towns: 7. Runs of each setting: 200. Seed: 3.

    SEARCH
    Divisions: 1. Runs of each: 200. Seed: 0.
    Shares found: town 100.
    On these runs they meet every target up to a noise of 5.25.

    NOISE, in people
                 found  noisiest
    total        exact     exact
    county       exact     exact
    town             3      5.25
    overall          3      5.25
    at least 3?    yes       yes

    BIAS BY TOWN SIZE, in people that the repair adds to the average town
    true size       towns  found  noisiest
    0                   1  +1.25     +2.32
    1 to 9              2  +0.63     +1.23
    10 to 99            2  -0.63     -1.32
    100 to 999          1  -0.89     -1.04
    1,000 to 9,999      1  -0.36     -1.10

    ACCURACY TARGETS, where * is a miss
                               at most  found  noisiest
    average error, town              4   2.19      3.88
    worst, as % of its target              55        97

    RECOMMENDED: found
    It meets every target.

    """
  expect_output(counties, board, "report towns board --runs 200 --seed 3 --towns 0 --plain", stdout)
}

test "a level above an exact one takes no share, in a setting or in the search" with scenarios {
  set_time_limit(120s)
  board = `
    {
      "minimum_noise": 2,
      "exact_levels": ["state"],
      "targets": {"average_error": {"county": 6, "town": 4}, "town_bias": 3},
      "settings": [
        {"name": "even", "noise": 2, "shares": {"county": 1, "town": 1}}
      ],
      "search": {"step": 10, "runs": 200}
    }
    `
  stdout = """
    WHAT PRIVACY NOISE COSTS
    Population: 2,143. Towns: 10. Runs of each setting: 300. Seed: 1.

    SEARCH
    Divisions: 9. Runs of each: 200. Seed: 0.
    Shares found: county 40, town 60.
    On these runs they meet every target up to a noise of 3.2.

    NOISE, in people
                  even  found  noisiest
    total        exact  exact     exact
    state        exact  exact     exact
    county           4      5         8
    town             4  3.334     5.334
    overall          2      2       3.2
    at least 2?    yes    yes       yes

    BIAS BY TOWN SIZE, in people that the repair adds to the average town
    true size       towns   even  found  noisiest
    0                   2  +1.54  +1.51     +2.11
    1 to 9              3  +0.37  +0.37     +1.02
    10 to 99            3  -0.68  -0.70     -1.47
    100 to 999          1  -1.00  -0.97     -1.52
    1,000 to 9,999      1  -1.18  -1.09     -1.37

    ACCURACY TARGETS, where * is a miss
                               at most  even  found  noisiest
    average error, county            6  2.78   3.46      5.08
    average error, town              4  2.77   2.65      3.91
    bias, worst town size            3  1.54   1.51      2.11
    worst, as % of its target             70     67        98

    RECOMMENDED: found
    It meets every target.

    """
  expect_output(states, board, "report towns board --runs 300 --towns 0", stdout)
}

test "an empty list of exact levels is the same as none" with scenarios {
  board = `
    {
      "minimum_noise": 2,
      "exact_levels": [],
      "targets": {"town_bias": 3},
      "settings": [
        {"name": "even", "noise": 2, "shares": {"total": 1, "county": 1, "town": 1}}
      ]
    }
    `
  stdout = """
    run,county,town,true,published
    1,,,2114,2135
    1,Fell,,641,659
    1,Moor,,1473,1476
    1,Fell,Ashby,0,4
    1,Fell,Birk,4,7
    1,Fell,Carr,27,35
    1,Fell,Dale,610,613
    1,Moor,Esk,1,0
    1,Moor,Ford,22,25
    1,Moor,Garth,1450,1451

    """
  expect_output(counties, board, "tables towns board --setting even --runs 1", stdout)
}

test "a setting can't have a share for an exact level" with scenarios {
  board = `
    {
      "minimum_noise": 2,
      "exact_levels": ["total"],
      "targets": {"town_bias": 3},
      "settings": [
        {"name": "even", "noise": 2, "shares": {"total": 1, "county": 1, "town": 1}}
      ]
    }
    `
  command = each("report towns board", "tables towns board --setting even")
  message = "board: even can't have a share for total, which is exact"
  expect_refusal(counties, board, command, message)
}

test "nor can it have one for a level above an exact one" with scenarios {
  board = `
    {
      "minimum_noise": 2,
      "exact_levels": ["total", "county"],
      "targets": {"town_bias": 3},
      "settings": [
        {"name": "even", "noise": 2, "shares": {"state": 1, "town": 1}}
      ]
    }
    `
  message = "board: even can't have a share for state, which is exact"
  expect_refusal(states, board, "tables towns board --setting even --runs 1", message)
}

test "a search can't have a share for an exact level" with scenarios {
  board = `
    {
      "minimum_noise": 3,
      "exact_levels": ["total"],
      "targets": {"average_error": {"town": 4}},
      "search": {"shares": {"total": [5, 20]}}
    }
    `
  command = each("tables towns board --setting found", "report towns board")
  message = "board: the search can't have a share for total, which is exact"
  expect_refusal(counties, board, command, message)
}

test "a share of 0 for an exact level is refused as one for an exact level" with scenarios {
  board = `
    {
      "minimum_noise": 2,
      "exact_levels": ["total"],
      "targets": {"town_bias": 3},
      "settings": [
        {"name": "even", "noise": 2, "shares": {"total": 0, "county": 1, "town": 1}}
      ]
    }
    `
  message = "board: even can't have a share for total, which is exact"
  expect_refusal(counties, board, "report towns board", message)
}

test "so is a search's range of 0 to 0" with scenarios {
  board = `
    {
      "minimum_noise": 2,
      "exact_levels": ["county"],
      "targets": {"town_bias": 3},
      "search": {"shares": {"total": [0, 0]}}
    }
    `
  message = "board: the search can't have a share for total, which is exact"
  expect_refusal(counties, board, "report towns board", message)
}

test "so is a null, in any setting" with scenarios {
  board = `
    {
      "minimum_noise": 2,
      "exact_levels": ["county"],
      "targets": {"town_bias": 3},
      "settings": [
        {"name": "fair", "noise": 2, "shares": {"town": 1}},
        {"name": "ours", "noise": 2, "shares": {"county": null, "town": 1}}
      ]
    }
    `
  message = "board: ours can't have a share for county, which is exact"
  expect_refusal(counties, board, "report towns board", message)
}

test "a share of 0 for a level that isn't exact is refused as too small" with scenarios {
  board = `
    {
      "minimum_noise": 2,
      "exact_levels": ["total"],
      "targets": {"town_bias": 3},
      "settings": [
        {"name": "ours", "noise": 2, "shares": {"county": 0, "town": 1}}
      ]
    }
    `
  message = `board: "settings[0].shares.*, line 6": must be at least 1`
  expect_refusal(counties, board, "report towns board", message)
}

test "the lowest level can't be exact" with scenarios {
  board = `
    {
      "minimum_noise": 3,
      "exact_levels": ["total", "county", "town"],
      "targets": {"average_error": {"town": 4}},
      "search": {"runs": 200}
    }
    `
  command = each("report towns board", "tables towns board --setting found")
  message = "board: the lowest level, town, can't be exact, since nobody would be protected"
  expect_refusal(counties, board, command, message)
}

test "NOISE counts a town that's alone in an exact state" with scenarios {
  set_time_limit(120s)
  board = `
    {
      "minimum_noise": 2,
      "exact_levels": ["total", "state"],
      "targets": {"town_bias": 3},
      "settings": [{"name": "even", "noise": 2, "shares": {"county": 1, "town": 1}}]
    }
    `
  stdout = """
    WHAT PRIVACY NOISE COSTS
    Population: 2,145. Towns: 11. Runs of each setting: 300. Seed: 1.

    NOISE, in people
                  even
    total        exact
    state        exact
    county           4
    town             4
    overall          2
    at least 2?    yes
    Towns with no protection: 1. Each is the only town in a place that's published exactly.

    BIAS BY TOWN SIZE, in people that the repair adds to the average town
    true size       towns   even
    0                   2  +1.58
    1 to 9              4  +0.12
    10 to 99            3  -0.64
    100 to 999          1  -0.92
    1,000 to 9,999      1  -0.79

    ACCURACY TARGETS, where * is a miss
                               at most  even
    bias, worst town size            3  1.58
    worst, as % of its target             53

    RECOMMENDED: even
    It meets every target.

    """
  towns = "{states}\nWest,Holm,Lund,2"
  expect_output(towns, board, "report towns board --runs 300 --towns 0", stdout)
}

test "a town that's alone in both its county and its state is counted once" with scenarios {
  set_time_limit(120s)
  board = `
    {
      "minimum_noise": 2,
      "exact_levels": ["county"],
      "targets": {"town_bias": 3},
      "settings": [{"name": "only", "noise": 2, "shares": {"town": 1}}]
    }
    `
  stdout = """
    WHAT PRIVACY NOISE COSTS
    Population: 2,145. Towns: 11. Runs of each setting: 300. Seed: 1.

    NOISE, in people
                  only
    total        exact
    state        exact
    county       exact
    town             2
    overall          2
    at least 2?    yes
    Towns with no protection: 2. Each is the only town in a place that's published exactly.

    BIAS BY TOWN SIZE, in people that the repair adds to the average town
    true size       towns   only
    0                   2  +0.78
    1 to 9              4  -0.13
    10 to 99            3  -0.16
    100 to 999          1  -0.43
    1,000 to 9,999      1  -0.12

    ACCURACY TARGETS, where * is a miss
                               at most  only
    bias, worst town size            3  0.78
    worst, as % of its target             27

    RECOMMENDED: only
    It meets every target.

    """
  command = "report towns board --runs 300 --towns 0 --plain"
  expect_output("{states}\nWest,Holm,Lund,2", board, command, stdout)
}

test "the towns of an empty exact place aren't counted as having no protection" with scenarios {
  set_time_limit(120s)
  towns = """
    county,town,population
    Fell,Ashby,3
    Fell,Birk,40
    Moor,Esk,0
    Moor,Ford,0
    Vale,Holt,9
    """
  board = `
    {
      "minimum_noise": 2,
      "exact_levels": ["county"],
      "targets": {"town_bias": 3},
      "settings": [
        {"name": "only", "noise": 2, "shares": {"town": 1}}
      ]
    }
    `
  stdout = """
    WHAT PRIVACY NOISE COSTS
    Population: 52. Towns: 5. Runs of each setting: 300. Seed: 1.

    NOISE, in people
                  only
    total        exact
    county       exact
    town             2
    overall          2
    at least 2?    yes
    Towns with no protection: 1. Each is the only town in a place that's published exactly.

    BIAS BY TOWN SIZE, in people that the repair adds to the average town
    true size  towns   only
    0              2   0.00
    1 to 9         2  +0.04
    10 to 99       1  -0.08

    ACCURACY TARGETS, where * is a miss
                               at most  only
    bias, worst town size            3  0.08
    worst, as % of its target              3

    RECOMMENDED: only
    It meets every target.

    """
  expect_output(towns, board, "report towns board --runs 300 --towns 0", stdout)
}

const levels: List<Text> = ["total", "state", "county", "town"]

// The levels may leave gaps, as when the states are exact and the total isn't.
test "whichever levels are exact, they're true, the tables add up and NOISE is honest" (seed: Int)
    with scenarios {
  set_time_limit(120s)
  var rng = random.new(seed)
  var exact = levels[..3].filter(_ => rng.below(2) == 0)
  rng.shuffle(edit exact)
  lowest = levels.find_last_where(name => exact.has(name)) else -1
  shares = levels[lowest + 1..].map(name => "\"{name}\": {1 + rng.below(3)}")
  board = """
    \{"minimum_noise": 3, "exact_levels": [{exact.map(name => "\"{name}\"").join(", ")}],
      "targets": \{"town_bias": 9}, "search": \{"step": 25, "runs": 2},
      "settings": [\{"name": "ours", "noise": 5, "shares": \{{shares.join(", ")}}}]}
    """
  options = "towns board --runs 20 --seed={seed}{if rng.below(2) == 0 { "" } else { " --plain" }}"
  with_files(states, board, () => {
    noise = run_command("report {options}").stdout.lines()[10..14].map(line => Text(line))
    for column, setting in ["ours", "found"] {
      rows = read_rows(run_command("tables {options} --setting {setting}").stdout)
      expect rows.size == 20 * 17
      expect_to_add_up(rows, 20, town_depth: 3)
      for depth, level in levels {
        is_true = rows.all(row => row.path.size != depth or row.count == row.truth)
        expect is_true == levels[depth..].any(name => exact.has(name))
        cells = noise[depth].words().list()
        expect cells[0] == level and (cells[1 + column] == "exact") == is_true
      }
    }
  })
}

test "with exact levels too, listing the added settings by hand gives the same report"
    with scenarios {
  set_time_limit(120s)
  shares = `"shares": {"county": 35, "town": 65}`
  added = `}, {"name": "found", "noise": 2, ?}, {"name": "noisiest", "noise": 3.1, ?}`
  by_hand = exact_states
    .replace(",\n  \"search\": \{\"runs\": 400}", "")
    .replace(`"town": 1}}`, `"town": 1}` + added.replace("?", shares))
  with_files(states, exact_states, () => {
    scenarios.write_file("listed", by_hand)
    text = run_command("report towns board --runs 9").stdout
    expect run_command("report towns listed --runs 9")
      == CommandResult { stdout: text.replace("{text.lines()[3..7].join("\n")}\n\n", "") }
  })
}

// Some settings and searches give an exact level a share, leave another without, or are too loud.
test "listing a level above an exact one, or leaving it out, changes no answer" (seed: Int)
    with scenarios {
  set_time_limit(120s)
  var rng = random.new(seed)
  lowest = rng.below(3)
  sharing = levels[if rng.below(3) == 0 { rng.below(4) } else { lowest + 1 }..]
  shares = sharing.map(name => "\"{name}\": {1 + rng.below(3)}").join(", ")
  range = if rng.below(3) == 0 { "\"{levels[rng.below(4)]}\": [25, 75]" } else { "" }
  noise = [2, 2, 2, 4000][rng.below(4)]
  board = """
    \{"minimum_noise": {noise}, "exact_levels": LISTED, "targets": \{"town_bias": 3},
      "search": \{"step": 25, "runs": 2, "shares": \{{range}}},
      "settings": [\{"name": "ours", "noise": {noise}, "shares": \{{shares}}}]}
    """
  some_listed = levels[..lowest].filter(_ => rng.below(2) == 0) + [levels[lowest]]
  command = ["report towns board", "tables towns board --setting found"][rng.below(2)]
  with_files(states, board, () => {
    answers = [levels[..lowest + 1].list(), some_listed].map(listed => {
      scenarios.write_file("board", board.replace("LISTED", json.encode(listed)))
      run_command("{command} --runs 3")
    })

    expect answers[1] == answers[0]
  })
}

fn warning(count: Str) -> Text {
  "Towns with no protection: {count}. Each is the only town in a place that's published exactly."
}

// The line that's directly under the last row of NOISE.
fn line_under_noise(report: Str) -> Text {
  lines = report.lines()
  last = lines.find_where(line => line.starts_with("at least")) else panic("NOISE has a last row")
  lines[last + 1]
}

test "every town that's always published truly is counted, unless its place is empty" (seed: Int)
    with scenarios {
  set_time_limit(120s)
  var rng = random.new(seed)
  towns = List.filled_by(1 + rng.below(6), i => {
    "s{rng.below(3)},c{rng.below(2)},t{i},{1000 * min(rng.below(4), 1)}\n"
  })

  exact = rng.below(4)
  shares = levels[exact..].map(name => "\"{name}\": 1").join(", ")
  board = """
    \{"minimum_noise": {2 + rng.below(2)}, "exact_levels": {json.encode(levels[..exact].list())},
      "targets": \{"town_bias": 3}, "settings": [\{"name": "ours", "noise": 2, "shares": \{{shares}}}]}
    """
  table = "state,county,town,population\n{towns.join("")}"
  with_files(table, board, () => {
    text = run_command("tables towns board --setting ours --runs 150").stdout
    rows = read_rows(text).filter(row => row.path.size == 3)
    first_run = rows[..towns.size]
    var bare = 0
    for town in first_run {
      places = List.filled_by(exact, depth => {
        first_run.filter(other => other.path[..depth] == town.path[..depth])
      })

      is_alone = places.any(place => place.size == 1)
      is_in_empty_place = places.any(place => place.all(each => each.truth == 0))
      expect rows.all(row => row.path != town.path or row.count == row.truth)
        == (is_alone or is_in_empty_place)
      bare += Int(is_alone)
    }

    expect line_under_noise(run_command("report towns board --runs 1").stdout)
      == if bare == 0 { "" } else { warning("{bare}") }
  })
}

test "the count of such towns has commas" with scenarios {
  set_time_limit(120s)
  table =
    "county,town,population\n" + List.filled_by(1002, i => "c{min(i, 1000)},t{i},0\n").join("")
  board = `
    {"minimum_noise": 2, "exact_levels": ["county"], "targets": {"town_bias": 3}, "search": {"runs": 1}}
    `
  with_files(table, board, () => {
    expect line_under_noise(run_command("report towns board --runs 1").stdout) == warning("1,000")
  })
}

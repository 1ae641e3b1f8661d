// Runs the real main on boards that ask for a search. The exact outputs are the owner's.
import server/scenarios { CommandResult, run_command }
import ./harness { counties, expect_output, expect_refusal, refused, with_files }

const two_listed = `
  {
    "minimum_noise": 2,
    "funding_thresholds": [25],
    "targets": {"average_error": {"county": 10, "town": 5}, "town_bias": 3, "wrong_side_percent": 12},
    "settings": [
      {"name": "even", "noise": 2, "shares": {"total": 1, "county": 1, "town": 1}},
      {"name": "sharp", "noise": 1, "shares": {"total": 1, "county": 1, "town": 2}}
    ],
    "search": {"runs": 400}
  }
  `

test "the report has both of the search's settings, after those listed" with scenarios {
  set_time_limit(120s)
  expected = """
    WHAT PRIVACY NOISE COSTS
    Population: 2,114. Towns: 7. Runs of each setting: 1,000. Seed: 1.

    SEARCH
    Divisions: 171. Runs of each: 400. Seed: 0.
    Shares found: total 20, county 30, town 50.
    On these runs they meet every target up to a noise of 2.6.

    NOISE, in people
                 even  sharp  found  noisiest
    total           6      4     10        13
    county          6      4  6.667     8.667
    town            6      2      4       5.2
    overall         2      1      2       2.6
    at least 2?   yes     NO    yes       yes

    BIAS BY TOWN SIZE, in people that the repair adds to the average town
    true size       towns   even  sharp  found  noisiest
    0                   1  +2.57  +1.00  +2.02     +2.55
    1 to 9              2  +1.54  +0.20  +1.06     +1.61
    10 to 99            2  -1.34  -0.31  -1.04     -1.44
    100 to 999          1  -1.33  -0.44  -1.07     -1.32
    1,000 to 9,999      1  -1.23  -0.38  -0.85     -1.12

    MOST INFLATED TOWNS, in people added
    town          true size   even  sharp  found  noisiest
    Fell / Ashby          0  +2.57  +1.00  +2.02     +2.55
    Moor / Esk            1  +2.19  +0.64  +1.83     +2.61

    FUNDING THRESHOLDS WRONGLY CROSSED, in towns per run
                        even  sharp  found  noisiest
    funded from 25
      wrongly funded    0.32   0.15   0.26      0.33
      wrongly refused   0.43   0.18   0.40      0.45
      % of all towns   10.66   4.67   9.30     11.06

    ACCURACY TARGETS, where * is a miss
                               at most   even  sharp  found  noisiest
    average error, county           10   5.75   3.60   7.30      9.49
    average error, town              5   4.60   1.85   3.68      4.73
    bias, worst town size            3   2.57   1.00   2.02      2.55
    % wrong, worst threshold        12  10.66   4.67   9.30     11.06
    worst, as % of its target              93     39     78        95

    RECOMMENDED: found
    It meets every target.
    Ruled out: sharp has less noise than the minimum of 2.

    """
  expect_output(counties, two_listed, "report towns board --runs 1000 --towns 2", expected)
}

test "tables takes the name of a setting that the search adds" with scenarios {
  set_time_limit(120s)
  expected = """
    run,county,town,true,published
    1,,,2114,2154
    1,Fell,,641,656
    1,Moor,,1473,1498
    1,Fell,Ashby,0,0
    1,Fell,Birk,4,13
    1,Fell,Carr,27,28
    1,Fell,Dale,610,615
    1,Moor,Esk,1,11
    1,Moor,Ford,22,31
    1,Moor,Garth,1450,1456
    2,,,2114,2146
    2,Fell,,641,659
    2,Moor,,1473,1487
    2,Fell,Ashby,0,0
    2,Fell,Birk,4,11
    2,Fell,Carr,27,28
    2,Fell,Dale,610,620
    2,Moor,Esk,1,13
    2,Moor,Ford,22,24
    2,Moor,Garth,1450,1450

    """
  command = "tables towns board --setting noisiest --runs 2 --seed 7"
  expect_output(counties, two_listed, command, expected)
}

test "the report says if no division meets every target" with scenarios {
  set_time_limit(120s)
  board = `
    {
      "minimum_noise": 4,
      "targets": {"average_error": {"total": 10, "town": 50}},
      "search": {"step": 10, "runs": 200, "seed": 3, "shares": {"total": [15, 20], "town": [1, 65]}}
    }
    `
  expected = """
    WHAT PRIVACY NOISE COSTS
    Population: 2,114. Towns: 7. Runs of each setting: 200. Seed: 3.

    SEARCH
    Divisions: 6. Runs of each: 200. Seed: 3.
    Shares found: total 20, county 20, town 60.
    On these runs no division meets every target.

    NOISE, in people
                 found
    total           20
    county          20
    town         6.667
    overall          4
    at least 4?    yes

    BIAS BY TOWN SIZE, in people that the repair adds to the average town
    true size       towns  found
    0                   1  +4.11
    1 to 9              2  +2.84
    10 to 99            2  -3.07
    100 to 999          1  -3.33
    1,000 to 9,999      1  -2.29

    ACCURACY TARGETS, where * is a miss
                               at most    found
    average error, total            10  * 18.89
    average error, town             50     7.22
    worst, as % of its target               189

    RECOMMENDED: found
    No allowed setting meets every target. This one comes closest, and misses: average error, total.

    """
  command = "report towns board --runs 200 --seed 3 --towns 0 --plain"
  expect_output(counties, board, command, expected)
}

test "the limit on noise leaves out divisions, and ends the search for more noise" with scenarios {
  set_time_limit(120s)
  board = `
    {
      "minimum_noise": 1500,
      "targets": {"average_error": {"total": 9000}},
      "settings": [],
      "search": {"step": 10, "runs": 100, "shares": {"total": [1, 50]}}
    }
    `
  expected = """
    WHAT PRIVACY NOISE COSTS
    Population: 2,114. Towns: 7. Runs of each setting: 100. Seed: 1.

    SEARCH
    Divisions: 14. Runs of each: 100. Seed: 0.
    Shares found: total 50, county 20, town 30.
    On these runs they meet every target up to a noise of 1950.

    NOISE, in people
                    found  noisiest
    total            3000      3900
    county           7500      9750
    town             5000      6500
    overall          1500      1950
    at least 1500?    yes       yes

    BIAS BY TOWN SIZE, in people that the repair adds to the average town
    true size       towns    found  noisiest
    0                   1  +303.70   +527.84
    1 to 9              2  +439.06   +352.39
    10 to 99            2  +205.69   +314.40
    100 to 999          1  -397.14   -265.61
    1,000 to 9,999      1  -895.36   -803.99

    ACCURACY TARGETS, where * is a miss
                               at most    found  noisiest
    average error, total          9000  1858.72   2395.47
    worst, as % of its target                21        27

    RECOMMENDED: found
    It meets every target.

    """
  expect_output(counties, board, "report towns board --runs 100 --towns 0", expected)
}

test "a listed setting wins a tie with the one that's found" with scenarios {
  set_time_limit(120s)
  board = `
    {
      "minimum_noise": 1.001,
      "targets": {"average_error": {"total": 500}},
      "settings": [
        {"name": "ours", "noise": 1.001, "shares": {"total": 2, "county": 1, "town": 1}}
      ],
      "search": {"step": 25}
    }
    `
  expected = """
    WHAT PRIVACY NOISE COSTS
    Population: 2,114. Towns: 7. Runs of each setting: 100. Seed: 1.

    SEARCH
    Divisions: 3. Runs of each: 10,000. Seed: 0.
    Shares found: total 50, county 25, town 25.
    On these runs they meet every target up to a noise of 4.004.

    NOISE, in people
                      ours  found  noisiest
    total            2.002  2.002     8.008
    county           4.004  4.004    16.016
    town             4.004  4.004    16.016
    overall          1.001  1.001     4.004
    at least 1.001?    yes    yes       yes

    BIAS BY TOWN SIZE, in people that the repair adds to the average town
    true size       towns   ours  found  noisiest
    0                   1  +1.42  +1.42     +5.45
    1 to 9              2  +0.68  +0.68     +4.85
    10 to 99            2  -0.41  -0.41     -1.75
    100 to 999          1  -1.19  -1.19     -5.80
    1,000 to 9,999      1  -0.46  -0.46     -5.56

    ACCURACY TARGETS, where * is a miss
                               at most  ours  found  noisiest
    average error, total           500  2.26   2.26      6.79
    worst, as % of its target              1      1         2

    RECOMMENDED: ours
    It meets every target.

    """
  expect_output(counties, board, "report towns board --runs 100 --towns 0", expected)
}

// A board with one listed setting.
fn board_of(name: Str, search: Str) -> Text {
  shares = `{"total": 1, "county": 1, "town": 1}`
  """
    \{"minimum_noise": 2, "targets": \{"town_bias": 3}, "search": {search},
      "settings": [\{"name": "{name}", "noise": 2, "shares": {shares}}]}
    """
}

fn either_command() -> Str {
  each("report towns board", "tables towns board --setting even")
}

test "a listed setting can't look like one that the search adds" with scenarios {
  message = "board: no setting may be named found, since the search adds its own"
  expect_refusal(counties, board_of("found ", `{}`), either_command(), message)
}

test "a search with no division is refused" with scenarios {
  board = board_of("even", `{"step": 10, "shares": {"total": [41, 60], "town": [50, 90]}}`)
  message = "the search has no division that fits its step, its shares and the limit on noise"
  expect_refusal(counties, board, either_command(), "board: {message}")
}

test "a search with too many divisions is refused" with scenarios {
  set_time_limit(120s)
  header = List.filled_by(49, i => "l{i + 1},").join("")
  towns = "{header}population\n{"a,".repeat(49)}5\n"
  board = `{"minimum_noise": 2, "targets": {"town_bias": 3}, "search": {"step": 1}}`
  message = "board: the search has over 100,000 divisions, so raise step or narrow shares"
  expect_refusal(towns, board, either_command(), message)
}

// This search would take days.
test "tables doesn't search for a listed or unknown name" with scenarios {
  with_files(counties, board_of("even", `{"step": 1, "runs": 4294967295}`), () => {
    expect run_command("tables towns board --setting even").stdout.lines().size == 11
    expect run_command("tables towns board --setting odd")
      == refused("the board has no setting named odd")
  })
}

test "there's no noisiest if the targets bear no more noise" with scenarios {
  // Any more noise would be over the limit.
  search = `{"step": 25, "runs": 3, "shares": {"town": [50, 50]}}`
  board = "\{\"minimum_noise\": 2500, \"targets\": \{\"town_bias\": 90000}, \"search\": {search}}"
  with_files(counties, board, () => {
    text = run_command("report towns board --runs 3").stdout
    expect text.contains("they meet every target up to a noise of 2500.\n")
    expect not text.contains("noisiest")
    expect run_command("tables towns board --setting noisiest")
      == refused("the board has no setting named noisiest")
  })
}

test "there's no noisiest if no division meets every target" with scenarios {
  board = `
    {
      "minimum_noise": 4,
      "targets": {"average_error": {"total": 1}},
      "search": {"step": 25, "runs": 50}
    }
    `
  message = "the board has no setting named noisiest"
  expect_refusal(counties, board, "tables towns board --setting noisiest", message)
}

test "a level's name can't add a line to SEARCH" with scenarios {
  board = `{"minimum_noise": 2, "targets": {"town_bias": 3}, "search": {"step": 50, "runs": 1}}`
  with_files("\"a\nb\u{200e}\",population\nAshby,5\n", board, () => {
    expect run_command("report towns board --runs 1").stdout
      .contains("\nShares found: total 50, a\u{fffd}b 50.\n")
  })
}

// Writes out the settings that a SEARCH section describes.
fn added_settings(section: [Str]) -> Text {
  shares = section[2].trim_prefix("Shares found: ").trim_suffix(".").split(',').map(part => {
    words = part.words().list()
    "\"{words[0]}\": {words[1]}"
  })

  entry = ", \{\"name\": \"NAME\", \"noise\": NOISE, \"shares\": \{{shares.join(", ")}}}"
  found = entry.replace("NAME", "found").replace("NOISE", "2")
  noise =
    section[3].strip_prefix("On these runs they meet every target up to a noise of ") else "2."
  if noise == "2." { return found }
  found + entry.replace("NAME", "noisiest").replace("NOISE", noise.trim_suffix("."))
}

test "listing the added settings by hand gives the same tables and report" (seed: u8)
    with scenarios {
  set_time_limit(120s)
  searching = board_of("even", "\{\"step\": 20, \"runs\": 5, \"seed\": {seed}}")
  with_files(counties, searching, () => {
    options = "--runs 9 --seed 4{if seed % 2 == 0 { "" } else { " --plain" }}"
    text = run_command("report towns board {options}").stdout
    section = text.lines()[3..7]

    // No option changes what's found.
    expect run_command("report towns board --runs 1 --towns 1").stdout.lines()[3..7] == section

    added = added_settings(section)
    by_hand = board_of("even", "?").replace(` "search": ?,`, "").replace("]", "{added}]")
    scenarios.write_file("listed", by_hand)
    expect run_command("report towns listed {options}")
      == CommandResult { stdout: text.replace("{section.join("\n")}\n\n", "") }
    for name in ["even", "found", "noisiest"] {
      expect run_command("tables towns listed --setting {name} {options}")
        == run_command("tables towns board --setting {name} {options}")
    }
  })
}

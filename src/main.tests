// Runs the real main, to try the command line, the two files and the layout of the output.
import tasks
import server/scenarios { CommandResult, run_command, start_command }
import ./harness { counties, expect_output, expect_refusal, refused, with_files }

const towns = """
  region,town,population
  North,"Ashby, Upper",120
  North,Weir,0
  South,Holme,7
  """

const rules = `
  {
    "minimum_noise": 1,
    "funding_thresholds": [7],
    "targets": {"average_error": {"town": 4}, "town_bias": 2, "wrong_side_percent": 20},
    "settings": [
      {"name": "faint", "noise": 0.001, "shares": {"total": 1, "region": 1, "town": 1}},
      {"name": "even", "noise": 1, "shares": {"total": 1, "region": 1, "town": 1}},
      {"name": "top", "noise": 1, "shares": {"total": 5, "region": 4, "town": 1}}
    ]
  }
  `

test "tables prints every place of a run" with scenarios {
  expected = """
    run,region,town,true,published
    1,,,127,127
    1,North,,120,120
    1,South,,7,7
    1,North,"Ashby, Upper",120,120
    1,North,Weir,0,0
    1,South,Holme,7,7

    """
  expect_output(towns, rules, "tables towns board --setting faint", expected)
}

test "a noise too faint to change a count is accepted, and names are quoted" with scenarios {
  table = """
    county,town,population
    Moor,"Esk, Upper",1
    Fell,"The \"\"Old\"\" Mill",27
    Fell,Ashby,0
    """
  board = `
    {
      "minimum_noise": 0.01,
      "targets": {"town_bias": 1},
      "settings": [
        {"name": "faint", "noise": 0.01, "shares": {"total": 1, "county": 1, "town": 2}}
      ]
    }
    `
  expected = """
    run,county,town,true,published
    1,,,28,28
    1,Fell,,27,27
    1,Moor,,1,1
    1,Fell,Ashby,0,0
    1,Fell,"The \"\"Old\"\" Mill",27,27
    1,Moor,"Esk, Upper",1,1
    2,,,28,28
    2,Fell,,27,27
    2,Moor,,1,1
    2,Fell,Ashby,0,0
    2,Fell,"The \"\"Old\"\" Mill",27,27
    2,Moor,"Esk, Upper",1,1

    """
  expect_output(table, board, "tables towns board --setting faint --runs 2", expected)
}

test "the seed alone decides the tables" with scenarios {
  with_files(towns, rules, () => {
    command = "tables towns board --setting even --runs 35"
    tables = run_command("{command} --seed 9").stdout
    expect tables.lines().size == 1 + 35 * 6
    expect run_command("{command} --seed 9 --plain") == CommandResult { stdout: tables }
    expect run_command("{command} --seed 10").stdout != tables
  })
}

test "both versions print awkward names and large counts alike" with scenarios {
  names: List<Text> = [
    `"a ""b"""`,
    "\"two\nlines\"",
    "\"a\rb\"",
    "\u{feff}é",
    `\.`,
    "long".repeat(20),
  ]
  rows = List.filled_by(36, i => "{names[i / 6]},{names[i % 6]},{10.pow(i % 9)}\n")
  with_files("region,town,population\n" + rows.join(""), rules, () => {
    command = "tables towns board --setting even --runs 11"
    expect run_command(command) == CommandResult { stdout: run_command("{command} --plain").stdout }
  })
}

// Its figures were worked out separately, from what `tables` prints for the same runs.
const expected_report: [u8] = embed "../test/report.out"

test "the report, from both versions" with scenarios {
  command = "report towns board --runs 50 --towns 2{each("", " --plain")}"
  expect_output(towns, rules, command, expected_report.utf8_lossy())
}

test "a row of totals is taken for a town" with scenarios {
  set_time_limit(120s)
  board = `
    {
      "minimum_noise": 2,
      "targets": {"town_bias": 3},
      "settings": [
        {"name": "even", "noise": 2, "shares": {"total": 1, "county": 1, "town": 1}}
      ]
    }
    `
  expected = """
    WHAT PRIVACY NOISE COSTS
    Population: 4,228. Towns: 8. Runs of each setting: 200. Seed: 1.

    NOISE, in people
                 even
    total           6
    county          6
    town            6
    overall         2
    at least 2?   yes

    BIAS BY TOWN SIZE, in people that the repair adds to the average town
    true size       towns   even
    0                   1  +3.04
    1 to 9              2  +1.49
    10 to 99            2  -1.11
    100 to 999          1  -1.25
    1,000 to 9,999      2  -1.05

    ACCURACY TARGETS, where * is a miss
                               at most    even
    bias, worst town size            3  * 3.04
    worst, as % of its target              102

    RECOMMENDED: even
    No allowed setting meets every target. This one comes closest, and misses: bias, worst town size.

    """
  expect_output(
    "{counties}\nTotal,Total,2114",
    board,
    "report towns board --runs 200 --towns 0",
    expected,
  )
}

test "if too few towns gain, the most inflated go on to those that lose people" with scenarios {
  set_time_limit(120s)
  table = """
    county,town,population
    B,c,7
     A , b , 50
    A,a,1
    """
  board = `
    {
      "minimum_noise": 5,
      "town_sizes": [20, 2],
      "targets": {"average_error": {"town": 9}},
      "settings": [
        {"name": "even", "noise": 4, "shares": {"total": 1, "county": 1, "town": 1}},
        {"name": "quiet", "noise": 3, "shares": {"total": 1, "county": 1, "town": 1}}
      ]
    }
    `
  expected = """
    WHAT PRIVACY NOISE COSTS
    Population: 58. Towns: 3. Runs of each setting: 300. Seed: 1.

    NOISE, in people
                 even  quiet
    total          12      9
    county         12      9
    town           12      9
    overall         4      3
    at least 5?    NO     NO

    BIAS BY TOWN SIZE, in people that the repair adds to the average town
    true size  towns   even  quiet
    0 to 1         1  +4.65  +3.32
    2 to 19        1  +2.10  +2.11
    20 and up      1  -7.25  -4.47

    MOST INFLATED TOWNS, in people added
    town   true size   even  quiet
    A / a          1  +4.65  +3.32
    B / c          7  +2.10  +2.11
    A / b         50  -7.25  -4.47

    ACCURACY TARGETS, where * is a miss
                               at most  even  quiet
    average error, town              9  8.36   6.50
    worst, as % of its target             93     73

    NO SETTING IS RECOMMENDED
    Ruled out: even has less noise than the minimum of 5.
    Ruled out: quiet has less noise than the minimum of 5.

    """
  expect_output(table, board, "report towns board --runs 300 --towns 3 --plain", expected)
}

fn report_with(before: Str, after: Str) -> Text {
  scenarios.write_file("changed", rules.replace(before, after))
  run_command("report towns changed --runs 50 --towns 0").stdout
}

test "nothing is recommended if every setting is under the minimum" with scenarios {
  with_files(towns, rules, () => {
    expect report_with(`"minimum_noise": 1`, `"minimum_noise": 1.001`).lines().last_items(4) == [
      "NO SETTING IS RECOMMENDED",
      "Ruled out: faint has less noise than the minimum of 1.001.",
      "Ruled out: even has less noise than the minimum of 1.001.",
      "Ruled out: top has less noise than the minimum of 1.001.",
    ]
  })
}

test "a recommendation that misses a target says so" with scenarios {
  with_files(towns, rules, () => {
    text = report_with(`"town": 4`, `"town": 0.1`)
    expect text.contains("RECOMMENDED: even\nNo allowed setting meets every target.")
    expect text.contains("This one comes closest, and misses: average error, town.\n")
    expect not text.contains("MOST INFLATED")
  })
}

test "a setting's name can't add a line to the report" with scenarios {
  with_files(towns, rules, () => {
    lines = report_with("faint", `x\nRECOMMENDED: x`).lines()
    expect lines.filter(line => line.starts_with("RECOMMENDED")) == ["RECOMMENDED: even"]
  })
}

test "faulty input is refused, with the name of its file" with scenarios {
  with_files(towns, rules, () => {
    scenarios.write_file("bad", "town,population\nWeir,-1\n")
    expect run_command("tables bad board --setting even")
      == refused("bad: line 2: a population is a whole number from 0 to 2,000,000,000")
    expect run_command("tables towns x --setting even") == refused(`"x": no such file or folder`)
    expect run_command("tables towns board --setting odd")
      == refused("the board has no setting named odd")
    expect run_command("tables towns board --setting even --runs 0").exit_code == 2
    expect run_command("--help").stdout.contains("usage")
  })
}

test "a name can't be both recommended and ruled out" with scenarios {
  twins = rules.replace(`"faint"`, `"even "`)
  message = "board: each setting needs a name of its own"
  expect_refusal(towns, twins, "report towns board --runs 50", message)
}

fn damaged(text: Str, position: Size, new_byte: u8?) -> Text {
  var bytes = copy text.bytes
  index = position % bytes.size
  if new_byte is some(byte) { bytes[index] = byte } else { bytes.truncate(index) }
  bytes.utf8_lossy()
}

test "damaged input doesn't crash or hang the readers" (position: u16, new_byte: u8?) {
  table = places.parse(towns)
  tasks.isolated(limits: tasks.Limits { cpu: :total(1s), memory: 1 << 28 }, () => {
    _ = places.parse(damaged(towns, position, new_byte)) catch _ {}
    _ = board.parse(damaged(rules, position, new_byte), table) catch _ {}
  })
}

test "a reader that goes away ends the tool with 141" with scenarios {
  with_files(towns, rules, () => {
    process = start_command("tables towns board --setting even")
    process.close_output()
    expect process.wait_for_exit(1m) == 141
  })
}

// Runs the real main, to try the command line, the two files and the layout of the output.
import tasks
import server/scenarios { CommandResult, run_command, start_command }
import ./harness { expect_output, expect_refusal, refused, with_files }

const towns = """
  region,town,population
  North,"Ashby, Upper",120
  North,Weir,0
  South,Holme,7
  """

const rules = `
  {
    "minimum_noise": 1,
    "funding_thresholds": [7],
    "targets": {"average_error": {"town": 4}, "town_bias": 2, "wrong_side_percent": 20},
    "settings": [
      {"name": "exact", "noise": 0.001, "shares": {"total": 1, "region": 1, "town": 1}},
      {"name": "even", "noise": 1, "shares": {"total": 1, "region": 1, "town": 1}},
      {"name": "top", "noise": 1, "shares": {"total": 5, "region": 4, "town": 1}}
    ]
  }
  `

test "tables prints every place of a run" with scenarios {
  expected = """
    run,region,town,true,published
    1,,,127,127
    1,North,,120,120
    1,South,,7,7
    1,North,"Ashby, Upper",120,120
    1,North,Weir,0,0
    1,South,Holme,7,7

    """
  expect_output(towns, rules, "tables towns board --setting exact", expected)
}

test "the seed alone decides the tables" with scenarios {
  with_files(towns, rules, () => {
    command = "tables towns board --setting even --runs 35"
    tables = run_command("{command} --seed 9").stdout
    expect tables.lines().size == 1 + 35 * 6
    expect run_command("{command} --seed 9 --plain") == CommandResult { stdout: tables }
    expect run_command("{command} --seed 10").stdout != tables
  })
}

test "both versions print awkward names and large counts alike" with scenarios {
  names: List<Text> = [
    `"a ""b"""`,
    "\"two\nlines\"",
    "\"a\rb\"",
    "\u{feff}é",
    `\.`,
    "long".repeat(20),
  ]
  rows = List.filled_by(36, i => "{names[i / 6]},{names[i % 6]},{10.pow(i % 9)}\n")
  with_files("region,town,population\n" + rows.join(""), rules, () => {
    command = "tables towns board --setting even --runs 11"
    expect run_command(command) == CommandResult { stdout: run_command("{command} --plain").stdout }
  })
}

// Its figures were worked out separately, from what `tables` prints for the same runs.
const expected_report: [u8] = embed "../test/report.out"

test "the report, from both versions" with scenarios {
  command = "report towns board --runs 50 --towns 2{each("", " --plain")}"
  expect_output(towns, rules, command, expected_report.utf8_lossy())
}

fn report_with(before: Str, after: Str) -> Text {
  scenarios.write_file("changed", rules.replace(before, after))
  run_command("report towns changed --runs 50 --towns 0").stdout
}

test "nothing is recommended if every setting is under the minimum" with scenarios {
  with_files(towns, rules, () => {
    expect report_with(`"minimum_noise": 1`, `"minimum_noise": 1.001`).lines().last_items(4) == [
      "NO SETTING IS RECOMMENDED",
      "Ruled out: exact has less noise than the minimum of 1.001.",
      "Ruled out: even has less noise than the minimum of 1.001.",
      "Ruled out: top has less noise than the minimum of 1.001.",
    ]
  })
}

test "a recommendation that misses a target says so" with scenarios {
  with_files(towns, rules, () => {
    text = report_with(`"town": 4`, `"town": 0.1`)
    expect text.contains("RECOMMENDED: even\nNo allowed setting meets every target.")
    expect text.contains("This one comes closest, and misses: average error, town.\n")
    expect not text.contains("MOST INFLATED")
  })
}

test "a setting's name can't add a line to the report" with scenarios {
  with_files(towns, rules, () => {
    lines = report_with("exact", `x\nRECOMMENDED: x`).lines()
    expect lines.filter(line => line.starts_with("RECOMMENDED")) == ["RECOMMENDED: even"]
  })
}

test "faulty input is refused, with the name of its file" with scenarios {
  with_files(towns, rules, () => {
    scenarios.write_file("bad", "town,population\nWeir,-1\n")
    expect run_command("tables bad board --setting even")
      == refused("bad: line 2: a population is a whole number from 0 to 2,000,000,000")
    expect run_command("tables towns x --setting even") == refused(`"x": no such file or folder`)
    expect run_command("tables towns board --setting odd")
      == refused("the board has no setting named odd")
    expect run_command("tables towns board --setting even --runs 0").exit_code == 2
    expect run_command("--help").stdout.contains("usage")
  })
}

test "a name can't be both recommended and ruled out" with scenarios {
  twins = rules.replace(`"exact"`, `"even "`)
  message = "board: each setting needs a name of its own"
  expect_refusal(towns, twins, "report towns board --runs 50", message)
}

fn damaged(text: Str, position: Size, new_byte: u8?) -> Text {
  var bytes = copy text.bytes
  index = position % bytes.size
  if new_byte is some(byte) { bytes[index] = byte } else { bytes.truncate(index) }
  bytes.utf8_lossy()
}

test "damaged input doesn't crash or hang the readers" (position: u16, new_byte: u8?) {
  table = places.parse(towns)
  tasks.isolated(limits: tasks.Limits { cpu: :total(1s), memory: 1 << 28 }, () => {
    _ = places.parse(damaged(towns, position, new_byte)) catch _ {}
    _ = board.parse(damaged(rules, position, new_byte), table) catch _ {}
  })
}

test "a reader that goes away ends the tool with 141" with scenarios {
  with_files(towns, rules, () => {
    process = start_command("tables towns board --setting even")
    process.close_output()
    expect process.wait_for_exit(1m) == 141
  })
}

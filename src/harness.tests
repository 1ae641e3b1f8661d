// What the tests of the whole program share. They run the real main on a simulated machine, and a
// new one goes in the file for its subject:
// - main.tests: the command line, the two files and the layout of the output
// - whole_exact.tests: exact levels
// - whole_search.tests: the search
// - whole_verdict.tests: targets, and which setting is recommended
// - whole.tests: a slow model of the report
//
// For one command, call `expect_output` or `expect_refusal`. For more, call `run_command` inside
// `with_files`. Each way that a board can be faulty is tried more directly, in board.tests.
import server/scenarios { CommandResult, run_command }
import ./main

// The table of most of the owner's cases.
pub const counties = """
  county,town,population
  Fell,Ashby,0
  Fell,Birk,4
  Fell,Carr,27
  Fell,Dale,610
  Moor,Esk,1
  Moor,Ford,22
  Moor,Garth,1450
  """

// The machine's two files are named "towns" and "board".
pub fn with_files(towns: Str, board: Str, scene: fn()) {
  scenarios.run(main.main, autostart: false, files: [("towns", towns), ("board", board)], scene)
}

pub fn expect_output(towns: Str, board: Str, command: Str, stdout: Str) {
  with_files(towns, board, () => { expect run_command(command) == CommandResult { stdout } })
}

pub fn expect_refusal(towns: Str, board: Str, command: Str, message: Str) {
  with_files(towns, board, () => { expect run_command(command) == refused(message) })
}

// A message about a file starts with its name, as in "board: there are no targets".
pub fn refused(message: Str) -> CommandResult {
  CommandResult { exit_code: 2, stderr: "privacy-noise: {message}\n" }
}

// A row of `tables`. A place's path has as many names as its depth.
pub data Row { run: Int, path: List<Text>, truth: Int, count: Int }

pub fn number(cell: Str) -> Int { cell.parse_digits(10) else panic("{cell} isn't a count") }

// Reads what `tables` printed, so long as no name needed quotes.
pub fn read_rows(text: Str) -> List<Row> {
  text.lines()[1..].map(line => {
    cells = line.split(',').map(cell => Text(cell))
    end = cells.size - 2
    path = cells[1..end].filter(name => not name.is_empty())
    Row { run: number(cells[0]), path, truth: number(cells[end]), count: number(cells[end + 1]) }
  })
}

// Each run is there once, and in each of them every place above the towns is the sum of its parts.
pub fn expect_to_add_up(rows: [Row], runs: Int, town_depth: Size) {
  expect rows.filter(row => row.path.is_empty()).map(row => row.run)
    == List.filled_by(runs, i => i + 1)
  for run in rows.chunks_by(row => row.run) {
    for parent in run.filter(row => row.path.size < town_depth) {
      depth = parent.path.size
      parts = run.filter(row => row.path.size == depth + 1 and row.path[..depth] == parent.path)
      expect parts.sum(row => row.count) == parent.count
    }
  }
}

// Works a report out again from what `tables` prints, using none of the program's code or its
// model.
import random
import server/scenarios { run_command }
import ./harness { Row, expect_to_add_up, number, read_rows, with_files }

const names = ["a", "b", "c"]
const thresholds = [2, 12]
const minimum = 2

// A figure over its limit, in millionths, rounded up.
fn strain(sum: Int, rows: Size, limit: Int) -> Int {
  (sum.abs() * 1_000_000).ceil_div(rows * limit)
}

// Each target's strain, from the worst down. The limits are 6 for a region's error, 5 for a town's,
// 2 for bias and 25% for crossings.
fn target_strains(rows: [Row]) -> List<Int> {
  (regions, towns) =
    (rows.filter(row => row.path.size == 1), rows.filter(row => row.path.size == 2))
  var bias = 0, crossings = 0
  for _, band in towns.group_by(row => (row.truth >= 1, row.truth >= 10)) {
    bias = max(bias, strain(band.sum(row => row.count - row.truth), band.size, 2))
  }

  for threshold in thresholds {
    wrong = towns.count(row => (row.count >= threshold) != (row.truth >= threshold))
    crossings = max(crossings, strain(100 * wrong, towns.size, 25))
  }

  region_error = strain(regions.sum(row => (row.count - row.truth).abs()), regions.size, 6)
  town_error = strain(towns.sum(row => (row.count - row.truth).abs()), towns.size, 5)
  [region_error, town_error, bias, crossings].sorted_by(each => -each)
}

test "the report recommends what the printed tables call for" (seed: Int) with scenarios {
  set_time_limit(120s)
  var rng = random.new(seed)
  towns = List.filled_by(
    1 + rng.below(6),
    i => "r{rng.below(2)},t{i},{[0, 1, 2, 9, 10, 12, 40][rng.below(7)]}\n",
  )

  // Settings often tie, or are under the minimum, or are too loud for 16-bit lanes.
  noises = names.map(_ => [1, 2, 2, 3, 150][rng.below(5)])
  settings = List.filled_by(names.size, i => {
    shares = "\{\"total\": 1, \"region\": 1, \"town\": {1 + 3 * rng.below(2)}}"
    "\{\"name\": \"{names[i]}\", \"noise\": {noises[i]}, \"shares\": {shares}}"
  })

  targets = `{"average_error": {"town": 5, "region": 6}, "town_bias": 2, "wrong_side_percent": 25}`
  board = """
    \{"minimum_noise": {minimum}, "funding_thresholds": {thresholds.reversed()}, "town_sizes": [10, 1],
      "targets": {targets}, "settings": [{settings.join(", ")}]}
    """
  runs = [1, 31, 33, 65][rng.below(4)]
  inputs = "towns board --runs {runs} --seed={seed}"
  table = "region,town,population\n" + towns.join("")
  with_files(table, board, () => {
    strains = names.map(name => {
      rows = read_rows(run_command("tables {inputs} --setting {name}").stdout)
      expect_to_add_up(rows, runs, town_depth: 2)
      target_strains(rows)
    })

    lines = run_command("report {inputs}").stdout.lines().map(line => Text(line))
    worst =
      lines.first_where(line => line.starts_with("worst, as")) else panic("there is a last row")
    expect worst.words().list().last_items(names.size).map(cell => number(cell.replace(",", "")))
      == strains.map(each => each[0].ceil_div(10_000))

    allowed = List.filled_by(names.size, i => i).filter(i => noises[i] >= minimum)
    best = allowed.min_by(i => (strains[i], -noises[i], i))
    expect lines.filter(line => line.contains("RECOMMENDED"))
      == [if best is some(i) { "RECOMMENDED: {names[i]}" } else { "NO SETTING IS RECOMMENDED" }]
    expect lines.has("It meets every target.") == (best is some(i) and strains[i][0] <= 1_000_000)
  })
}

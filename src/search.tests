import random
import ./board { Target }
import ./divisions { Divisions, Range, Step }
import ./exact_levels { ExactLevels }
import ./samples { table_of }
import ./summary
import ./tally
import ./trial { Runs, Trial }

const towns = """
  county,town,population
  Fell,Ashby,0
  Fell,Birk,4
  Fell,Carr,27
  Moor,Esk,1
  Moor,Ford,22
  """

fn board_with(minimum_noise: Scale, targets: [Target]) -> Board {
  exact = ExactLevels { count: 0 }
  Board { minimum_noise, exact, thresholds: [25], town_sizes: [1, 10], targets, settings: [] }
}

fn search_of(step: Step, minimum: Scale, runs: Runs, seed: Int) -> Search {
  divisions = Divisions.of(step, [Range { least: 1, most: 100 }; 3], minimum)
    else panic("there is a division")
  Search { divisions, count: divisions.count(1000) else panic("there are few"), runs, seed }
}

// Simulates just the one setting, with the plain version.
fn strains_alone(table: Table, board: Board, search: Search, setting: Setting) -> List<Int> {
  var stock = Stock()
  asked = Trial(board, [setting], 0, search.seed, search.runs, edit stock)
  figures = summary.summarize(table, asked, tally.plain_tally(table, asked), 0)
  Outcome(setting, figures, board.targets).scores.map(score => score.strain)
}

const all_targets: List<Target> = [
  Target { measure: :average_error(0), limit: 4 },
  Target { measure: :average_error(1), limit: 4 },
  Target { measure: :average_error(2), limit: 2 },
  Target { measure: :town_bias, limit: 2 },
  Target { measure: :wrong_side, limit: 10 },
]

// With so few runs and such little noise, scores often tie. There's more than one round.
test "the best division is the best of them all, each scored alone" (seed: Int) {
  set_time_limit(120s)
  var rng = random.new(seed)
  minimum: Scale = if rng.below(2) == 0 { 0.2 } else { 1 }
  always = rng.below(all_targets.size)
  chosen = all_targets.filter(target => target == all_targets[always] or rng.below(2) == 0)
  (table, board) = (table_of(towns), board_with(minimum, chosen))
  search = search_of(10, minimum, Runs(1 + rng.below(3)), seed)

  var ranked = List<(List<Int>, List<Share>)>()
  for total in 1..=8 {
    for county in 1..=9 - total {
      shares = [total, county, 10 - total - county].map(tens => Share(10 * tens))
      strains = strains_alone(table, board, search, Setting("any", minimum, shares))
      ranked.push((strains.sorted_by(strain => -strain), shares))
    }
  }

  version: Version = if rng.below(4) == 0 { :simd(2) } else { :plain }
  best = Judge { table, board, search, version }.best()
  expect (best.strains, best.shares) == ranked.min()
}

test "when all the divisions tie, the smallest shares at the top win" {
  (table, board) = (table_of(towns), board_with(0.001, all_targets))
  judge = Judge { table, board, search: search_of(10, 0.001, 2, 0), version: :plain }
  best = judge.best()
  expect best.shares == [10, 10, 80] and best.strains == [0, 0, 0, 0, 0]
}

test "the louder settings go up by 5% of the minimum, rounded up, to four times it" {
  noises = louder_settings(1.001, [50, 50]).map(setting => setting.noise)
  expect noises.size == 60 and noises[..3] == [1.052, 1.102, 1.152] and noises[59] == 4.004
  expect louder_settings(0.001, [50, 50])[0].noise == 0.002
}

test "the louder settings end at the limit on noise" {
  expect louder_settings(2000, [25, 75]).map(setting => setting.scales[0])
    == [8400, 8800, 9200, 9600, 10_000]
  expect louder_settings(2500, [25, 75]).is_empty()
}

// With so few runs, a louder setting often meets the targets again after a miss.
test "the noisiest setting is the last before the first miss" (seed: Int) {
  set_time_limit(120s)
  var rng = random.new(seed)
  minimum: Scale = if rng.below(2) == 0 { 0.201 } else { 0.7 }
  (table, board) = (table_of(towns), board_with(minimum, all_targets[rng.below(4)..]))
  search = search_of(25, minimum, Runs(1 + rng.below(3)), seed)
  findings = Judge { table, board, search, version: :plain }.findings()
  expect findings.found == Setting("found", minimum, findings.shares)

  var met = List<Setting>()
  for twentieths in 20..=80 {
    noise = Scale(Thousandths.units((minimum.units * twentieths + 19) / 20))
    setting = Setting("noisiest", noise, findings.shares)
    if strains_alone(table, board, search, setting).any(strain => strain > 1_000_000) { break }
    met.push(setting)
  }

  expect findings.meets_targets == (met.size > 0)
  expect findings.noisiest == if met.size > 1 { met.last() } else { none }
}

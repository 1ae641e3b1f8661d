import random
import ./board { Boundary }
import ./noise { Sampler, Scale, Stock }
import ./samples { any_samplers, any_table, even_samplers, table_of }

type FewRuns = u32 where 1 <= it <= 100

fn trial_of(samplers: [List<Sampler>], thresholds: [Boundary], seed: Int, runs: Runs) -> Trial {
  Trial { samplers, thresholds, town_sizes: [1, 10, 100], listed_towns: 3, seed, runs }
}

test "any sections and jobs give the plain tally" (
  seed: Int,
  runs: FewRuns,
  job_runs: FewRuns,
  listed: u8,
) {
  table = any_table(seed)
  samplers = [any_samplers(table, seed), any_samplers(table, ~seed)]
  asked = Trial {
    ..trial_of(samplers, [1, 2, 10, 2_000_000_000], seed, runs),
    listed_towns: listed % 30,
  }

  expect fast_tally(table, asked, 3, each(0, 64), job_runs) == plain_tally(table, asked)
}

fn expect_plain_tally(table: Table, asked: Trial) {
  expect fast_tally(table, asked, 2, 1, asked.runs) == plain_tally(table, asked)
}

// From next to nothing, to the loudest that a deck holds, and past it.
const mixed: List<Scale> = [0.001, 3, 12, 200, 250, 10_000]

test "groups of quiet and loud settings give the plain tally" (seed: Int) {
  set_time_limit(120s)
  table = any_table(seed)
  var rng = random.stream(seed, 2), stock = Stock()
  samplers = List.filled_by(
    4 + rng.below(7),
    _ => table.levels.map(_ => stock.sampler(mixed[rng.below(mixed.size)])),
  )
  expect_plain_tally(table, trial_of(samplers, [1, 10, 300, 9000], seed, u32(1 + rng.below(70))))
}

// Towns of 0 to 299 people, with `per_county` in each county.
fn counties(towns: Size, per_county: Size) -> Table {
  rows = List.filled_by(towns, i => "c{i / per_county},t{i},{i * i * 7 % 300 * (i % 3) / 2}\n")
  table_of("county,town,population\n" + rows.join(""))
}

test "a job of several blocks gives the plain tally" {
  table = counties(9, 5)
  samplers = even_samplers(table, each(12, 200))
  expect_plain_tally(table, trial_of([samplers], [25], 3, max_block_runs + 70))
}

test "a family with too many towns for 16-bit lanes gives the plain tally" {
  set_time_limit(120s)
  table = counties(4097, 4097)
  expect_plain_tally(table, trial_of([even_samplers(table, 3)], [1], 3, 9))
}

test "a family whose errors add up past 16 bits gives the plain tally" {
  set_time_limit(120s)
  table = table_of("county,town,population\n" + List.filled_by(340, i => "c,t{i},5000\n").join(""))
  expect_plain_tally(table, trial_of([[Sampler(3), Sampler(3), Sampler(180)]], [1], 3, 9))
}

test "more thresholds than an outline lists give the plain tally" {
  table = counties(6, 6)
  thresholds = List.filled_by(40, i => Boundary(5 * i + 1))
  expect_plain_tally(table, trial_of([even_samplers(table, 3)], thresholds, 3, 9))
}

test "each run is counted once, at the edges of batches too" {
  runs: Runs = each(1, 31, 32, 33, 64, 97)
  table = table_of("town,population\nAshby,5\n")
  samplers = even_samplers(table, 3)
  counts = List.filled_by(runs, run => plain.publish(table, samplers, 7, run)[1][0])

  tally = fast_tally(table, trial_of([samplers], [5, 6], 7, runs), 3)
  net = counts.sum() - 5 * runs
  expect tally.most_inflated == [Gain { town: 0, nets: [net], overall: net }]
  expect tally.totals[0].band_nets == [0, net, 0, 0]
  expect tally.totals[0].distances[1] == counts.sum(count => (count - 5).abs())

  // A town that's exactly at a threshold is funded, so it can only lose by crossing.
  var crossed = Crossed(2)
  crossed.add(0, :lost, counts.count(count => count <= 4))
  crossed.add(1, :gained, counts.count(count => count >= 6))
  expect tally.totals[0].crossed == crossed
}

test "towns that gain the same are listed in order, across sections too" {
  table = table_of("county,town,population\na,a,1\na,b,1\nb,a,1\nb,b,1\nc,a,1\n")
  asked = trial_of([even_samplers(table, 0.001)], [], 1, 1)
  tally = fast_tally(table, asked, 2, 0)
  expect tally.most_inflated.map(gain => gain.town) == [0, 1, 2]
}

// In a test, the library finishes each job before it starts the next, so this one does the dealing.
test "jobs that overlap, and finish in any order, give the plain tally" (seed: Int, runs: FewRuns) {
  table = any_table(seed)
  samplers = [if seed % 4 == 0 { even_samplers(table, 0.001) } else { any_samplers(table, seed) }]
  asked = trial_of(samplers, [2, 10], seed, runs)
  var rng = random.new(seed)
  expect tally_in_any_order(table, asked, 0, 40, 4, count => rng.below(count))
    == plain_tally(table, asked)
}

import ./samples { any_samplers, any_table, even_samplers, table_of }

type Workers = Int where 1 <= it <= 4
type FewRuns = u32 where 1 <= it <= 100

test "any number of workers give the plain tally" (seed: Int, runs: FewRuns, workers: Workers) {
  table = any_table(seed)
  thresholds: List<Boundary> = [1, 2, 10, 2_000_000_000]
  trial = Trial { samplers: any_samplers(table, seed), thresholds, seed, runs }
  expect fast_tally(table, trial, workers) == plain_tally(table, trial)
}

test "each run is counted once, at the edges of batches too" {
  runs: Runs = each(1, 31, 32, 33, 64, 97)
  table = table_of("town,population\nAshby,5\n")
  trial = Trial { samplers: even_samplers(table, 3), thresholds: [5, 6], seed: 7, runs }
  counts = List.filled_by(runs, run => plain.publish(table, trial.samplers, 7, run)[1][0])

  tally = fast_tally(table, trial, 3)
  expect tally.errors[1]
    == [Errors { net: counts.sum() - 5 * runs, distance: counts.sum(count => (count - 5).abs()) }]

  // A town that's exactly at a threshold is funded, so it can only lose by crossing.
  expect tally.crossed[0] == Crossed { gained: 0, lost: counts.count(count => count <= 4) }
  expect tally.crossed[1] == Crossed { gained: counts.count(count => count >= 6), lost: 0 }
}

test "the largest errors that the limits allow fit in a row's sums" {
  worst = i32(places.max_levels << 18)
  all: Row = [-1; lane_count]
  expect row_errors([worst; lane_count], 0, all) == Errors { net: 32 * worst, distance: 32 * worst }
  expect row_errors([0; lane_count], worst, all)
    == Errors { net: -32 * worst, distance: 32 * worst }
}

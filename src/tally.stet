// Runs one setting many times, and adds up each place's errors.
import parallel
import cpu/simd
import cpu/simd512
import ./board { Board, Boundary }
import ./lanes { Row, Scratch, lane_count }
import ./noise { Sampler }
import ./places { Population, Table }
import ./plain
import ./setting { Setting }

pub type Runs = u32 where it >= 1, "must be at least 1"

pub data Trial { samplers: List<Sampler>, thresholds: List<Boundary>, seed: Int, runs: Runs }

// Sums over the runs of published - true, and of its size.
pub data Errors { net: Int = 0, distance: Int = 0 }

pub data Tally {
  errors: List<List<Errors>>,   // By depth, and then by place.
  wrong_side: List<List<u32>>,  // By threshold and then by town, the runs that wrongly crossed it.
}

pub fn Trial.new(board: Board, setting: Setting, seed: Int, runs: Runs) -> Trial {
  samplers = setting.scales.map(scale => Sampler(scale))
  Trial { samplers, thresholds: board.thresholds, seed, runs }
}

fn Tally.new(table: Table, trial: Trial) -> Tally {
  Tally {
    errors: table.levels.map(level => List.filled(level.counts.size, Errors {})),
    wrong_side: trial.thresholds.map(_ => List.filled(table.towns().counts.size, u32(0))),
  }
}

pub fn plain_tally(table: Table, trial: Trial) -> Tally {
  var tally = Tally(table, trial)
  for run in 0..trial.runs {
    published = plain.publish(table, trial.samplers, trial.seed, run)
    for depth, counts in published {
      for place, count in counts {
        error = count - table.levels[depth].counts[place]
        tally.errors[depth][place].net += error
        tally.errors[depth][place].distance += error.abs()
      }
    }

    for i, threshold in trial.thresholds {
      for town, truth in table.towns().counts {
        is_funded = published[table.town_depth()][town] >= threshold
        if is_funded != (truth >= threshold) { tally.wrong_side[i][town] += 1 }
      }
    }
  }

  tally
}

// Deals the batches out among the workers. The sums are exact, so their number has no effect.
pub fn fast_tally(table: Table, trial: Trial, workers: Int) -> Tally {
  require workers >= 1
  tested claim same as plain_tally

  busy = min(workers, Int(trial.runs).ceil_div(lane_count))
  var tallies = parallel.filled_by(busy, worker => tally_batches(table, trial, worker, busy))
  var total = tallies.pop() else panic("there is at least one run")
  for tally in tallies { total.merge(tally) }
  total
}

fn Tally.merge(edit self, other: Tally) {
  for depth, edit level in @errors {
    for place, edit errors in level {
      errors.net += other.errors[depth][place].net
      errors.distance += other.errors[depth][place].distance
    }
  }

  for i, edit towns in @wrong_side {
    for town, edit runs in towns { runs += other.wrong_side[i][town] }
  }
}

simd fn tally_batches(table: Table, trial: Trial, worker: Size, workers: Size) -> Tally {
  simd.enable_gathers()
  simd512.enable()
  var tally = Tally(table, trial), scratch = Scratch(table)
  var first_run = worker * lane_count
  while first_run < trial.runs {
    // All ones in the lanes that count. The last batch may have more lanes than there are runs.
    var wanted: Row = [0; lane_count]
    for k in 0..lane_count {
      wanted[k] = if first_run + k < trial.runs { -1 } else { 0 }
    }

    lanes.run_batch(
      table,
      trial.samplers,
      trial.seed,
      first_run,
      edit scratch,
      (depth, first, family) => {
        thresholds =
          trial.thresholds[..if depth == table.town_depth() { trial.thresholds.size } else { 0 }]
        truths = table.levels[depth].counts[first..first + family.size]
        edit sums = tally.errors[depth][first..first + family.size]
        for at, row in family {
          errors = row_errors(row, truths[at], wanted)
          sums[at].net += errors.net
          sums[at].distance += errors.distance
          for i, threshold in thresholds {
            // Most towns are further from a threshold than all of the batch's errors put together.
            if (Int(truths[at]) - threshold).abs() <= errors.distance {
              tally.wrong_side[i][first + at] += crossings(row, truths[at], threshold, wanted)
            }
          }
        }
      },
    )

    first_run += workers * lane_count
  }

  tally
}

// Each level adds less than 2^18 to an error, so 32 lanes of 100 levels' errors fit in an i32.
inline fn row_errors(row: Row, truth: Population, wanted: Row) -> Errors {
  var net: i32 = 0, above: i32 = 0
  for k in 0..lane_count {
    error = (row[k] -% truth) & wanted[k]
    net = net +% error
    above = above +% max(error, 0)
  }

  Errors { net, distance: 2 * Int(above) - net }
}

inline fn crossings(row: Row, truth: Population, threshold: Boundary, wanted: Row) -> u32 {
  var crossed: u32 = 0
  for k in 0..lane_count {
    // Two counts are on different sides if their differences from it have different signs.
    signs = ((row[k] -% threshold) ^ (truth -% threshold)) & wanted[k]
    crossed = crossed +% (u32.wrap(signs) >> 31)
  }

  crossed
}

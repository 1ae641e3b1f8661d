// Runs one setting many times, and adds up each place's errors.
import parallel
import cpu/simd
import cpu/simd512
import ./board { Board, Boundary }
import ./lanes { Row, lane_count, run_batch }
import ./noise { Sampler }
import ./places { Population, Table }
import ./plain
import ./sections
import ./setting { Setting }

pub type Runs = u32 where it >= 1, "must be at least 1"

pub data Trial { samplers: List<Sampler>, thresholds: List<Boundary>, seed: Int, runs: Runs }

// Sums over the runs of published - true, and of its size.
pub data Errors { net: Int = 0, distance: Int = 0 }

// Sums over the runs of the towns that wrongly reached a threshold, and that wrongly fell short.
pub data Crossed { gained: Int = 0, lost: Int = 0 }

pub data Tally {
  errors: List<List<Errors>>,  // By depth, and then by place.
  crossed: List<Crossed>,      // By threshold.
}

// One threshold's crossings so far, in each run of a batch.
data LaneCrossed { threshold: Boundary, gained: Row = [0; lane_count], lost: Row = [0; lane_count] }

pub fn Trial.new(board: Board, setting: Setting, seed: Int, runs: Runs) -> Trial {
  samplers = setting.scales.map(scale => Sampler(scale))
  Trial { samplers, thresholds: board.thresholds, seed, runs }
}

fn Tally.new(table: Table, trial: Trial) -> Tally {
  Tally {
    errors: table.levels.map(level => List.filled(level.counts.size, Errors {})),
    crossed: trial.thresholds.map(_ => Crossed {}),
  }
}

pub fn plain_tally(table: Table, trial: Trial) -> Tally {
  var tally = Tally(table, trial)
  for run in 0..trial.runs {
    published = plain.publish(table, trial.samplers, trial.seed, run)
    for depth, counts in published {
      for place, count in counts {
        error = count - table.levels[depth].counts[place]
        tally.errors[depth][place].net += error
        tally.errors[depth][place].distance += error.abs()
      }
    }

    for i, threshold in trial.thresholds {
      for town, truth in table.towns().counts {
        count = published[table.town_depth()][town]
        if truth < threshold <= count { tally.crossed[i].gained += 1 }
        if count < threshold <= truth { tally.crossed[i].lost += 1 }
      }
    }
  }

  tally
}

// Deals the batches out among the workers. The sums are exact, so their number has no effect.
pub fn fast_tally(table: Table, trial: Trial, workers: Int) -> Tally {
  require workers >= 1
  tested claim same as plain_tally

  busy = min(workers, Int(trial.runs).ceil_div(lane_count))
  var tallies = parallel.filled_by(busy, worker => tally_batches(table, trial, worker, busy))
  var total = tallies.pop() else panic("there is at least one run")
  for tally in tallies { total.merge(tally) }
  total
}

fn Tally.merge(edit self, other: Tally) {
  for depth, edit level in @errors {
    for place, edit errors in level {
      errors.net += other.errors[depth][place].net
      errors.distance += other.errors[depth][place].distance
    }
  }

  for i, edit crossed in @crossed {
    crossed.gained += other.crossed[i].gained
    crossed.lost += other.crossed[i].lost
  }
}

simd fn tally_batches(table: Table, trial: Trial, worker: Size, workers: Size) -> Tally {
  simd.enable_gathers()
  simd512.enable()
  var tally = Tally(table, trial)
  whole = sections.whole(table)
  for first_run in worker * lane_count..Int(trial.runs) by workers * lane_count {
    // The last batch may have more lanes than there are runs. `wanted` is all ones in those that
    // count.
    run_count = min(lane_count, trial.runs - first_run)
    var wanted: Row = [0; lane_count]
    wanted[..run_count].fill(-1)

    var crossings = trial.thresholds.map(threshold => LaneCrossed { threshold })
    run_batch(table, whole, trial.samplers, trial.seed, first_run, (depth, first, family) => {
      truths = table.levels[depth].counts[first..first + family.size]
      add_errors(edit tally.errors[depth][first..first + family.size], family, truths, wanted)
      if depth == table.town_depth() {
        for edit crossed in crossings { crossed.add(family, truths) }
      }
    })

    for i, crossed in crossings {
      tally.crossed[i].gained += crossed.gained[..run_count].sum(count => Int(count))
      tally.crossed[i].lost += crossed.lost[..run_count].sum(count => Int(count))
    }
  }

  tally
}

inline fn add_errors(edit sums: [Errors], family: [Row], truths: [Population], wanted: Row) {
  require sums.size == family.size, truths.size == family.size

  for i, row in family {
    errors = row_errors(row, truths[i], wanted)
    sums[i].net += errors.net
    sums[i].distance += errors.distance
  }
}

// Each level adds less than 2^18 to an error, so 32 lanes of 100 levels' errors fit in an i32.
inline fn row_errors(row: Row, truth: Population, wanted: Row) -> Errors {
  var net: i32 = 0, above: i32 = 0
  for k in 0..lane_count {
    error = (row[k] -% truth) & wanted[k]
    net = net +% error
    above = above +% max(error, 0)
  }

  Errors { net, distance: 2 * Int(above) - net }
}

// A lane counts each town at most once, so it can't overflow.
inline fn LaneCrossed.add(edit self, family: [Row], truths: [Population]) {
  require truths.size == family.size

  threshold: i32 = @threshold
  var gained = @gained, lost = @lost
  for i, row in family {
    // No count is negative or reaches the largest i32, so one of the two tests always fails.
    is_funded = truths[i] >= threshold
    gains_from = if is_funded { i32.max_value() } else { threshold }
    loses_below = if is_funded { threshold } else { 0 }
    for k in 0..lane_count {
      gained[k] = gained[k] +% if row[k] >= gains_from { 1 } else { 0 }
      lost[k] = lost[k] +% if row[k] < loses_below { 1 } else { 0 }
    }
  }

  (@gained, @lost) = (gained, lost)
}

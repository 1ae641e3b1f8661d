// One core's share of a tally: every setting, for some runs of one section.
import cpu/simd
import cpu/simd512
import ./board { Boundary }
import ./lanes { Row, lane_count, run_batch }
import ./places { Population, Table }
import ./sections { Section }
import ./trial { Trial }

pub const block_runs = 512

pub data Job { section: Size, first_run: Size, end_run: Size }

// Sums over the runs of the towns that wrongly reached a threshold, and that wrongly fell short.
pub data Crossed { gained: Int = 0, lost: Int = 0 }

pub data Sums {
  distances: List<List<i128>>,   // By setting, and then by depth.
  crossed: List<List<Crossed>>,  // By setting, and then by threshold.
  nets: List<Int>,               // By the section's town, and then by setting.
}

// Sums over a row's lanes of the error, and of its size.
data Errors { net: Int, distance: Int }

pub simd fn run(table: Table, trial: Trial, section: Section, job: Job) -> Sums {
  simd.enable_gathers()
  simd512.enable()
  (bounds, span) = (table.towns().bounds[..], section.spans[table.town_depth()])
  settings = trial.setting_count()
  var sums = Sums {
    distances: List.filled(settings, List.filled(table.levels.size, 0)),
    crossed: List.filled(settings, trial.thresholds.map(_ => Crossed {})),
    nets: List.filled((bounds[span.end] - bounds[span.first]) * settings, 0),
  }

  for setting, samplers in trial.samplers {
    for first_run in job.first_run..job.end_run by lane_count {
      // The last batch may have more lanes than there are runs. `wanted` is all ones in those that
      // count.
      var wanted: Row = [0; lane_count]
      wanted[..min(lane_count, job.end_run - first_run)].fill(-1)

      run_batch(table, section, samplers, trial.seed, first_run, (depth, start, family) => {
        truths = table.levels[depth].counts[start..start + family.size]
        is_towns = depth == table.town_depth()
        for i, row in family {
          errors = row_errors(row, truths[i], wanted)
          sums.distances[setting][depth] += errors.distance
          if is_towns {
            sums.nets[(start + i - bounds[span.first]) * settings + setting] += errors.net
          }
        }

        if is_towns {
          for i, edit crossed in sums.crossed[setting] {
            crossed.add(trial.thresholds[i], family, truths, wanted)
          }
        }
      })
    }
  }

  sums
}

// Each level adds less than 2^18 to an error, so 32 lanes of 100 levels' errors fit in an i32.
inline fn row_errors(row: Row, truth: Population, wanted: Row) -> Errors {
  var net: i32 = 0, above: i32 = 0
  for k in 0..lane_count {
    error = (row[k] -% truth) & wanted[k]
    net = net +% error
    above = above +% max(error, 0)
  }

  Errors { net, distance: 2 * Int(above) - net }
}

// A lane counts each town at most once, so it can't overflow.
inline fn Crossed.add(
  edit self,
  threshold: Boundary,
  family: [Row],
  truths: [Population],
  wanted: Row,
) {
  require truths.size == family.size

  var gained: Row = [0; lane_count], lost: Row = [0; lane_count]
  for i, row in family {
    // No count is negative or reaches the largest i32, so one of the two tests always fails.
    is_funded = truths[i] >= threshold
    gains_from: i32 = if is_funded { i32.max_value() } else { threshold }
    loses_below: i32 = if is_funded { threshold } else { 0 }
    for k in 0..lane_count {
      gained[k] = gained[k] +% if row[k] >= gains_from { 1 } else { 0 }
      lost[k] = lost[k] +% if row[k] < loses_below { 1 } else { 0 }
    }
  }

  var all_gained = 0, all_lost = 0
  for k in 0..lane_count {
    all_gained += gained[k] & wanted[k]
    all_lost += lost[k] & wanted[k]
  }

  @gained += all_gained
  @lost += all_lost
}

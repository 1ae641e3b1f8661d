// Turns a tally of each place into the figures that the board looks at.
import ./board { Board, Boundary, Measure }
import ./places { Table }
import ./tally { Crossed, Runs, Tally }

// An exact average, so that rounding never decides whether a target is met.
pub data Mean { sum: i128, count: i128 } where count > 0

// The towns of one range of sizes. The last has no upper end.
pub data Band { low: Int, high: Int?, towns: Size, bias: Mean }

// How many towns a run puts on the wrong side of a threshold.
pub data Crossings { threshold: Boundary, gained: Mean, lost: Mean, percent: Mean }

pub data Summary {
  average_errors: List<Mean>,  // By depth.
  bands: List<Band>,           // A band with no towns is left out.
  crossings: List<Crossings>,
  town_biases: List<Mean>,
}

pub fn Mean.value(self) -> F64 { F64(@sum) / F64(@count) }

pub fn summarize(table: Table, board: Board, tally: Tally, runs: Runs) -> Summary {
  Summary {
    average_errors: tally.errors.map(level => Mean {
      sum: level.sum(errors => i128(errors.distance)),
      count: i128(level.size) * runs,
    }),
    bands: bands(table, board.town_sizes, tally, runs),
    crossings: List.filled_by(board.thresholds.size, i => {
      crossings(table, board.thresholds[i], tally.crossed[i], runs)
    }),
    town_biases: tally.errors[table.town_depth()].map(errors => Mean {
      sum: errors.net,
      count: runs,
    }),
  }
}

fn bands(table: Table, starts: [Boundary], tally: Tally, runs: Runs) -> List<Band> {
  var towns = List.filled(starts.size + 1, 0), sums = List.filled(starts.size + 1, i128(0))
  for town, truth in table.towns().counts {
    band = starts.partition_point(start => start <= truth)
    towns[band] += 1
    sums[band] += tally.errors[table.town_depth()][town].net
  }

  var found = List<Band>()
  for band, count in towns {
    if count == 0 { continue }
    found.push(Band {
      low: if band == 0 { 0 } else { starts[band - 1] },
      high: starts.get(band).map(next => Int(next) - 1),
      towns: count,
      bias: Mean { sum: sums[band], count: i128(count) * runs },
    })
  }

  found
}

fn crossings(table: Table, threshold: Boundary, crossed: Crossed, runs: Runs) -> Crossings {
  decisions = i128(table.towns().counts.size) * runs
  Crossings {
    threshold,
    gained: Mean { sum: crossed.gained, count: runs },
    lost: Mean { sum: crossed.lost, count: runs },
    percent: Mean { sum: 100 * (i128(crossed.gained) + crossed.lost), count: decisions },
  }
}

// Returns every figure that a target on `measure` limits.
pub fn Summary.figures(self, measure: Measure) -> List<Mean> {
  match measure {
    :average_error(depth) => [@average_errors[depth]]
    :town_bias => @bands.map(band => Mean { ..band.bias, sum: band.bias.sum.abs() })
    :wrong_side => @crossings.map(crossings => crossings.percent)
  }
}

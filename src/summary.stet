// Turns one setting's tally into the figures that the board looks at.
import ./board { Board, Boundary, Measure }
import ./job { Crossed }
import ./places { Table }
import ./tally { Tally }
import ./trial { Runs }

// An exact average, so that rounding never decides whether a target is met.
pub data Mean { sum: i128, count: i128 } where count > 0

// The towns of one range of sizes. The last has no upper end.
pub data Band { low: Int, high: Int?, towns: Size, bias: Mean }

// How many towns a run puts on the wrong side of a threshold.
pub data Crossings { threshold: Boundary, gained: Mean, lost: Mean, percent: Mean }

pub data Summary {
  average_errors: List<Mean>,  // By depth.
  bands: List<Band>,           // A band with no towns is left out.
  crossings: List<Crossings>,
  town_biases: List<Mean>,  // Those of the most inflated towns, in order.
}

pub fn Mean.value(self) -> F64 { F64(@sum) / F64(@count) }

pub fn summarize(table: Table, board: Board, tally: Tally, setting: Size, runs: Runs) -> Summary {
  totals = tally.totals[setting]
  Summary {
    average_errors: List.filled_by(table.levels.size, depth => Mean {
      sum: totals.distances[depth],
      count: i128(table.levels[depth].counts.size) * runs,
    }),
    bands: bands(table, board.town_sizes, totals.band_nets, runs),
    crossings: List.filled_by(board.thresholds.size, i => {
      crossings(table, board.thresholds[i], totals.crossed[i], runs)
    }),
    town_biases: tally.most_inflated.map(gain => Mean { sum: gain.nets[setting], count: runs }),
  }
}

fn bands(table: Table, starts: [Boundary], sums: [i128], runs: Runs) -> List<Band> {
  var towns = List.filled(starts.size + 1, 0)
  for truth in table.towns().counts { towns[starts.partition_point(start => start <= truth)] += 1 }

  var found = List<Band>()
  for band, count in towns {
    if count == 0 { continue }
    found.push(Band {
      low: if band == 0 { 0 } else { starts[band - 1] },
      high: starts.get(band).map(next => Int(next) - 1),
      towns: count,
      bias: Mean { sum: sums[band], count: i128(count) * runs },
    })
  }

  found
}

fn crossings(table: Table, threshold: Boundary, crossed: Crossed, runs: Runs) -> Crossings {
  decisions = i128(table.towns().counts.size) * runs
  Crossings {
    threshold,
    gained: Mean { sum: crossed.gained, count: runs },
    lost: Mean { sum: crossed.lost, count: runs },
    percent: Mean { sum: 100 * (i128(crossed.gained) + crossed.lost), count: decisions },
  }
}

// Returns every figure that a target on `measure` limits.
pub fn Summary.figures(self, measure: Measure) -> List<Mean> {
  match measure {
    :average_error(depth) => [@average_errors[depth]]
    :town_bias => @bands.map(band => Mean { ..band.bias, sum: band.bias.sum.abs() })
    :wrong_side => @crossings.map(crossings => crossings.percent)
  }
}

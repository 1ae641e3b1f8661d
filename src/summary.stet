// Turns one setting's tally into the figures that the board looks at.
import ./board { Boundary, Measure }
import ./crossed { Crossed }
import ./figures { Figure, band_net, town_net }
import ./places { Table }
import ./tally { Tally }
import ./trial { Trial, is_in_band }

// An exact average, so that rounding never decides whether a target is met.
pub data Mean { sum: i128, count: i128 } where count > 0

// The towns of one range of sizes. The last has no upper end.
pub data Band { low: Int, high: Int?, towns: Size, bias: Mean }

// How many towns a run puts on the wrong side of a threshold.
pub data Crossings { threshold: Boundary, gained: Mean, lost: Mean, percent: Mean }

pub data Summary {
  average_errors: List<Mean>,  // By depth.
  bands: List<Band>,           // A band with no towns is left out.
  crossings: List<Crossings>,
  town_biases: List<Mean>,  // Those of the most inflated towns, in order.
}

pub fn Mean.value(self) -> F64 { F64(@sum) / F64(@count) }

pub spec fn Band.has(self, truth: Int) -> Bool { @low <= truth and truth <= (@high else truth) }

// Each town is in just one band, whose bias is the average of its own towns' errors over the runs.
pub spec fn are_bands(bands: [Band], table: Table, trial: Trial, setting: Size) -> Bool {
  (every truth in table.towns().counts { bands.count(band => band.has(truth)) == 1 })
    and every band in bands { band.is_right(table, trial, setting) }
}

pub spec fn Band.is_right(self, table: Table, trial: Trial, setting: Size) -> Bool {
  truths = table.towns().counts
  (any i in 0..trial.town_sizes.size + 1 { @is_at(trial.town_sizes, i) })
    and @towns == truths.count(truth => @has(truth))
    and @bias.count == @towns * trial.runs
    and @bias.sum == range_list(0, truths.size).sum(town => {
      if @has(truths[town]) { town_net(table, trial, setting, town) } else { 0 }
    })
}

pub spec fn Band.is_at(self, starts: [Boundary], i: Int) -> Bool {
  0 <= i <= starts.size
    and @low == (if i == 0 { 0 } else { starts[i - 1] })
    and if i == starts.size { @high is none } else { @high is some(high) and high == starts[i] - 1 }
}

pub spec fn Crossings.are_right(self, table: Table, trial: Trial, setting: Size, i: Size) -> Bool {
  i < trial.thresholds.size
    and @threshold == trial.thresholds[i]
    and @gained.sum == Figure { setting, kind: :crossed(i, :gained) }.total(table, trial)
    and @lost.sum == Figure { setting, kind: :crossed(i, :lost) }.total(table, trial)
    and @gained.count == @lost.count == trial.runs
    and @percent.sum == 100 * (@gained.sum + @lost.sum)
    and @percent.count == table.towns().counts.size * trial.runs
}

// The figures are the model's, for one setting.
pub spec fn Summary.is_right(self, table: Table, trial: Trial, setting: Size) -> Bool {
  @average_errors.size == table.levels.size
    and (every depth in 0..table.levels.size {
      @average_errors[depth].sum == Figure { setting, kind: :distance(depth) }.total(table, trial)
        and @average_errors[depth].count == table.levels[depth].counts.size * trial.runs
    })
    and are_bands(@bands, table, trial, setting)
    and @crossings.size == trial.thresholds.size
    and every i in 0..trial.thresholds.size { @crossings[i].are_right(table, trial, setting, i) }
}

pub fn summarize(table: Table, trial: Trial, tally: Tally, setting: Size) -> Summary {
  claim if tally.is_right(table, trial) {
    result.is_right(table, trial, setting)
      and result.town_biases.size == tally.most_inflated.size
      and every i, bias in result.town_biases {
        bias.sum == town_net(table, trial, setting, tally.most_inflated[i].town)
          and bias.count == trial.runs
      }
  }

  (totals, runs) = (tally.totals[setting], trial.runs)
  Summary {
    average_errors: List.filled_by(table.levels.size, depth => Mean {
      sum: totals.distances[depth],
      count: i128(table.levels[depth].counts.size) * runs,
    }),
    bands: bands(table, trial, totals.band_nets, proof_only(setting)),
    crossings: List.filled_by(trial.thresholds.size, i => {
      crossings(table, trial, totals.crossed, i)
    }),
    town_biases: tally.most_inflated.map(gain => Mean { sum: gain.nets[setting], count: runs }),
  }
}

fn bands(table: Table, trial: Trial, sums: [i128], setting: ProofOnly<Size>) -> List<Band> {
  claim if are_band_nets(sums, table, trial, setting) { are_bands(result, table, trial, setting) }

  (starts, truths) = (trial.town_sizes[..], table.towns().counts[..])
  var towns = List.filled(starts.size + 1, 0)
  for done, truth in truths {
    invariant every band in 0..towns.size {
      towns[band] == truths[..done].count(each => is_in_band(starts, band, each))
    }

    towns[trial.band_of(truth)] += 1
  }

  var found = List<Band>()
  for band, count in towns {
    invariant every truth in truths {
      found.count(each => each.has(truth))
        == Int(band > 0 and (band > starts.size or truth < starts[band - 1]))
    }

    invariant if are_band_nets(sums, table, trial, setting) {
      every each in found { each.is_right(table, trial, setting) }
    }

    if count == 0 { continue }
    next = Band {
      low: if band == 0 { 0 } else { starts[band - 1] },
      high: starts.get(band).map(start => Int(start) - 1),
      towns: count,
      bias: Mean { sum: sums[band], count: i128(count) * trial.runs },
    }

    proof has_its_towns(next, table, trial, setting, band, truths.size)
    found.push(next)
  }

  found
}

spec fn are_band_nets(sums: [i128], table: Table, trial: Trial, setting: Size) -> Bool {
  every band, sum in sums {
    sum == band_net(table, trial, setting, band, table.towns().counts.size)
  }
}

proof fn has_its_towns(band: Band, table: Table, trial: Trial, setting: Size, i: Int, towns: Int) {
  require band.is_at(trial.town_sizes, i), 0 <= towns <= table.towns().counts.size
  claim table.towns().counts[..towns].count(truth => band.has(truth))
    == table.towns().counts[..towns].count(truth => is_in_band(trial.town_sizes, i, truth))
  claim band_net(table, trial, setting, i, towns) == range_list(0, towns).sum(town => {
    if band.has(table.towns().counts[town]) { town_net(table, trial, setting, town) } else { 0 }
  })

  if towns > 0 { has_its_towns(band, table, trial, setting, i, towns - 1) }
}

fn crossings(table: Table, trial: Trial, crossed: Crossed, i: Size) -> Crossings {
  (gained, lost, runs) = (crossed.get(i, :gained), crossed.get(i, :lost), trial.runs)
  decisions = i128(table.towns().counts.size) * runs
  Crossings {
    threshold: trial.thresholds[i],
    gained: Mean { sum: gained, count: runs },
    lost: Mean { sum: lost, count: runs },
    percent: Mean { sum: 100 * (i128(gained) + lost), count: decisions },
  }
}

// Returns every figure that a target on `measure` limits.
pub fn Summary.figures(self, measure: Measure) -> List<Mean> {
  match measure {
    :average_error(depth) => [@average_errors[depth]]
    :town_bias => @bands.map(band => Mean { ..band.bias, sum: band.bias.sum.abs() })
    :wrong_side => @crossings.map(crossings => crossings.percent)
  }
}

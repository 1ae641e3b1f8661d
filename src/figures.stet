// The sums that a tally keeps, and what each of them has to be. Only the types are compiled.
part proofs/figures

import ./crossed { Way }
import ./places { Table }
import ./runs { Run }
import ./trial as trials { Trial }

pub type Kind =
  | distance(depth: Size)               // The sizes of one level's errors.
  | crossed(threshold: Size, way: Way)  // The towns that crossed the threshold at this position.
  | net(town: Size)                     // One town's errors.

pub data Figure { setting: Size, kind: Kind }

pub spec fn Kind.depth(self, table: Table) -> Int {
  if self is :distance(depth) { depth } else { table.levels.size - 1 }
}

// What one published count adds.
pub spec fn Kind.score(self, trial: Trial, place: Int, truth: Int, count: Int) -> Int {
  match self {
    :distance(_) => max(count - truth, truth - count)
    :net(town) => if place == town { count - truth } else { 0 }
    :crossed(i, way) => {
      threshold = trial.thresholds.get(i) else return 0
      Int(if way is :gained { truth < threshold <= count } else { count < threshold <= truth })
    }
  }
}

pub spec fn run_of(table: Table, trial: Trial, setting: Int, number: Int) -> Run {
  samplers = if 0 <= setting < trial.samplers.size { trial.samplers[setting] } else { [] }
  Run { table, samplers, seed: trial.seed, number }
}

// What one place adds, in each of the `runs` from `first_run` on.
pub spec fn Figure.at_place(
  self,
  table: Table,
  trial: Trial,
  place: Int,
  first_run: Int,
  runs: Int,
) -> Int {
  opaque

  depth = @kind.depth(table)
  if @setting >= trial.samplers.size or not table.has_place(depth, place) { return 0 }
  range_list(0, runs).sum(run => {
    count = run_of(table, trial, @setting, first_run + run).count(depth, place)
    @kind.score(trial, place, table.levels[depth].counts[place], count)
  })
}

// Rule 6: the sum has each of these places once, for each of these runs.
pub spec fn Figure.over(
  self,
  table: Table,
  trial: Trial,
  start: Int,
  end: Int,
  first_run: Int,
  runs: Int,
) -> Int {
  decreases end - start

  if end <= start { return 0 }
  @over(table, trial, start, end - 1, first_run, runs)
    + @at_place(table, trial, end - 1, first_run, runs)
}

// The figure for the whole table, and all of the trial's runs.
pub spec fn Figure.total(self, table: Table, trial: Trial) -> Int {
  depth = @kind.depth(table)
  if depth >= table.levels.size { return 0 }
  @over(table, trial, 0, table.levels[depth].counts.size, 0, trial.runs)
}

pub spec fn town_net(table: Table, trial: Trial, setting: Size, town: Int) -> Int {
  if not table.has_place(table.levels.size - 1, town) { return 0 }
  Figure { setting, kind: :net(town) }.at_place(table, trial, town, 0, trial.runs)
}

// The errors of those of the first `towns` that are in a band of sizes.
pub spec fn band_net(table: Table, trial: Trial, setting: Size, band: Int, towns: Int) -> Int {
  truths = table.levels[table.levels.size - 1].counts
  if not 0 < towns <= truths.size { return 0 }
  band_net(table, trial, setting, band, towns - 1)
    + if trials.is_in_band(trial.town_sizes, band, truths[towns - 1]) {
      town_net(table, trial, setting, towns - 1)
    } else {
      0
    }
}

// Runs every setting many times, and adds up the errors that the report needs. An *error* is
// published - true.
part tally_plain

import parallel
import ./figures { Figure, Kind, band_net, town_net }
import ./job { Crossed, Job, Worker }
import ./places { Table }
import ./plain { Published }
import ./plan { Plan, max_block_runs }
import ./schedule { Schedule }
import ./slot { batch_size }
import ./sums { Sums }
import ./trial { Runs, Trial }
import ./sections

// One setting's sums over all the runs.
pub data Totals {
  distances: List<i128>,   // The sizes of the errors, by depth.
  band_nets: List<i128>,   // The towns' errors, by band of sizes.
  crossed: List<Crossed>,  // By threshold.
}

// One town's errors over all the runs, by setting, and over all the settings too.
pub data Gain { town: Size, nets: List<Int>, overall: i128 }

pub data Tally {
  totals: List<Totals>,       // By setting.
  most_inflated: List<Gain>,  // The largest gain is first, and a tie goes to the earlier town.
}

pub spec fn Totals.get(self, kind: Kind) -> Int {
  match kind {
    :distance(depth) => if depth < @distances.size { @distances[depth] } else { 0 }
    :crossed(counter) => {
      crossed = @crossed.get(counter / 2) else return 0
      if counter % 2 == 0 { crossed.gained } else { crossed.lost }
    }
    :net(_) => 0
  }
}

pub spec fn Totals.fits(self, table: Table, trial: Trial) -> Bool {
  @distances.size == table.levels.size
    and @crossed.size == trial.thresholds.size
    and @band_nets.size == trial.town_sizes.size + 1
}

pub spec fn Totals.are_right(self, table: Table, trial: Trial, setting: Size) -> Bool {
  @fits(table, trial)
    and (every kind: Kind {
      kind is :net(_) or @get(kind) == Figure { setting, kind }.total(table, trial)
    })
    and every band in 0..@band_nets.size {
      @band_nets[band] == band_net(table, trial, setting, band, table.towns().counts.size)
    }
}

pub spec fn Gain.is_right(self, table: Table, trial: Trial) -> Bool {
  @nets.size == trial.samplers.size
    and @overall == @nets.sum()
    and every setting in 0..@nets.size { @nets[setting] == town_net(table, trial, setting, @town) }
}

// Every sum is the model's, over each of the trial's runs once. This doesn't say which towns are
// listed.
pub spec fn Tally.is_right(self, table: Table, trial: Trial) -> Bool {
  @totals.size == trial.samplers.size
    and (every setting in 0..@totals.size { @totals[setting].are_right(table, trial, setting) })
    and every gain in @most_inflated { gain.is_right(table, trial) }
}

fn Totals.new(table: Table, trial: Trial) -> Totals {
  claim result.fits(table, trial) and every kind: Kind { result.get(kind) == 0 }
  claim every net in result.band_nets { net == 0 }

  Totals {
    distances: List.filled(table.levels.size, 0),
    band_nets: List.filled(trial.town_sizes.size + 1, 0),
    crossed: trial.thresholds.map(_ => Crossed {}),
  }
}

// The jobs that are left, and the tally of those that have finished.
data Agenda {
  tally: Tally,                // Its most inflated towns are only candidates, until it's ranked.
  least_listed: i128? = none,  // A town that gained less than this can't be listed.
  idle: List<Worker>,
  schedule: Schedule,
  unfinished: Map<Size, List<Int>> = Map(),  // By section, its towns' nets so far, as in `Sums`.
  spare: List<List<Int>> = [],               // Finished sections' lists, to use again.
}

// Shares the work among the cores. The sums are exact, so neither the sections, the size of a job
// nor the order in which jobs finish has any effect on them.
pub fn fast_tally(
  table: Table,
  trial: Trial,
  core_count: Int,
  section_ratio: Size = sections.usual_ratio,
  job_runs: Runs? = none,
) -> Tally {
  require core_count >= 1
  tested claim same as plain_tally

  shared = Plan(table, trial, section_ratio)
  parts = shared.sections.size
  runs_per_job = job_runs.map(runs => Size(runs)) else best_job_runs(trial.runs, parts, core_count)
  busy = min(core_count, parts * Int(trial.runs).ceil_div(runs_per_job))
  workers = List.filled_by(busy, _ => Worker(shared))
  done = parallel.work_through(
    Agenda(shared, workers, runs_per_job),
    at_once: busy,
    next: (edit agenda) => agenda.start_job(shared),
    run: (take task) => {
      var (worker, each) = take task
      worker.run(shared, each)
      (worker, each)
    },
    finish: (edit agenda, take task) => {
      (worker, each) = take task
      agenda.finish_job(shared, worker, each)
    },
  )

  done.finish(shared)
}

fn Agenda.new(shared: Plan, take idle: List<Worker>, runs_per_job: Size) -> Agenda {
  Agenda {
    tally: Tally {
      totals: List.filled(shared.trial.setting_count(), Totals(shared.table, shared.trial)),
      most_inflated: [],
    },
    idle,
    schedule: Schedule(shared, runs_per_job),
  }
}

fn Agenda.finish(take self, shared: Plan) -> Tally {
  if not @schedule.is_done() { panic("some runs weren't counted") }
  var tally = @tally
  tally.rank(shared.trial.listed_towns)
  tally
}

fn Agenda.start_job(edit self, shared: Plan) -> (Worker, Job)? {
  if @idle.is_empty() { return none }
  started = try @schedule.start(proof_only(shared))
  (@idle.pop() else panic("a worker is idle"), started)
}

fn Agenda.finish_job(edit self, shared: Plan, take worker: Worker, done: Job) {
  @schedule.finish(proof_only(shared), done)
  @tally.add_totals(worker.sums)
  var nets = @unfinished.swap_remove(done.section) else @spare.pop() else []
  nets.grow_to(worker.sums.nets.size, 0)
  for i, edit net in nets { net += worker.sums.nets[i] }
  if @schedule.has_finished(done.section) {
    @add_towns(shared.table, shared.trial, worker.sums.first_town, nets)
    nets.clear()
    @spare.push(nets)
  } else {
    @unfinished[done.section] = nets
  }

  @idle.push(worker)
}

// Makes enough jobs to keep every core busy to the end, and not many more.
fn best_job_runs(runs: Int, section_count: Size, core_count: Int) -> Size {
  few = (runs * section_count).ceil_div(4 * core_count).round_up(batch_size)
  many = (runs * section_count).ceil_div(64 * core_count).round_up(max_block_runs)
  min(few, many)
}

fn Tally.add_totals(edit self, sums: Sums) {
  for setting, edit totals in @totals {
    for depth, edit distance in totals.distances { distance += sums.distances[setting][depth] }
    for i, edit crossed in totals.crossed {
      crossed.gained += sums.crossed[setting][2 * i]
      crossed.lost += sums.crossed[setting][2 * i + 1]
    }
  }
}

// Keeps just what the report needs of a section's towns.
fn Agenda.add_towns(edit self, table: Table, trial: Trial, first_town: Size, all_nets: [Int]) {
  for i in 0..all_nets.size / trial.setting_count() {
    (town, nets) = (first_town + i, all_nets.chunk(i, trial.setting_count()))
    band = trial.band_of(table.towns().counts[town])
    for setting, net in nets { @tally.totals[setting].band_nets[band] += net }

    overall = nets.sum(net => i128(net))
    if trial.listed_towns == 0 or (@least_listed is some(least) and overall < least) { continue }
    @tally.most_inflated.push(Gain { town, nets: nets.list(), overall })
    if @tally.most_inflated.size / 2 == trial.listed_towns {
      @tally.rank(trial.listed_towns)
      @least_listed = @tally.most_inflated.last()?.overall
    }
  }
}

fn Tally.rank(edit self, listed_towns: Size) {
  @most_inflated.sort_by(gain => (-gain.overall, gain.town))
  @most_inflated.truncate(listed_towns)
}

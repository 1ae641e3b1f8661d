// Runs every setting many times, and adds up the errors that the report needs. An *error* is
// published - true.
part tally_plain, proofs/tally

import parallel
import ./crossed { Crossed, Way }
import ./figures { Figure, Kind, band_net, town_net }
import ./job { Job, Worker }
import ./places { Table }
import ./plain { Published }
import ./plan { Plan, max_block_runs }
import ./schedule as schedules { Schedule }
import ./slot { batch_size }
import ./sums { Sums, net_in }
import ./trial { Runs, Trial }
import ./sections

// One setting's sums over all the runs.
pub data Totals {
  distances: List<i128>,  // The sizes of the errors, by depth.
  band_nets: List<i128>,  // The towns' errors, by band of sizes.
  crossed: Crossed,
}

// One town's errors over all the runs, by setting, and over all the settings too.
pub data Gain { town: Size, nets: List<Int>, overall: i128 }

pub data Tally {
  totals: List<Totals>,       // By setting.
  most_inflated: List<Gain>,  // The largest gain is first, and a tie goes to the earlier town.
}

pub spec fn Totals.has(self, kind: Kind) -> Bool {
  match kind {
    :distance(depth) => depth < @distances.size
    :crossed(i, _) => i < @crossed.thresholds()
    :net(_) => false
  }
}

pub spec fn Totals.get(self, kind: Kind) -> Int {
  match kind {
    :distance(depth) => if depth < @distances.size { @distances[depth] } else { 0 }
    :crossed(i, way) => @crossed.count(i, way)
    :net(_) => 0
  }
}

pub spec fn Totals.fits(self, table: Table, trial: Trial) -> Bool {
  @distances.size == table.levels.size
    and @crossed.thresholds() == trial.thresholds.size
    and @band_nets.size == trial.town_sizes.size + 1
}

pub spec fn Totals.are_right(self, table: Table, trial: Trial, setting: Size) -> Bool {
  @fits(table, trial)
    and (every kind: Kind {
      not @has(kind) or @get(kind) == Figure { setting, kind }.total(table, trial)
    })
    and every band in 0..@band_nets.size {
      @band_nets[band] == band_net(table, trial, setting, band, table.towns().counts.size)
    }
}

pub spec fn Gain.is_right(self, table: Table, trial: Trial) -> Bool {
  @nets.size == trial.samplers.size
    and @overall == @nets.sum()
    and every setting in 0..@nets.size { @nets[setting] == town_net(table, trial, setting, @town) }
}

// Every sum is the model's, over each of the trial's runs once. This doesn't say which towns are
// listed.
pub spec fn Tally.is_right(self, table: Table, trial: Trial) -> Bool {
  @totals.size == trial.samplers.size
    and (every setting in 0..@totals.size { @totals[setting].are_right(table, trial, setting) })
    and every gain in @most_inflated { gain.is_right(table, trial) }
}

fn Totals.new(table: Table, trial: Trial) -> Totals {
  claim result.fits(table, trial) and every kind: Kind { result.get(kind) == 0 }
  claim every net in result.band_nets { net == 0 }

  Totals {
    distances: List.filled(table.levels.size, 0),
    band_nets: List.filled(trial.town_sizes.size + 1, 0),
    crossed: Crossed(trial.thresholds.size),
  }
}

// The jobs that are left, and the tally of those that have finished.
data Agenda {
  tally: Tally,                // Its most inflated towns are only candidates, until it's ranked.
  least_listed: i128? = none,  // A town that gained less than this can't be listed.
  idle: List<Worker>,
  schedule: Schedule,
  unfinished: Map<Size, List<Int>> = Map(),  // By section, its towns' nets so far, as in `Sums`.
  spare: List<List<Int>> = [],               // Finished sections' lists, to use again.
}

// Shares the work among the cores. The sums are exact, so neither the sections, the size of a job
// nor the order in which jobs finish has any effect on them.
pub fn fast_tally(
  table: Table,
  trial: Trial,
  core_count: Int,
  section_ratio: Size = sections.usual_ratio,
  job_runs: Runs? = none,
) -> Tally {
  require core_count >= 1
  tested claim same as plain_tally

  shared = Plan(table, trial, section_ratio)
  parts = shared.sections.size
  runs_per_job = job_runs.map(runs => Size(runs)) else best_job_runs(trial.runs, parts, core_count)
  busy = min(core_count, parts * Int(trial.runs).ceil_div(runs_per_job))
  workers = List.filled_by(busy, _ => Worker(shared))
  done = parallel.work_through(
    Agenda(shared, workers, runs_per_job),
    at_once: busy,
    next: (edit agenda) => agenda.start_job(shared),
    run: (take task) => {
      var (worker, each) = take task
      worker.run(shared, each)
      (worker, each)
    },
    finish: (edit agenda, take task) => {
      (worker, each) = take task
      agenda.finish_job(shared, worker, each)
    },
  )

  done.finish(shared)
}

fn Agenda.new(shared: Plan, take idle: List<Worker>, runs_per_job: Size) -> Agenda {
  claim result.is_sound(shared)

  totals = List.filled(shared.trial.setting_count(), Totals(shared.table, shared.trial))
  schedule = Schedule(shared, runs_per_job)
  proof nothing_is_finished(schedule, shared, shared.sections.size)
  Agenda { tally: Tally { totals, most_inflated: [] }, idle, schedule }
}

fn Agenda.finish(take self, shared: Plan) -> Tally {
  claim if (old self).is_sound(shared) { result.is_right(shared.table, shared.trial) }

  if not @schedule.is_done() { panic("some runs weren't counted") }
  proof all_is_finished(@schedule, shared, shared.sections.size)
  var tally = @tally
  tally.rank(shared.trial.listed_towns)
  tally
}

fn Agenda.start_job(edit self, shared: Plan) -> (Worker, Job)? {
  claim if (old self).is_sound(shared) { @is_sound(shared) }

  if @idle.is_empty() { return none }
  next = @schedule.start(proof_only(shared))
  started = try next
  (@idle.pop() else panic("a worker is idle"), started)
}

fn Agenda.finish_job(edit self, shared: Plan, take worker: Worker, done: Job) {
  claim if (old self).is_sound(shared) and (old worker).has_run(shared, done) { @is_sound(shared) }

  spec was_sound = @is_sound(shared) and worker.has_run(shared, done)
  spec before = @schedule
  @schedule.finish(proof_only(shared), done)
  proof one_section_changes(@schedule, before, shared, done.section, shared.sections.size)
  @tally.add_totals(worker.sums)

  var nets = @unfinished.swap_remove(done.section) else @spare.pop() else []
  add_nets(edit nets, worker.sums.nets)
  prove if was_sound { has_nets(nets, @schedule, shared, done.section) }
  if @schedule.has_finished(done.section) {
    prove if was_sound {
      are_town_nets(
        nets,
        shared.table,
        shared.trial,
        worker.sums.first_town,
        shared.first_town(done.section + 1),
      )
    } by {
      nets_are_whole(nets, @schedule, shared, done.section)
    }

    @tally.add_towns(
      edit @least_listed,
      shared.table,
      shared.trial,
      worker.sums.first_town,
      nets,
      proof_only(shared.first_town(done.section + 1)),
    )
    nets.clear()
    @spare.push(nets)
  } else {
    @unfinished[done.section] = nets
  }

  @idle.push(worker)
}

fn add_nets(edit nets: List<Int>, more: [Int]) {
  require nets.size <= more.size
  claim nets.size == more.size
  claim every i in 0..more.size { nets[i] == ((old nets).get(i) else 0) + more[i] }

  nets.grow_to(more.size, 0)
  for i, edit net in nets { net += more[i] }
}

// Makes enough jobs to keep every core busy to the end, and not many more.
fn best_job_runs(runs: Int, section_count: Size, core_count: Int) -> Size {
  few = (runs * section_count).ceil_div(4 * core_count).round_up(batch_size)
  many = (runs * section_count).ceil_div(64 * core_count).round_up(max_block_runs)
  min(few, many)
}

fn Tally.add_totals(edit self, sums: Sums) {
  claim @totals.size == (old @totals).size
  claim every setting in 0..@totals.size {
    @totals[setting].has_added((old @totals)[setting], sums, setting)
  }

  for setting, edit totals in @totals { totals.add(sums, setting) }
}

fn Totals.add(edit self, sums: Sums, setting: Size) {
  claim @has_added(old self, sums, setting)

  distances = sums.distances[setting][..@distances.size]
  for depth, edit distance in @distances { distance += distances[depth] }
  @crossed.add_all(sums.crossed[setting])
}

// Keeps just what the report needs of a section's towns.
fn Tally.add_towns(
  edit self,
  edit least_listed: i128?,
  table: Table,
  trial: Trial,
  first_town: Size,
  all_nets: [Int],
  end_town: ProofOnly<Int>,
) {
  claim if are_town_nets(all_nets, table, trial, first_town, end_town)
      and (old self).is_in_order(table, trial) {
    @has_towns(old self, table, trial, first_town, end_town)
  }

  spec was_sound =
    are_town_nets(all_nets, table, trial, first_town, end_town) and @is_in_order(table, trial)
  for i in 0..all_nets.size / trial.setting_count() {
    invariant if was_sound {
      @has_towns(old self, table, trial, first_town, first_town + i)
    }

    (town, nets) = (first_town + i, all_nets.chunk(i, trial.setting_count()))
    prove if was_sound {
      every setting in 0..nets.size {
        nets[setting] == net_in(all_nets, trial.samplers.size, i, setting)
      }
    }

    add_to_band(edit @totals, trial.band_of(table.towns().counts[town]), nets)
    overall = nets.sum(net => i128(net))
    if trial.listed_towns == 0 or (least_listed is some(least) and overall < least) { continue }
    @most_inflated.push(Gain { town, nets: nets.list(), overall })
    if @most_inflated.size / 2 == trial.listed_towns {
      @rank(trial.listed_towns)
      least_listed = @most_inflated.last()?.overall
    }
  }
}

inline fn add_to_band(edit totals: [Totals], band: Size, nets: [Int]) {
  require nets.size == totals.size
  claim every setting in 0..totals.size {
    totals[setting].has_added_net((old totals)[setting], band, nets[setting])
  }

  for setting, edit each in totals { each.band_nets[band] += nets[setting] }
}

fn Tally.rank(edit self, listed_towns: Size) {
  claim every gain in @most_inflated { (old @most_inflated).has(gain) }

  @most_inflated.sort_by(gain => (-gain.overall, gain.town))
  @most_inflated.truncate(listed_towns)
}

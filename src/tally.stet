// Runs every setting many times, and adds up the errors that the report needs. An *error* is
// published - true.
import parallel
import ./job { Crossed, Job, Worker }
import ./places { Table }
import ./plain
import ./plan { Plan, max_block_runs }
import ./sections { Section }
import ./slot { batch_size }
import ./sums { Sums }
import ./trial { Runs, Trial }

// One setting's sums over all the runs.
pub data Totals {
  distances: List<i128>,   // The sizes of the errors, by depth.
  band_nets: List<i128>,   // The towns' errors, by band of sizes.
  crossed: List<Crossed>,  // By threshold.
}

// One town's errors over all the runs, by setting, and over all the settings too.
pub data Gain { town: Size, nets: List<Int>, overall: i128 }

pub data Tally {
  totals: List<Totals>,       // By setting.
  most_inflated: List<Gain>,  // The largest gain is first, and a tie goes to the earlier town.
}

fn Tally.new(table: Table, trial: Trial) -> Tally {
  zero = Totals {
    distances: List.filled(table.levels.size, 0),
    band_nets: List.filled(trial.town_sizes.size + 1, 0),
    crossed: trial.thresholds.map(_ => Crossed {}),
  }

  Tally { totals: List.filled(trial.setting_count(), zero), most_inflated: [] }
}

pub fn plain_tally(table: Table, trial: Trial) -> Tally {
  truths = table.towns().counts[..]
  var tally = Tally(table, trial)
  var gains = List.filled_by(truths.size, town => {
    Gain { town, nets: List.filled(trial.setting_count(), 0), overall: 0 }
  })

  for setting, edit totals in tally.totals {
    for run in 0..trial.runs {
      published = plain.publish(table, trial.samplers[setting], trial.seed, run)
      for depth, counts in published {
        for place, count in counts {
          totals.distances[depth] += (count - table.levels[depth].counts[place]).abs()
        }
      }

      for town, count in published[table.town_depth()] {
        truth = truths[town]
        gains[town].nets[setting] += count - truth
        gains[town].overall += count - truth
        for i, threshold in trial.thresholds {
          if truth < threshold <= count { totals.crossed[i].gained += 1 }
          if count < threshold <= truth { totals.crossed[i].lost += 1 }
        }
      }
    }

    for town, gain in gains {
      totals.band_nets[trial.band_of(truths[town])] += gain.nets[setting]
    }
  }

  gains.sort_by(gain => -gain.overall)
  tally.most_inflated = gains.first_items(trial.listed_towns).list()
  tally
}

// The jobs that are left, and the tally of those that have finished.
data Agenda {
  tally: Tally,                // Its most inflated towns are only candidates, until it's ranked.
  least_listed: i128? = none,  // A town that gained less than this can't be listed.
  idle: List<Worker>,
  next: Job,
  unfinished: Map<Size, Unfinished> = Map(),  // By section.
  spare: List<List<Int>> = [],                // Finished sections' lists, to use again.
}

// The towns' nets, as in `Sums`, over the runs of a section that have finished.
data Unfinished { runs: Int, nets: List<Int> }

// Shares the work among the cores. The sums are exact, so neither the sections, the size of a job
// nor the order in which jobs finish has any effect on them.
pub fn fast_tally(
  table: Table,
  trial: Trial,
  core_count: Int,
  section_ratio: Size = sections.usual_ratio,
  job_runs: Runs? = none,
) -> Tally {
  require core_count >= 1
  tested claim same as plain_tally

  shared = Plan(table, trial, section_ratio)
  parts = shared.sections[..]
  runs_per_job =
    job_runs.map(runs => Size(runs)) else best_job_runs(trial.runs, parts.size, core_count)
  busy = min(core_count, parts.size * Int(trial.runs).ceil_div(runs_per_job))
  workers = List.filled_by(busy, _ => Worker(shared))
  done = parallel.work_through(
    Agenda(table, trial, workers, runs_per_job),
    at_once: busy,
    next: (edit agenda) => agenda.start_job(trial, parts.size, runs_per_job),
    run: (take task) => {
      var (worker, each) = take task
      worker.run(shared, each)
      (worker, each)
    },
    finish: (edit agenda, take task) => {
      (worker, each) = take task
      agenda.finish_job(table, trial, parts[each.section], worker, each)
    },
  )

  done.finish(trial)
}

fn Agenda.new(table: Table, trial: Trial, take idle: List<Worker>, runs_per_job: Size) -> Agenda {
  Agenda {
    tally: Tally(table, trial),
    idle,
    next: Job { section: 0, first_run: 0, end_run: min(runs_per_job, trial.runs) },
  }
}

fn Agenda.finish(take self, trial: Trial) -> Tally {
  var tally = @tally
  tally.rank(trial.listed_towns)
  tally
}

fn Agenda.start_job(edit self, trial: Trial, sections: Size, runs_per_job: Size) -> (Worker, Job)? {
  if @next.section == sections { return none }
  worker = try @idle.pop()
  started = copy @next
  (section, first_run) = if started.end_run == trial.runs {
    (started.section + 1, 0)
  } else {
    (started.section, started.end_run)
  }

  @next = Job { section, first_run, end_run: min(first_run + runs_per_job, trial.runs) }
  (worker, started)
}

fn Agenda.finish_job(
  edit self,
  table: Table,
  trial: Trial,
  section: Section,
  take worker: Worker,
  done: Job,
) {
  @tally.add_totals(worker.sums)
  var so_far = @unfinished.swap_remove(done.section)
    else Unfinished { runs: 0, nets: @spare.pop() else [] }
  so_far.runs += done.end_run - done.first_run
  so_far.nets.grow_to(worker.sums.nets.size, 0)
  for i, edit net in so_far.nets { net += worker.sums.nets[i] }
  if so_far.runs < trial.runs {
    @unfinished[done.section] = so_far
  } else {
    @add_towns(table, trial, section.first_town(table), so_far.nets)
    so_far.nets.clear()
    @spare.push(so_far.nets)
  }

  @idle.push(worker)
}

// Makes enough jobs to keep every core busy to the end, and not many more.
fn best_job_runs(runs: Int, section_count: Size, core_count: Int) -> Size {
  few = (runs * section_count).ceil_div(4 * core_count).round_up(batch_size)
  many = (runs * section_count).ceil_div(64 * core_count).round_up(max_block_runs)
  min(few, many)
}

fn Tally.add_totals(edit self, sums: Sums) {
  for setting, edit totals in @totals {
    for depth, edit distance in totals.distances { distance += sums.distances[setting][depth] }
    for i, edit crossed in totals.crossed {
      crossed.gained += sums.crossed[setting][2 * i]
      crossed.lost += sums.crossed[setting][2 * i + 1]
    }
  }
}

// Keeps just what the report needs of a section's towns.
fn Agenda.add_towns(edit self, table: Table, trial: Trial, first_town: Size, all_nets: [Int]) {
  for i in 0..all_nets.size / trial.setting_count() {
    (town, nets) = (first_town + i, all_nets.chunk(i, trial.setting_count()))
    band = trial.band_of(table.towns().counts[town])
    for setting, net in nets { @tally.totals[setting].band_nets[band] += net }

    overall = nets.sum(net => i128(net))
    if trial.listed_towns == 0 or (@least_listed is some(least) and overall < least) { continue }
    @tally.most_inflated.push(Gain { town, nets: nets.list(), overall })
    if @tally.most_inflated.size / 2 == trial.listed_towns {
      @tally.rank(trial.listed_towns)
      @least_listed = @tally.most_inflated.last()?.overall
    }
  }
}

fn Tally.rank(edit self, listed_towns: Size) {
  @most_inflated.sort_by(gain => (-gain.overall, gain.town))
  @most_inflated.truncate(listed_towns)
}

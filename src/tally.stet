// Runs every setting many times, and adds up the errors that the report needs. An *error* is
// published - true.
import cores
import ./job { Crossed, Job, Sums }
import ./places { Table }
import ./plain
import ./plan { Plan, max_block_runs }
import ./sections { Section }
import ./slot { batch_size }
import ./trial { Trial }

// One setting's sums over all the runs.
pub data Totals {
  distances: List<i128>,   // The sizes of the errors, by depth.
  band_nets: List<i128>,   // The towns' errors, by band of sizes.
  crossed: List<Crossed>,  // By threshold.
}

// One town's errors over all the runs, by setting, and over all the settings too.
pub data Gain { town: Size, nets: List<Int>, overall: i128 }

pub data Tally {
  totals: List<Totals>,       // By setting.
  most_inflated: List<Gain>,  // The largest gain is first, and a tie goes to the earlier town.
}

fn Tally.new(table: Table, trial: Trial) -> Tally {
  zero = Totals {
    distances: List.filled(table.levels.size, 0),
    band_nets: List.filled(trial.town_sizes.size + 1, 0),
    crossed: trial.thresholds.map(_ => Crossed {}),
  }

  Tally { totals: List.filled(trial.setting_count(), zero), most_inflated: [] }
}

pub fn plain_tally(table: Table, trial: Trial) -> Tally {
  truths = table.towns().counts[..]
  var tally = Tally(table, trial)
  var gains = List.filled_by(truths.size, town => {
    Gain { town, nets: List.filled(trial.setting_count(), 0), overall: 0 }
  })

  for setting, edit totals in tally.totals {
    for run in 0..trial.runs {
      published = plain.publish(table, trial.samplers[setting], trial.seed, run)
      for depth, counts in published {
        for place, count in counts {
          totals.distances[depth] += (count - table.levels[depth].counts[place]).abs()
        }
      }

      for town, count in published[table.town_depth()] {
        truth = truths[town]
        gains[town].nets[setting] += count - truth
        gains[town].overall += count - truth
        for i, threshold in trial.thresholds {
          if truth < threshold <= count { totals.crossed[i].gained += 1 }
          if count < threshold <= truth { totals.crossed[i].lost += 1 }
        }
      }
    }

    for town, gain in gains {
      totals.band_nets[trial.band_of(truths[town])] += gain.nets[setting]
    }
  }

  gains.sort_by(gain => -gain.overall)
  tally.most_inflated = gains.first_items(trial.listed_towns).list()
  tally
}

// The tally of the jobs so far. A section's jobs come together, and `nets` adds up those of the
// current one, as in `Sums`.
data Progress { tally: Tally, nets: List<Int> = [] }

// Shares the work among the cores. The sums are exact, so neither the sections nor the size of a
// job has any effect on them.
pub fn fast_tally(table: Table, trial: Trial, sections: [Section], runs_per_job: Size) -> Tally {
  require runs_per_job >= 1
  tested claim same as plain_tally

  shared = Plan(table, trial, sections)
  var jobs = List<Job>()
  for section in 0..sections.size {
    for first_run in 0..Int(trial.runs) by runs_per_job {
      jobs.push(Job { section, first_run, end_run: min(first_run + runs_per_job, trial.runs) })
    }
  }

  done = cores.fold(
    jobs,
    :in_order,
    Progress { tally: Tally(table, trial) },
    each => (each, job.run(table, trial, shared, sections[each.section], each)),
    (edit progress, take result) => {
      (each, sums) = take result
      first_town = sections[each.section].first_town(table)
      progress.add(sums)
      if each.end_run == trial.runs { progress.close_section(table, trial, first_town) }
    },
  )

  done.tally
}

// Makes enough jobs to keep every core busy to the end, and not many more.
pub fn runs_per_job(runs: Int, sections: Size, core_count: Int) -> Size {
  few = (runs * sections).ceil_div(4 * core_count).round_up(batch_size)
  many = (runs * sections).ceil_div(64 * core_count).round_up(max_block_runs)
  min(few, many)
}

fn Progress.add(edit self, take sums: Sums) {
  for setting, edit totals in @tally.totals {
    for depth, edit distance in totals.distances { distance += sums.distances[setting][depth] }
    for i, edit crossed in totals.crossed {
      crossed.gained += sums.crossed[setting][2 * i]
      crossed.lost += sums.crossed[setting][2 * i + 1]
    }
  }

  if @nets.is_empty() {
    @nets = sums.nets
  } else {
    for i, edit net in @nets { net += sums.nets[i] }
  }
}

// Keeps just what the report needs of a section's towns.
fn Progress.close_section(edit self, table: Table, trial: Trial, first_town: Size) {
  all_nets = replace(edit @nets, [])
  edit leaders = @tally.most_inflated
  to_beat = if leaders.size < trial.listed_towns { none } else { leaders.last()?.overall }
  var contenders = List<(i128, Size)>()
  for i in 0..all_nets.size / trial.setting_count() {
    nets = all_nets.chunk(i, trial.setting_count())
    band = trial.band_of(table.towns().counts[first_town + i])
    for setting, net in nets { @tally.totals[setting].band_nets[band] += net }

    overall = nets.sum(net => i128(net))
    if trial.listed_towns == 0 or (to_beat is some(least) and overall <= least) { continue }
    contenders.push((overall, i))
  }

  contenders.sort_by(((overall, _)) => -overall)
  for (overall, i) in contenders.first_items(trial.listed_towns) {
    nets = all_nets.chunk(i, trial.setting_count()).list()
    leaders.push(Gain { town: first_town + i, nets, overall })
  }

  leaders.sort_by(gain => -gain.overall)
  leaders.truncate(trial.listed_towns)
}

// Why the jobs' sums add up to the whole tally, in whatever order they finish.
part of tally

// The agenda has counted just the jobs that have finished.
spec fn Agenda.is_sound(self, shared: Plan) -> Bool {
  count = shared.sections.size
  @schedule.is_for(shared)
    and @tally.is_in_order(shared.table, shared.trial)
    and (every setting in 0..@tally.totals.size {
      totals = @tally.totals[setting]
      (every kind: Kind {
        not totals.has(kind)
          or totals.get(kind) == finished(@schedule, shared, Figure { setting, kind }, count)
      })
        and every band in 0..totals.band_nets.size {
          totals.band_nets[band] == finished_band(@schedule, shared, setting, band, count)
        }
    })
    and (every nets in @spare { nets.size == 0 })
    and every section in 0..count {
      @schedule.has_finished(section)
        or has_nets(@unfinished.get(section) else [], @schedule, shared, section)
    }
}

// It has room for every figure, and what it says of each listed town is right.
spec fn Tally.is_in_order(self, table: Table, trial: Trial) -> Bool {
  @totals.size == trial.samplers.size
    and (every totals in @totals { totals.fits(table, trial) })
    and every gain in @most_inflated { gain.is_right(table, trial) }
}

// What the finished jobs of the first `count` sections add to a figure.
spec fn finished(schedule: Schedule, shared: Plan, figure: Figure, count: Size) -> Int {
  if count == 0 { return 0 }
  finished(schedule, shared, figure, count - 1) + schedule.finished(shared, count - 1, figure)
}

// A section's towns are only added to their bands once it has finished.
spec fn finished_band(
  schedule: Schedule,
  shared: Plan,
  setting: Size,
  band: Int,
  count: Size,
) -> Int {
  if count == 0 { return 0 }
  finished_band(schedule, shared, setting, band, count - 1)
    + section_band(schedule, shared, setting, band, count - 1)
}

spec fn section_band(
  schedule: Schedule,
  shared: Plan,
  setting: Size,
  band: Int,
  section: Size,
) -> Int {
  if not schedule.has_finished(section) { return 0 }
  band_net(shared.table, shared.trial, setting, band, shared.first_town(section + 1))
    - band_net(shared.table, shared.trial, setting, band, shared.first_town(section))
}

spec fn has_nets(nets: [Int], schedule: Schedule, shared: Plan, section: Size) -> Bool {
  every figure: Figure {
    if figure.kind is :net(town) {
      net_in(nets, shared.trial.samplers.size, town - shared.first_town(section), figure.setting)
        == schedule.finished(shared, section, figure)
    }
  }
}

spec fn are_town_nets(nets: [Int], table: Table, trial: Trial, first: Int, end: Int) -> Bool {
  nets.size == (end - first) * trial.samplers.size
    and 0 <= first <= end <= table.towns().counts.size
    and every town in first..end {
      every setting in 0..trial.samplers.size {
        net_in(nets, trial.samplers.size, town - first, setting)
          == town_net(table, trial, setting, town)
      }
    }
}

spec fn Totals.has_added(self, before: Totals, sums: Sums, setting: Size) -> Bool {
  @band_nets == before.band_nets
    and @distances.size == before.distances.size
    and @crossed.thresholds() == before.crossed.thresholds()
    and every kind: Kind {
      not @has(kind) or @get(kind) == before.get(kind) + sums.get(Figure { setting, kind })
    }
}

spec fn Totals.has_added_net(self, before: Totals, band: Int, net: Int) -> Bool {
  @distances == before.distances
    and @crossed == before.crossed
    and @band_nets.size == before.band_nets.size
    and every each in 0..@band_nets.size {
      @band_nets[each] == before.band_nets[each] + if each == band { net } else { 0 }
    }
}

spec fn Tally.has_towns(
  self,
  before: Tally,
  table: Table,
  trial: Trial,
  first: Int,
  end: Int,
) -> Bool {
  @is_in_order(table, trial)
    and before.is_in_order(table, trial)
    and every setting in 0..@totals.size {
      (now, then) = (@totals[setting], before.totals[setting])
      now.distances == then.distances
        and now.crossed == then.crossed
        and every band in 0..now.band_nets.size {
          now.band_nets[band]
            == then.band_nets[band]
              + band_net(table, trial, setting, band, end)
              - band_net(table, trial, setting, band, first)
        }
    }
}

proof fn nothing_is_finished(schedule: Schedule, shared: Plan, count: Size) {
  require every section: Size {
    not schedule.has_finished(section)
      and every figure: Figure { schedule.finished(shared, section, figure) == 0 }
  }

  claim every figure: Figure { finished(schedule, shared, figure, count) == 0 }
  claim every setting: Size {
    every band: Int { finished_band(schedule, shared, setting, band, count) == 0 }
  }

  if count > 0 { nothing_is_finished(schedule, shared, count - 1) }
}

proof fn one_section_changes(
  now: Schedule,
  before: Schedule,
  shared: Plan,
  changed: Size,
  count: Size,
) {
  require every section: Size {
    section == changed
      or (now.has_finished(section) == before.has_finished(section) and every figure: Figure {
        now.finished(shared, section, figure) == before.finished(shared, section, figure)
      })
  }

  claim every figure: Figure {
    finished(now, shared, figure, count)
      == finished(before, shared, figure, count)
        + if changed < count {
          now.finished(shared, changed, figure) - before.finished(shared, changed, figure)
        } else {
          0
        }
  }

  claim every setting: Size {
    every band: Int {
      finished_band(now, shared, setting, band, count)
        == finished_band(before, shared, setting, band, count)
          + if changed < count {
            section_band(now, shared, setting, band, changed)
              - section_band(before, shared, setting, band, changed)
          } else {
            0
          }
    }
  }

  if count > 0 { one_section_changes(now, before, shared, changed, count - 1) }
}

proof fn nets_are_whole(nets: [Int], schedule: Schedule, shared: Plan, section: Size) {
  require schedule.is_for(shared),
    schedule.has_finished(section),
    has_nets(nets, schedule, shared, section)
  require nets.size
    == (shared.first_town(section + 1) - shared.first_town(section)) * shared.trial.samplers.size
  claim are_town_nets(
    nets,
    shared.table,
    shared.trial,
    shared.first_town(section),
    shared.first_town(section + 1),
  )

  (table, trial, first, end) =
    (shared.table, shared.trial, shared.first_town(section), shared.first_town(section + 1))
  prove every town in first..end {
    every setting in 0..trial.samplers.size {
      net_in(nets, trial.samplers.size, town - first, setting)
        == town_net(table, trial, setting, town)
    }
  } by {
    figure = Figure { setting, kind: :net(town) }
    schedules.had_every_run(schedule, shared, section, figure)
    figures.net_is_one_town(figure, table, trial, first, end, 0, trial.runs)
  }
}

proof fn all_is_finished(schedule: Schedule, shared: Plan, count: Size) {
  require count <= shared.sections.size,
    every section in 0..schedule.sections { schedule.has_finished(section) }
  claim every figure: Figure {
    depth = figure.kind.depth(shared.table)
    not schedule.is_for(shared)
      or depth >= shared.table.levels.size
      or finished(schedule, shared, figure, count) == figure.over(
        shared.table,
        shared.trial,
        0,
        shared.first_place(count, depth),
        0,
        shared.trial.runs,
      )
  } by {
    depth = figure.kind.depth(shared.table)
    if schedule.is_for(shared) and depth < shared.table.levels.size {
      plan.sections_meet(shared, max(count - 1, 0), figure, 0, shared.trial.runs)
      if count > 0 {
        schedules.had_every_run(schedule, shared, count - 1, figure)
        figures.places_add(
          figure,
          shared.table,
          shared.trial,
          0,
          shared.first_place(count - 1, depth),
          shared.first_place(count, depth),
          0,
          shared.trial.runs,
        )
      }
    }
  }

  claim if schedule.is_for(shared) {
    every setting: Size {
      every band: Int {
        finished_band(schedule, shared, setting, band, count)
          == band_net(shared.table, shared.trial, setting, band, shared.first_town(count))
      }
    }
  }

  if count > 0 { all_is_finished(schedule, shared, count - 1) }
}

// `fast_tally` hands its three steps to a library, whose calls of them a proof can't follow. This
// takes the same steps, with any of the jobs under way finishing next.
pub fn tally_in_any_order(
  table: Table,
  trial: Trial,
  section_ratio: Size,
  job_runs: Size,
  at_once: Size,
  choose: fn(Size) -> Size,
) -> Tally {
  claim result.is_right(table, trial)

  shared = Plan(table, trial, section_ratio)
  var agenda = Agenda(shared, List.filled_by(at_once, _ => Worker(shared)), job_runs)
  var running = List<(Worker, Job)>()
  loop {
    // Whichever jobs have finished, the agenda has counted just those.
    invariant agenda.is_sound(shared)

    if agenda.start_job(shared) is some(task) {
      running.push(task)
      continue
    }

    if running.is_empty() { return agenda.finish(shared) }
    var (worker, each) = running.swap_remove(choose(running.size))
    worker.run(shared, each)
    agenda.finish_job(shared, worker, each)
  }
}

// Deals out a tally's jobs, and keeps a list of those that are under way. A job that comes back
// twice stops the program, and so does one that never comes back.
import ./figures { Figure }
import ./job { Job }
import ./plan { Plan }
import ./trial { Runs }

pub type Schedule {
  pub readonly sections: Size,
  runs: Runs,
  runs_per_job: Size where it > 0,
  section: Size = 0,    // The next job starts here,
  first_run: Size = 0,  // at this run.
  running: List<Job> = [],
}
  claim @section <= @sections and @first_run < @runs
  claim every each in @running {
    each.section < @sections and each.section <= @section and each.first_run < each.end_run
  }

pub spec fn Schedule.is_for(self, shared: Plan) -> Bool {
  @sections == shared.sections.size and @runs == shared.trial.runs
}

pub spec fn adds(each: Job, shared: Plan, section: Int, figure: Figure) -> Int {
  if each.section != section { return 0 }
  shared.adds(section, figure, each.first_run, each.end_run - each.first_run)
}

// What a section's finished jobs add to a figure: all that was dealt, less what's under way.
pub spec fn Schedule.finished(self, shared: Plan, section: Int, figure: Figure) -> Int {
  dealt = if section < @section { @runs } else if section == @section { @first_run } else { 0 }
  shared.adds(section, figure, 0, dealt) - @running.sum(each => adds(each, shared, section, figure))
}

pub fn Schedule.new(shared: Plan, runs_per_job: Size) -> Schedule {
  require runs_per_job > 0
  claim result.is_for(shared)
  claim every section: Size {
    not result.has_finished(section)
      and every figure: Figure { result.finished(shared, section, figure) == 0 }
  }

  prove every section: Size {
    every figure: Figure { shared.adds(section, figure, 0, 0) == 0 }
  } by {
    plan.runs_add(shared, section, figure, 0, 0, 0)
  }

  Schedule { sections: shared.sections.size, runs: shared.trial.runs, runs_per_job }
}

pub fn Schedule.start(edit self, shared: ProofOnly<Plan>) -> Job? {
  claim @is_for(shared) == (old self).is_for(shared)
  claim every section: Size {
    @has_finished(section) == (old self).has_finished(section) and every figure: Figure {
      @finished(shared, section, figure) == (old self).finished(shared, section, figure)
    }
  }

  if @section == @sections { return none }
  started = Job {
    section: @section,
    first_run: @first_run,
    end_run: min(@first_run + @runs_per_job, @runs),
  }

  prove every section: Size {
    every figure: Figure {
      shared.adds(section, figure, 0, 0) == 0
        and shared.adds(section, figure, 0, started.end_run)
          == shared.adds(section, figure, 0, @first_run)
            + shared.adds(section, figure, @first_run, started.end_run - @first_run)
    }
  } by {
    plan.runs_add(shared, section, figure, 0, 0, 0)
    plan.runs_add(shared, section, figure, 0, @first_run, started.end_run - @first_run)
  }

  (@section, @first_run) = if started.end_run == @runs {
    (@section + 1, 0)
  } else {
    (@section, started.end_run)
  }

  @running.push(started)
  started
}

pub fn Schedule.finish(edit self, shared: ProofOnly<Plan>, done: Job) {
  claim @is_for(shared) == (old self).is_for(shared)
  claim done.section < @sections and not (old self).has_finished(done.section)
  claim every section: Size {
    (section == done.section or @has_finished(section) == (old self).has_finished(section))
      and every figure: Figure {
        @finished(shared, section, figure)
          == (old self).finished(shared, section, figure) + adds(done, shared, section, figure)
      }
  }

  at = @running.find(done) else panic("a job finished that wasn't under way")
  _ = @running.remove(at)
}

pub fn Schedule.has_finished(self, section: Size) -> Bool {
  section < @section and @running.all(each => each.section != section)
}

// Rule 6: the jobs of a finished section have had each run once between them.
pub proof fn had_every_run(schedule: Schedule, shared: Plan, section: Size, figure: Figure) {
  require schedule.is_for(shared), schedule.has_finished(section)
  claim schedule.finished(shared, section, figure)
    == shared.adds(section, figure, 0, shared.trial.runs)
}

pub fn Schedule.is_done(self) -> Bool {
  claim if result {
    every section in 0..@sections { @has_finished(section) }
  }

  @section == @sections and @running.is_empty()
}

// Runs some settings and scores them by the board's targets, for the report and the search alike.
import ./board { Board }
import ./noise { Stock }
import ./places { Table }
import ./setting { Setting }
import ./summary
import ./tally { Tally }
import ./trial { Runs, Trial }
import ./verdict { Outcome }

pub type Version = plain | simd(core_count: Int)

pub data Simulation {
  table: read Table,
  board: read Board,
  version: Version,
  seed: Int,
  runs: Runs,
  listed_towns: Size = 0,  // How many of the most inflated towns to find.
}

pub data Results { outcomes: List<Outcome>, most_inflated: List<Size> }

// The outcome's figures are those of its setting on these runs, and are scored by the board's
// targets. It's only tested that `fast_tally` gives the same figures as `plain_tally`.
pub spec fn Simulation.is_fair(self, outcome: Outcome) -> Bool {
  outcome.is_scored(@board.targets) and any asked: Trial {
    @has_asked(asked) and any i in 0..asked.samplers.size {
      trial.are_samplers_of(asked.samplers[i], outcome.setting)
        and (@version is :simd(_) or outcome.summary.is_right(@table, asked, i))
    }
  }
}

spec fn Simulation.has_asked(self, asked: Trial) -> Bool {
  (asked.seed, asked.runs, asked.listed_towns) == (@seed, @runs, @listed_towns)
    and asked.thresholds == @board.thresholds
    and asked.town_sizes == @board.town_sizes
}

pub spec fn Simulation.has_run(self, settings: [Setting], outcomes: [Outcome]) -> Bool {
  outcomes.size == settings.size and every i, outcome in outcomes {
    identical(outcome.setting, settings[i]) and @is_fair(outcome)
  }
}

pub fn Simulation.run(self, settings: [Setting]) -> Results {
  claim Simulation.run_with(self, settings, _) returned result
  claim @has_run(settings, result.outcomes)

  var stock = Stock()
  @run_with(settings, edit stock)
}

// This is for a caller that runs the same scales again and again, and so keeps their samplers.
pub fn Simulation.run_with(self, settings: [Setting], edit stock: Stock) -> Results {
  claim @has_run(settings, result.outcomes)

  // The results come from a tally that this version counted, of this table and these settings.
  claim any Simulation.score(scorer, scored, its_trial, its_tally) returned results {
    identical(results, result)
      and identical(scorer, self)
      and identical(scored, settings)
      and @has_asked(its_trial)
      and if @version is :plain {
        tally.plain_tally(@table, its_trial) returned its_tally
      } else {
        tally.fast_tally(@table, its_trial) returned its_tally
      }
  }

  asked = Trial(@board, settings, @listed_towns, @seed, @runs, edit stock)
  counted = match @version {
    :plain => tally.plain_tally(@table, asked)
    :simd(core_count) => tally.fast_tally(@table, asked, core_count)
  }

  @score(settings, asked, counted)
}

fn Simulation.score(self, settings: [Setting], asked: Trial, counted: Tally) -> Results {
  proved require asked.is_for(@board, settings)
  claim result.outcomes.size == settings.size and every i, outcome in result.outcomes {
    identical(outcome.setting, settings[i]) and outcome.is_scored(@board.targets)
  }

  // Each setting is judged on its own figures.
  claim if counted.is_right(@table, asked) {
    every i, outcome in result.outcomes { outcome.summary.is_right(@table, asked, i) }
  }

  outcomes = List.filled_by(settings.size, i => {
    Outcome(settings[i], summary.summarize(@table, asked, counted, i), @board.targets)
  })

  Results { outcomes, most_inflated: counted.most_inflated.map(gain => gain.town) }
}

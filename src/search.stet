// Searches for the division of the noise that best meets the board's targets.
import ./board { Board }
import ./divisions { Divisions, Extras }
import ./noise { Scale }
import ./places { Table }
import ./setting { Setting, Share }
import ./slot { group_size }
import ./summary
import ./tally
import ./trial { Runs, Trial }
import ./verdict { Outcome }

pub const found_name = "found"

// How many divisions are simulated at once. The search's memory goes by this, and not by how many
// there are. Each tally has to make its plan again, so fewer would be slower.
const divisions_at_once = 4 * group_size

pub data Search { divisions: Divisions, runs: Runs, seed: Int }

pub type Version = plain | simd(core_count: Int)

// Scores settings as the report would, on the search's runs.
pub data Judge { table: read Table, board: read Board, search: read Search, version: Version }

// A division at the board's minimum noise, with its targets' strains from the worst down.
pub data Candidate { shares: List<Share>, strains: List<Int> }

fn Judge.outcomes(self, take settings: List<Setting>) -> List<Outcome> {
  board = Board { ..@board, settings }
  asked = Trial(board, 0, @search.seed, @search.runs)
  counted = match @version {
    :plain => tally.plain_tally(@table, asked)
    :simd(core_count) => tally.fast_tally(@table, asked, core_count)
  }

  List.filled_by(board.settings.size, i => {
    Outcome(board.settings[i], summary.summarize(@table, asked, counted, i), board.targets)
  })
}

fn Judge.candidates(self, divisions: [List<Share>]) -> List<Candidate> {
  outcomes = @outcomes(divisions.map(shares => at_minimum(@board.minimum_noise, shares)))
  List.filled_by(divisions.size, i => Candidate {
    shares: divisions[i],
    strains: outcomes[i].scores.map(score => score.strain).sorted().reversed(),
  })
}

fn at_minimum(minimum: Scale, shares: [Share]) -> Setting {
  Setting(found_name, minimum, shares) catch _ { panic("a division is never too noisy") }
}

// The divisions come in the order that settles a tie, so the first of the best is kept.
pub fn Judge.best(self) -> Candidate {
  var best: Candidate? = none, next: Extras? = @search.divisions.first()
  while next is not none {
    var batch = List<List<Share>>()
    while batch.size < divisions_at_once {
      extras = next else break
      batch.push(@search.divisions.shares(extras))
      next = @search.divisions.after(extras)
    }

    for candidate in @candidates(batch) {
      if best is some(leader) and not candidate.strains < leader.strains { continue }
      best = candidate
    }
  }

  best else panic("there is a division")
}

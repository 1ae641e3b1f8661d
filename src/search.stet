// Searches for the division of the noise that best meets the board's targets, and then for how much
// more noise they would bear.
import ./board { Board, Search, found_name, noisiest_name }
import ./divisions { Extras }
import ./noise { Scale, Thousandths }
import ./places { Table }
import ./setting { Setting, Share }
import ./slot { group_size }
import ./summary
import ./tally
import ./trial { Trial }
import ./verdict { Outcome }

// How many divisions are simulated at once. The search's memory goes by this, and not by how many
// there are. Each tally has to make its plan again, so fewer would be slower.
const divisions_at_once = 4 * group_size

pub type Version = plain | simd(core_count: Int)

// Scores settings as the report would, on the search's runs.
data Judge { table: read Table, board: read Board, search: read Search, version: Version }

// A division at the board's minimum noise, with its targets' strains from the worst down.
data Candidate { shares: List<Share>, strains: List<Int> }

pub data Findings {
  search: Search,
  shares: List<Share>,
  found: Setting,
  meets_targets: Bool,  // Whether `found` does, on the search's runs.
  noisiest: Setting?,
}

// Returns none if the board doesn't ask for a search.
pub fn run(table: Table, board: Board, version: Version) -> Findings? {
  Judge { table, board, search: try board.search, version }.findings()
}

// The search's settings go after those listed, and are ordinary ones from then on.
pub fn with_findings(take board: Board, findings: Findings?) -> Board {
  added = findings else return board
  board.settings.push(added.found)
  if added.noisiest is some(noisiest) { board.settings.push(noisiest) }
  board
}

fn Judge.findings(self) -> Findings {
  best = @best()
  meets_targets = best.strains[0] <= verdict.full_strain
  Findings {
    search: @search,
    shares: best.shares,
    found: at_minimum(@board.minimum_noise, best.shares),
    meets_targets,
    noisiest: if meets_targets { @noisiest(best.shares) } else { none },
  }
}

fn Judge.outcomes(self, take settings: List<Setting>) -> List<Outcome> {
  board = Board { ..@board, settings }
  asked = Trial(board, 0, @search.seed, @search.runs)
  counted = match @version {
    :plain => tally.plain_tally(@table, asked)
    :simd(core_count) => tally.fast_tally(@table, asked, core_count)
  }

  List.filled_by(board.settings.size, i => {
    Outcome(board.settings[i], summary.summarize(@table, asked, counted, i), board.targets)
  })
}

fn Judge.candidates(self, divisions: [List<Share>]) -> List<Candidate> {
  outcomes = @outcomes(divisions.map(shares => at_minimum(@board.minimum_noise, shares)))
  List.filled_by(divisions.size, i => Candidate {
    shares: divisions[i],
    strains: outcomes[i].scores.map(score => score.strain).sorted().reversed(),
  })
}

fn at_minimum(minimum: Scale, shares: [Share]) -> Setting {
  Setting(found_name, minimum, shares) catch _ { panic("a division is never too noisy") }
}

fn Candidate.beats(self, other: Candidate) -> Bool {
  @strains < other.strains or (@strains == other.strains and @shares < other.shares)
}

fn Judge.best(self) -> Candidate {
  var best: Candidate? = none, next: Extras? = @search.divisions.first()
  while next is not none {
    var batch = List<List<Share>>()
    while batch.size < divisions_at_once {
      extras = next else break
      batch.push(@search.divisions.shares(extras))
      next = @search.divisions.after(extras)
    }

    // Settings that share the lanes are quicker if their towns have much the same noise.
    batch.sort_by(shares => shares[@table.town_depth()])
    for candidate in @candidates(batch) {
      if best is some(leader) and not candidate.beats(leader) { continue }
      best = candidate
    }
  }

  best else panic("there is a division")
}

// Returns the last of the louder settings before the first that misses a target.
fn Judge.noisiest(self, shares: [Share]) -> Setting? {
  var last: Setting? = none
  for batch in louder_settings(@board.minimum_noise, shares).chunks(group_size) {
    for outcome in @outcomes(batch.list()) {
      if not outcome.scores.all(score => score.is_met()) { return last }
      last = outcome.setting
    }
  }

  last
}

// They end before the first that would pass the limit on noise.
fn louder_settings(minimum: Scale, shares: [Share]) -> List<Setting> {
  var settings = List<Setting>()
  for percent in 105..=400 by 5 {
    noise = Scale.of(Thousandths.units((minimum.units * percent).ceil_div(100))) else break
    settings.push(Setting(noisiest_name, noise, shares) catch _ { break })
  }

  settings
}

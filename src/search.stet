// Searches for the division of the noise that best meets the board's targets, and then for how much
// more noise they would bear.
part proofs/search

import ./board { Board, Search, found_name, noisiest_name }
import ./divisions { Extras }
import ./noise { Scale, Stock, Thousandths }
import ./places { Table }
import ./setting { Setting, Share }
import ./simulation { Simulation, Version }
import ./slot { group_size }
import ./verdict { Outcome, meets_all }

// A *round* is the divisions that are simulated at once. The search's memory goes by its size, and
// not by how many there are. Each tally has to make its plan again, so fewer would be slower.
const round_size = 4 * group_size

// Scores settings as the report would, on the search's runs.
data Judge { table: read Table, board: read Board, search: read Search, version: Version }

// A division at the board's minimum noise. It keeps its outcome's `strains()`, since working those
// out takes a sort, and the leader is compared with every rival.
data Candidate { shares: List<Share>, outcome: Outcome, strains: List<Int> }

pub data Findings {
  search: Search,
  shares: List<Share>,
  found: Setting,
  meets_targets: Bool,  // Whether `found` does, on the search's runs.
  noisiest: Setting?,
}

// The outcome is that of its setting on the search's runs.
spec fn Judge.is_fair(self, outcome: Outcome) -> Bool {
  (seed, runs) = (@search.seed, @search.runs)
  Simulation { table: @table, board: @board, version: @version, seed, runs }.is_fair(outcome)
}

spec fn Judge.has_scored(self, candidate: Candidate) -> Bool {
  setting = candidate.outcome.setting
  @is_fair(candidate.outcome)
    and setting.name == found_name
    and setting.noise == @board.minimum_noise
    and setting.has_shares(candidate.shares)
    and candidate.strains == candidate.outcome.strains()
}

// This division was scored, and doesn't beat `best`.
spec fn Judge.has_weighed(self, shares: [Share], best: Candidate) -> Bool {
  any rival: Candidate {
    rival.shares == shares and @has_scored(rival) and not rival.beats(best)
  }
}

spec fn Judge.is_best(self, best: Candidate) -> Bool {
  @search.divisions.has_shares(best.shares) and @has_scored(best) and every shares: List<Share> {
    if @search.divisions.has_shares(shares) { @has_weighed(shares, best) }
  }
}

spec fn Judge.has_seen_miss(self, shares: [Share]) -> Bool {
  any rival: Candidate {
    rival.shares == shares and @has_scored(rival) and not meets_all(rival.outcome)
  }
}

spec fn Judge.passes(self, setting: Setting) -> Bool {
  any outcome: Outcome {
    outcome.setting == setting and @is_fair(outcome) and meets_all(outcome)
  }
}

spec fn is_louder(setting: Setting, minimum: Scale, shares: [Share]) -> Bool {
  setting.name == noisiest_name and setting.noise > minimum and setting.has_shares(shares)
}

// Returns none if the board doesn't ask for a search.
pub fn run(table: Table, board: Board, version: Version) -> Findings? {
  claim (result is none) == (board.search is none)
  claim if result is some(findings) {
    identical(board.search, findings.search)
      and Judge { table, board, search: findings.search, version }.has_found(findings)
  }

  // The board is never told that its targets are out of reach when some division meets them.
  claim if result is some(findings) and not findings.meets_targets {
    judge = Judge { table, board, search: findings.search, version }
    every shares: List<Share> {
      if findings.search.divisions.has_shares(shares) { judge.has_seen_miss(shares) }
    }
  }

  // Rule 3.
  claim if result is some(findings) {
    findings.found.noise == board.minimum_noise
      and if findings.noisiest is some(noisiest) { noisiest.noise > board.minimum_noise }
  }

  Judge { table, board, search: try board.search, version }.findings()
}

// Rule 7.
spec fn Judge.has_found(self, findings: Findings) -> Bool {
  (any best: Candidate {
    @is_best(best)
      and findings.shares == best.shares
      and findings.found == best.outcome.setting
      and findings.meets_targets == meets_all(best.outcome)
  })
    and if findings.noisiest is some(noisiest) {
      findings.meets_targets
        and is_louder(noisiest, @board.minimum_noise, findings.shares)
        and @passes(noisiest)
    }
}

spec fn added_settings(findings: Findings?) -> [Setting] {
  added = findings else return []
  if added.noisiest is some(noisiest) { [added.found, noisiest] } else { [added.found] }
}

// The search's settings go after those listed, and are ordinary ones from then on.
pub fn with_findings(take board: Board, findings: Findings?) -> Board {
  claim identical(result, Board { ..old board, settings: result.settings })
  claim result.settings == (old board).settings + added_settings(findings)

  added = findings else return board
  board.settings.push(added.found)
  if added.noisiest is some(noisiest) { board.settings.push(noisiest) }
  board
}

fn Judge.findings(self) -> Findings {
  claim @has_found(result) and identical(result.search, @search)
  claim result.meets_targets or every shares: List<Share> {
    if @search.divisions.has_shares(shares) { @has_seen_miss(shares) }
  }

  best = @best()
  prove every rival: Candidate {
    if @has_scored(rival) and meets_all(rival.outcome) and not rival.beats(best) {
      meets_all(best.outcome)
    }
  }

  meets_targets = best.outcome.meets_targets()
  Findings {
    search: @search,
    shares: best.shares,
    found: best.outcome.setting,
    meets_targets,
    noisiest: if meets_targets { @noisiest(best.shares) } else { none },
  }
}

// The claims don't call this, so that they would catch a slip in it.
fn Judge.simulation(self) -> Simulation {
  (seed, runs) = (@search.seed, @search.runs)
  Simulation { table: @table, board: @board, version: @version, seed, runs }
}

fn Judge.candidates(self, divisions: [List<Share>], edit stock: Stock) -> List<Candidate> {
  claim result.size == divisions.size
  claim every i, candidate in result { candidate.shares == divisions[i] and @has_scored(candidate) }

  settings = divisions.map(shares => at_minimum(@board.minimum_noise, shares))
  outcomes = @simulation().run_with(settings, edit stock).outcomes
  List.filled_by(divisions.size, i => Candidate {
    shares: divisions[i],
    outcome: outcomes[i],
    strains: outcomes[i].strains(),
  })
}

fn at_minimum(minimum: Scale, shares: [Share]) -> Setting {
  Setting(found_name, minimum, shares) catch _ { panic("a division is never too noisy") }
}

fn Candidate.beats(self, other: Candidate) -> Bool {
  @strains < other.strains or (@strains == other.strains and @shares < other.shares)
}

fn Judge.best(self) -> Candidate {
  claim @is_best(result)

  // At one noise, a level's scale goes just by its share, so there are at most 100 to keep.
  var stock = Stock()
  divisions = @search.divisions
  var best: Candidate? = none, next: Extras? = divisions.first()
  while next is not none {
    invariant if best is some(leader) {
      divisions.has_shares(leader.shares) and @has_scored(leader)
    }

    invariant every shares: List<Share> {
      if divisions.is_visited(shares, next) {
        best is some(leader) and @has_weighed(shares, leader)
      }
    }

    var round = divisions.visit(edit next, round_size)

    // Settings that share the lanes are quicker if their towns have much the same noise.
    round.sort_by(shares => shares[@table.town_depth()])
    challenger = @best_of(round, edit stock)
    if best is some(leader) {
      proof better_one_wins(self, leader, challenger)
      if not challenger.beats(leader) { continue }
    }

    best = challenger
  }

  best else panic("there is a division")
}

fn Judge.best_of(self, round: [List<Share>], edit stock: Stock) -> Candidate {
  claim round.has(result.shares) and @has_scored(result)
  claim every shares in round { @has_weighed(shares, result) }

  candidates = @candidates(round, edit stock)
  var best: Size = 0
  for i, candidate in candidates {
    invariant best <= i and every rival in candidates[..i] { not rival.beats(candidates[best]) }

    if not candidate.beats(candidates[best]) { continue }
    prove every rival in candidates[..i] { not rival.beats(candidate) } by {
      beating_carries_on(rival, candidate, candidates[best])
    }

    best = i
  }

  candidates[best]
}

// Returns the last of the louder settings before the first that misses a target.
fn Judge.noisiest(self, shares: [Share]) -> Setting? {
  claim if result is some(setting) {
    is_louder(setting, @board.minimum_noise, shares) and @passes(setting)
  }

  var last: Setting? = none
  for group in louder_settings(@board.minimum_noise, shares).chunks(group_size) {
    // Each noise has scales of its own, whose samplers aren't worth keeping.
    for outcome in @simulation().run(group).outcomes {
      if not outcome.meets_targets() { return last }
      last = outcome.setting
    }
  }

  last
}

// They end before the first that would pass the limit on noise.
fn louder_settings(minimum: Scale, shares: [Share]) -> List<Setting> {
  claim every setting in result { is_louder(setting, minimum, shares) }

  var settings = List<Setting>()
  for percent in 105..=400 by 5 {
    noise = Scale.of(Thousandths.units((minimum.units * percent).ceil_div(100))) else break
    settings.push(Setting(noisiest_name, noise, shares) catch _ { break })
  }

  settings
}

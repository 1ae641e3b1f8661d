// What the review board asks for: its minimum noise, its targets and the settings to compare.
part board_file

import json { Json, RawJson }
import ./divisions { Divisions, Percent, Range, Step }
import ./exact_levels { ExactLevels }
import ./noise { Scale, Thousandths, max_scale }
import ./places { Invalid, Population, Table }
import ./printed { look }
import ./setting { Setting, Share, TooNoisy }
import ./trial { Runs }

// The names of the settings that a search adds.
pub const found_name = "found"
pub const noisiest_name = "noisiest"

const max_divisions = 100_000

pub type Limit = Thousandths where it > 0, "must be above 0"
pub type Boundary = Population where it >= 1, "must be at least 1"
pub type Boundaries = List<Boundary> where it.is_sorted()

pub type Measure =
  | average_error(depth: Size)  // The mean distance from the truth at one level, in people.
  | town_bias                   // The largest bias of any size of town, in people.
  | wrong_side                  // The percentage of towns on the wrong side of the worst threshold.

pub data Target { measure: Measure, limit: Limit }

pub data Search { divisions: Divisions, count: Size, runs: Runs, seed: Int }

// `exact` is the one source of which levels are exact. `parse` gives each of them a share of 0 in a
// setting, and no range in the search, where that becomes a share of 0 too. A share of 0 then gives
// the level no scale, and so no noise.
pub data Board {
  minimum_noise: Scale,
  exact: ExactLevels,
  thresholds: Boundaries,  // A town is funded if its count is at least this.
  town_sizes: Boundaries,  // Where each band of sizes starts, after the one at 0.
  targets: List<Target>,
  settings: List<Setting>,
  search: Search? = none,
}

// The setting gives no noise to the exact levels, and gives some to every other.
spec fn honors(setting: Setting, exact: ExactLevels, table: Table) -> Bool {
  setting.scales.size == table.levels.size
    and every depth, scale in setting.scales { (scale is none) == (depth < exact.count) }
}

// So does any setting that the search could add.
spec fn Search.honors(self, exact: ExactLevels, table: Table) -> Bool {
  every shares: List<Share> {
    every setting: Setting {
      if @divisions.has_shares(shares) and setting.has_shares(shares) {
        honors(setting, exact, table)
      }
    }
  }
}

// Reads the board's JSON, which names the levels of `table`. A file with several faults is refused
// by the first of the steps below that finds one.
pub fn parse(text: Str, table: Table) -> Board {
  // A name in the report can only mean one setting.
  claim if succeeds {
    every j, setting in result.settings {
      every i in 0..j { look(result.settings[i].name) != look(setting.name) }
    }
  }

  claim if succeeds and result.search is not none {
    every setting in result.settings {
      look(setting.name) != look(found_name) and look(setting.name) != look(noisiest_name)
    }
  }

  // The file's exact levels apply to every setting.
  claim if succeeds {
    any json.decode_strict<BoardFile>(_) returned decoded {
      exact = result.exact
      exact.are_those_of(decoded.exact_levels, table)
        and (every setting in result.settings { honors(setting, exact, table) })
        and if result.search is some(search) { search.honors(exact, table) }
    }
  }

  file = decode(text, table)
  entries = listed_settings(file)
  check_names(entries, has_search: file.search is not none)
  check_thresholds(file)
  exact = ExactLevels(file.exact_levels, table)
  targets = read_targets(file.targets, table)
  settings = entries.map(entry => read_setting(entry, exact, table))
  search = file.search.map(entry => read_search(entry, file.minimum_noise, exact, table))
  Board {
    minimum_noise: file.minimum_noise,
    exact,
    thresholds: ascending(file.funding_thresholds),
    town_sizes: ascending(file.town_sizes),
    targets,
    settings,
    search,
  }
}

// Only a board with a search may have none.
fn listed_settings(file: BoardFile) -> [SettingFile] {
  if file.search is not none { return file.settings else [] }
  listed = file.settings else fail invalid(`"settings": is needed`)
  if listed.is_empty() { fail invalid("there are no settings") }
  listed
}

fn check_names(entries: [SettingFile], has_search: Bool) {
  if not have_own_names(entries) { fail invalid("each setting needs a name of its own") }
  if not has_search { return }
  for name in [found_name, noisiest_name] {
    if entries.any(entry => look(entry.name) == look(name)) {
      fail invalid("no setting may be named {name}, since the search adds its own")
    }
  }
}

fn have_own_names(entries: [SettingFile]) -> Bool {
  claim if result {
    every j, entry in entries {
      every i in 0..j { look(entries[i].name) != look(entry.name) }
    }
  }

  var seen = Set<Text>()
  for entry in entries {
    name = look(entry.name)
    if name.is_empty() or seen.has(name) { return false }
    seen.add(name)
  }

  true
}

fn check_thresholds(file: BoardFile) {
  if file.targets.wrong_side_percent is not none and file.funding_thresholds.is_empty() {
    fail invalid("the target wrong_side_percent needs funding_thresholds")
  }
}

fn ascending(boundaries: [Boundary]) -> Boundaries { Set.of(boundaries).keys().sorted() }

fn invalid(message: Str) -> Invalid { Invalid { message } }

fn read_targets(file: TargetsFile, table: Table) -> List<Target> {
  var targets = List<Target>()
  for name, limit in file.average_error {
    targets.push(Target { measure: :average_error(table.depth_of(name)), limit })
  }

  if file.town_bias is some(limit) { targets.push(Target { measure: :town_bias, limit }) }
  if file.wrong_side_percent is some(limit) { targets.push(Target { measure: :wrong_side, limit }) }
  if targets.is_empty() { fail invalid("there are no targets") }
  targets
}

fn read_setting(entry: SettingFile, exact: ExactLevels, table: Table) -> Setting {
  claim if succeeds { result.name == entry.name and result.noise == entry.noise }
  claim if succeeds { honors(result, exact, table) }

  for name, _ in entry.shares { exact.check_share(entry.name, name, table) }
  given: List<Share> = table.levels[exact.count..].map(level => {
    entry.shares.get(level.name) else fail invalid("{entry.name} has no share for {level.name}")
  })

  shares = List<Share>.filled(exact.count, 0) + given
  Setting(entry.name, entry.noise, shares) catch TooNoisy { depth } {
    level = table.levels[depth].name
    fail invalid("{entry.name} would give {level} a noise of over {max_scale.with_commas()}")
  }
}

fn read_search(entry: SearchFile, minimum: Scale, exact: ExactLevels, table: Table) -> Search {
  claim if succeeds { result.honors(exact, table) }

  for name, _ in entry.shares { exact.check_share("the search", name, table) }
  ranges: List<Range?> = List.filled_by(table.levels.size, depth => {
    if exact.has(depth) { return none }
    (least, most) = entry.shares.get(table.levels[depth].name)
      else return Range { least: 1, most: 100 }
    Range { least, most }
  })

  divisions = Divisions.of(entry.step, ranges, minimum) else fail invalid(
    "the search has no division that fits its step, its shares and the limit on noise"
  )
  count = divisions.count(max_divisions) else fail invalid(
    "the search has over {max_divisions.with_commas()} divisions, so raise step or narrow shares"
  )

  prove every shares: List<Share> {
    every setting: Setting {
      if divisions.has_shares(shares) and setting.has_shares(shares) {
        honors(setting, exact, table)
      }
    }
  } by {
    zero_shares_are_honored(setting, shares, exact, table)
  }

  Search { divisions, count, runs: entry.runs, seed: entry.seed }
}

proof fn zero_shares_are_honored(
  setting: Setting,
  shares: [Share],
  exact: ExactLevels,
  table: Table,
) {
  require setting.has_shares(shares), shares.size == table.levels.size
  require every depth, share in shares { (share == 0) == (depth < exact.count) }
  claim honors(setting, exact, table)
}

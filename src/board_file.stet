// The shape of the board's JSON, and the faults that are found while it's decoded.
part of board

data BoardFile {
  minimum_noise: Scale,
  exact_levels: List<Text> = [],
  funding_thresholds: List<Boundary> = [],
  town_sizes: List<Boundary> = [1, 10, 100, 1000, 10_000],
  targets: TargetsFile,
  settings: List<SettingFile>?,
  search: SearchFile?,
}

BoardFile is Json { null_is_none = false }

data TargetsFile is Json {
  average_error: Map<Text, Limit> = Map(),
  town_bias: Limit?,
  wrong_side_percent: Limit?,
}

data SettingFile is Json { name: Text, noise: Scale, shares: Map<Text, GivenShare> }

type GivenShare = Share where it >= 1, "must be at least 1"

data SearchFile is Json {
  step: Step = 5,
  shares: Map<Text, Ends> = Map(),
  runs: Runs = 10_000,
  seed: Int = 0,
}

type Ends = (Percent, Percent) where it.0 <= it.1, "must have its least first"

fn decode(text: Str, table: Table) -> BoardFile {
  json.decode_strict<BoardFile>(text) catch e {
    // It's no help to say what a share must be, if its level can't have one.
    if e.path.contains(".shares") { check_unread_shares(text, table) }
    fail invalid("{e}")
  }
}

// Which levels a file gives shares to, whatever it gives them. BoardFile can't leave its own shares
// raw like this, since a faulty one would then lose its line, and its turn among the file's faults.
data Sharing is Json {
  exact_levels: List<Text> = [],
  settings: List<SettingSharing> = [],
  search: SearchSharing = SearchSharing {},
}

data SettingSharing is Json { name: Text, shares: Map<Text, RawJson> }
data SearchSharing is Json { shares: Map<Text, RawJson> = Map() }

fn check_unread_shares(text: Str, table: Table) {
  file = json.decode<Sharing>(text) catch _ { return }
  exact = ExactLevels(file.exact_levels, table)
  for level in table.levels {
    for entry in file.settings {
      if entry.shares.has(level.name) { exact.check_share(entry.name, level.name, table) }
    }

    if file.search.shares.has(level.name) { exact.check_share("the search", level.name, table) }
  }
}

// The levels that are published with their true counts.
import ./places { Invalid, Table }

// They're always the first `count` levels from the top, since each place above an exact level is a
// sum of true counts.
pub data ExactLevels { count: Size }

// They're just the levels that are listed, or are above one that is.
pub spec fn ExactLevels.are_those_of(self, listed: [Text], table: Table) -> Bool {
  every depth in 0..table.levels.size {
    (depth < @count)
      == any below in depth..table.levels.size { listed.has(table.levels[below].name) }
  }
}

pub fn ExactLevels.new(listed: [Text], table: Table) -> ExactLevels {
  claim if succeeds { result.are_those_of(listed, table) }

  for i, name in listed {
    if table.depth_of(name) == table.town_depth() {
      fail Invalid {
        message: "the lowest level, {name}, can't be exact, since nobody would be protected",
      }
    }

    if listed[..i].has(name) { fail Invalid { message: "exact_levels has {name} twice" } }
  }

  lowest = table.levels.find_last_where(level => listed.has(level.name))
  ExactLevels { count: if lowest is some(depth) { depth + 1 } else { 0 } }
}

pub fn ExactLevels.has(self, depth: Size) -> Bool { depth < @count }

pub fn ExactLevels.lowest(self) -> Size? { Size.of(@count - 1) }

// An exact level takes no share. `owner` is the setting or the search that gives `level` one.
pub fn ExactLevels.check_share(self, owner: Str, level: Str, table: Table) {
  if @has(table.depth_of(level)) {
    fail Invalid { message: "{owner} can't have a share for {level}, which is exact" }
  }
}

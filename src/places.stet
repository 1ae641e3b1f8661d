// The true population table: a grand total, divided level by level down to towns.
import csv
import unicode

// These two limits let the simulation work in 32-bit lanes.
pub const max_population = 2_000_000_000
pub const max_levels = 100

pub type Population = i32 where 0 <= it <= max_population

// All the places of one kind, such as counties. The parts of one parent are a *family*, and the
// family of parent `p` in the level above is `bounds[p]..bounds[p + 1]`.
pub data Level { name: Text, names: List<Text>, counts: List<Population>, bounds: List<Size> }
  where names.size == counts.size,
    bounds.size >= 2 and bounds[0] == 0 and bounds[bounds.size - 1] == counts.size,
    every i in 1..bounds.size { bounds[i - 1] < bounds[i] <= counts.size }

// The first level holds just the grand total, and the last holds the towns.
pub data Table { levels: List<Level> }
  where 2 <= levels.size <= max_levels,
    levels[0].counts.size == 1,
    every depth in 1..levels.size {
      levels[depth].bounds.size == levels[depth - 1].counts.size + 1
    }

pub data Invalid { message: Text }

type Town { path: List<Text>, population: Population, line: Size }

pub fn Table.town_depth(self) -> Size { @levels.size - 1 }

pub fn Table.towns(self) -> read Level { @levels[@town_depth()] }

// Returns the names that lead to a place, from the top down. The total's path is empty.
pub fn Table.path(self, depth: Size, place: Size) -> List<Text> {
  if depth == 0 { return [] }
  level = @levels[depth]
  parent = level.bounds.partition_point(start => start <= place) - 1
  @path(depth - 1, parent) + [level.names[place]]
}

// Reads CSV whose header names the levels, from the top down, and then "population". Each row is a
// town. The towns are sorted, so that the order of the rows has no effect on a simulation.
pub fn parse(text: Str) -> Table {
  (level_names, towns) = read_rows(text) catch csv.ParseError(e) { fail Invalid { message: "{e}" } }
  if towns.is_empty() { fail Invalid { message: "there are no towns" } }
  if towns.sum(town => Int(town.population)) > max_population {
    fail Invalid { message: "the total population is over {max_population.with_commas()}" }
  }

  var sorted = take towns
  sorted.sort_with((a, b) => a.path < b.path)
  for i in 1..sorted.size {
    if sorted[i].path == sorted[i - 1].path {
      fail on_line(sorted[i].line, "this town is already on line {sorted[i - 1].line}")
    }
  }

  // allow(slow-guard): it runs once, over the levels.
  Table {
    levels: List.filled_by(level_names.size, depth => gather(sorted, depth, level_names[depth])),
  }
}

fn on_line(line: Size, message: Str) -> Invalid { Invalid { message: "line {line}: {message}" } }

fn read_rows(text: Str) -> (List<Text>, List<Town>) {
  var reader = csv.named_reader(text, ',')
  level_names = read_header(reader.names)
  var towns = List<Town>()
  while reader.next() { towns.push(read_town(reader.row, reader.line)) }
  (level_names, towns)
}

fn read_header(columns: [Text]) -> List<Text> {
  var names = columns.map(column => Text(unicode.trim(column)))
  if names.pop() != "population" or names.is_empty() {
    fail Invalid { message: "the header must name the levels, and end with population" }
  }

  names.insert(0, "total")
  if names.has("") or Set.of(names).size < names.size {
    fail Invalid { message: "each level needs a name of its own, other than total" }
  }

  if names.size > max_levels {
    fail Invalid { message: "there are over {max_levels} levels" }
  }

  names
}

fn read_town(cells: [Text], line: Size) -> Town {
  var path = cells.map(cell => Text(unicode.trim(cell)))
  digits = path.pop() else panic("a row has as many cells as the header")
  if path.has("") { fail on_line(line, "a place has no name") }
  if digits.parse_digits(10) is some(number) and Population.of(number) is some(population) {
    return Town { path, population, line }
  }

  fail on_line(line, "a population is a whole number from 0 to {max_population.with_commas()}")
}

// Adds up sorted towns into the places whose paths have `depth` names.
fn gather(towns: [Town], depth: Size, name: Str) -> Level {
  var names = List<Text>(), counts = List<Population>(), bounds = List<Size>()
  for i, town in towns {
    if starts_place(towns, i, max(depth - 1, 0)) { bounds.push(counts.size) }
    if starts_place(towns, i, depth) {
      names.push(if depth == 0 { name } else { town.path[depth - 1] })
      counts.push(0)
    }

    counts[counts.size - 1] += town.population
  }

  bounds.push(counts.size)
  Level { name, names, counts, bounds }
}

fn starts_place(towns: [Town], i: Size, depth: Size) -> Bool {
  i == 0 or towns[i].path[..depth] != towns[i - 1].path[..depth]
}

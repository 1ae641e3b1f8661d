// The true population table: a grand total, divided level by level down to towns.
import csv
import parallel
import unicode
import ./names { Names }
import ./printed { is_plain, look }

// These two limits let the simulation work in 32-bit lanes.
pub const max_population = 2_000_000_000
pub const max_levels = 100

pub type Population = i32 where 0 <= it <= max_population

// All the places of one kind, such as counties. The parts of one parent are a *family*, and the
// family of parent `p` in the level above is `bounds[p]..bounds[p + 1]`.
pub data Level { name: Text, names: Names, counts: List<Population>, bounds: List<Size> }
  where names.size() == counts.size,
    bounds.size >= 2 and bounds[0] == 0 and bounds[bounds.size - 1] == counts.size,
    every i in 1..bounds.size { bounds[i - 1] < bounds[i] <= counts.size }

// The first level holds just the grand total, and the last holds the towns.
pub data Table { levels: List<Level> }
  where 2 <= levels.size <= max_levels,
    levels[0].counts.size == 1,
    every depth in 1..levels.size {
      levels[depth].bounds.size == levels[depth - 1].counts.size + 1
        and every parent, count in levels[depth - 1].counts {
          levels[depth].counts[levels[depth].bounds[parent]..levels[depth].bounds[parent + 1]].sum(
            part => Int(part)
          ) == count
        }
    }

pub data Invalid { message: Text }

// One level's places, in the order that the rows first name them. `parents` has their positions in
// the draft above, and `lines` says where those rows are.
data Draft { names: Names = Names(), parents: List<Size> = [], lines: List<Size> = [] }

// What the rows say, before it's sorted. There's a draft for each level below the total.
data Rows { drafts: List<Draft>, populations: List<Population> = [] }

// A draft's positions, sorted by parent and then by name, and where each family starts among them.
data Sorted { order: List<Size>, bounds: List<Size> }

pub fn Table.town_depth(self) -> Size { @levels.size - 1 }

pub fn Table.towns(self) -> read Level { @levels[@town_depth()] }

pub fn Table.depth_of(self, name: Str) -> Size {
  @levels.find_where(level => level.name == name)
    else fail Invalid { message: "the table has no level named {name}" }
}

// This is also the position of the place's parent.
pub fn Level.family_of(self, place: Size) -> Size {
  claim if place < @counts.size {
    result < @families() and @bounds[result] <= place < @bounds[result + 1]
  }

  @bounds.partition_point(start => start <= place) - 1
}

pub spec fn Level.families(self) -> Int { @bounds.size - 1 }

pub spec fn Level.family(self, index: Int) -> [Population] {
  require 0 <= index < @families()

  @counts[@bounds[index]..@bounds[index + 1]]
}

pub spec fn Table.has_family(self, depth: Int, family: Int) -> Bool {
  0 <= depth < @levels.size and 0 <= family < @levels[depth].families()
}

pub spec fn Table.has_place(self, depth: Int, place: Int) -> Bool {
  0 <= depth < @levels.size and 0 <= place < @levels[depth].counts.size
}

pub proof fn bounds_ascend(level: Level) {
  claim every j in 0..level.bounds.size {
    every i in 0..j { level.bounds[i] < level.bounds[j] }
  }
}

// Returns the names that lead to a place, from the top down. The total's path is empty.
pub fn Table.path(self, depth: Size, place: Size) -> List<Text> {
  if depth == 0 { return [] }
  level = @levels[depth]
  @path(depth - 1, level.family_of(place)) + [Text(level.names.get(place))]
}

// How many of a level's places have just one town.
pub fn Table.places_of_one_town(self, depth: Size) -> Size {
  // Where each place's parts start, at each level below in turn.
  var bounds = List.filled_by(@levels[depth].counts.size + 1, place => Size(place))
  for level in @levels[depth + 1..] {
    for edit bound in bounds { bound = level.bounds[bound] }
  }

  var count: Size = 0
  for i in 1..bounds.size { count += Int(bounds[i] - bounds[i - 1] == 1) }
  count
}

// Reads CSV whose header names the levels, from the top down, and then "population". Each row is a
// town. The towns are sorted, so that the order of the rows has no effect on a simulation.
pub fn parse(take text: Text) -> Table {
  (level_names, rows) = read_rows(text) catch csv.ParseError(e) { fail Invalid { message: "{e}" } }
  if rows.populations.is_empty() { fail Invalid { message: "there are no towns" } }
  if rows.populations.sum(people => Int(people)) > max_population {
    fail Invalid { message: "the total population is over {max_population.with_commas()}" }
  }

  var sorted = List<Sorted>()
  for draft in rows.drafts {
    sorted.push(
      if sorted.last() is some(above) { draft.sort(above.order) } else { draft.sort([0]) }
    )
  }

  refuse_repeats(rows, sorted[sorted.size - 1])
  for i, draft in rows.drafts { draft.refuse_lookalikes(sorted[i], level_names[i + 1]) }
  gather(level_names, rows, sorted)
}

fn on_line(line: Size, message: Str) -> Invalid { Invalid { message: "line {line}: {message}" } }

// Takes the text, so that it's freed before the sorting needs memory.
fn read_rows(take text: Text) -> (List<Text>, Rows) {
  var reader = csv.named_reader(text, ',')
  level_names = read_header(reader.names)
  above_towns = level_names.size - 2
  var rows = Rows { drafts: List.filled(above_towns + 1, Draft {}) }

  // Lists that grew by doubling would leave gaps in the heap.
  most = text.bytes.count(byte => byte == '\n')
  rows.populations.reserve(most)
  rows.drafts[above_towns].lines.reserve(most)
  rows.drafts[above_towns].parents.reserve(most)
  rows.drafts[above_towns].names.reserve(most, text.size)

  // A row usually has the same places above it as the last one, and then needs no lookup.
  var known = List.filled(above_towns, Map<(Size, Text), Size>())
  var latest = List<Size>.filled(above_towns, 0)
  while reader.next() {
    var parent: Size = 0
    for i, edit draft in rows.drafts {
      name = unicode.trim(reader.row[i])
      if name.is_empty() { fail on_line(reader.line, "a place has no name") }
      if i == above_towns {
        _ = draft.add(parent, name, reader.line)
        break
      }

      if not draft.has_at(latest[i], parent, name) {
        latest[i] = known[i].get_or_insert_by((parent, Text(name)), () => {
          draft.add(parent, name, reader.line)
        })
      }

      parent = latest[i]
    }

    rows.populations.push(read_population(reader.row[above_towns + 1], reader.line))
  }

  (level_names, rows)
}

fn read_header(columns: [Text]) -> List<Text> {
  var names = columns.map(column => Text(unicode.trim(column)))
  if names.pop() != "population" or names.is_empty() {
    fail Invalid { message: "the header must name the levels, and end with population" }
  }

  names.insert(0, "total")
  looks = Set.of(names.map(name => look(name)))
  if looks.has("") or looks.size < names.size {
    fail Invalid { message: "each level needs a name of its own, other than total" }
  }

  if names.size > max_levels {
    fail Invalid { message: "there are over {max_levels} levels" }
  }

  names
}

fn read_population(cell: Str, line: Size) -> Population {
  digits = unicode.trim(cell)
  if digits.parse_digits(10) is some(number) and Population.of(number) is some(population) {
    return population
  }

  fail on_line(line, "a population is a whole number from 0 to {max_population.with_commas()}")
}

// Returns the new place's position.
fn Draft.add(edit self, parent: Size, name: Str, line: Size) -> Size {
  @names.push(name)
  @parents.push(parent)
  @lines.push(line)
  @parents.size - 1
}

fn Draft.has_at(self, place: Size, parent: Size, name: Str) -> Bool {
  place < @parents.size and @parents[place] == parent and @names.get(place) == name
}

// Groups the places into families, in their parents' order, and then sorts each family by name.
// Places with the same name stay in the order of their rows.
fn Draft.sort(self, parent_order: [Size]) -> Sorted {
  var next = List<Size>.filled(parent_order.size, 0), bounds: List<Size> = [0]
  for parent in @parents { next[parent] += 1 }
  for i, parent in parent_order {
    bounds.push(bounds[i] + replace(edit next[parent], bounds[i]))
  }

  var order = List<Size>.filled(@parents.size, 0)
  for place, parent in @parents {
    order[next[parent]] = place
    next[parent] += 1
  }

  parallel.parts(edit order, bounds, (_, edit family) => family.sort_by(place => @names.get(place)))
  Sorted { order, bounds }
}

fn refuse_repeats(rows: Rows, sorted: Sorted) {
  towns = rows.drafts[rows.drafts.size - 1]
  for i in 1..sorted.order.size {
    (first, second) = (sorted.order[i - 1], sorted.order[i])
    if towns.has_at(second, towns.parents[first], towns.names.get(first)) {
      fail on_line(towns.lines[second], "this town is already on line {towns.lines[first]}")
    }
  }
}

// One place that's typed in two ways would otherwise be simulated as two.
fn Draft.refuse_lookalikes(self, sorted: Sorted, level_name: Str) {
  for end in 1..sorted.bounds.size {
    family = sorted.order[sorted.bounds[end - 1]..sorted.bounds[end]]
    if family.all(place => is_plain(@names.get(place))) { continue }

    var first_lines = Map<Text, Size>()
    for place in family.sorted() {
      line = @lines[place]
      first: Size = first_lines.get_or_insert(look(@names.get(place)), line)
      if first != line {
        fail on_line(
          line,
          "this {level_name} looks like the one on line {first}, but is typed differently",
        )
      }
    }
  }
}

// Adds up the towns into the places above them, from the bottom up.
fn gather(level_names: [Text], rows: Rows, sorted: [Sorted]) -> Table {
  var levels = List<Level>()
  var counts = sorted[sorted.size - 1].order.map(town => rows.populations[town])
  for i, draft in reverse rows.drafts {
    bounds = sorted[i].bounds
    totals = List.filled_by(bounds.size - 1, parent => {
      Population(counts[bounds[parent]..bounds[parent + 1]].sum(count => Int(count)))
    })

    names = draft.names.select(sorted[i].order)
    levels.push(Level { name: level_names[i + 1], names, counts, bounds })
    counts = totals
  }

  var names = Names()
  names.push(level_names[0])
  levels.push(Level { name: level_names[0], names, counts, bounds: [0, 1] })
  levels.reverse()

  // allow(slow-guard): it runs once.
  Table { levels }
}

import random
import sim
import ./samples { NameNumber, any_spelling }

const valley = """
  region,town,population
  South,Ashby,7
  North,Weir,0
  North, Ashby ,120
  """

fn names_of(list: [Text]) -> Names {
  var names = Names()
  for name in list { names.push(name) }
  names
}

test "towns add up into the places above them" {
  table = parse(valley)
  expect table.levels == [
    Level { name: "total", names: names_of(["total"]), counts: [127], bounds: [0, 1] },
    Level { name: "region", names: names_of(["North", "South"]), counts: [120, 7], bounds: [0, 2] },
    Level {
      name: "town",
      names: names_of(["Ashby", "Weir", "Ashby"]),
      counts: [120, 0, 7],
      bounds: [0, 2, 3],
    },
  ]
  expect table.path(0, 0).is_empty()
  expect table.path(2, 1) == ["North", "Weir"]
  expect table.path(2, 2) == ["South", "Ashby"]
}

type Letter = u8 where 'a' <= it <= 'c'

test "each place counts the rows under it, in whatever order they come" (
  rows: List<(Letter, Letter, u16)>,
) {
  if rows.is_empty() { return }
  lines = List.filled_by(rows.size, i => "{Char(rows[i].0)},{Char(rows[i].1)},t{i},{rows[i].2}\n")
  table = parse("region,county,town,population\n" + lines.join(""))
  expect table == parse("region,county,town,population\n" + lines.reversed().join(""))
  expect table.towns().counts.size == rows.size
  for county, count in table.levels[2].counts {
    name = table.path(2, county).join(" / ")
    inside = rows.filter(row => "{Char(row.0)} / {Char(row.1)}" == name)
    expect count == inside.sum(row => Int(row.2))
  }
}

fn refusal(text: Str) -> Text {
  _ = parse(text) catch e { return e.message }
  "accepted"
}

test "a faulty table is refused" {
  expect refusal(each("", "population\n1", "town,people\na,1"))
    == "the header must name the levels, and end with population"
  expect refusal("{each("total", "", "town ")},town,population\na,b,1")
    == "each level needs a name of its own, other than total"
}

test "a faulty row is refused" {
  expect refusal("town,population\n") == "there are no towns"
  expect refusal("town,population\n ,1") == "line 2: a place has no name"
  expect refusal("town,population\na,1\nb,2\na,3") == "line 4: this town is already on line 2"
  expect refusal("town,population\na,1,2")
    == "a row has a different number of cells than the header, on line 2"
  expect refusal("town,population\na,{each("-1", "1.5", "", "2000000001", "99999999999999999999")}")
    == "line 2: a population is a whole number from 0 to 2,000,000,000"
}

test "a town isn't counted twice because its accent was typed in two ways" {
  expect refusal("town,population\nOrl\u{e9}ans,5\nWeir,1\nOrle\u{301}ans,5\n")
    == "line 4: this town looks like the one on line 2, but is typed differently"
}

test "a reader can tell any two parts of a place apart, at each level" (
  first: NameNumber,
  other: NameNumber,
  seed: Int,
) {
  var rng = random.new(seed)
  second = each(first, other)
  (a, b) = (any_spelling(first, edit rng), any_spelling(second, edit rng))
  (level, rows) = each(
    ("region", "{a},c,t,1\nr,c,t,1\n{b},c,u,1"),
    ("county", "r,{a},t,1\nr,c,t,1\nr,{b},u,1"),
    ("town", "r,c,{a},1\nr,c,t,1\nr,c,{b},1"),
  )

  expected = if first != second {
    "accepted"
  } else if unicode.trim(a) != unicode.trim(b) {
    "line 4: this {level} looks like the one on line 2, but is typed differently"
  } else if level == "town" {
    "line 4: this town is already on line 2"
  } else {
    "accepted"
  }

  expect refusal("region,county,town,population\n{rows}") == expected
  expect refusal("region,town,population\nNorth,{a},1\nSouth,{b},1") == "accepted"
}

test "a reader can tell the levels apart" (first: NameNumber, other: NameNumber, seed: Int) {
  var rng = random.new(seed)
  second = each(first, other)
  header = "{any_spelling(first, edit rng)},{any_spelling(second, edit rng)},population"
  expect (refusal("{header}\na,b,1") == "accepted") == (first != second)
}

fn chain(columns: Size) -> Text {
  List.filled_by(columns, i => "l{i},").join("") + "population\n" + "a,".repeat(columns) + "1"
}

test "the limits are exact" {
  expect refusal("town,population\na,1999999999\nb,1") == "accepted"
  expect refusal("town,population\na,1999999999\nb,2")
    == "the total population is over 2,000,000,000"
  expect refusal(chain(99)) == "accepted"
  expect refusal(chain(100)) == "there are over 100 levels"
}

// Rows with repeated, quoted, padded and blank names, and now and then a fault.
fn any_csv(rows: Size) -> Text {
  columns = 1 + Sim.below(3)
  var text = List.filled_by(columns, i => "l{i},").join("") + "population\n"
  for _ in 0..rows {
    for _ in 1..columns {
      text.add("{sim.one_of(["a", " a", "ab", "B", "é", `"a,b"`])},")
    }

    text.add(sim.one_of(["t", "town with a long name ", "é", "\"two\nlines"]))
    text.add("{Sim.below(40)}{if text.ends_with("lines") { "\"" } else { "" }},")
    text.add(if Sim.below(60) == 0 { sim.one_of(["", "x", "1,1", "1999999999"]) } else { " 7" })
    text.add("{Sim.below(10)}{sim.one_of(["\n", "\r\n", "\n\n"])}")
    if Sim.below(100) == 0 { text.add("{" ,".repeat(columns)}x\n") }
  }

  text
}

test "the plain reader gives the same table, or the same refusal" (rows: u8) {
  text = any_csv(rows % 32)
  trace(text)
  table = plain_parse(text) catch e {
    expect refusal(text) == e.message
    return
  }

  expect parse(text) == table
}

// The plain reader, which sorts the rows by their whole paths.
type Town { path: List<Text>, population: Population, line: Size }

fn plain_parse(text: Str) -> Table {
  (level_names, towns) = plain_rows(text) catch csv.ParseError(e) {
    fail Invalid { message: "{e}" }
  }

  if towns.is_empty() { fail Invalid { message: "there are no towns" } }
  if towns.sum(town => Int(town.population)) > max_population {
    fail Invalid { message: "the total population is over {max_population.with_commas()}" }
  }

  var sorted = take towns
  sorted.sort_with((a, b) => a.path < b.path)
  for i in 1..sorted.size {
    if sorted[i].path == sorted[i - 1].path {
      fail on_line(sorted[i].line, "this town is already on line {sorted[i - 1].line}")
    }
  }

  // allow(slow-guard): it runs once, over the levels.
  Table {
    levels: List.filled_by(
      level_names.size,
      depth => plain_level(sorted, depth, level_names[depth]),
    ),
  }
}

fn plain_rows(text: Str) -> (List<Text>, List<Town>) {
  var reader = csv.named_reader(text, ',')
  level_names = read_header(reader.names)
  var towns = List<Town>()
  while reader.next() { towns.push(read_town(reader.row, reader.line)) }
  (level_names, towns)
}

fn read_town(cells: [Text], line: Size) -> Town {
  var path = cells.map(cell => Text(unicode.trim(cell)))
  digits = path.pop() else panic("a row has as many cells as the header")
  if path.has("") { fail on_line(line, "a place has no name") }
  if digits.parse_digits(10) is some(number) and Population.of(number) is some(population) {
    return Town { path, population, line }
  }

  fail on_line(line, "a population is a whole number from 0 to {max_population.with_commas()}")
}

// Adds up sorted towns into the places whose paths have `depth` names.
fn plain_level(towns: [Town], depth: Size, name: Str) -> Level {
  var names = List<Text>(), counts = List<Population>(), bounds = List<Size>()
  for i, town in towns {
    if starts_place(towns, i, max(depth - 1, 0)) { bounds.push(counts.size) }
    if starts_place(towns, i, depth) {
      names.push(if depth == 0 { name } else { town.path[depth - 1] })
      counts.push(0)
    }

    counts[counts.size - 1] += town.population
  }

  bounds.push(counts.size)
  Level { name, names: names_of(names), counts, bounds }
}

fn starts_place(towns: [Town], i: Size, depth: Size) -> Bool {
  i == 0 or towns[i].path[..depth] != towns[i - 1].path[..depth]
}

const valley = """
  region,town,population
  South,Ashby,7
  North,Weir,0
  North, Ashby ,120
  """

test "towns add up into the places above them" {
  table = parse(valley)
  expect table.levels == [
    Level { name: "total", names: ["total"], counts: [127], bounds: [0, 1] },
    Level { name: "region", names: ["North", "South"], counts: [120, 7], bounds: [0, 2] },
    Level {
      name: "town",
      names: ["Ashby", "Weir", "Ashby"],
      counts: [120, 0, 7],
      bounds: [0, 2, 3],
    },
  ]
  expect table.path(0, 0).is_empty()
  expect table.path(2, 1) == ["North", "Weir"]
  expect table.path(2, 2) == ["South", "Ashby"]
}

type Letter = u8 where 'a' <= it <= 'c'

test "each place counts the rows under it, in whatever order they come" (
  rows: List<(Letter, Letter, u16)>,
) {
  if rows.is_empty() { return }
  lines = List.filled_by(rows.size, i => "{Char(rows[i].0)},{Char(rows[i].1)},t{i},{rows[i].2}\n")
  table = parse("region,county,town,population\n" + lines.join(""))
  expect table == parse("region,county,town,population\n" + lines.reversed().join(""))
  expect table.towns().counts.size == rows.size
  for county, count in table.levels[2].counts {
    name = table.path(2, county).join(" / ")
    inside = rows.filter(row => "{Char(row.0)} / {Char(row.1)}" == name)
    expect count == inside.sum(row => Int(row.2))
  }
}

fn refusal(text: Str) -> Text {
  _ = parse(text) catch e { return e.message }
  "accepted"
}

test "a faulty table is refused" {
  expect refusal(each("", "population\n1", "town,people\na,1"))
    == "the header must name the levels, and end with population"
  expect refusal("{each("total", "", "town ")},town,population\na,b,1")
    == "each level needs a name of its own, other than total"
}

test "a faulty row is refused" {
  expect refusal("town,population\n") == "there are no towns"
  expect refusal("town,population\n ,1") == "line 2: a place has no name"
  expect refusal("town,population\na,1\nb,2\na,3") == "line 4: this town is already on line 2"
  expect refusal("town,population\na,1,2")
    == "a row has a different number of cells than the header, on line 2"
  expect refusal("town,population\na,{each("-1", "1.5", "", "2000000001", "99999999999999999999")}")
    == "line 2: a population is a whole number from 0 to 2,000,000,000"
}

fn chain(columns: Size) -> Text {
  List.filled_by(columns, i => "l{i},").join("") + "population\n" + "a,".repeat(columns) + "1"
}

test "the limits are exact" {
  expect refusal("town,population\na,1999999999\nb,1") == "accepted"
  expect refusal("town,population\na,1999999999\nb,2")
    == "the total population is over 2,000,000,000"
  expect refusal(chain(99)) == "accepted"
  expect refusal(chain(100)) == "there are over 100 levels"
}

import ./samples { any_table, table_of }
import ./walk { Walk }

test "each place is owned once, and comes after its parent" (seed: Int) {
  table = any_table(seed)
  var owned = List.filled(table.levels.size, 0)
  for section in split(table, each(0, 64)) {
    var latest = List.filled(table.levels.size, -1)
    var families = Walk(table, section)
    while families.advance(table, section) is some(family) {
      depth = family.depth
      expect family.end - family.start <= section.spans[depth].widest
      if depth > 0 {
        expect latest[depth - 1] + family.parent == table.levels[depth].family_of(family.start)
      }

      latest[depth] = family.start
      if family.is_owned {
        expect replace(edit owned[depth], family.end) == family.start
      }
    }
  }

  expect owned == table.levels.map(level => Int(level.counts.size))
}

test "a section is long enough to pay for the places that it repeats" {
  rows = List.filled_by(400, i => "c{i / 10},t{i},1\n")
  table = table_of("county,town,population\n" + rows.join(""))
  expect split(table, 0).size == 40
  expect split(table, 2).map(section => section.spans[2].end) == [15, 30, 40]
  expect split(table) == [Section(table, 0, 40)]
}

import ./repair
import ./samples { any_samplers, any_table, table_of }

fn expect_plain_tables(table: Table, samplers: [Sampler], seed: Int, first_run: Size) {
  tables = publish_batch(table, sections.split(table, each(0, 1000)), samplers, seed, first_run)
  expect tables.size == lane_count
  for k, published in tables {
    expect published == plain.publish(table, samplers, seed, first_run + k)
  }
}

test "each lane makes the plain version's table" (seed: Int, first_run: u32) {
  table = any_table(seed)
  expect_plain_tables(table, any_samplers(table, seed), seed, first_run)
}

test "a leap lands where rolling does" (seed: Int, count: u8) {
  rolls = Int(count) * each(1, 37)
  var dice = LaneDice.for_runs(seed, 0)
  leapt = dice.after(Leap(rolls))
  for _ in 0..rolls { _ = dice.roll() }
  expect leapt == dice
}

const loudest = Sampler(10_000)

fn flat_table(people: [Int]) -> Table {
  table_of("town,population\n" + List.filled_by(people.size, i => "t{i},{people[i]}\n").join(""))
}

test "the largest noise on empty and full tables" {
  table = flat_table(each([0], [0, 0, 0, 0], [2_000_000_000], [0, 1_999_999_999, 1, 0]).map(n => n))
  expect_plain_tables(table, [loudest, loudest], 5, 0)
}

// Random draws would need a far larger family to reach the cap.
test "a family whose noisy counts add up past 32 bits" {
  var family = List.filled_by(40_000, i => [i32(50_000 + i * 3); lane_count])
  totals: Row = [i32(each(0, 7, 2_000_100_000)); lane_count]
  expected = repair.repair(family.map(row => Int(row[0])), totals[0], 12_345 << 16)
  cuts = find_cuts(family, totals, family[family.size - 1])
  apply_cuts(edit family, totals, cuts, [12_345 << 16; lane_count])
  expect family.map(row => Int(row[lane_count - 1])) == expected
}

test "the division is exact" (a: i32, b: i32) {
  if b > 0 { expect floor_divide(a, b) == Int(a).floor_div(b) }
}

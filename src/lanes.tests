import ./repair

test "a leap lands where rolling does" (seed: Int, count: u8) {
  rolls = Int(count) * each(1, 37)
  var dice = LaneDice.for_runs(seed, 0)
  leapt = dice.after(Leap(rolls))
  for _ in 0..rolls { _ = dice.roll() }
  expect leapt == dice
}

// Random draws would need a far larger family to reach the cap.
test "a family whose noisy counts add up past 32 bits" {
  var family = List.filled_by(40_000, i => [i32(50_000 + i * 3); lane_count])
  totals: Row = [i32(each(0, 7, 2_000_100_000)); lane_count]
  expected = repair.repair(family.map(row => Int(row[0])), totals[0], 12_345 << 16)
  cuts = find_cuts(family, totals, family[family.size - 1])
  apply_cuts(edit family, totals, cuts, [12_345 << 16; lane_count])
  expect family.map(row => Int(row[lane_count - 1])) == expected
}

test "the division is exact" (a: i32, b: i32) {
  if b > 0 { expect floor_divide(a, b) == Int(a).floor_div(b) }
}

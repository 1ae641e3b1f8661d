expect repair([3, 4, 5], 12, 0) == [3, 4, 5]
expect repair([3, 4, 5], 18, 0) == [5, 6, 7]
expect repair([-4, 2, 100], 96, 0) == [0, 0, 96]
expect repair([-9, -2, -5], 1, 0) == [0, 1, 0]
expect repair([7, 7], 0, 0) == [0, 0]
expect repair([-3], 2_000_000_000, 0) == [2_000_000_000]

// Tries every way to divide the total.
fn least_squares(noisy: [Int], total: Int) -> Int {
  if noisy.size == 1 { return (total - noisy[0]).pow(2) }
  costs =
    List.filled_by(total + 1, n => (n - noisy[0]).pow(2) + least_squares(noisy[1..], total - n))
  costs.min() else panic("there is a way")
}

type Small = Int where -12 <= it <= 12
type Family = List<Small> where 1 <= it.size <= 4

test "no other division is nearer to the noisy counts" (family: Family, total: Small, roll: u32) {
  noisy = family.map(count => Int(count))
  repaired = repair(noisy, total.abs(), roll)
  cost = List.filled_by(noisy.size, i => (repaired[i] - noisy[i]).pow(2)).sum()
  expect cost == least_squares(noisy, total.abs())
}

test "towns with the same count fare the same, wherever they are listed" {
  left_over = each(0..4)
  var received = [0; 5]
  for step in 0..16 {
    for i, count in repair([9, 9, -5, 9, 9], 36 + left_over, u32(step << 28)) {
      received[i] += count
    }
  }

  fair = 16 * 9 + 4 * left_over
  expect received == [fair, fair, 0, fair, fair]
}

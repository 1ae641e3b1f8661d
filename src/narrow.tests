import random
import ./repair { repair }

// Returns each place's errors, or none where the caller would turn to 32-bit lanes.
fn repair_lanes(
  truths: [Population],
  draws: [Short],
  reach: i16,
  parent: Short,
  rolls: [Rolls; 2],
) -> List<Short>? {
  seat = 5
  var slots = List.filled(truths.size, Slot {}), hunts = [Hunt(); group_size]
  for i, edit place in slots {
    place.assign(truths[i])
    place.rows[seat] = draws[i]
  }

  var sum: Short = [0; batch_size], distances: Unsigned = [0; batch_size]
  for k in 0..batch_size { sum[k] = i16.wrap(draws.sum(row => Int(row[k]))) }
  hunts[seat].start(slots, reach, sum, parent)
  if find_cuts(edit hunts, 1 << seat, edit slots, by_size(truths), max_error) == 0 { return none }

  if not hunts[seat].apply(seat, edit slots, SplitRolls(rolls), edit distances) { return none }

  errors = slots.map(place => place.rows[seat])
  for i, row in errors {
    expect slots[i].nets[seat].sum(net => Int(net)) == row.sum(error => Int(error))
    expect row.all(error => error.abs() <= hunts[seat].error_bound)
  }

  for k in 0..batch_size { expect distances[k] == errors.sum(row => Int(row[k].abs())) }
  errors
}

test "every lane gets the plain repair, and ordinary noise is never given up on" (seed: Int) {
  var rng = random.new(seed)
  reach = i16(each(0, 2, 40, 4000))
  truths = List.filled_by(1 + rng.below(20), _ => Population(rng.below(1 << rng.below(17))))
  total = truths.sum(truth => Int(truth))
  var draws = List<Short>.filled(truths.size, [0; batch_size])
  var parent: Short = [0; batch_size], rolls = [[u32(0); lane_count]; 2]
  for k in 0..batch_size {
    for edit row in draws { row[k] = i16(rng.below(2 * reach + 1)) }
    parent[k] = i16(max(rng.below(4 * reach + 1) - 2 * reach, -total))
    rolls[k / lane_count][k % lane_count] = u32.wrap(rng.next())
  }

  errors = repair_lanes(truths, draws, reach, parent, rolls) else {
    expect reach == 4000
    return
  }

  for k in 0..batch_size {
    noisy = List.filled_by(truths.size, i => Int(truths[i]) + draws[i][k] - reach)
    expect List.filled_by(truths.size, i => Int(truths[i]) + errors[i][k])
      == repair(noisy, total + parent[k], rolls[k / lane_count][k % lane_count])
  }
}

test "a sum that wraps, or a parent's error that doesn't fit, is given up on" {
  truths = List<Population>.filled(32, 1_000_000)
  (draw, error) = each((i16(4096), i16(0)), (2048, too_large), (2048, -too_large))
  draws = List<Short>.filled(32, [draw; batch_size])
  expect repair_lanes(truths, draws, 2048, [error; batch_size], [[0; lane_count]; 2]) is none
}

test "the first turn is the plain repair's" (roll: u32, open: u16) {
  expect first_turn(u16(roll >> 16), u16.wrap(roll), open) == Int(roll) * open / (1 << 32)
}

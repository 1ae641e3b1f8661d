// Why counting in steps gives just the board's divisions, and why none of them is skipped.
part of divisions

spec fn are_in_steps(shares: [Share], step: Step, least: [Int], room: [Int], spare: Int) -> Bool {
  shares.size == least.size
    and (every share in shares { share % step == 0 })
    and fits(
      range_list(0, shares.size).map(depth => shares[depth] / step - least[depth]),
      room,
      spare,
    )
}

proof fn in_steps(
  shares: [Share],
  step: Step,
  ranges: [Range?],
  noise: Scale,
  least: [Int],
  room: [Int],
) {
  require least.size == ranges.size, room.size == ranges.size
  require every depth, range in ranges {
    if range is some(ends) {
      least[depth] == max(ends.least, (noise.units * 100).ceil_div(max_scale * 1000)).ceil_div(step)
        and room[depth] == ends.most / step - least[depth]
    } else {
      least[depth] == 0 and room[depth] == 0
    }
  }

  claim is_division(shares, step, ranges, noise)
    == are_in_steps(shares, step, least, room, 100 / step - least.sum())

  if shares.size == ranges.size and every share in shares { share % step == 0 } {
    extras = range_list(0, shares.size).map(depth => shares[depth] / step - least[depth])
    prove every depth in 0..shares.size {
      shares[depth] == (least[depth] + extras[depth]) * step
        and (0 <= extras[depth] <= room[depth]) == is_allowed(shares[depth], ranges[depth], noise)
    }

    steps_add_up(shares, step, least, extras, shares.size)
  }
}

proof fn steps_add_up(shares: [Share], step: Int, least: [Int], extras: [Int], levels: Int) {
  require 0 <= levels <= shares.size, least.size == shares.size, extras.size == shares.size
  require every depth in 0..shares.size { shares[depth] == (least[depth] + extras[depth]) * step }
  claim shares[..levels].sum() == (least[..levels].sum() + extras[..levels].sum()) * step

  if levels > 0 { steps_add_up(shares, step, least, extras, levels - 1) }
}

// From `start` down, no level has a step that one below it has room for.
spec fn is_first_from(extras: [Int], room: [Int], start: Int) -> Bool {
  0 <= start and extras.size == room.size and every high in start..room.size {
    every low in high + 1..room.size { extras[high] == 0 or extras[low] == room[low] }
  }
}

// From `start` down, no level has a step that one above it has room for.
spec fn is_last_from(extras: [Int], room: [Int], start: Int) -> Bool {
  0 <= start and extras.size == room.size and every high in start..room.size {
    every low in high + 1..room.size { extras[high] == room[high] or extras[low] == 0 }
  }
}

proof fn one_comes_first(extras: [Int], other: [Int], depth: Int) {
  require extras.size == other.size, 0 <= depth <= extras.size
  require every above in 0..depth { extras[above] == other[above] }
  claim extras == other or comes_before(extras, other) or comes_before(other, extras)
  decreases extras.size - depth

  if depth < extras.size and extras[depth] == other[depth] {
    one_comes_first(extras, other, depth + 1)
  }
}

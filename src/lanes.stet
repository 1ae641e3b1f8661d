// The SIMD version of the simulation. It makes several tables at once, with one run in each
// lane, and gives exactly the tables of plain.stet. These lanes are 32 bits wide. A report uses
// narrow.stet's where it can.
//
// The wrapping operators only stand in for guards. The claims are in exact arithmetic, so they show
// that no overflow changes an answer.
import cpu/simd512
import ./dice as generator { Dice, Leap }
import ./model { is_cut, kept_at, max_count, max_draw, open_at, repaired_at, turn_at }
import ./noise { Sampler }
import ./places { Population, Table }
import ./runs { Run }
import ./walk { Family }

// Two AVX-512 vectors or four of AVX2. Small families wait on each step of the hunt for their
// cut, and this gives the processor more to do meanwhile.
pub const lane_count = 32

// One place's count in each lane's run.
pub type Row = [i32; lane_count]
pub type Rolls = [u32; lane_count]

// A family's turns need room for twice its size. Its rows would fill 128 GB.
const max_places = 1 << 30

// One run's numbers.
pub spec fn lane(rows: [Row], k: Int) -> [Int] {
  require 0 <= k < lane_count

  rows.map(row => Int(row[k]))
}

pub spec fn are_counts(counts: Row) -> Bool {
  every k in 0..lane_count { 0 <= counts[k] <= max_count }
}

spec fn are_noisy(family: [Row]) -> Bool {
  0 < family.size <= max_places and every i in 0..family.size {
    every k in 0..lane_count { -max_draw <= family[i][k] <= max_count }
  }
}

pub data LaneDice { a: Rolls, b: Rolls, c: Rolls, d: Rolls }

pub spec fn LaneDice.lane(self, k: Int) -> Dice {
  require 0 <= k < lane_count

  Dice { a: @a[k], b: @b[k], c: @c[k], d: @d[k] }
}

// What each lane would leave over at its cut, and how many of its counts reach that cut.
data Cuts { cut: Row, left_over: Row, open: Row }

// Simulates one of the table's families in the 32 runs from `first` on. Call this from a `simd fn`.
pub inline fn simulate(
  table: Table,
  family: Family,
  sampler: Sampler,
  parents: Row,
  edit dice: LaneDice,
  edit rows: [Row],
  first: ProofOnly<Run>,
) {
  proved require family.is_in(table) and identical(first.table, table)
  proved require family.depth < first.samplers.size
    and identical(sampler, first.samplers[family.depth])
  proved require are_at(dice, first, family.depth, family.index)
  proved require family.depth == 0 or has_counts(parents, first, family.depth - 1, family.index)
  require rows.size == family.end - family.start
  claim are_at(dice, first, family.depth, family.index + 1)
  claim every i in 0..rows.size { has_counts(rows[i], first, family.depth, family.start + i) }

  truths = table.levels[family.depth].counts[family.start..family.end]
  if family.depth == 0 {
    rows[0] = publish_total(truths[0], sampler, edit dice)

    // The total has no repair, so its draw alone gives the model's count.
    prove every k in 0..lane_count { rows[0][k] == first.later(k).count(0, 0) } by {
      runs.total_is_drawn(first.later(k))
    }

    return
  }

  proof counts_are_in_range(parents, first, family.depth - 1, family.index)
  divide(truths, parents, sampler, edit dice, edit rows)
  prove every k in 0..lane_count {
    lane(rows, k) == first.later(k).counts(family.depth, family.start, family.end)
      and dice.lane(k) == first.later(k).dice(family.depth, family.index + 1)
  } by {
    runs.family_is_divided(first.later(k), family.depth, family.index)
    runs.dice_move_on(first.later(k), family.depth, family.index)
  }

  prove every i in 0..rows.size {
    every k in 0..lane_count {
      lane(rows, k)[i] == first.later(k).count(family.depth, family.start + i)
    }
  }
}

// Each lane has its own run's dice for a family, or its own run's count for a place.
pub spec fn are_at(dice: LaneDice, first: Run, depth: Int, family: Int) -> Bool {
  every k in 0..lane_count { dice.lane(k) == first.later(k).dice(depth, family) }
}

pub spec fn has_counts(row: Row, first: Run, depth: Int, place: Int) -> Bool {
  every k in 0..lane_count { row[k] == first.later(k).count(depth, place) }
}

pub proof fn counts_are_in_range(row: Row, first: Run, depth: Int, place: Int) {
  require has_counts(row, first, depth, place)
  claim are_counts(row)

  prove every k in 0..lane_count { 0 <= row[k] <= max_count } by {
    runs.count_is_in_range(first.later(k), depth, place)
  }
}

pub inline fn publish_total(truth: Population, sampler: Sampler, edit dice: LaneDice) -> Row {
  claim every k in 0..lane_count { dice.lane(k) == (old dice).lane(k).next() }
  claim every k in 0..lane_count {
    result[k] == max(truth + sampler.draw((old dice).lane(k).bits()), 0)
  }

  var total = add_noise(truth, sampler, dice.roll())
  for k in 0..lane_count { total[k] = max(total[k], 0) }
  total
}

// Divides each lane's published total among a family whose true counts are `truths`.
pub inline fn divide(
  truths: [Population],
  totals: Row,
  sampler: Sampler,
  edit dice: LaneDice,
  edit family: [Row],
) {
  require 0 < truths.size <= max_places, family.size == truths.size
  proved require are_counts(totals)
  claim every k in 0..lane_count { model.divides(lane(family, k), totals[k]) }
  claim every k in 0..lane_count {
    lane(family, k) == model.divided(truths, totals[k], sampler, (old dice).lane(k))
      and dice.lane(k) == (old dice).lane(k).after(truths.size + 1)
  }

  var local = copy dice  // A local stays in registers.
  largest = draw(truths, sampler, edit local, edit family)
  cuts = find_cuts(family, totals, largest)
  rolls = local.roll()
  spec noisy = family
  apply_cuts(edit family, totals, cuts, rolls)
  prove every k in 0..lane_count {
    lane(family, k) == model.repaired(lane(noisy, k), totals[k], rolls[k])
      and model.divides(lane(family, k), totals[k])
  } by {
    model.only_one_repair(lane(noisy, k), totals[k], rolls[k], cuts.cut[k], lane(family, k))
    model.a_repair_divides(lane(noisy, k), totals[k], rolls[k])
  }

  dice.set(local)
}

pub fn LaneDice.for_runs(seed: Int, first_run: Size) -> LaneDice {
  claim every k in 0..lane_count { result.lane(k) == runs.first_dice(seed, first_run + k) }

  zeros: Rolls = [0; lane_count]
  var lanes = LaneDice { a: zeros, b: zeros, c: zeros, d: zeros }
  for k in 0..lane_count {
    dice = Dice.for_run(seed, first_run + k)
    (lanes.a[k], lanes.b[k], lanes.c[k], lanes.d[k]) = (dice.a, dice.b, dice.c, dice.d)
  }

  lanes
}

pub simd fn LaneDice.after(self, leap: Leap) -> LaneDice {
  claim every k in 0..lane_count { result.lane(k) == leap.from(@lane(k)) }

  simd512.enable()
  zeros: Rolls = [0; lane_count]
  var dice = self, sum = LaneDice { a: zeros, b: zeros, c: zeros, d: zeros }
  for state in 0..leap.size() {
    invariant every k in 0..lane_count {
      sum.lane(k).xor(leap.terms(state, dice.lane(k))) == leap.from(@lane(k))
    }

    spec (before, here) = (sum, dice)
    included: u32 = if leap.has(state) { u32.max_value() } else { 0 }
    for k in 0..lane_count {
      sum.a[k] ^= dice.a[k] & included
      sum.b[k] ^= dice.b[k] & included
      sum.c[k] ^= dice.c[k] & included
      sum.d[k] ^= dice.d[k] & included
    }

    prove every k in 0..lane_count {
      sum.lane(k) == before.lane(k).xor(leap.term(state, here.lane(k)))
    }

    _ = dice.roll()
    prove every k in 0..lane_count {
      sum.lane(k).xor(leap.terms(state + 1, dice.lane(k))) == leap.from(@lane(k))
    } by {
      generator.one_term(leap, state, before.lane(k), here.lane(k))
    }
  }

  prove every k in 0..lane_count { leap.terms(leap.size(), dice.lane(k)) == generator.zero } by {
    generator.no_terms_past_the_size(leap, leap.size(), dice.lane(k))
  }

  sum
}

// With a plain assignment, the compiler may drop a loop's local copy, and store the dice at every
// roll.
pub inline fn LaneDice.set(edit self, other: LaneDice) {
  claim every k in 0..lane_count { @lane(k) == other.lane(k) }

  for k in 0..lane_count {
    (@a[k], @b[k], @c[k], @d[k]) = (other.a[k], other.b[k], other.c[k], other.d[k])
  }
}

pub inline fn LaneDice.roll(edit self) -> Rolls {
  claim every k in 0..lane_count {
    result[k] == (old self).lane(k).bits() and @lane(k) == (old self).lane(k).next()
  }

  var rolls: Rolls = [0; lane_count]
  for k in 0..lane_count {
    rolls[k] = (@a[k] +% @d[k]).rotate_left(7) +% @a[k]
    shifted = @b[k] <<% 9
    @c[k] ^= @a[k]
    @d[k] ^= @b[k]
    @b[k] ^= @c[k]
    @a[k] ^= @d[k]
    @c[k] ^= shifted
    @d[k] = @d[k].rotate_left(11)
  }

  rolls
}

spec fn are_largest(family: [Row], largest: Row) -> Bool {
  (every k in 0..lane_count { -max_draw <= largest[k] <= max_count })
    and every i in 0..family.size {
      every k in 0..lane_count { family[i][k] <= largest[k] }
    }
}

// Fills `family` with noisy counts, and returns each lane's largest.
inline fn draw(
  truth: [Population],
  sampler: Sampler,
  edit dice: LaneDice,
  edit family: [Row],
) -> Row {
  require truth.size == family.size
  proved require 0 < truth.size <= max_places
  claim are_noisy(family) and are_largest(family, result)
  claim every k in 0..lane_count {
    lane(family, k) == model.with_noise(truth, sampler, (old dice).lane(k))
      and dice.lane(k) == (old dice).lane(k).after(truth.size)
  }

  var largest: Row = [i32.min_value(); lane_count]
  for i, count in truth {
    invariant every k in 0..lane_count {
      dice.lane(k) == (old dice).lane(k).after(i)
        and largest[k] <= max_count
        and (i == 0 or largest[k] >= -max_draw)
    }

    invariant every j in 0..i {
      every k in 0..lane_count {
        family[j][k] == truth[j] + sampler.draw((old dice).lane(k).after(j).bits())
          and -max_draw <= family[j][k] <= largest[k]
      }
    }

    noisy = add_noise(count, sampler, dice.roll())
    for k in 0..lane_count { largest[k] = max(largest[k], noisy[k]) }
    family[i] = noisy
  }

  largest
}

inline fn add_noise(truth: Population, sampler: Sampler, rolls: Rolls) -> Row {
  claim every k in 0..lane_count {
    result[k] == truth + sampler.draw(rolls[k]) and -max_draw <= result[k] <= max_count
  }

  columns = sampler.columns[..]
  mask = u32(columns.size - 1)
  var entries: Rolls = [0; lane_count]
  for k in 0..lane_count { entries[k] = columns[Int(rolls[k] & mask)] }

  lowest = truth - sampler.reach
  var noisy: Row = [0; lane_count]
  for k in 0..lane_count {
    // With the roll's low bits all set, this compares just the high bits of the two.
    chosen = if (rolls[k] | mask) < entries[k] { rolls[k] } else { entries[k] }
    proof noise.draws_by_mask(sampler, rolls[k])
    noisy[k] = lowest +% i32.wrap(chosen & mask)
  }

  noisy
}

spec fn are_cuts(family: [Row], totals: Row, cuts: Cuts) -> Bool {
  every k in 0..lane_count {
    is_cut(lane(family, k), totals[k], cuts.cut[k])
      and cuts.left_over[k] == totals[k] - kept_at(lane(family, k), cuts.cut[k])
      and cuts.open[k] == open_at(lane(family, k), cuts.cut[k])
  } and can_subtract(family, cuts.cut)
}

spec fn can_subtract(family: [Row], cut: Row) -> Bool {
  every i in 0..family.size {
    every k in 0..lane_count { i32.min_value() <= family[i][k] - cut[k] <= max_count }
  }
}

// Finds each lane's cut by Newton's method, which usually takes two to four passes. A cut is the
// right one when 0 <= left_over < open, and then its step is 0, so a lane that's finished can just
// go on with the others.
//
// The number kept is convex in the cut. So a step down lands at or below the right cut, and a step
// up never passes it. No cut is above the largest count, so `open` is never 0. The proof doesn't
// rely on the steps, because each cut is kept in a range that has the right one.
inline fn find_cuts(family: [Row], totals: Row, largest: Row) -> Cuts {
  proved require are_noisy(family) and are_counts(totals) and are_largest(family, largest)
  claim are_cuts(family, totals, result)

  var cut: Row = [0; lane_count]
  loop {
    for k in 0..lane_count {
      cut[k] = min(max(cut[k], largest[k] -% totals[k]), largest[k])
    }

    cuts = try_cut(family, totals, cut)
    var unfinished: u32 = 0
    for k in 0..lane_count {
      // As a u32, a negative left_over is too large as well.
      unfinished |= if u32.wrap(cuts.left_over[k]) >= u32.wrap(cuts.open[k]) { 1 } else { 0 }
    }

    if unfinished == 0 { return cuts }
    for k in 0..lane_count {
      cut[k] = cut[k] -% floor_divide(cuts.left_over[k], cuts.open[k])
    }
  }
}

// Vectors can't divide integers, but an F64 quotient of two i32s has the exact floor. The clamp
// never acts, and is the form of conversion that vectorizes.
inline fn floor_divide(a: i32, b: i32) -> i32 {
  i32((F64(a) / F64(b)).floor().to_int_clamped(i32.min_value(), i32.max_value()))
}

inline fn try_cut(family: [Row], totals: Row, cut: Row) -> Cuts {
  proved require family.size <= max_places and are_counts(totals) and can_subtract(family, cut)
  claim result.cut == cut
  claim every k in 0..lane_count {
    result.left_over[k] == totals[k] - min(kept_at(lane(family, k), cut[k]), 0x7fff_ffff)
      and result.open[k] == open_at(lane(family, k), cut[k])
  }

  var kept: Rolls = [0; lane_count], open: Row = [0; lane_count]
  for i, row in family {
    invariant every k in 0..lane_count {
      kept[k] == min(kept_at(lane(family, k)[..i], cut[k]), 0x7fff_ffff)
        and open[k] == open_at(lane(family, k)[..i], cut[k])
    }

    for k in 0..lane_count {
      // The cap is above any total, so reaching it only makes the next step shorter.
      kept[k] = min(kept[k] +% u32.wrap(max(row[k] -% cut[k], 0)), 0x7fff_ffff)
      open[k] = open[k] +% if row[k] >= cut[k] { 1 } else { 0 }
    }
  }

  var left_over: Row = [0; lane_count]
  for k in 0..lane_count { left_over[k] = totals[k] -% i32.wrap(kept[k]) }
  Cuts { cut, left_over, open }
}

// Lowers the counts by the cut and hands out the people left over, as `repair.repair` does. The
// proof doesn't rely on the check at the end, which stays because it costs next to nothing.
inline fn apply_cuts(edit family: [Row], totals: Row, cuts: Cuts, rolls: Rolls) {
  proved require family.size <= max_places and are_cuts(family, totals, cuts)
  claim every k in 0..lane_count {
    model.is_repair_at(lane(old family, k), totals[k], rolls[k], cuts.cut[k], lane(family, k))
  }

  var turn: Row = [0; lane_count], missing = totals, signs: Row = [0; lane_count]
  for k in 0..lane_count {
    turn[k] = i32.wrap((u64(rolls[k]) * u64(u32.wrap(cuts.open[k]))) >> 32)
  }

  spec noisy = family
  for i, edit row in family {
    invariant every j in i..family.size { family[j] == noisy[j] }
    invariant every k in 0..lane_count {
      0 <= turn[k] < cuts.open[k]
        and turn[k] == turn_at(lane(noisy, k), totals[k], rolls[k], cuts.cut[k], i)
    }

    invariant every j in 0..i {
      every k in 0..lane_count {
        family[j][k] == repaired_at(lane(noisy, k), totals[k], rolls[k], cuts.cut[k], j)
      }
    }

    for k in 0..lane_count {
      next = turn[k] +% if row[k] >= cuts.cut[k] { cuts.left_over[k] } else { 0 }
      gets_one = next >= cuts.open[k]
      turn[k] = if gets_one { next -% cuts.open[k] } else { next }
      count = max(row[k] -% cuts.cut[k], 0) +% if gets_one { 1 } else { 0 }
      row[k] = count
      missing[k] = missing[k] -% count
      signs[k] |= count
    }
  }

  var faults: i32 = 0
  for k in 0..lane_count { faults |= missing[k] | (signs[k] >> 31) }
  if faults != 0 {
    panic("a repaired family is negative or doesn't add up to its parent")
  }
}

// The SIMD version of the simulation. It makes a batch of tables at once, with one run in each
// lane, and gives exactly the tables of plain.stet. These lanes are 32 bits wide. A report uses
// narrow.stet's where it can.
//
// Nothing here overflows, so the wrapping operators only stand in for guards. A true count is at
// most 2 billion and a draw is below 2^17, which leaves room in an i32 for a noisy count less any
// cut that's tried. The one sum that could grow past that is capped, in `try_cut`.
import cpu/simd512
import ./dice { Dice, Leap }
import ./noise { Sampler }
import ./places { Population, Table }
import ./sections { Section }

// Two AVX-512 vectors or four of AVX2. Small families wait on each step of the search for their
// cut, and this gives the processor more to do meanwhile.
pub const lane_count = 32

// One place's count in each run of a batch.
pub type Row = [i32; lane_count]
pub type Rolls = [u32; lane_count]

pub data LaneDice { a: Rolls, b: Rolls, c: Rolls, d: Rolls }

// What each lane would leave over at its cut, and how many of its counts reach that cut.
data Cuts { cut: Row, left_over: Row, open: Row }

// Simulates one section in the runs from `first_run` on, and passes each family that it owns to
// `visit`, with its depth and the index of its first place. Call this from a `simd fn`.
pub inline fn run_batch(
  table: Table,
  section: Section,
  samplers: [Sampler],
  seed: Int,
  first_run: Size,
  visit: fn(Size, Size, [Row]),
) {
  start = LaneDice.for_runs(seed, first_run)
  var dice = section.spans.map(span => start.after(span.leap))

  // Each level's latest family.
  var rows = section.spans.map(span => List<Row>.filled(span.widest, [0; lane_count]))
  section.each_family(table, family => {
    depth = family.depth
    truths = table.levels[depth].counts[family.start..family.end]
    if depth == 0 {
      rows[0][0] = publish_total(truths[0], samplers[0], edit dice[0])
    } else {
      totals = copy rows[depth - 1][family.parent]
      divide(truths, totals, samplers[depth], edit dice[depth], edit rows[depth][..truths.size])
    }

    if family.is_owned { visit(depth, family.start, rows[depth][..truths.size]) }
  })
}

pub inline fn publish_total(truth: Population, sampler: Sampler, edit dice: LaneDice) -> Row {
  var rows: [Row; 1] = [[0; lane_count]]
  var total = draw([truth], sampler, edit dice, edit rows)
  for k in 0..lane_count { total[k] = max(total[k], 0) }
  total
}

// Divides each lane's published total among a family whose true counts are `truths`.
pub inline fn divide(
  truths: [Population],
  totals: Row,
  sampler: Sampler,
  edit dice: LaneDice,
  edit family: [Row],
) {
  var local = dice  // A local stays in registers.
  largest = draw(truths, sampler, edit local, edit family)
  cuts = find_cuts(family, totals, largest)
  apply_cuts(edit family, totals, cuts, local.roll())
  dice = local
}

pub fn LaneDice.for_runs(seed: Int, first_run: Size) -> LaneDice {
  zeros: Rolls = [0; lane_count]
  var lanes = LaneDice { a: zeros, b: zeros, c: zeros, d: zeros }
  for k in 0..lane_count {
    dice = Dice.for_run(seed, first_run + k)
    (lanes.a[k], lanes.b[k], lanes.c[k], lanes.d[k]) = (dice.a, dice.b, dice.c, dice.d)
  }

  lanes
}

pub simd fn LaneDice.after(self, leap: Leap) -> LaneDice {
  simd512.enable()
  zeros: Rolls = [0; lane_count]
  var dice = self, sum = LaneDice { a: zeros, b: zeros, c: zeros, d: zeros }
  for state in 0..leap.size() {
    included: u32 = if leap.has(state) { u32.max_value() } else { 0 }
    for k in 0..lane_count {
      sum.a[k] ^= dice.a[k] & included
      sum.b[k] ^= dice.b[k] & included
      sum.c[k] ^= dice.c[k] & included
      sum.d[k] ^= dice.d[k] & included
    }

    _ = dice.roll()
  }

  sum
}

pub inline fn LaneDice.roll(edit self) -> Rolls {
  var rolls: Rolls = [0; lane_count]
  for k in 0..lane_count {
    rolls[k] = (@a[k] +% @d[k]).rotate_left(7) +% @a[k]
    shifted = @b[k] <<% 9
    @c[k] ^= @a[k]
    @d[k] ^= @b[k]
    @b[k] ^= @c[k]
    @a[k] ^= @d[k]
    @c[k] ^= shifted
    @d[k] = @d[k].rotate_left(11)
  }

  rolls
}

// Fills `family` with noisy counts, and returns each lane's largest.
inline fn draw(
  truth: [Population],
  sampler: Sampler,
  edit dice: LaneDice,
  edit family: [Row],
) -> Row {
  require truth.size == family.size

  columns = sampler.columns[..]
  mask = u32(columns.size - 1)
  var largest: Row = [i32.min_value(); lane_count]
  for i, count in truth {
    rolls = dice.roll()
    var entries: Rolls = [0; lane_count]
    for k in 0..lane_count { entries[k] = columns[Int(rolls[k] & mask)] }

    lowest = count - sampler.reach
    var noisy: Row = [0; lane_count]
    for k in 0..lane_count {
      // With the roll's low bits all set, this compares just the high bits of the two.
      chosen = if (rolls[k] | mask) < entries[k] { rolls[k] } else { entries[k] }
      noisy[k] = lowest +% i32.wrap(chosen & mask)
      largest[k] = max(largest[k], noisy[k])
    }

    family[i] = noisy
  }

  largest
}

// Finds each lane's cut by Newton's method, which usually takes two to four passes. A cut is the
// right one when 0 <= left_over < open, and then its step is 0, so a lane that's finished can just
// go on with the others.
//
// The number kept is convex in the cut. So a step down lands at or below the right cut, and a step
// up never passes it. No cut is above the largest count, so `open` is never 0.
inline fn find_cuts(family: [Row], totals: Row, largest: Row) -> Cuts {
  var cut: Row = [0; lane_count]
  for k in 0..lane_count { cut[k] = min(largest[k], 0) }
  loop {
    cuts = try_cut(family, totals, cut)
    var unfinished: u32 = 0
    for k in 0..lane_count {
      // As a u32, a negative left_over is too large as well.
      unfinished |= if u32.wrap(cuts.left_over[k]) >= u32.wrap(cuts.open[k]) { 1 } else { 0 }
    }

    if unfinished == 0 { return cuts }
    for k in 0..lane_count {
      cut[k] = cut[k] -% floor_divide(cuts.left_over[k], cuts.open[k])
    }
  }
}

// Vectors can't divide integers, but an F64 quotient of two i32s has the exact floor. The clamp
// never acts, and is the form of conversion that vectorizes.
inline fn floor_divide(a: i32, b: i32) -> i32 {
  i32((F64(a) / F64(b)).floor().to_int_clamped(i32.min_value(), i32.max_value()))
}

inline fn try_cut(family: [Row], totals: Row, cut: Row) -> Cuts {
  var kept: Rolls = [0; lane_count], open: Row = [0; lane_count]
  for row in family {
    for k in 0..lane_count {
      // The cap is above any total, so reaching it only makes the next step shorter.
      kept[k] = min(kept[k] +% u32.wrap(max(row[k] -% cut[k], 0)), 0x7fff_ffff)
      open[k] = open[k] +% if row[k] >= cut[k] { 1 } else { 0 }
    }
  }

  var left_over: Row = [0; lane_count]
  for k in 0..lane_count { left_over[k] = totals[k] -% i32.wrap(kept[k]) }
  Cuts { cut, left_over, open }
}

// Lowers the counts by the cut and hands out the people left over, as `repair.repair` does. This
// code isn't proved, so it checks every family that it makes.
inline fn apply_cuts(edit family: [Row], totals: Row, cuts: Cuts, rolls: Rolls) {
  var turn: Row = [0; lane_count], missing = totals, signs: Row = [0; lane_count]
  for k in 0..lane_count {
    turn[k] = i32.wrap((u64(rolls[k]) * u64(u32.wrap(cuts.open[k]))) >> 32)
  }

  for edit row in family {
    for k in 0..lane_count {
      next = turn[k] +% if row[k] >= cuts.cut[k] { cuts.left_over[k] } else { 0 }
      gets_one = next >= cuts.open[k]
      turn[k] = if gets_one { next -% cuts.open[k] } else { next }
      count = max(row[k] -% cuts.cut[k], 0) +% if gets_one { 1 } else { 0 }
      row[k] = count
      missing[k] = missing[k] -% count
      signs[k] |= count
    }
  }

  var faults: i32 = 0
  for k in 0..lane_count { faults |= missing[k] | (signs[k] >> 31) }
  if faults != 0 {
    panic("a repaired family is negative or doesn't add up to its parent")
  }
}

// The SIMD version of the simulation. It makes a batch of tables at once, with one run in each
// lane, and gives exactly the tables of plain.stet.
//
// Nothing here overflows, so the wrapping operators only stand in for guards. A true count is at
// most 2 billion and a draw is below 2^17, which leaves room in an i32 for a noisy count less any
// cut that's tried. The one sum that could grow past that is capped, in `try_cut`.
import cpu/simd
import cpu/simd512
import ./dice { Dice }
import ./noise { Sampler }
import ./places { Population, Table }
import ./plain { Published }

// Two AVX-512 vectors or four of AVX2. Small families wait on each step of the search for their
// cut, and this gives the processor more to do meanwhile.
pub const lane_count = 32

// One place's count in each run of a batch.
pub type Row = [i32; lane_count]
type Rolls = [u32; lane_count]

data LaneDice { a: Rolls, b: Rolls, c: Rolls, d: Rolls }

// What each lane would leave over at its cut, and how many of its counts reach that cut.
data Cuts { cut: Row, left_over: Row, open: Row }

// Working space for batches of one table. Towns are most of a table and nothing depends on them, so
// only one family of them is held at a time, which stays in the cache.
pub type Scratch { above: List<Row>, below: List<Row>, towns: List<Row> }

pub fn Scratch.new(table: Table) -> Scratch {
  bounds = table.towns().bounds
  var widest = 0
  for i in 1..bounds.size { widest = max(widest, bounds[i] - bounds[i - 1]) }
  Scratch {
    above: List.filled(bounds.size - 1, [0; lane_count]),
    below: List.filled(bounds.size - 1, [0; lane_count]),
    towns: List.filled(widest, [0; lane_count]),
  }
}

// Simulates the runs from `first_run` on, and passes each family to `visit` as it's finished, with
// its depth and the index of its first place. Call this from a `simd fn`.
pub inline fn run_batch(
  table: Table,
  samplers: [Sampler],
  seed: Int,
  first_run: Size,
  edit scratch: Scratch,
  visit: fn(Size, Size, [Row]),
) {
  var dice = LaneDice.for_runs(seed, first_run)
  noisy_total = draw(table.levels[0].counts, samplers[0], edit dice, edit scratch.above[..1])
  for k in 0..lane_count { scratch.above[0][k] = max(noisy_total[k], 0) }
  visit(0, 0, scratch.above[..1])

  for depth in 1..table.levels.size {
    level = table.levels[depth]
    is_towns = depth == table.town_depth()
    for parent in 0..level.bounds.size - 1 {
      (start, end) = (level.bounds[parent], level.bounds[parent + 1])
      edit family = if is_towns { scratch.towns[..end - start] } else { scratch.below[start..end] }
      largest = draw(level.counts[start..end], samplers[depth], edit dice, edit family)
      cuts = find_cuts(family, scratch.above[parent], largest)
      apply_cuts(edit family, scratch.above[parent], cuts, dice.roll())
      visit(depth, start, family)
    }

    swap(edit scratch.above, edit scratch.below)
  }
}

// Returns the whole table of each run in a batch.
pub simd fn publish_batch(
  table: Table,
  samplers: [Sampler],
  seed: Int,
  first_run: Size,
) -> List<Published> {
  require samplers.size == table.levels.size
  tested claim result
    == List.filled_by(lane_count, k => plain.publish(table, samplers, seed, first_run + k))

  simd.enable_gathers()
  simd512.enable()
  var tables = List.filled(lane_count, List.filled(table.levels.size, List<Int>()))
  var scratch = Scratch(table)
  run_batch(table, samplers, seed, first_run, edit scratch, (depth, _, family) => {
    for k, edit published in tables {
      for row in family { published[depth].push(row[k]) }
    }
  })

  tables
}

fn LaneDice.for_runs(seed: Int, first_run: Size) -> LaneDice {
  zeros: Rolls = [0; lane_count]
  var lanes = LaneDice { a: zeros, b: zeros, c: zeros, d: zeros }
  for k in 0..lane_count {
    dice = Dice.for_run(seed, first_run + k)
    (lanes.a[k], lanes.b[k], lanes.c[k], lanes.d[k]) = (dice.a, dice.b, dice.c, dice.d)
  }

  lanes
}

inline fn LaneDice.roll(edit self) -> Rolls {
  var rolls: Rolls = [0; lane_count]
  for k in 0..lane_count {
    rolls[k] = (@a[k] +% @d[k]).rotate_left(7) +% @a[k]
    shifted = @b[k] <<% 9
    @c[k] ^= @a[k]
    @d[k] ^= @b[k]
    @b[k] ^= @c[k]
    @a[k] ^= @d[k]
    @c[k] ^= shifted
    @d[k] = @d[k].rotate_left(11)
  }

  rolls
}

// Fills `family` with noisy counts, and returns each lane's largest.
inline fn draw(
  truth: [Population],
  sampler: Sampler,
  edit dice: LaneDice,
  edit family: [Row],
) -> Row {
  require truth.size == family.size

  columns = sampler.columns[..]
  mask = u32(columns.size - 1)
  var largest: Row = [i32.min_value(); lane_count]
  for i, count in truth {
    rolls = dice.roll()
    var entries: Rolls = [0; lane_count]
    for k in 0..lane_count { entries[k] = columns[Int(rolls[k] & mask)] }

    lowest = count - sampler.reach
    var noisy: Row = [0; lane_count]
    for k in 0..lane_count {
      // With the roll's low bits all set, this compares just the high bits of the two.
      chosen = if (rolls[k] | mask) < entries[k] { rolls[k] } else { entries[k] }
      noisy[k] = lowest +% i32.wrap(chosen & mask)
      largest[k] = max(largest[k], noisy[k])
    }

    family[i] = noisy
  }

  largest
}

// Finds each lane's cut by Newton's method, which usually takes two to four passes. A cut is the
// right one when 0 <= left_over < open, and then its step is 0, so a lane that's finished can just
// go on with the others.
//
// The number kept is convex in the cut. So a step down lands at or below the right cut, and a step
// up never passes it. No cut is above the largest count, so `open` is never 0.
inline fn find_cuts(family: [Row], totals: Row, largest: Row) -> Cuts {
  var cut: Row = [0; lane_count]
  for k in 0..lane_count { cut[k] = min(largest[k], 0) }
  loop {
    cuts = try_cut(family, totals, cut)
    var unfinished: u32 = 0
    for k in 0..lane_count {
      // As a u32, a negative left_over is too large as well.
      unfinished |= if u32.wrap(cuts.left_over[k]) >= u32.wrap(cuts.open[k]) { 1 } else { 0 }
    }

    if unfinished == 0 { return cuts }
    for k in 0..lane_count {
      cut[k] = cut[k] -% floor_divide(cuts.left_over[k], cuts.open[k])
    }
  }
}

// Vectors can't divide integers, but an F64 quotient of two i32s has the exact floor. The clamp
// never acts, and is the form of conversion that vectorizes.
inline fn floor_divide(a: i32, b: i32) -> i32 {
  i32((F64(a) / F64(b)).floor().to_int_clamped(i32.min_value(), i32.max_value()))
}

inline fn try_cut(family: [Row], totals: Row, cut: Row) -> Cuts {
  var kept: Rolls = [0; lane_count], open: Row = [0; lane_count]
  for row in family {
    for k in 0..lane_count {
      // The cap is above any total, so reaching it only makes the next step shorter.
      kept[k] = min(kept[k] +% u32.wrap(max(row[k] -% cut[k], 0)), 0x7fff_ffff)
      open[k] = open[k] +% if row[k] >= cut[k] { 1 } else { 0 }
    }
  }

  var left_over: Row = [0; lane_count]
  for k in 0..lane_count { left_over[k] = totals[k] -% i32.wrap(kept[k]) }
  Cuts { cut, left_over, open }
}

// Lowers the counts by the cut and hands out the people left over, as `repair.repair` does. This
// code isn't proved, so it checks every family that it makes.
inline fn apply_cuts(edit family: [Row], totals: Row, cuts: Cuts, rolls: Rolls) {
  var turn: Row = [0; lane_count], missing = totals, signs: Row = [0; lane_count]
  for k in 0..lane_count {
    turn[k] = i32.wrap((u64(rolls[k]) * u64(u32.wrap(cuts.open[k]))) >> 32)
  }

  for edit row in family {
    for k in 0..lane_count {
      next = turn[k] +% if row[k] >= cuts.cut[k] { cuts.left_over[k] } else { 0 }
      gets_one = next >= cuts.open[k]
      turn[k] = if gets_one { next -% cuts.open[k] } else { next }
      count = max(row[k] -% cuts.cut[k], 0) +% if gets_one { 1 } else { 0 }
      row[k] = count
      missing[k] = missing[k] -% count
      signs[k] |= count
    }
  }

  var faults: i32 = 0
  for k in 0..lane_count { faults |= missing[k] | (signs[k] >> 31) }
  if faults != 0 {
    panic("a repaired family is negative or doesn't add up to its parent")
  }
}

// The repair in 16-bit lanes, which hold twice as many runs as lanes.stet's. It works on errors
// rather than counts, since those are small whatever the size of a place.
//
// Sums over a family may wrap, and then the cut that's found may be wrong. So nothing here is
// trusted until `Search.apply` has seen that the family adds up exactly. A family that this code
// gives up on is repaired in 32-bit lanes.
import masks
import ./deck { Short, batch_size }
import ./lanes { Rolls, Row, lane_count }
import ./places { Population }

// With these limits, one place's draw, cut, error or turn can't overflow.
pub const max_family = 4096
pub const max_error = 8191

// A parent's error that's this large, either way, stands for one that doesn't fit.
pub const too_large = 32_767

pub type Unsigned = [u16; batch_size]

// One place's errors so far. Each lane adds up two of a batch's.
pub type Net = [i16; lane_count]

// A place's position in its family, and its true count.
pub data Member { position: u16, truth: i16 }

// One setting's draws for a family, each with `reach` added.
pub data Noisy {
  draws: [Short],
  reach: i16,
  // The places with at most `max_error` people, from the smallest up. No other can reach zero.
  by_size: [Member],
}

// The search for the cut, as in `repair.repair`, but with the reach added to it as well.
//
// Only small places are ever stopped at zero, so each pass looks at just those. Their noisy counts
// are copied to a list called `smalls`.
pub type Search {
  cut: Short = [0; batch_size],
  left_over: Short = [0; batch_size],
  open: Short = [0; batch_size],
  base: Short = [0; batch_size],  // The parent's error, less all the draws.
  small_count: Size = 0,
}

pub fn Search.new() -> Search { Search {} }

pub fn by_size(truths: [Population]) -> List<Member> {
  require truths.size <= max_family

  var members = List<Member>()
  for position, truth in truths {
    if truth <= max_error {
      members.push(Member { position: u16(position), truth: i16(truth) })
    }
  }

  members.sort_by(member => member.truth)
  members
}

// Starts from about the cut that would be right if no place were stopped at zero.
pub inline fn Search.start(edit self, noisy: Noisy, sum: Short, parent: Short) {
  size = i16(noisy.draws.size)
  (reach, inverse) = (noisy.reach, i32(32_767 / size))
  for k in 0..batch_size {
    base = parent[k] -% sum[k]
    spare = base +% size *% reach
    @base[k] = base
    @cut[k] = reach -% i16.wrap((i32(spare +% spare) *% inverse) >> 16)
  }

  @small_count = 0
}

// Adds the places with fewer than `limit` people to the small ones.
pub inline fn Search.watch(edit self, noisy: Noisy, limit: Int, edit smalls: [Short]) {
  var count = @small_count
  for member in noisy.by_size[count..] {
    if member.truth >= limit { break }
    draws = noisy.draws[Int(member.position)]
    edit row = smalls[count]
    for k in 0..batch_size { row[k] = draws[k] +% member.truth }
    count += 1
  }

  @small_count = count
}

// Works out what the cut leaves over, and returns whether that's right in every lane.
pub inline fn Search.try_cut(edit self, size: i16, smalls: [Short]) -> Bool {
  var cut: Unsigned = [0; batch_size], raised: Unsigned = [0; batch_size]
  var open: Short = [size; batch_size]
  for k in 0..batch_size { cut[k] = u16.wrap(max(@cut[k], 0)) }
  for row in smalls[..@small_count] {
    for k in 0..batch_size {
      raised[k] = raised[k] +% cut[k].saturating_sub(u16.wrap(row[k]))
      open[k] = if u16.wrap(row[k]) < cut[k] { open[k] -% 1 } else { open[k] }
    }
  }

  // If no place is open, the cut is only right when nobody is left over.
  var left_over: Short = [0; batch_size]
  for k in 0..batch_size {
    open[k] = max(open[k], 1)
    left_over[k] = @base[k] +% size *% @cut[k] -% i16.wrap(raised[k])
  }

  (@open, @left_over) = (open, left_over)

  // As a u16, a negative left_over is too large as well.
  masks.bitmask_x64(k => u16.wrap(left_over[k]) >= u16.wrap(open[k])) == 0
}

// Takes a step of Newton's method, as `lanes.find_cuts` does.
pub inline fn Search.step(edit self) {
  for half in 0..2 {
    var left_over: Row = [0; lane_count], open: Row = [0; lane_count], steps: Row = [0; lane_count]
    for k in 0..lane_count {
      left_over[k] = @left_over[half * lane_count + k]
      open[k] = @open[half * lane_count + k]
    }

    // An F32 quotient of two i16s has the exact floor. The clamp never acts.
    for k in 0..lane_count {
      steps[k] = i32((F32(left_over[k]) / F32(open[k])).floor().to_int_clamped(-32_768, 32_767))
    }

    for k in 0..lane_count {
      @cut[half * lane_count + k] = @cut[half * lane_count + k] -% i16.wrap(steps[k])
    }
  }
}

// Returns a size that no error will be over.
pub inline fn Search.error_bound(self, reach: i16) -> Int {
  var largest: u16 = 0
  for k in 0..batch_size { largest = max(largest, (@cut[k] -% reach).abs()) }

  // Rounding up keeps it steady from batch to batch, and so too the loops that it ends.
  (Int(largest) | 31) + reach + 1
}

// Returns whether the cut stops a place that wasn't taken to be small.
pub inline fn Search.misses_a_place(self, noisy: Noisy, error_bound: Int) -> Bool {
  var least: Short = [i16.max_value(); batch_size]
  for member in noisy.by_size[@small_count..] {
    if member.truth >= error_bound { break }
    draws = noisy.draws[Int(member.position)]
    for k in 0..batch_size { least[k] = min(least[k], draws[k] +% member.truth) }
  }

  masks.bitmask_x64(k => least[k] < @cut[k]) != 0
}

// A family's roll for the repair, in halves.
pub data SplitRolls { high: Unsigned, low: Unsigned }

pub inline fn SplitRolls.new(rolls: [Rolls; 2]) -> SplitRolls {
  var split = SplitRolls { high: [0; batch_size], low: [0; batch_size] }
  for half in 0..2 {
    for k in 0..lane_count {
      split.high[half * lane_count + k] = u16.wrap(rolls[half][k] >> 16)
      split.low[half * lane_count + k] = u16.wrap(rolls[half][k])
    }
  }

  split
}

inline fn high_product(a: u16, b: u16) -> u16 { u16.wrap((u32(a) * u32(b)) >> 16) }

// Returns (roll * open) >> 32.
inline fn first_turn(high: u16, low: u16, open: u16) -> u16 {
  middle = high *% open
  carries = middle +% high_product(low, open) < middle
  high_product(high, open) +% if carries { 1 } else { 0 }
}

// No error is below `floor`, so no count is negative.
inline fn settle(lowered: i16, gets_one: Bool, floor: i16) -> i16 {
  claim result >= floor

  max(if gets_one { lowered +% 1 } else { lowered }, floor)
}

// Turns each place's draws into its errors, adds those to its `nets`, and sets `distances` to the
// sum of their sizes. Returns false if they're too large to tell that they add up to the parent's,
// and then they may be wrong. The error bound must be at most `max_error`, with no place missed.
pub inline fn Search.apply(
  self,
  edit rows: [Short],
  truths: [Population],
  parent: Short,
  rolls: SplitRolls,
  edit nets: [Net],
  edit distances: Unsigned,
) -> Bool {
  require truths.size == rows.size, nets.size == rows.size

  (cut, left_over, open) = (copy @cut, copy @left_over, copy @open)
  var turn: Short = [0; batch_size], sum: Short = [0; batch_size]
  var distance: Unsigned = [0; batch_size]
  for k in 0..batch_size {
    turn[k] = i16.wrap(first_turn(rolls.high[k], rolls.low[k], u16.wrap(open[k])))
  }

  for i, edit row in rows {
    floor = i16(-min(truths[i], i16.max_value()))
    var errors: Short = [0; batch_size]
    for k in 0..batch_size {
      lowered = row[k] -% cut[k]
      next = if lowered >= floor { turn[k] +% left_over[k] } else { turn[k] }
      gets_one = next >= open[k]
      turn[k] = if gets_one { next -% open[k] } else { next }
      errors[k] = settle(lowered, gets_one, floor)
      sum[k] = sum[k] +% errors[k]
      distance[k] = distance[k].saturating_add(errors[k].abs())
    }

    row = errors
    for k in 0..lane_count {
      nets[i][k] = nets[i][k] +% errors[k] +% errors[lane_count + k]
    }
  }

  if masks.bitmask_x64(k => sum[k] != parent[k]) != 0 {
    panic("a repaired family doesn't add up to its parent")
  }

  // The two sums agree in their low 16 bits, so they're equal if they're less than 2^16 apart.
  distances = distance
  masks.bitmask_x64(k => {
    (distance[k].saturating_add(parent[k].abs()) == u16.max_value())
      | (parent[k].abs() >= too_large)
  }) == 0
}

// The repair in 16-bit lanes, which hold twice as many runs as lanes.stet's. It works on errors
// rather than counts, since those are small whatever the size of a place.
//
// Sums over a family may wrap, and then the cut that's found may be wrong. So nothing here is
// trusted until `Search.apply` has seen that the family adds up exactly. A family that this code
// gives up on is repaired in 32-bit lanes.
import masks
import ./lanes { Rolls, Row, lane_count }
import ./places { Population }
import ./slot { Seat, Short, Slot, batch_size, each_seat, group_size }

// With these limits, one place's draw, cut, error or turn can't overflow.
pub const max_family = 4096
pub const max_error = 8191

// A parent's error that's this large, either way, stands for one that doesn't fit.
pub const too_large = 32_767

// A search that has taken this many passes is given up.
const max_passes = 40

pub type Unsigned = [u16; batch_size]

// A place's position in its family, and its true count.
pub data Member { position: u16, truth: i16 }

// One setting's search for the cut, as in `repair.repair`, but with the reach added to the cut, as
// it is to the draws. Only small places are ever stopped at zero, so a pass looks at just those.
pub type Search {
  parent: Short = [0; batch_size],  // The error that the family's have to add up to.
  base: Short = [0; batch_size],    // That, less all the draws.
  cut: Short = [0; batch_size],
  left_over: Short = [0; batch_size],
  open: Short = [0; batch_size],
  reach: i16 = 0,
  small_count: Size = 0,
  pub readonly error_bound: Int = 0,  // Once the cut is found, no error's size is over this.
}

pub fn Search.new() -> Search { Search {} }

// Returns the places that an error of `max_error` could empty, from the smallest up.
pub fn by_size(truths: [Population]) -> List<Member> {
  require truths.size <= max_family

  var members = List<Member>()
  for position, truth in truths {
    if truth <= max_error {
      members.push(Member { position: u16(position), truth: i16(truth) })
    }
  }

  members.sort_by(member => member.truth)
  members
}

// Starts from about the cut that would be right if no place were stopped at zero. `sum` is that of
// the family's draws.
pub inline fn Search.start(edit self, size: i16, reach: i16, sum: Short, parent: Short) {
  inverse = i32(32_767 / size)
  for k in 0..batch_size {
    base = parent[k] -% sum[k]
    spare = base +% size *% reach
    @base[k] = base
    @cut[k] = reach -% i16.wrap((i32(spare +% spare) *% inverse) >> 16)
  }

  (@parent, @reach, @small_count) = (parent, reach, 0)
}

// Finishes the searches that have a bit in `seats`, and returns the bits of those that found a cut
// with an error bound of at most `error_limit`. They take each pass together, so that one's
// division overlaps the next one's work.
pub inline fn find_cuts(
  edit searches: [Search; group_size],
  seats: u8,
  edit slots: [Slot],
  members: [Member],
  error_limit: Int,
) -> u8 {
  // A reach is about 20 scales, and a place of over 6 is seldom stopped.
  each_seat(
    seats,
    seat => searches[seat].watch(seat, edit slots, members, (Int(searches[seat].reach) * 5) >> 4),
  )

  var searching = seats, found: u8 = 0
  for _ in 0..max_passes {
    var wrong: u8 = 0
    each_seat(searching, seat => {
      wrong |= u8(Int(not searches[seat].try_cut(seat, slots))) << seat
    })

    each_seat(wrong, seat => searches[seat].step())
    each_seat(searching & ~wrong, seat => {
      edit search = searches[seat]
      search.bound_errors()
      if search.error_bound > error_limit { return }
      if search.misses_a_place(seat, slots, members) {
        search.watch(seat, edit slots, members, search.error_bound)
        wrong |= 1 << seat
      } else {
        found |= 1 << seat
      }
    })

    searching = wrong
    if searching == 0 { break }
  }

  found
}

// Adds the places with fewer than `limit` people to the small ones.
inline fn Search.watch(edit self, seat: Seat, edit slots: [Slot], members: [Member], limit: Int) {
  var count = @small_count
  for member in members[count..] {
    if member.truth >= limit { break }
    noisy = noisy_counts(slots[Int(member.position)], seat)
    slots[count].smalls[seat] = noisy
    count += 1
  }

  @small_count = count
}

inline fn noisy_counts(place: Slot, seat: Seat) -> Short {
  var counts: Short = [0; batch_size]
  for k in 0..batch_size {
    counts[k] = place.rows[seat][k] -% place.floor[k % lane_count]
  }

  counts
}

// Works out what the cut leaves over, and returns whether that's right in every lane.
inline fn Search.try_cut(edit self, seat: Seat, slots: [Slot]) -> Bool {
  size = i16(slots.size)
  var cut: Unsigned = [0; batch_size], raised: Unsigned = [0; batch_size]
  var open: Short = [size; batch_size]
  for k in 0..batch_size { cut[k] = u16.wrap(max(@cut[k], 0)) }
  for each in slots[..@small_count] {
    row = each.smalls[seat]
    for k in 0..batch_size {
      raised[k] = raised[k] +% cut[k].saturating_sub(u16.wrap(row[k]))
      open[k] = if u16.wrap(row[k]) < cut[k] { open[k] -% 1 } else { open[k] }
    }
  }

  // If no place is open, the cut is only right when nobody is left over.
  var left_over: Short = [0; batch_size]
  for k in 0..batch_size {
    open[k] = max(open[k], 1)
    left_over[k] = @base[k] +% size *% @cut[k] -% i16.wrap(raised[k])
  }

  (@open, @left_over) = (open, left_over)

  // As a u16, a negative left_over is too large as well.
  masks.bitmask_x64(k => u16.wrap(left_over[k]) >= u16.wrap(open[k])) == 0
}

// Takes a step of Newton's method, as `lanes.find_cuts` does.
inline fn Search.step(edit self) {
  for half in 0..2 {
    var left_over: Row = [0; lane_count], open: Row = [0; lane_count], steps: Row = [0; lane_count]
    for k in 0..lane_count {
      left_over[k] = @left_over[half * lane_count + k]
      open[k] = @open[half * lane_count + k]
    }

    // An F32 quotient of two i16s has the exact floor. The clamp never acts.
    for k in 0..lane_count {
      steps[k] = i32((F32(left_over[k]) / F32(open[k])).floor().to_int_clamped(-32_768, 32_767))
    }

    for k in 0..lane_count {
      @cut[half * lane_count + k] = @cut[half * lane_count + k] -% i16.wrap(steps[k])
    }
  }
}

inline fn Search.bound_errors(edit self) {
  var largest: u16 = 0
  for k in 0..batch_size { largest = max(largest, (@cut[k] -% @reach).abs()) }

  // Rounding up keeps it steady from batch to batch, and so too the loops that it ends.
  @error_bound = (Int(largest) | 31) + @reach + 1
}

// Returns whether the cut stops a place that wasn't taken to be small.
inline fn Search.misses_a_place(self, seat: Seat, slots: [Slot], members: [Member]) -> Bool {
  var least: Short = [i16.max_value(); batch_size]
  for member in members[@small_count..] {
    if member.truth >= @error_bound { break }
    noisy = noisy_counts(slots[Int(member.position)], seat)
    for k in 0..batch_size { least[k] = min(least[k], noisy[k]) }
  }

  masks.bitmask_x64(k => least[k] < @cut[k]) != 0
}

// A family's roll for the repair, in halves.
pub data SplitRolls { high: Unsigned, low: Unsigned }

pub inline fn SplitRolls.new(rolls: [Rolls; 2]) -> SplitRolls {
  var split = SplitRolls { high: [0; batch_size], low: [0; batch_size] }
  for half in 0..2 {
    for k in 0..lane_count {
      split.high[half * lane_count + k] = u16.wrap(rolls[half][k] >> 16)
      split.low[half * lane_count + k] = u16.wrap(rolls[half][k])
    }
  }

  split
}

inline fn high_product(a: u16, b: u16) -> u16 { u16.wrap((u32(a) * u32(b)) >> 16) }

// Returns (roll * open) >> 32.
inline fn first_turn(high: u16, low: u16, open: u16) -> u16 {
  middle = high *% open
  carries = middle +% high_product(low, open) < middle
  high_product(high, open) +% if carries { 1 } else { 0 }
}

// No error is below `floor`, so no count is negative.
inline fn settle(lowered: i16, gets_one: Bool, floor: i16) -> i16 {
  claim result >= floor

  max(if gets_one { lowered +% 1 } else { lowered }, floor)
}

// Once the cut is found, this turns each place's draws into its errors, adds those to its nets, and
// sets `distances` to the sum of their sizes. It returns false if they're too large to tell that
// they add up to the parent's, and then they may be wrong.
pub inline fn Search.apply(
  self,
  seat: Seat,
  edit slots: [Slot],
  rolls: SplitRolls,
  edit distances: Unsigned,
) -> Bool {
  (cut, left_over, open) = (copy @cut, copy @left_over, copy @open)
  var turn: Short = [0; batch_size], sum: Short = [0; batch_size]
  var distance: Unsigned = [0; batch_size]
  for k in 0..batch_size {
    turn[k] = i16.wrap(first_turn(rolls.high[k], rolls.low[k], u16.wrap(open[k])))
  }

  for edit each in slots {
    var errors: Short = [0; batch_size]
    for k in 0..batch_size {
      (lowered, floor) = (each.rows[seat][k] -% cut[k], each.floor[k % lane_count])
      next = if lowered >= floor { turn[k] +% left_over[k] } else { turn[k] }
      gets_one = next >= open[k]
      turn[k] = if gets_one { next -% open[k] } else { next }
      errors[k] = settle(lowered, gets_one, floor)
      sum[k] = sum[k] +% errors[k]
      distance[k] = distance[k].saturating_add(errors[k].abs())
    }

    each.rows[seat] = errors
    edit net = each.nets[seat]
    for k in 0..lane_count { net[k] = net[k] +% errors[k] +% errors[lane_count + k] }
  }

  if masks.bitmask_x64(k => sum[k] != @parent[k]) != 0 {
    panic("a repaired family doesn't add up to its parent")
  }

  // The two sums agree in their low 16 bits, so they're equal if they're less than 2^16 apart.
  distances = distance
  masks.bitmask_x64(k => {
    (distance[k].saturating_add(@parent[k].abs()) == u16.max_value())
      | (@parent[k].abs() >= too_large)
  }) == 0
}

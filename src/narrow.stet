// The repair in 16-bit lanes, which hold twice as many runs as lanes.stet's. It works on errors
// rather than counts, since those are small whatever the size of a place.
//
// Sums over a family may wrap, so the cut that's found is only right for some total that agrees
// with the parent's in its low 16 bits. `Hunt.apply` settles whether that's the parent's own. A
// family that this code gives up on is repaired in 32-bit lanes.
part proofs/narrow

import masks
import ./lanes { Rolls, Row, lane_count }
import ./model { kept_at, open_at, repaired_at, turn_at }
import ./places { Population }
import ./proofs/lists
import ./slot {
  Half, Seat, Seats, Short, Slot, batch_size, column, group_size, has_seat, with_seat, wraps_to,
}

// With these limits, one place's draw, cut, error or turn can't overflow.
pub const max_family = 4096
pub const max_error = 8191

// A parent's error that's this large, either way, stands for one that doesn't fit.
pub const too_large = 32_767

// A hunt that has taken this many passes is given up.
const max_passes = 40

pub type Unsigned = [u16; batch_size]

// A place's position in its family, and its true count.
pub data Member { position: u16, truth: i16 }

// One setting's hunt for the cut, as in `repair.repair`, but with the reach added to the cut, as
// it is to the draws. Only small places are ever stopped at zero, so a pass looks at just those.
pub type Hunt {
  pub readonly parent: Short = [0; batch_size],  // The error that the family's have to add up to.
  pub readonly base: Short = [0; batch_size],    // That, less all the draws.
  cut: Short = [0; batch_size],
  left_over: Short = [0; batch_size],
  open: Short = [0; batch_size],
  pub readonly reach: i16 = 0,
  pub readonly small_count: Size = 0,
  pub readonly error_bound: Int = 0,  // Once the cut is found, no error's size is over this.
  // The slots as the hunt found them.
  pub readonly drawn: ProofOnly<List<Slot>> = proof_only([]),
}

pub fn Hunt.new() -> Hunt { Hunt {} }

pub spec fn population(slots: [Slot]) -> Int { slots.sum(place => Int(place.truth)) }

// One run's counts, once the rows hold errors.
pub spec fn counts_in(slots: [Slot], seat: Seat, k: Int) -> [Int] {
  require 0 <= k < batch_size

  slots.map(place => place.truth + place.rows[seat][k])
}

pub spec fn Hunt.noisy(self, seat: Seat, k: Int) -> [Int] {
  require 0 <= k < batch_size

  @drawn.map(place => place.truth + place.rows[seat][k] - @reach)
}

// The parent's count.
pub spec fn Hunt.total(self, k: Int) -> Int {
  require 0 <= k < batch_size

  population(@drawn) + @parent[k]
}

// The slots still have the places and the draws that the hunt started with.
pub spec fn Hunt.is_of(self, seat: Seat, slots: [Slot]) -> Bool {
  slots.size == @drawn.size and every i in 0..slots.size {
    slots[i].truth == @drawn[i].truth
      and slots[i].floor == @drawn[i].floor
      and slots[i].rows[seat] == @drawn[i].rows[seat]
  }
}

pub spec fn are_drawn(seat: Seat, slots: [Slot], reach: Int) -> Bool {
  0 < slots.size <= max_family and 0 <= 2 * reach <= max_error and every i in 0..slots.size {
    slots[i].has_own_floor()
      and every k in 0..batch_size { 0 <= slots[i].rows[seat][k] <= 2 * reach }
  }
}

// What the cut leaves over is right in its low 16 bits.
pub spec fn Hunt.has_cut(self, seat: Seat) -> Bool {
  are_drawn(seat, @drawn, @reach) and @error_bound <= max_error and every k in 0..batch_size {
    noisy = @noisy(seat, k)
    max(@cut[k], 2 * @reach - @cut[k]) < @error_bound
      and @open[k] == max(open_at(noisy, @cut[k] - @reach), 1)
      and 0 <= @left_over[k] < @open[k]
      and wraps_to(@total(k) - kept_at(noisy, @cut[k] - @reach), @left_over[k])
  }
}

// Each place that an error of `max_error` could empty is there once, from the smallest up.
pub spec fn is_by_size(members: [Member], truths: [Population]) -> Bool {
  (every member in members {
    member.position < truths.size
      and member.truth == truths[member.position]
      and member.truth <= max_error
  })
    and (every j in 0..members.size {
      every i in 0..j { members[i].truth <= members[j].truth }
    })
    and every place in 0..truths.size {
      truths[place] > max_error or members.count(member => member.position == place) == 1
    }
}

pub spec fn truths_in(slots: [Slot]) -> [Population] { slots.map(place => place.truth) }

pub spec fn Hunt.is_started(self, seat: Seat, members: [Member]) -> Bool {
  are_drawn(seat, @drawn, @reach)
    and is_by_size(members, truths_in(@drawn))
    and every k in 0..batch_size {
      wraps_to(@parent[k] - column(@drawn, seat, k).sum(), @base[k])
    }
}

pub fn by_size(truths: [Population]) -> List<Member> {
  require truths.size <= max_family
  claim is_by_size(result, truths)

  var members = List<Member>()
  for position, truth in truths {
    invariant every member in members {
      member.position < position
        and member.truth == truths[member.position]
        and member.truth <= max_error
    }

    if truth <= max_error {
      members.push(Member { position: u16(position), truth: i16(truth) })
    }
  }

  members.sort_by(member => member.truth)
  members
}

// Starts from about the cut that would be right if no place were stopped at zero. `sum` is that of
// the family's draws.
pub inline fn Hunt.start(edit self, slots: [Slot], reach: i16, sum: Short, parent: Short) {
  claim identical(@drawn, slots) and @reach == reach and @parent == parent
  claim @small_count == 0 and every k in 0..batch_size { @base[k] == parent[k] -% sum[k] }

  size = i16(slots.size)
  inverse = i32(32_767 / size)
  for k in 0..batch_size {
    base = parent[k] -% sum[k]
    spare = base +% size *% reach
    @base[k] = base
    @cut[k] = reach -% i16.wrap((i32(spare +% spare) *% inverse) >> 16)
  }

  (@parent, @reach, @small_count) = (parent, reach, 0)
  @drawn = proof_only(slots)
}

// Finishes the hunts that have a bit in `seats`, and returns the bits of those that found a cut
// with an error bound of at most `error_limit`. They take each pass together, so that one's
// division overlaps the next one's work.
pub inline fn find_cuts(
  edit hunts: [Hunt; group_size],
  seats: u8,
  edit slots: [Slot],
  members: [Member],
  error_limit: Int,
) -> u8 {
  proved require error_limit <= max_error
  proved require every seat in 0..group_size {
    if has_seat(seats, seat) {
      hunts[seat].is_started(seat, members)
        and hunts[seat].is_of(seat, slots)
        and hunts[seat].small_count == 0
    }
  }

  claim same_draws(slots, old slots)
  claim every seat in 0..group_size {
    hunts[seat].has_same_start((old hunts)[seat])
      and if has_seat(result, seat) {
        has_seat(seats, seat)
          and hunts[seat].has_cut(seat)
          and hunts[seat].error_bound <= error_limit
      }
  }

  // A reach is about 20 scales, and a place of over 6 is seldom stopped.
  for seat in Seats(seats) {
    invariant every each in 0..group_size {
      hunts[each].has_same_start((old hunts)[each])
        and if has_seat(seats, each) { hunts[each].is_watching(each, slots, members) }
        and if has_seat(_rest.mask, each) { has_seat(seats, each) }
    }

    hunts[seat].watch(seat, edit slots, members, (Int(hunts[seat].reach) * 5) >> 4)
  }

  var hunting = seats, found: u8 = 0
  for _ in 0..max_passes {
    invariant every each in 0..group_size {
      hunts[each].has_same_start((old hunts)[each])
        and if has_seat(hunting, each) {
          has_seat(seats, each)
            and not has_seat(found, each)
            and hunts[each].is_watching(each, slots, members)
        }
        and if has_seat(found, each) {
          has_seat(seats, each)
            and hunts[each].has_cut(each)
            and hunts[each].error_bound <= error_limit
        }
    }

    var wrong = try_cuts(edit hunts, hunting, slots, proof_only(members))
    for seat in Seats(hunting & ~wrong) {
      invariant every each in 0..group_size {
        hunts[each].has_same_start((old hunts)[each])
          and if has_seat(_rest.mask, each) {
            has_seat(seats, each)
              and not has_seat(found, each)
              and not has_seat(wrong, each)
              and hunts[each].is_watching(each, slots, members)
              and hunts[each].fits_smalls(each, members)
          }
          and if has_seat(wrong, each) {
            has_seat(seats, each)
              and not has_seat(found, each)
              and hunts[each].is_watching(each, slots, members)
          }
          and if has_seat(found, each) {
            has_seat(seats, each)
              and hunts[each].has_cut(each)
              and hunts[each].error_bound <= error_limit
          }
      }

      match hunts[seat].confirm(seat, edit slots, members, error_limit) {
        :right => found = with_seat(found, seat)
        :missed_a_place => wrong = with_seat(wrong, seat)
        :over_the_limit => {}
      }
    }

    hunting = wrong
    if hunting == 0 { break }
  }

  found
}

// Only the slots' `smalls` differ.
pub spec fn same_draws(slots: [Slot], before: [Slot]) -> Bool {
  slot.same_places(slots, before) and every i in 0..slots.size { slots[i].rows == before[i].rows }
}

pub spec fn Hunt.has_same_start(self, before: Hunt) -> Bool {
  identical(@drawn, before.drawn)
    and @reach == before.reach
    and @parent == before.parent
    and @base == before.base
}

// Tries each of the `seats`' cuts, takes a step from those that are wrong, and returns their bits.
inline fn try_cuts(
  edit hunts: [Hunt; group_size],
  seats: u8,
  slots: [Slot],
  members: ProofOnly<[Member]>,
) -> u8 {
  proved require every seat in 0..group_size {
    if has_seat(seats, seat) { hunts[seat].is_watching(seat, slots, members) }
  }

  claim every seat in 0..group_size {
    if has_seat(seats, seat) {
      hunts[seat].has_same_start((old hunts)[seat])
        and hunts[seat].small_count == (old hunts)[seat].small_count
        and (has_seat(result, seat) or hunts[seat].fits_smalls(seat, members))
    } else {
      identical(hunts[seat], (old hunts)[seat]) and not has_seat(result, seat)
    }
  }

  var wrong: u8 = 0
  for seat in Seats(seats) {
    invariant every each in 0..group_size {
      if has_seat(seats, each) and not has_seat(_rest.mask, each) {
        hunts[each].has_same_start((old hunts)[each])
          and hunts[each].small_count == (old hunts)[each].small_count
          and (has_seat(wrong, each) or hunts[each].fits_smalls(each, members))
      } else {
        identical(hunts[each], (old hunts)[each])
          and not has_seat(wrong, each)
          and has_seat(_rest.mask, each) == has_seat(seats, each)
      }
    }

    wrong = with_seat(wrong, seat, not hunts[seat].try_cut(seat, slots, members))
  }

  spec tried = hunts
  for seat in Seats(wrong) {
    invariant every each in 0..group_size {
      hunts[each].has_same_start(tried[each])
        and hunts[each].small_count == tried[each].small_count
        and (has_seat(wrong, each)
          or (identical(hunts[each], tried[each]) and not has_seat(_rest.mask, each)))
    }

    hunts[seat].step()
  }

  wrong
}

type CutCheck = right | missed_a_place | over_the_limit

// Looks at whether a cut that suits the small places is right for them all.
inline fn Hunt.confirm(
  edit self,
  seat: Seat,
  edit slots: [Slot],
  members: [Member],
  error_limit: Int,
) -> CutCheck {
  proved require @is_watching(seat, slots, members)
    and @fits_smalls(seat, members)
    and error_limit <= max_error
  claim @has_same_start(old self)
    and @is_watching(seat, slots, members)
    and keeps_other_seats(slots, old slots, seat)
  claim if result == :right { @has_cut(seat) and @error_bound <= error_limit }

  @bound_errors()
  if @error_bound > error_limit { return :over_the_limit }
  if @misses_a_place(seat, slots, members) {
    @watch(seat, edit slots, members, @error_bound)
    return :missed_a_place
  }

  proof smalls_are_enough(self, seat, members)
  :right
}

// Adds the places with fewer than `limit` people to the small ones.
inline fn Hunt.watch(edit self, seat: Seat, edit slots: [Slot], members: [Member], limit: Int) {
  proved require @is_watching(seat, slots, members)
  claim @has_same_start(old self)
    and @is_watching(seat, slots, members)
    and keeps_other_seats(slots, old slots, seat)

  var count = @small_count
  for i, member in members[count..] {
    // The first `count` slots have the noisy counts of that many of the smallest places.
    invariant count == @small_count + i and @has_smalls(seat, slots, members[..count])

    if member.truth >= limit { break }
    noisy = noisy_counts(slots[Int(member.position)], seat)
    slots[count].smalls[seat] = noisy
    count += 1
  }

  @small_count = count
}

inline fn noisy_counts(place: Slot, seat: Seat) -> Short {
  claim every k in 0..batch_size {
    result[k] == place.rows[seat][k] -% place.floor[k % lane_count]
  }

  var counts: Short = [0; batch_size]
  for k in 0..batch_size {
    counts[k] = place.rows[seat][k] -% place.floor[k % lane_count]
  }

  counts
}

// Works out what the cut leaves over, and returns whether that's right in every lane.
inline fn Hunt.try_cut(edit self, seat: Seat, slots: [Slot], members: ProofOnly<[Member]>) -> Bool {
  proved require @is_watching(seat, slots, members)
  claim @has_same_start(old self) and @small_count == old @small_count
  claim if result { @fits_smalls(seat, members) }

  size = i16(slots.size)
  var cut: Unsigned = [0; batch_size], raised: Unsigned = [0; batch_size]
  var open: Short = [size; batch_size]
  for k in 0..batch_size { cut[k] = u16.wrap(max(@cut[k], 0)) }
  for i, each in slots[..@small_count] {
    invariant every k in 0..batch_size {
      wraps_to(raised_to(@smalls(seat, members, k)[..i], @cut[k]), raised[k])
        and open[k] == size - stopped_at(@smalls(seat, members, k)[..i], @cut[k])
    }

    row = each.smalls[seat]
    for k in 0..batch_size {
      raised[k] = raised[k] +% cut[k].saturating_sub(u16.wrap(row[k]))
      open[k] = if u16.wrap(row[k]) < cut[k] { open[k] -% 1 } else { open[k] }
    }
  }

  // If no place is open, the cut is only right when nobody is left over.
  var left_over: Short = [0; batch_size]
  for k in 0..batch_size {
    open[k] = max(open[k], 1)
    left_over[k] = @base[k] +% size *% @cut[k] -% i16.wrap(raised[k])
  }

  (@open, @left_over) = (open, left_over)

  // As a u16, a negative left_over is too large as well.
  masks.bitmask_x64(k => u16.wrap(left_over[k]) >= u16.wrap(open[k])) == 0
}

// Takes a step of Newton's method, as `lanes.find_cuts` does.
inline fn Hunt.step(edit self) {
  claim identical(self, Hunt { ..old self, cut: @cut })

  for half in 0..2 {
    var left_over: Row = [0; lane_count], open: Row = [0; lane_count], steps: Row = [0; lane_count]
    for k in 0..lane_count {
      left_over[k] = @left_over[half * lane_count + k]
      open[k] = @open[half * lane_count + k]
    }

    // An F32 quotient of two i16s has the exact floor. The clamp never acts.
    for k in 0..lane_count {
      steps[k] = i32((F32(left_over[k]) / F32(open[k])).floor().to_int_clamped(-32_768, 32_767))
    }

    for k in 0..lane_count {
      @cut[half * lane_count + k] = @cut[half * lane_count + k] -% i16.wrap(steps[k])
    }
  }
}

inline fn Hunt.bound_errors(edit self) {
  claim identical(self, Hunt { ..old self, error_bound: @error_bound })
  claim if 0 <= @reach and @error_bound <= max_error {
    every k in 0..batch_size { max(@cut[k], 2 * @reach - @cut[k]) < @error_bound }
  }

  var largest: u16 = 0
  for k in 0..batch_size { largest = max(largest, (@cut[k] -% @reach).abs()) }

  // Rounding up keeps it steady from batch to batch, and so too the loops that it ends.
  @error_bound = (Int(largest) | 31) + @reach + 1
}

// Returns whether the cut stops a place that wasn't taken to be small.
inline fn Hunt.misses_a_place(self, seat: Seat, slots: [Slot], members: [Member]) -> Bool {
  proved require @is_watching(seat, slots, members)
  claim if not result {
    every j in @small_count..members.size {
      every k in 0..batch_size {
        members[j].truth >= @error_bound or @raw(seat, members[j].position, k) >= @cut[k]
      }
    }
  }

  var least: Short = [i16.max_value(); batch_size]
  for i, member in members[@small_count..] {
    invariant every j in @small_count..@small_count + i {
      every k in 0..batch_size { least[k] <= @raw(seat, members[j].position, k) }
    }

    if member.truth >= @error_bound { break }
    noisy = noisy_counts(slots[Int(member.position)], seat)
    for k in 0..batch_size { least[k] = min(least[k], noisy[k]) }
  }

  masks.bitmask_x64(k => least[k] < @cut[k]) != 0
}

// A family's roll for the repair, in halves.
pub data SplitRolls { high: Unsigned, low: Unsigned }

pub spec fn SplitRolls.whole(self, k: Int) -> u32 {
  require 0 <= k < batch_size

  u32(@high[k] * 65_536 + @low[k])
}

pub inline fn SplitRolls.new(rolls: [Rolls; 2]) -> SplitRolls {
  claim every k in 0..batch_size { result.whole(k) == rolls[k / lane_count][k % lane_count] }

  var split = SplitRolls { high: [0; batch_size], low: [0; batch_size] }
  for half in 0..2 {
    for k in 0..lane_count {
      split.high[half * lane_count + k] = u16.wrap(rolls[half][k] >> 16)
      split.low[half * lane_count + k] = u16.wrap(rolls[half][k])
    }
  }

  split
}

inline fn high_product(a: u16, b: u16) -> u16 { u16.wrap((u32(a) * u32(b)) >> 16) }

inline fn first_turn(high: u16, low: u16, open: u16) -> u16 {
  claim result == (high * 65_536 + low) * open / (1 << 32)

  middle = high *% open
  carries = middle +% high_product(low, open) < middle
  high_product(high, open) +% if carries { 1 } else { 0 }
}

// One lane's step at one place, in exact arithmetic.
spec fn settles(
  lowered: Int,
  floor: Int,
  left_over: Int,
  open: Int,
  turn: Int,
  next_turn: Int,
  error: Int,
) -> Bool {
  if lowered < floor { return next_turn == turn and error == floor }
  gets_one = Int(turn + left_over >= open)
  next_turn == turn + left_over - (if gets_one == 1 { open } else { 0 })
    and error == lowered + gets_one
}

// Returns a place's errors, and moves the turns on.
inline fn settle(
  draws: Short,
  floor: Half,
  cut: Short,
  left_over: Short,
  open: Short,
  edit turn: Short,
) -> Short {
  proved require every k in 0..batch_size {
    -max_error <= draws[k] - cut[k] <= max_error
      and 0 <= left_over[k] < open[k] <= max_family
      and 0 <= turn[k] < open[k]
  }

  claim every k in 0..batch_size { result[k] >= floor[k % lane_count] }
  claim every k in 0..batch_size {
    settles(
      draws[k] - cut[k],
      floor[k % lane_count],
      left_over[k],
      open[k],
      (old turn)[k],
      turn[k],
      result[k],
    )
  }

  var errors: Short = [0; batch_size]
  for k in 0..batch_size {
    (lowered, least) = (draws[k] -% cut[k], floor[k % lane_count])
    next = if lowered >= least { turn[k] +% left_over[k] } else { turn[k] }
    gets_one = next >= open[k]
    turn[k] = if gets_one { next -% open[k] } else { next }
    errors[k] = max(if gets_one { lowered +% 1 } else { lowered }, least)
  }

  errors
}

// The place has one setting's errors in place of its draws, and they've been added to its nets.
pub spec fn is_settled(place: Slot, before: Slot, seat: Seat) -> Bool {
  place.keeps_other_seats(before, seat) and every k in 0..lane_count {
    place.nets[seat][k]
      == before.nets[seat][k] +% place.rows[seat][k] +% place.rows[seat][lane_count + k]
  }
}

inline fn keep_errors(edit place: Slot, seat: Seat, errors: Short) {
  claim is_settled(place, old place, seat) and place.rows[seat] == errors

  place.rows[seat] = errors
  edit net = place.nets[seat]
  for k in 0..lane_count { net[k] = net[k] +% errors[k] +% errors[lane_count + k] }
}

// Once the cut is found, this turns each place's draws into its errors, adds those to its nets, and
// sets `distances` to the sum of their sizes. It returns false if they're too large to tell that
// they add up to the parent's, and then they may be wrong.
pub inline fn Hunt.apply(
  self,
  seat: Seat,
  edit slots: [Slot],
  rolls: SplitRolls,
  edit distances: Unsigned,
) -> Bool {
  proved require @has_cut(seat) and @is_of(seat, slots)
  claim every i in 0..slots.size { is_settled(slots[i], (old slots)[i], seat) }
  claim every i in 0..slots.size {
    every k in 0..batch_size { -@error_bound <= slots[i].rows[seat][k] <= @error_bound }
  }

  // No count is negative, and they add up to the parent's.
  claim if result {
    every k in 0..batch_size { model.divides(counts_in(slots, seat, k), @total(k)) }
  }

  claim if result {
    every k in 0..batch_size {
      counts_in(slots, seat, k) == model.repaired(@noisy(seat, k), @total(k), rolls.whole(k))
        and distances[k] == model.distance(column(slots, seat, k))
        and -too_large < @parent[k] < too_large
    }
  }

  (cut, left_over, open) = (copy @cut, copy @left_over, copy @open)
  var turn: Short = [0; batch_size], sum: Short = [0; batch_size]
  var distance: Unsigned = [0; batch_size]
  for k in 0..batch_size {
    turn[k] = i16.wrap(first_turn(rolls.high[k], rolls.low[k], u16.wrap(open[k])))
  }

  for i, edit each in slots {
    invariant every j in i..slots.size { identical(slots[j], (old slots)[j]) }
    invariant every j in 0..i { is_settled(slots[j], (old slots)[j], seat) }
    invariant every j in 0..i {
      every k in 0..batch_size {
        slots[j].rows[seat][k] == @error_in(seat, rolls.whole(k), k, j)
          and -@error_bound <= slots[j].rows[seat][k] <= @error_bound
      }
    }

    invariant every k in 0..batch_size {
      turn[k] == @turn_in(seat, rolls.whole(k), k, i) and 0 <= turn[k] < open[k]
    }

    invariant every k in 0..batch_size {
      distance[k] == min(model.distance(@errors_in(seat, rolls.whole(k), k)[..i]), 65_535)
    }

    spec last_turn = turn
    errors = settle(each.rows[seat], each.floor, cut, left_over, open, edit turn)
    prove every k in 0..batch_size {
      turn[k] == @turn_in(seat, rolls.whole(k), k, i + 1)
        and 0 <= turn[k] < open[k]
        and errors[k] == @error_in(seat, rolls.whole(k), k, i)
        and -@error_bound <= errors[k] <= @error_bound
    } by {
      settles_as_the_model(self, seat, rolls.whole(k), k, i, last_turn[k], turn[k], errors[k])
    }

    for k in 0..batch_size {
      sum[k] = sum[k] +% errors[k]
      distance[k] = distance[k].saturating_add(errors[k].abs())
    }

    keep_errors(edit each, seat, errors)
  }

  prove every k in 0..batch_size {
    counts_in(slots, seat, k)
        == model.repaired(@noisy(seat, k), @shared_out(seat, k), rolls.whole(k))
      and column(slots, seat, k) == @errors_in(seat, rolls.whole(k), k)
      and model.divides(counts_in(slots, seat, k), @shared_out(seat, k))
      and if distance[k] + max(@parent[k], -@parent[k]) < 65_535 {
        @shared_out(seat, k) == @total(k)
      }
  } by {
    is_the_repair(self, seat, slots, rolls.whole(k), k)
    model.a_repair_divides(@noisy(seat, k), @shared_out(seat, k), rolls.whole(k))
    sum_is_within_distance(column(slots, seat, k))
  }

  // The proof doesn't rely on this check, which stays because it costs next to nothing.
  if masks.bitmask_x64(k => sum[k] != @parent[k]) != 0 {
    panic("a repaired family doesn't add up to its parent")
  }

  // The two sums agree in their low 16 bits, so they're equal if they're less than 2^16 apart.
  distances = distance
  masks.bitmask_x64(k => {
    (distance[k].saturating_add(@parent[k].abs()) == u16.max_value())
      | (@parent[k].abs() >= too_large)
  }) == 0
}

// The ways in which a search may divide the noise. They're visited one after another, and never
// listed, since there may be too many to hold.
part proofs/divisions

import ./noise { Scale, max_scale }
import ./setting { Share }

pub type Percent = Int where 1 <= it <= 100
pub type Step = Percent where 100 % it == 0, "must divide 100"

// The shares that a level may have, ends included. An exact level has no range.
pub data Range { least: Percent, most: Percent }

// A division, as the number of steps that each level has beyond its least.
pub type Extras = List<Int>

pub type Divisions {
  step: Step,
  least: List<Int>,  // Each level's smallest share, in steps.
  room: List<Int>,   // How many more it may have.
  spare: Int,        // The steps that are left when every level has its least.
}
  claim @least.size == @room.size and 0 <= @spare <= @room.sum()
  claim every each in @room { each >= 0 }

// What the board means by a division.
pub spec fn is_division(shares: [Share], step: Step, ranges: [Range?], noise: Scale) -> Bool {
  shares.size == ranges.size and shares.sum() == 100 and every depth, share in shares {
    share % step == 0 and is_allowed(share, ranges[depth], noise)
  }
}

spec fn is_allowed(share: Share, range: Range?, noise: Scale) -> Bool {
  ends = range else return share == 0
  ends.least <= share <= ends.most and noise.units * 100 <= share * max_scale * 1000
}

pub spec fn Divisions.has(self, extras: [Int]) -> Bool { fits(extras, @room, @spare) }

spec fn fits(extras: [Int], room: [Int], steps: Int) -> Bool {
  extras.size == room.size
    and extras.sum() == steps
    and every depth in 0..room.size { 0 <= extras[depth] <= room[depth] }
}

pub spec fn Divisions.stands_for(self, extras: [Int], shares: [Share]) -> Bool {
  shares.size == extras.size == @least.size
    and every depth in 0..shares.size { shares[depth] == (@least[depth] + extras[depth]) * @step }
}

pub spec fn Divisions.has_shares(self, shares: [Share]) -> Bool {
  @has(@extras_of(shares)) and @stands_for(@extras_of(shares), shares)
}

pub spec fn Divisions.extras_of(self, shares: [Share]) -> [Int] {
  range_list(0, min(shares.size, @least.size)).map(depth => shares[depth] / @step - @least[depth])
}

// It has less at the first level where the two differ.
pub spec fn comes_before(extras: [Int], other: [Int]) -> Bool {
  any depth in 0..min(extras.size, other.size) {
    extras[depth] < other[depth] and every above in 0..depth { extras[above] == other[above] }
  }
}

// Returns none if there's no division at all.
pub fn Divisions.of(step: Step, ranges: [Range?], noise: Scale) -> Divisions? {
  claim every shares: List<Share> {
    is_division(shares, step, ranges, noise) == (result is some(all) and all.has_shares(shares))
  }

  // A smaller share than this would put its level's noise over the limit.
  quiet_enough = (noise.units * 100).ceil_div(max_scale * 1000)
  least = ranges.map(range => {
    if range is some(ends) { max(ends.least, quiet_enough).ceil_div(step) } else { 0 }
  })

  room = List.filled_by(ranges.size, depth => {
    if ranges[depth] is some(ends) { ends.most / step - least[depth] } else { 0 }
  })

  spare = 100 / step - least.sum()
  prove every shares: List<Share> {
    is_division(shares, step, ranges, noise) == are_in_steps(shares, step, least, room, spare)
  } by {
    in_steps(shares, step, ranges, noise, least, room)
  }

  if room.any(each => each < 0) or not 0 <= spare <= room.sum() { return none }
  Divisions { step, least, room, spare }
}

pub fn Divisions.shares(self, extras: [Int]) -> List<Share> {
  claim if @has(extras) { @stands_for(extras, result) and @extras_of(result) == extras }

  List.filled_by(extras.size, depth => Share((@least[depth] + extras[depth]) * @step))
}

// Divisions are in order of the total's share, and then of each level's below.
pub fn Divisions.first(self) -> Extras {
  claim @has(result)
  claim every other: Extras { not @has(other) or not comes_before(other, result) }

  lowest_first(@room, @spare)
}

// Takes a step from the levels below to the lowest level that can have it, and starts them again.
fn Divisions.after(self, extras: [Int]) -> Extras? {
  proved require @has(extras)
  claim if result is some(next) { @has(next) and comes_before(extras, next) }

  // No division is skipped.
  claim every other: Extras {
    if @has(other) and comes_before(extras, other) {
      result is some(next) and not comes_before(other, next)
    }
  }

  var below = 0
  for depth, extra in reverse extras {
    invariant below == extras[depth..].sum() and is_last_from(extras, @room, depth)

    if below > 0 and extra < @room[depth] {
      return extras[..depth] + [extra + 1] + lowest_first(@room[depth + 1..], below - 1)
    }

    below += extra
  }

  none
}

// Hands out steps, filling each level before the one above it.
fn lowest_first(room: [Int], steps: Int) -> Extras {
  proved require 0 <= steps <= room.sum() and every each in room { each >= 0 }
  claim fits(result, room, steps) and is_first_from(result, room, 0)

  var extras = List.filled(room.size, 0), left = steps
  for depth in reverse 0..room.size {
    invariant extras.size == room.size and extras.sum() + left == steps
    invariant 0 <= left <= room[..depth].sum()
    invariant every each in 0..room.size {
      0 <= extras[each] <= room[each]
        and if each < depth { extras[each] == 0 } else { left == 0 or extras[each] == room[each] }
    }

    extras[depth] = min(room[depth], left)
    left -= extras[depth]
  }

  extras
}

pub spec fn Divisions.is_visited(self, shares: [Share], next: Extras?) -> Bool {
  @has_shares(shares) and if next is some(extras) { comes_before(@extras_of(shares), extras) }
}

// Returns the shares of up to `size` divisions from `next` on, and moves it past them.
pub fn Divisions.visit(self, edit next: Extras?, size: Size) -> List<List<Share>> {
  proved require if next is some(extras) { @has(extras) }
  claim if next is some(extras) { @has(extras) }
  claim every shares in result { @has_shares(shares) }
  claim every shares: List<Share> {
    if @is_visited(shares, next) { @is_visited(shares, old next) or result.has(shares) }
  }

  var visited = List<List<Share>>()
  while visited.size < size {
    invariant if next is some(extras) { @has(extras) }

    extras = next else break
    own = @shares(extras)
    prove every shares: List<Share> {
      if @has_shares(shares) {
        shares == own
          or comes_before(@extras_of(shares), extras)
          or comes_before(extras, @extras_of(shares))
      }
    } by {
      one_comes_first(@extras_of(shares), extras, 0)
    }

    visited.push(own)
    next = @after(extras)
  }

  visited
}

// Returns none, without counting them all, if there are more than `limit`.
pub fn Divisions.count(self, limit: Size) -> Size? {
  var extras = @first()
  for count in 1..=limit { extras = @after(extras) else return count }

  none
}

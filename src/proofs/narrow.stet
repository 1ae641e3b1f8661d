// Why the 16-bit lanes give the model's repair.
part of narrow

// A place's noisy count, with the reach added.
spec fn Hunt.raw(self, seat: Seat, place: Int, k: Int) -> Int {
  require 0 <= k < batch_size

  if 0 <= place < @drawn.size { @drawn[place].truth + @drawn[place].rows[seat][k] } else { 0 }
}

spec fn Hunt.smalls(self, seat: Seat, members: [Member], k: Int) -> [Int] {
  require 0 <= k < batch_size

  members[..min(@small_count, members.size)].map(member => @raw(seat, member.position, k))
}

spec fn Hunt.has_smalls(self, seat: Seat, slots: [Slot], smalls: [Member]) -> Bool {
  smalls.size <= slots.size and every j in 0..smalls.size {
    every k in 0..batch_size {
      slots[j].smalls[seat][k] == @raw(seat, smalls[j].position, k)
    }
  }
}

spec fn Hunt.is_watching(self, seat: Seat, slots: [Slot], members: [Member]) -> Bool {
  @is_started(seat, members)
    and @is_of(seat, slots)
    and @small_count <= members.size
    and @has_smalls(seat, slots, members[..@small_count])
}

spec fn keeps_other_seats(slots: [Slot], before: [Slot], seat: Seat) -> Bool {
  same_draws(slots, before) and every i in 0..slots.size {
    every other in 0..group_size {
      other == seat or slots[i].smalls[other] == before[i].smalls[other]
    }
  }
}

// How many counts a cut would stop at zero, and how many people that adds.
spec fn stopped_at(counts: [Int], cut: Int) -> Int { counts.count(count => count < cut) }
spec fn raised_to(counts: [Int], cut: Int) -> Int { counts.sum(count => max(cut - count, 0)) }

// The cut is right, if it stops none but the small places.
spec fn Hunt.fits_smalls(self, seat: Seat, members: [Member]) -> Bool {
  every k in 0..batch_size {
    @open[k] == max(@drawn.size - stopped_at(@smalls(seat, members, k), @cut[k]), 1)
      and 0 <= @left_over[k] < @open[k]
      and wraps_to(
        @base[k] + @drawn.size * @cut[k] - raised_to(@smalls(seat, members, k), @cut[k]),
        @left_over[k],
      )
  }
}

proof fn smalls_are_enough(hunt: Hunt, seat: Seat, members: [Member]) {
  require hunt.is_started(seat, members), hunt.small_count <= members.size
  require hunt.fits_smalls(seat, members), hunt.error_bound <= max_error
  require every k in 0..batch_size {
    max(hunt.cut[k], 2 * hunt.reach - hunt.cut[k]) < hunt.error_bound
  }

  require every j in hunt.small_count..members.size {
    every k in 0..batch_size {
      members[j].truth >= hunt.error_bound or hunt.raw(seat, members[j].position, k) >= hunt.cut[k]
    }
  }

  claim hunt.has_cut(seat)

  prove every k in 0..batch_size {
    open_at(hunt.noisy(seat, k), hunt.cut[k] - hunt.reach)
        == hunt.drawn.size - stopped_at(hunt.smalls(seat, members, k), hunt.cut[k])
      and kept_at(hunt.noisy(seat, k), hunt.cut[k] - hunt.reach)
        == population(hunt.drawn)
          + column(hunt.drawn, seat, k).sum()
          - hunt.drawn.size * hunt.cut[k]
          + raised_to(hunt.smalls(seat, members, k), hunt.cut[k])
  } by {
    only_smalls_are_stopped(hunt, seat, members, k, hunt.cut[k])
    kept_from_raised(hunt.drawn, seat, k, hunt.reach, hunt.cut[k])
  }
}

proof fn only_smalls_are_stopped(hunt: Hunt, seat: Seat, members: [Member], k: Int, cut: Int) {
  require 0 <= k < batch_size, cut <= max_error, hunt.small_count <= members.size
  require are_drawn(seat, hunt.drawn, hunt.reach), is_by_size(members, truths_in(hunt.drawn))
  require every j in hunt.small_count..members.size {
    hunt.raw(seat, members[j].position, k) >= cut
  }

  claim stopped_at(hunt.smalls(seat, members, k), cut)
    == stopped_at(counts_in(hunt.drawn, seat, k), cut)
  claim raised_to(hunt.smalls(seat, members, k), cut)
    == raised_to(counts_in(hunt.drawn, seat, k), cut)

  (all, positions) = (counts_in(hunt.drawn, seat, k), members.map(member => Int(member.position)))
  listed = members.map(member => hunt.raw(seat, member.position, k))
  prove every place in 0..all.size { all[place] >= cut or positions.count_of(place) == 1 }
  (stops, raises) = (all.map(count => Int(count < cut)), all.map(count => max(cut - count, 0)))
  lists.listed_once(positions, stops)
  lists.listed_once(positions, raises)
  prove stopped_at(listed, cut) == positions.sum(at => lists.value_at(stops, at))
  prove raised_to(listed, cut) == positions.sum(at => lists.value_at(raises, at))
  prove listed == hunt.smalls(seat, members, k) + listed[hunt.small_count..]
  prove stopped_at(listed[hunt.small_count..], cut) == 0
    and raised_to(listed[hunt.small_count..], cut) == 0
}

proof fn kept_from_raised(slots: [Slot], seat: Seat, k: Int, reach: Int, cut: Int) {
  require 0 <= k < batch_size
  claim open_at(slots.map(place => place.truth + place.rows[seat][k] - reach), cut - reach)
    == slots.size - stopped_at(counts_in(slots, seat, k), cut)
  claim kept_at(slots.map(place => place.truth + place.rows[seat][k] - reach), cut - reach)
    == population(slots)
      + column(slots, seat, k).sum()
      - slots.size * cut
      + raised_to(counts_in(slots, seat, k), cut)
}

// What a lane's counts will add up to. It agrees with the parent's count in its low 16 bits.
spec fn Hunt.shared_out(self, seat: Seat, k: Int) -> Int {
  require 0 <= k < batch_size

  kept_at(@noisy(seat, k), @cut[k] - @reach) + @left_over[k]
}

spec fn Hunt.turn_in(self, seat: Seat, roll: u32, k: Int, place: Int) -> Int {
  require 0 <= k < batch_size, 0 <= place <= @drawn.size

  turn_at(@noisy(seat, k), @shared_out(seat, k), roll, @cut[k] - @reach, place)
}

spec fn Hunt.error_in(self, seat: Seat, roll: u32, k: Int, place: Int) -> Int {
  require 0 <= k < batch_size, 0 <= place < @drawn.size

  repaired_at(@noisy(seat, k), @shared_out(seat, k), roll, @cut[k] - @reach, place)
    - @drawn[place].truth
}

spec fn Hunt.errors_in(self, seat: Seat, roll: u32, k: Int) -> [Int] {
  require 0 <= k < batch_size

  range_list(0, @drawn.size).map(place => @error_in(seat, roll, k, place))
}

// What `settle` does to one lane of one place is what the model does.
proof fn settles_as_the_model(
  hunt: Hunt,
  seat: Seat,
  roll: u32,
  k: Int,
  i: Int,
  turn: i16,
  next_turn: i16,
  error: i16,
) {
  require 0 <= k < batch_size, 0 <= i < hunt.drawn.size, hunt.has_cut(seat)
  require turn == hunt.turn_in(seat, roll, k, i), 0 <= turn < hunt.open[k]
  require settles(
    hunt.drawn[i].rows[seat][k] - hunt.cut[k],
    hunt.drawn[i].floor[k % lane_count],
    hunt.left_over[k],
    hunt.open[k],
    turn,
    next_turn,
    error,
  )
  claim next_turn == hunt.turn_in(seat, roll, k, i + 1) and 0 <= next_turn < hunt.open[k]
  claim error == hunt.error_in(seat, roll, k, i)
  claim -hunt.error_bound <= error <= hunt.error_bound
}

proof fn is_the_repair(hunt: Hunt, seat: Seat, slots: [Slot], roll: u32, k: Int) {
  require 0 <= k < batch_size, slots.size == hunt.drawn.size, hunt.has_cut(seat)
  require every i in 0..slots.size {
    slots[i].truth == hunt.drawn[i].truth
      and slots[i].rows[seat][k] == hunt.error_in(seat, roll, k, i)
  }

  claim counts_in(slots, seat, k)
    == model.repaired(hunt.noisy(seat, k), hunt.shared_out(seat, k), roll)
  claim hunt.shared_out(seat, k) >= 0
  claim column(slots, seat, k).sum() == hunt.shared_out(seat, k) - population(hunt.drawn)
  claim wraps_to(column(slots, seat, k).sum(), hunt.parent[k])

  (noisy, total) = (hunt.noisy(seat, k), hunt.shared_out(seat, k))
  model.a_repair_divides(noisy, total, roll)
  if open_at(noisy, hunt.cut[k] - hunt.reach) > 0 {
    model.only_one_repair(noisy, total, roll, hunt.cut[k] - hunt.reach, counts_in(slots, seat, k))
  } else {
    prove total == 0
    prove every i in 0..slots.size {
      counts_in(slots, seat, k)[i] == 0 and model.repaired(noisy, total, roll)[i] == 0
    }
  }

  prove counts_in(slots, seat, k).sum() == population(slots) + column(slots, seat, k).sum()
}

proof fn sum_is_within_distance(errors: [Int]) {
  claim -model.distance(errors) <= errors.sum() <= model.distance(errors)
}

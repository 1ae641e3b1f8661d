// Why the 16-bit lanes give the model's repair.
part of narrow

// A place's noisy count, with the reach added.
spec fn Search.raw(self, seat: Seat, place: Int, k: Int) -> Int {
  require 0 <= k < batch_size

  if 0 <= place < @drawn.size { @drawn[place].truth + @drawn[place].rows[seat][k] } else { 0 }
}

spec fn Search.smalls(self, seat: Seat, members: [Member], k: Int) -> [Int] {
  require 0 <= k < batch_size

  members[..min(@small_count, members.size)].map(member => @raw(seat, member.position, k))
}

spec fn Search.has_smalls(self, seat: Seat, slots: [Slot], smalls: [Member]) -> Bool {
  smalls.size <= slots.size and every j in 0..smalls.size {
    every k in 0..batch_size {
      slots[j].smalls[seat][k] == @raw(seat, smalls[j].position, k)
    }
  }
}

spec fn Search.is_watching(self, seat: Seat, slots: [Slot], members: [Member]) -> Bool {
  @is_started(seat, members)
    and @is_of(seat, slots)
    and @small_count <= members.size
    and @has_smalls(seat, slots, members[..@small_count])
}

spec fn keeps_other_seats(slots: [Slot], before: [Slot], seat: Seat) -> Bool {
  same_draws(slots, before) and every i in 0..slots.size {
    every other in 0..group_size {
      other == seat or slots[i].smalls[other] == before[i].smalls[other]
    }
  }
}

// How many counts a cut would stop at zero, and how many people that adds.
spec fn stopped_at(counts: [Int], cut: Int) -> Int { counts.count(count => count < cut) }
spec fn raised_to(counts: [Int], cut: Int) -> Int { counts.sum(count => max(cut - count, 0)) }

// The cut is right, if it stops none but the small places.
spec fn Search.fits_smalls(self, seat: Seat, members: [Member]) -> Bool {
  every k in 0..batch_size {
    @open[k] == max(@drawn.size - stopped_at(@smalls(seat, members, k), @cut[k]), 1)
      and 0 <= @left_over[k] < @open[k]
      and wraps_to(
        @base[k] + @drawn.size * @cut[k] - raised_to(@smalls(seat, members, k), @cut[k]),
        @left_over[k],
      )
  }
}

proof fn smalls_are_enough(search: Search, seat: Seat, members: [Member]) {
  require search.is_started(seat, members), search.small_count <= members.size
  require search.fits_smalls(seat, members), search.error_bound <= max_error
  require every k in 0..batch_size {
    max(search.cut[k], 2 * search.reach - search.cut[k]) < search.error_bound
  }

  require every j in search.small_count..members.size {
    every k in 0..batch_size {
      members[j].truth >= search.error_bound
        or search.raw(seat, members[j].position, k) >= search.cut[k]
    }
  }

  claim search.has_cut(seat)

  prove every k in 0..batch_size {
    open_at(search.noisy(seat, k), search.cut[k] - search.reach)
        == search.drawn.size - stopped_at(search.smalls(seat, members, k), search.cut[k])
      and kept_at(search.noisy(seat, k), search.cut[k] - search.reach)
        == population(search.drawn)
          + column(search.drawn, seat, k).sum()
          - search.drawn.size * search.cut[k]
          + raised_to(search.smalls(seat, members, k), search.cut[k])
  } by {
    only_smalls_are_stopped(search, seat, members, k, search.cut[k])
    kept_from_raised(search.drawn, seat, k, search.reach, search.cut[k])
  }
}

proof fn only_smalls_are_stopped(search: Search, seat: Seat, members: [Member], k: Int, cut: Int) {
  require 0 <= k < batch_size, cut <= max_error, search.small_count <= members.size
  require are_drawn(seat, search.drawn, search.reach), is_by_size(members, truths_in(search.drawn))
  require every j in search.small_count..members.size {
    search.raw(seat, members[j].position, k) >= cut
  }

  claim stopped_at(search.smalls(seat, members, k), cut)
    == stopped_at(counts_in(search.drawn, seat, k), cut)
  claim raised_to(search.smalls(seat, members, k), cut)
    == raised_to(counts_in(search.drawn, seat, k), cut)

  (all, positions) = (counts_in(search.drawn, seat, k), members.map(member => Int(member.position)))
  listed = members.map(member => search.raw(seat, member.position, k))
  prove every place in 0..all.size { all[place] >= cut or positions.count_of(place) == 1 }
  (stops, raises) = (all.map(count => Int(count < cut)), all.map(count => max(cut - count, 0)))
  lists.listed_once(positions, stops)
  lists.listed_once(positions, raises)
  prove stopped_at(listed, cut) == positions.sum(at => lists.value_at(stops, at))
  prove raised_to(listed, cut) == positions.sum(at => lists.value_at(raises, at))
  prove listed == search.smalls(seat, members, k) + listed[search.small_count..]
  prove stopped_at(listed[search.small_count..], cut) == 0
    and raised_to(listed[search.small_count..], cut) == 0
}

proof fn kept_from_raised(slots: [Slot], seat: Seat, k: Int, reach: Int, cut: Int) {
  require 0 <= k < batch_size
  claim open_at(slots.map(place => place.truth + place.rows[seat][k] - reach), cut - reach)
    == slots.size - stopped_at(counts_in(slots, seat, k), cut)
  claim kept_at(slots.map(place => place.truth + place.rows[seat][k] - reach), cut - reach)
    == population(slots)
      + column(slots, seat, k).sum()
      - slots.size * cut
      + raised_to(counts_in(slots, seat, k), cut)
}

// What a lane's counts will add up to. It agrees with the parent's count in its low 16 bits.
spec fn Search.shared_out(self, seat: Seat, k: Int) -> Int {
  require 0 <= k < batch_size

  kept_at(@noisy(seat, k), @cut[k] - @reach) + @left_over[k]
}

spec fn Search.turn_in(self, seat: Seat, roll: u32, k: Int, place: Int) -> Int {
  require 0 <= k < batch_size, 0 <= place <= @drawn.size

  turn_at(@noisy(seat, k), @shared_out(seat, k), roll, @cut[k] - @reach, place)
}

spec fn Search.error_in(self, seat: Seat, roll: u32, k: Int, place: Int) -> Int {
  require 0 <= k < batch_size, 0 <= place < @drawn.size

  repaired_at(@noisy(seat, k), @shared_out(seat, k), roll, @cut[k] - @reach, place)
    - @drawn[place].truth
}

spec fn Search.errors_in(self, seat: Seat, roll: u32, k: Int) -> [Int] {
  require 0 <= k < batch_size

  range_list(0, @drawn.size).map(place => @error_in(seat, roll, k, place))
}

// What `settle` does to one lane of one place is what the model does.
proof fn settles_as_the_model(
  search: Search,
  seat: Seat,
  roll: u32,
  k: Int,
  i: Int,
  turn: i16,
  next_turn: i16,
  error: i16,
) {
  require 0 <= k < batch_size, 0 <= i < search.drawn.size, search.has_cut(seat)
  require turn == search.turn_in(seat, roll, k, i), 0 <= turn < search.open[k]
  require settles(
    search.drawn[i].rows[seat][k] - search.cut[k],
    search.drawn[i].floor[k % lane_count],
    search.left_over[k],
    search.open[k],
    turn,
    next_turn,
    error,
  )
  claim next_turn == search.turn_in(seat, roll, k, i + 1) and 0 <= next_turn < search.open[k]
  claim error == search.error_in(seat, roll, k, i)
  claim -search.error_bound <= error <= search.error_bound
}

proof fn is_the_repair(search: Search, seat: Seat, slots: [Slot], roll: u32, k: Int) {
  require 0 <= k < batch_size, slots.size == search.drawn.size, search.has_cut(seat)
  require every i in 0..slots.size {
    slots[i].truth == search.drawn[i].truth
      and slots[i].rows[seat][k] == search.error_in(seat, roll, k, i)
  }

  claim counts_in(slots, seat, k)
    == model.repaired(search.noisy(seat, k), search.shared_out(seat, k), roll)
  claim search.shared_out(seat, k) >= 0
  claim column(slots, seat, k).sum() == search.shared_out(seat, k) - population(search.drawn)
  claim wraps_to(column(slots, seat, k).sum(), search.parent[k])

  (noisy, total) = (search.noisy(seat, k), search.shared_out(seat, k))
  model.a_repair_divides(noisy, total, roll)
  if open_at(noisy, search.cut[k] - search.reach) > 0 {
    model.only_one_repair(
      noisy,
      total,
      roll,
      search.cut[k] - search.reach,
      counts_in(slots, seat, k),
    )
  } else {
    prove total == 0
    prove every i in 0..slots.size {
      counts_in(slots, seat, k)[i] == 0 and model.repaired(noisy, total, roll)[i] == 0
    }
  }

  prove counts_in(slots, seat, k).sum() == population(slots) + column(slots, seat, k).sum()
}

proof fn sum_is_within_distance(errors: [Int]) {
  claim -model.distance(errors) <= errors.sum() <= model.distance(errors)
}

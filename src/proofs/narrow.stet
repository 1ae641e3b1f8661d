// Why the 16-bit lanes give the model's repair.
part of narrow

// What a lane's counts will add up to. It agrees with the parent's count in its low 16 bits.
spec fn Search.shared_out(self, seat: Seat, k: Int) -> Int {
  require 0 <= k < batch_size

  kept_at(@noisy(seat, k), @cut[k] - @reach) + @left_over[k]
}

spec fn Search.turn_in(self, seat: Seat, roll: u32, k: Int, place: Int) -> Int {
  require 0 <= k < batch_size, 0 <= place <= @drawn.size

  turn_at(@noisy(seat, k), @shared_out(seat, k), roll, @cut[k] - @reach, place)
}

spec fn Search.error_in(self, seat: Seat, roll: u32, k: Int, place: Int) -> Int {
  require 0 <= k < batch_size, 0 <= place < @drawn.size

  repaired_at(@noisy(seat, k), @shared_out(seat, k), roll, @cut[k] - @reach, place)
    - @drawn[place].truth
}

spec fn Search.errors_in(self, seat: Seat, roll: u32, k: Int) -> [Int] {
  require 0 <= k < batch_size

  range_list(0, @drawn.size).map(place => @error_in(seat, roll, k, place))
}

// What `settle` does to one lane of one place is what the model does.
proof fn settles_as_the_model(
  search: Search,
  seat: Seat,
  roll: u32,
  k: Int,
  i: Int,
  turn: i16,
  next_turn: i16,
  error: i16,
) {
  require 0 <= k < batch_size, 0 <= i < search.drawn.size, search.has_cut(seat)
  require turn == search.turn_in(seat, roll, k, i), 0 <= turn < search.open[k]
  require settles(
    search.drawn[i].rows[seat][k] - search.cut[k],
    search.drawn[i].floor[k % lane_count],
    search.left_over[k],
    search.open[k],
    turn,
    next_turn,
    error,
  )
  claim next_turn == search.turn_in(seat, roll, k, i + 1) and 0 <= next_turn < search.open[k]
  claim error == search.error_in(seat, roll, k, i)
  claim -search.error_bound <= error <= search.error_bound

  noisy = search.noisy(seat, k)
  prove noisy[i] == search.drawn[i].truth + search.drawn[i].rows[seat][k] - search.reach
  prove if noisy[i] >= search.cut[k] - search.reach {
    open_at(noisy, search.cut[k] - search.reach) > 0
  }
}

proof fn is_the_repair(search: Search, seat: Seat, slots: [Slot], roll: u32, k: Int) {
  require 0 <= k < batch_size, slots.size == search.drawn.size, search.has_cut(seat)
  require every i in 0..slots.size {
    slots[i].truth == search.drawn[i].truth
      and slots[i].rows[seat][k] == search.error_in(seat, roll, k, i)
  }

  claim counts_in(slots, seat, k)
    == model.repaired(search.noisy(seat, k), search.shared_out(seat, k), roll)
  claim search.shared_out(seat, k) >= 0
  claim column(slots, seat, k).sum() == search.shared_out(seat, k) - population(search.drawn)
  claim wraps_to(column(slots, seat, k).sum(), search.parent[k])

  (noisy, total) = (search.noisy(seat, k), search.shared_out(seat, k))
  model.a_repair_divides(noisy, total, roll)
  if open_at(noisy, search.cut[k] - search.reach) > 0 {
    model.only_one_repair(
      noisy,
      total,
      roll,
      search.cut[k] - search.reach,
      counts_in(slots, seat, k),
    )
  } else {
    prove total == 0
    prove every i in 0..slots.size {
      counts_in(slots, seat, k)[i] == 0 and model.repaired(noisy, total, roll)[i] == 0
    }
  }

  prove counts_in(slots, seat, k).sum() == population(slots) + column(slots, seat, k).sum()
  prove population(slots) == population(search.drawn)
}

proof fn sum_is_within_distance(errors: [Int]) {
  claim -model.distance(errors) <= errors.sum() <= model.distance(errors)
}

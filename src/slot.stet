// The 16-bit lanes' working space for one place of a family. Keeping it in one record lets a loop
// reach all of it from one address.
import ./lanes { Rolls, lane_count }
import ./places { Population }

// How many settings are simulated together, and one's position among them.
pub const group_size = 8
pub type Seat = Int where 0 <= it < group_size

// A *batch* is the runs that a job simulates together. Each *half* of it has `lane_count`, so that
// a repair has two chains of steps to work on.
pub const batch_size = 64

// One number for each run of a batch.
pub type Short = [i16; batch_size]
pub type Half = [i16; lane_count]

// The most columns in a deck's alias tables, and where one of them starts.
pub const max_columns = 8192
pub type Offset = u32 where it <= (max_columns - 1) * group_size

// It fills 46 cache lines. Near a power of two, one field of many slots would crowd a few cache
// sets.
pub data Slot {
  truth: ProofOnly<Population> = proof_only(0),  // The true count of the place that it's for.
  // The rolls for half of a batch. They go through memory, where each lane's can be read without a
  // vector instruction.
  rolls: Rolls = [0; lane_count],
  offsets: [Offset; lane_count] = [0; lane_count],
  // The error that leaves the place empty, or as near to that as fits. Every lane is the same.
  floor: Half = [0; lane_count],
  // The draws, each with its setting's reach added. The repair turns them into errors.
  rows: [Short; group_size] = [[0; batch_size]; group_size],
  // The errors of a block of batches. Each lane adds up two of a batch's.
  nets: [Half; group_size] = [[0; lane_count]; group_size],
  // Slot i has the noisy counts of the family's i-th smallest place, with the reach added.
  smalls: [Short; group_size] = [[0; batch_size]; group_size],
}

pub spec fn Slot.has_own_floor(self) -> Bool {
  every k in 0..lane_count { @floor[k] == -min(Int(@truth), 32_767) }
}

// The slots are still for the same places, and nothing has been added to their nets.
pub spec fn same_places(slots: [Slot], before: [Slot]) -> Bool {
  slots.size == before.size and every i in 0..slots.size {
    slots[i].truth == before[i].truth
      and slots[i].floor == before[i].floor
      and slots[i].nets == before[i].nets
  }
}

pub spec fn Slot.keeps_other_seats(self, before: Slot, seat: Seat) -> Bool {
  @truth == before.truth and @floor == before.floor and every other in 0..group_size {
    other == seat or (@rows[other] == before.rows[other] and @nets[other] == before.nets[other])
  }
}

pub spec fn Slot.net(self, seat: Seat) -> Int { lanes_sum(@nets[seat], lane_count) }

pub spec fn Slot.is_empty(self) -> Bool {
  every seat in 0..group_size { @nets_are_within(seat, 0) and @net(seat) == 0 }
}

pub spec fn Slot.nets_are_within(self, seat: Seat, bound: Int) -> Bool {
  every k in 0..lane_count { -bound <= @nets[seat][k] <= bound }
}

pub spec fn lanes_sum(row: Half, lanes: Int) -> Int {
  require 0 <= lanes <= lane_count
  claim -32_768 * lanes <= result <= 32_767 * lanes

  if lanes == 0 { 0 } else { lanes_sum(row, lanes - 1) + row[lanes - 1] }
}

// One setting's numbers in one run.
pub spec fn column(slots: [Slot], seat: Seat, k: Int) -> [Int] {
  require 0 <= k < batch_size

  slots.map(place => Int(place.rows[seat][k]))
}

pub spec fn wraps_to(exact: Int, short: Int) -> Bool { (exact - short) % 65_536 == 0 }

// Makes the slot ready for a block of batches.
pub inline fn Slot.assign(edit self, truth: Population) {
  claim @truth == truth and @has_own_floor()
  claim every k in 0..lane_count { truth + Int(@floor[k]) >= 0 }
  claim @is_empty()

  @truth = proof_only(truth)
  @floor = [i16(-min(truth, i16.max_value())); lane_count]
  @nets = [[0; lane_count]; group_size]
}

// The settings that have a bit in `mask`, for a loop to visit.
pub data Seats { mask: u8 }

pub spec fn has_seat(mask: u8, seat: Int) -> Bool {
  0 <= seat < group_size and (mask >> seat) & 1 == 1
}

pub fn Seats.new(mask: u8) -> Seats { Seats { mask } }

pub Seats is Iterator {
  inline fn next(edit self) -> Seat? {
    claim if result is some(seat) {
      has_seat(old @mask, seat) and every other in 0..group_size {
        has_seat(@mask, other) == (has_seat(old @mask, other) and other != seat)
      }
    } else {
      old @mask == 0 and @mask == 0
    }

    if @mask == 0 { return none }
    seat: Seat = @mask.trailing_zeros()
    @mask &= @mask - 1
    seat
  }
}

pub inline fn with_seat(mask: u8, seat: Seat, is_added: Bool = true) -> u8 {
  claim every other in 0..group_size {
    has_seat(result, other) == (has_seat(mask, other) or (is_added and other == seat))
  }

  mask | (u8(Int(is_added)) << seat)
}

pub inline fn first_seats(count: Size) -> u8 {
  require count <= group_size
  claim every seat in 0..group_size { has_seat(result, seat) == (seat < count) }

  u8((1 << count) - 1)
}

// Errors that are kept until the places below have been simulated.
import ./lanes { Row, lane_count }
import ./narrow { too_large }
import ./slot { Short, batch_size }

// Whose errors a row has: a place of the latest family, in one batch of runs of one setting.
pub data Spot { place: Size, batch: Size, seat: Size }

// An error that doesn't fit is `too_large` in its short row, and is kept in `long`, which has a row
// for each half of a short one. That stays empty until it's needed.
pub type Held { batches: Size, seats: Size, short: List<Short>, long: List<Row> = [] }
  claim if @long.is_empty() {
    every row in @short {
      every k in 0..batch_size { row[k] != too_large }
    }
  } else {
    @long.size == 2 * @short.size
  }

pub fn Held.new(places: Size, batches: Size, seats: Size) -> Held {
  Held { batches, seats, short: List.filled(places * batches * seats, [0; batch_size]) }
}

spec fn Held.row_of(self, spot: Spot) -> Int {
  if spot.batch >= @batches or spot.seat >= @seats { return -1 }
  (spot.place * @batches + spot.batch) * @seats + spot.seat
}

pub spec fn Held.error(self, spot: Spot, k: Int) -> Int {
  opaque

  row = @row_of(spot)
  if not 0 <= row < @short.size or not 0 <= k < batch_size { return 0 }
  if @short[row][k] != too_large or @long.is_empty() { return @short[row][k] }
  @long[2 * row + k / lane_count][k % lane_count]
}

inline fn Held.row(self, spot: Spot) -> Size {
  require spot.batch < @batches, spot.seat < @seats
  claim result == @row_of(spot)
  claim every other: Spot { other == spot or @row_of(other) != result }

  (spot.place * @batches + spot.batch) * @seats + spot.seat
}

pub inline fn Held.short_errors(self, spot: Spot) -> read Short {
  claim every k in 0..batch_size { result[k] == too_large or result[k] == @error(spot, k) }

  @short[@row(spot)]
}

pub inline fn Held.set_short(edit self, spot: Spot, errors: Short) {
  proved require every k in 0..batch_size { errors[k] != too_large }
  claim every other: Spot {
    every k in 0..batch_size {
      @error(other, k) == if other == spot { errors[k] } else { (old self).error(other, k) }
    }
  }

  @short[@row(spot)] = errors
}

pub inline fn Held.half(self, spot: Spot, half: Size) -> Row {
  require half < 2
  claim every k in 0..lane_count { result[k] == @error(spot, half * lane_count + k) }

  row = @row(spot)
  var errors: Row = [0; lane_count]
  short = @short[row]
  for k in 0..lane_count { errors[k] = short[half * lane_count + k] }
  if @long.is_empty() { return errors }

  long = @long[2 * row + half]
  for k in 0..lane_count {
    errors[k] = if errors[k] == too_large { long[k] } else { errors[k] }
  }

  errors
}

pub inline fn Held.set_half(edit self, spot: Spot, half: Size, errors: Row) {
  require half < 2
  claim every other: Spot {
    every k in 0..batch_size {
      @error(other, k)
        == if other == spot and k / lane_count == half {
          errors[k % lane_count]
        } else {
          (old self).error(other, k)
        }
    }
  }

  row = @row(spot)
  var overflows: i32 = 0
  edit short = @short[row]
  for k in 0..lane_count {
    fits = errors[k].abs() < too_large
    short[half * lane_count + k] = i16.wrap(if fits { errors[k] } else { too_large })
    overflows |= if fits { 0 } else { 1 }
  }

  if overflows == 0 { return }
  @long.grow_to(2 * @short.size, [0; lane_count])
  @long[2 * row + half] = errors
}

test "an error of any size comes back as it was" {
  error = i32(each(0, 32_766, 32_767, 32_768, 65_536, 26_000_000) * each(1, -1))
  var held = Held(2, 1, 1), errors: Row = [5; lane_count]
  errors[3] = error
  spot = Spot { place: 1, batch: 0, seat: 0 }
  held.set_half(spot, 1, errors)
  expect held.half(spot, 1) == errors
  expect held.half(spot, 0) == [0; lane_count]
}

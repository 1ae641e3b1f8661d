// Errors that are kept until the places below have been simulated.
import ./lanes { Row, lane_count }
import ./narrow { too_large }
import ./slot { Short, batch_size }

// An error that doesn't fit is `too_large` in its short row, and is kept in `long`, which has a row
// for each half of a short one. That stays empty until it's needed.
pub type Held { pub short: List<Short>, long: List<Row> = [] }

pub fn Held.new(rows: Size) -> Held { Held { short: List.filled(rows, [0; batch_size]) } }

pub inline fn Held.half(self, row: Size, half: Size) -> Row {
  require half < 2

  var errors: Row = [0; lane_count]
  short = @short[row]
  for k in 0..lane_count { errors[k] = short[half * lane_count + k] }
  if @long.is_empty() { return errors }

  long = @long[2 * row + half]
  for k in 0..lane_count {
    errors[k] = if errors[k] == too_large { long[k] } else { errors[k] }
  }

  errors
}

pub inline fn Held.set_half(edit self, row: Size, half: Size, errors: Row) {
  require half < 2

  var overflows: i32 = 0
  edit short = @short[row]
  for k in 0..lane_count {
    fits = errors[k].abs() < too_large
    short[half * lane_count + k] = i16.wrap(if fits { errors[k] } else { too_large })
    overflows |= if fits { 0 } else { 1 }
  }

  if overflows == 0 { return }
  @long.grow_to(2 * @short.size, [0; lane_count])
  @long[2 * row + half] = errors
}

test "an error of any size comes back as it was" {
  error = i32(each(0, 32_766, 32_767, 32_768, 65_536, 26_000_000) * each(1, -1))
  var held = Held(2), errors: Row = [5; lane_count]
  errors[3] = error
  held.set_half(1, 1, errors)
  expect held.half(1, 1) == errors
  expect held.half(1, 0) == [0; lane_count]
}

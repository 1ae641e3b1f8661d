test "the largest errors that the limits allow fit in a row's sums" {
  worst = i32(places.max_levels << 18)
  all: Row = [-1; lane_count]
  expect row_errors([worst; lane_count], 0, all) == Errors { net: 32 * worst, distance: 32 * worst }
  expect row_errors([0; lane_count], worst, all)
    == Errors { net: -32 * worst, distance: 32 * worst }
}

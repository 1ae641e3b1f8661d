test "the largest errors that the limits allow fit in a row's sums" {
  worst = i32(each(places.max_levels << 18, places.max_population))
  sum = 32 * Int(worst)
  expect row_errors([worst; lane_count], 0, lane_count) == Errors { net: sum, distance: sum }
  expect row_errors([0; lane_count], worst, lane_count) == Errors { net: -sum, distance: sum }
}

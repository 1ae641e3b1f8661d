import ./summary { Band }

// An outcome with these average errors at two levels, whose targets are 10 and 2.
fn outcome(noise: Scale, top: Int, towns: Int) -> Outcome {
  average_errors = [Mean { sum: top, count: 1 }, Mean { sum: towns, count: 1 }]
  summary = Summary { average_errors, bands: [], crossings: [], town_biases: [] }
  targets = [
    Target { measure: :average_error(0), limit: 10 },
    Target { measure: :average_error(1), limit: 2 },
  ]
  Outcome(Setting("any", noise, [1, 1]), summary, targets)
}

test "a perfect setting just under the minimum loses to a poor one that's exactly at it" {
  expect recommend([outcome(1.999, 0, 0), outcome(2, 900, 900)], 2) == 1
  expect recommend([outcome(1.999, 0, 0)], 2) is none
  expect recommend([], 2) is none
}

test "the worst target decides, as a share of its limit" {
  expect recommend([outcome(2, 0, 3), outcome(2, 10, 2), outcome(2, 11, 0)], 2) == 1
  expect recommend([outcome(2, 0, 3), outcome(2, 14, 2)], 2) == 1
}

test "a tie on the worst score goes to the second-worst, whichever target that is" {
  expect recommend([outcome(3, 20, 3), outcome(2, 20, 1)], 2) == 1
  expect recommend([outcome(2, 20, 3), outcome(2, 10, 4), outcome(2, 20, 2)], 2) == 1
}

test "a tie on every score goes to more noise, and then to the first" {
  expect recommend([outcome(2, 5, 1), outcome(3, 5, 1), outcome(3, 5, 1)], 2) == 1
}

test "a figure at its limit meets it, and the least bit more doesn't" {
  count: i128 = 1_000_000_000_000
  expect strain(Mean { sum: count / 10, count }, 0.1) == full_strain
  expect strain(Mean { sum: count / 10 + 1, count }, 0.1) == full_strain + 1
}

test "the worst figure is found exactly, even where floats would tie" {
  count: i128 = 1_000_000_000_000_000_000
  (less, more) = (Mean { sum: count + 1, count }, Mean { sum: count, count: count - 1 })
  expect largest([less, more]) == more and largest([more, less]) == more
}

test "a target is scored by its worst figure" {
  bands = [2, -6, 4].map(sum => Band { low: 0, high: none, towns: 1, bias: Mean { sum, count: 2 } })
  summary = Summary { average_errors: [], bands, crossings: [], town_biases: [] }
  judged = Outcome(Setting("any", 1, [1]), summary, [Target { measure: :town_bias, limit: 2 }])
  expect judged.scores == [Score { figure: Mean { sum: 6, count: 2 }, strain: 1_500_000 }]
}

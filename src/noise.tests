import random
import ./dice { Dice }

// Counts exactly how many of the 2^32 rolls give each value, through `draw` alone. Within a column,
// the value changes at most once as the roll's high bits grow.
fn count_rolls(sampler: Sampler) -> Map<Int, Int> {
  size = sampler.columns.size
  capacity = all_rolls / size
  var counts = Map<Int, Int>()
  for column in 0..size {
    first = sampler.draw(u32(column))
    var low = 0, high = capacity
    while high - low > 1 {
      middle = (low + high) / 2
      if sampler.draw(u32(middle * size + column)) == first { low = middle } else { high = middle }
    }

    counts.get_or_insert(first, 0) += high
    counts.get_or_insert(sampler.draw(u32(all_rolls - size + column)), 0) += capacity - high
  }

  counts
}

// How many of the rolls would give a value, if they could be divided exactly.
fn exact_rolls(scale: Scale, value: Int) -> F64 {
  people = F64(scale.units) / 1000.0
  F64(all_rolls) * (0.5 / people).tanh() * (-F64(value.abs()) / people).exp()
}

fn expect_laplace(scale: Scale) {
  sampler = Sampler(scale)
  counts = count_rolls(sampler)
  expect counts.size == 2 * sampler.reach + 1

  for value, count in counts {
    expect counts.get(-value) == count
    exact = exact_rolls(scale, value)

    // Each value is rounded to a whole roll, and zero takes up what that leaves.
    expect (F64(count) - exact).abs() <= if value == 0 { F64(counts.size) } else { 0.501 }
  }

  // The tails end only where a value would round to no rolls.
  expect exact_rolls(scale, sampler.reach + 1) <= 0.501
}

test "over all rolls, the noise is exactly symmetric and has Laplace's chances" {
  expect_laplace(Scale.units(each(1, 50, 333, 1000, 8000, 123_456, 1_234_567, 10_000_000)))
}

test "noise of any scale is symmetric and has Laplace's chances" (seed: Int) {
  set_time_limit(120s)
  var rng = random.new(seed)
  expect_laplace(Scale.units(1 + rng.below(10.pow(1 + rng.below(7)))))
}

test "with no scale, every roll draws 0" (roll: u32) { expect Sampler(none).draw(roll) == 0 }

test "a stock gives each scale its own sampler, however often it's asked" (picks: List<u8>) {
  scales: List<Scale?> = [none, 0.001, 4, 4.001]
  var stock = Stock()
  for pick in picks {
    expect stock.sampler(scales[pick % 4]) == Sampler(scales[pick % 4])
  }
}

test "the largest scale fits its columns" { expect Sampler(10_000).reach < 1 << 17 }

test "runs draw independent noise, with the mean and variance of the theory" {
  sampler = Sampler(4)
  runs = 20_000
  var sum = 0, squares = 0, across_runs = 0, within_run = 0, previous = 0
  for run in 0..runs {
    var dice = Dice.for_run(1, run)
    value = sampler.draw(dice.roll())
    sum += value
    squares += value * value
    across_runs += value * previous
    within_run += value * sampler.draw(dice.roll())
    previous = value
  }

  // The variance is 2q / (1 - q)^2 for q = exp(-1/4). Each margin is four standard errors.
  expect (F64(sum) / F64(runs)).abs() < 0.16
  expect (F64(squares) / F64(runs) - 31.83).abs() < 2.0
  expect (F64(across_runs) / F64(runs)).abs() < 0.9
  expect (F64(within_run) / F64(runs)).abs() < 0.9
}

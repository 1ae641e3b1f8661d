// Facts about how settings are scored and ranked.
part of verdict

proof fn smaller_fits(small: Mean, large: Mean, limit: Limit, bound: Int) {
  require small.sum >= 0, large.sum >= 0, small.sum * large.count <= large.sum * small.count
  claim if fits(large, limit, bound) { fits(small, limit, bound) }

  if fits(large, limit, bound) {
    (scale, room) = (1000 * full_strain, limit.units * bound)
    prove large.sum * scale * small.count <= large.count * room * small.count
  }
}

// Ranking by the strains, from the worst down, never prefers a setting that another outdoes.
proof fn outdoing_ranks_first(better: Outcome, worse: Outcome) {
  claim if better.outdoes(worse) { better.strains() < worse.strains() }

  if better.outdoes(worse) {
    (low, high) =
      (better.scores.map(score => score.strain), worse.scores.map(score => score.strain))
    (lows, highs) = (better.strains(), worse.strains())
    prove is_permutation(low, lows) and is_permutation(high, highs)
    prove every i in 0..lows.size { lows[i] <= highs[i] } by {
      fewer_reach(low, high, lows[i])
      reach_comes_first(lows, i, lows[i])
      reach_comes_first(highs, i, lows[i])
    }

    sum_is_less(low, high)

    // So no rank is worse, and the two lists differ.
    prove lows.sum() < highs.sum()
  }
}

spec fn is_at_most(low: [Int], high: [Int]) -> Bool {
  low.size == high.size and every i in 0..low.size { low[i] <= high[i] }
}

proof fn fewer_reach(low: [Int], high: [Int], bound: Int) {
  require is_at_most(low, high)
  claim low.count(each => each >= bound) <= high.count(each => each >= bound)

  if low.size > 0 {
    fewer_reach(low[..low.size - 1], high[..high.size - 1], bound)
  }
}

proof fn sum_is_less(low: [Int], high: [Int]) {
  require is_at_most(low, high)
  claim low.sum() <= high.sum()
  claim if any i in 0..low.size { low[i] < high[i] } { low.sum() < high.sum() }

  if low.size > 0 { sum_is_less(low[..low.size - 1], high[..high.size - 1]) }
}

// In a list that descends, the items that reach a bound come first.
proof fn reach_comes_first(strains: [Int], i: Int, bound: Int) {
  require 0 <= i < strains.size
  require every k in 0..strains.size {
    every j in 0..k { strains[j] >= strains[k] }
  }

  claim (strains[i] >= bound) == (strains.count(each => each >= bound) > i)

  if i < strains.size - 1 { reach_comes_first(strains[..strains.size - 1], i, bound) }
}

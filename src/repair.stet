// Makes one family's noisy counts agree with their parent.
import ./model { repaired_at, turn_at }

// Returns the nonnegative whole counts that add up to `total` and are nearest to `noisy`, by least
// squares. Every count is lowered by the same cut, which may be negative, and stops at zero. That
// stop is what inflates tiny places.
//
// The few people who are left over could go equally well to any of the *open* counts, which are
// those that reach the cut. They're spaced evenly among them from a start that `roll` chooses, so
// that a town's position gives it no advantage.
pub fn repair(noisy: [Int], total: Int, roll: u32) -> List<Int> {
  require noisy.size > 0, total >= 0
  claim result.size == noisy.size
  claim every count in result { count >= 0 }
  claim result.sum() == total
  claim result == model.repaired(noisy, total, roll)

  // Moving a person from one place to another can't bring the counts nearer to the noisy ones.
  claim every from in 0..noisy.size {
    every to in 0..noisy.size {
      if result[from] > 0 { result[from] - noisy[from] <= result[to] - noisy[to] + 1 }
    }
  }

  cut = smallest_cut(noisy, total)
  left_over = total - kept(noisy, cut)
  open = noisy.count(count => count >= cut)
  proof one_less_keeps_one_more_each(noisy, cut)

  start = Int(roll) * open / (1 << 32)
  var repaired = List<Int>(), turn = start
  for at, count in noisy {
    invariant repaired.size == at and 0 <= turn < open
    invariant (repaired.sum() - noisy[..at].sum(each => max(each - cut, 0))) * open + turn
      == start + noisy[..at].count(each => each >= cut) * left_over
    invariant every i in 0..at {
      if noisy[i] < cut { repaired[i] == 0 } else { 0 <= repaired[i] - (noisy[i] - cut) <= 1 }
    }

    invariant turn == turn_at(noisy, total, roll, cut, at)
    invariant every i in 0..at { repaired[i] == repaired_at(noisy, total, roll, cut, i) }

    if count >= cut { turn += left_over }
    if turn >= open {
      turn -= open
      repaired.push(count - cut + 1)
    } else {
      repaired.push(max(count - cut, 0))
    }
  }

  proof model.only_one_repair(noisy, total, roll, cut, repaired)
  repaired
}

fn kept(noisy: [Int], cut: Int) -> Int { noisy.sum(count => max(count - cut, 0)) }

// Finds by bisection the smallest cut that keeps no more than `total` people.
fn smallest_cut(noisy: [Int], total: Int) -> Int {
  require noisy.size > 0, total >= 0
  claim noisy.sum(count => max(count - result, 0)) <= total
  claim noisy.sum(count => max(count - (result - 1), 0)) > total

  largest = noisy.max() else panic("a family has a member")
  var too_small = largest - total - 1, enough = largest
  while enough - too_small > 1 {
    // The answer stays above too_small, and at or below enough.
    invariant noisy.sum(count => max(count - enough, 0)) <= total
    invariant noisy.sum(count => max(count - too_small, 0)) > total

    middle = too_small + (enough - too_small) / 2
    if kept(noisy, middle) <= total { enough = middle } else { too_small = middle }
  }

  enough
}

proof fn one_less_keeps_one_more_each(noisy: [Int], cut: Int) {
  claim noisy.sum(count => max(count - (cut - 1), 0))
    == noisy.sum(count => max(count - cut, 0)) + noisy.count(count => count >= cut)
}

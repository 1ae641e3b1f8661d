// What a repair is, for the proofs. The plain version and the SIMD ones are each proved against
// this, and it allows only one answer. None of it is compiled.

// Rule 1, for one family.
pub spec fn divides(counts: [Int], total: Int) -> Bool {
  counts.sum() == total and every count in counts { count >= 0 }
}

// How many people a cut keeps, and how many of the counts reach it.
pub spec fn kept_at(noisy: [Int], cut: Int) -> Int { noisy.sum(count => max(count - cut, 0)) }
pub spec fn open_at(noisy: [Int], cut: Int) -> Int { noisy.count(count => count >= cut) }

// The right cut leaves over too few people to give one to every open count.
pub spec fn is_cut(noisy: [Int], total: Int, cut: Int) -> Bool {
  0 <= total - kept_at(noisy, cut) < open_at(noisy, cut)
}

// The turn starts where the roll says, and each open count moves it on by the number left over. A
// count that takes it round gets one of them.
pub spec fn turn_at(noisy: [Int], total: Int, roll: Int, cut: Int, place: Int) -> Int {
  require 0 <= place <= noisy.size

  open = open_at(noisy, cut)
  if place == 0 { return roll * open / (1 << 32) }
  step = if noisy[place - 1] >= cut { total - kept_at(noisy, cut) } else { 0 }
  next = turn_at(noisy, total, roll, cut, place - 1) + step
  if next >= open { next - open } else { next }
}

pub spec fn repaired_at(noisy: [Int], total: Int, roll: Int, cut: Int, place: Int) -> Int {
  require 0 <= place < noisy.size

  if noisy[place] < cut { return 0 }
  next = turn_at(noisy, total, roll, cut, place) + total - kept_at(noisy, cut)
  noisy[place] - cut + if next >= open_at(noisy, cut) { 1 } else { 0 }
}

pub spec fn is_repair_at(noisy: [Int], total: Int, roll: Int, cut: Int, counts: [Int]) -> Bool {
  is_cut(noisy, total, cut) and counts.size == noisy.size and every place in 0..noisy.size {
    counts[place] == repaired_at(noisy, total, roll, cut, place)
  }
}

pub spec fn is_repair(noisy: [Int], total: Int, roll: Int, counts: [Int]) -> Bool {
  any cut: Int { is_repair_at(noisy, total, roll, cut, counts) }
}

pub proof fn only_one_repair(noisy: [Int], total: Int, roll: u32, first: [Int], second: [Int]) {
  require is_repair(noisy, total, roll, first), is_repair(noisy, total, roll, second)
  claim first == second

  prove every low: Int {
    every high: Int {
      if low < high {
        kept_at(noisy, low) >= kept_at(noisy, high) + open_at(noisy, high)
      }
    }
  } by {
    lower_cut_keeps_more(noisy, low, high)
  }
}

proof fn lower_cut_keeps_more(noisy: [Int], low: Int, high: Int) {
  claim if low < high {
    kept_at(noisy, low) >= kept_at(noisy, high) + open_at(noisy, high)
  }
}

pub proof fn a_repair_divides(noisy: [Int], total: Int, roll: u32, cut: Int, counts: [Int]) {
  require is_repair_at(noisy, total, roll, cut, counts)
  claim divides(counts, total)

  hands_out_evenly(noisy, total, roll, cut, counts, noisy.size)
}

proof fn hands_out_evenly(noisy: [Int], total: Int, roll: u32, cut: Int, counts: [Int], done: Int) {
  require is_repair_at(noisy, total, roll, cut, counts), 0 <= done <= noisy.size
  claim 0 <= turn_at(noisy, total, roll, cut, done) < open_at(noisy, cut)
  claim (counts[..done].sum() - kept_at(noisy[..done], cut)) * open_at(noisy, cut)
      + turn_at(noisy, total, roll, cut, done)
    == turn_at(noisy, total, roll, cut, 0)
      + open_at(noisy[..done], cut) * (total - kept_at(noisy, cut))

  if done > 0 { hands_out_evenly(noisy, total, roll, cut, counts, done - 1) }
}

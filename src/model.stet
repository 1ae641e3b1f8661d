// What a simulated family is, for the proofs. The plain version and the SIMD ones are each proved
// to give this. None of it is compiled.
import ./dice { Dice }
import ./noise { Sampler }
import ./places { Population, max_population }

// No draw's size is over this, and so no count, whether noisy or repaired, is over the next.
pub const max_draw = 1 << 18
pub const max_count = max_population + max_draw

// Rule 1, for one family.
pub spec fn divides(counts: [Int], total: Int) -> Bool {
  counts.sum() == total and every count in counts { count >= 0 }
}

// How many people a cut keeps, and how many of the counts reach it.
pub spec fn kept_at(noisy: [Int], cut: Int) -> Int { noisy.sum(count => max(count - cut, 0)) }
pub spec fn open_at(noisy: [Int], cut: Int) -> Int { noisy.count(count => count >= cut) }

// The right cut leaves over too few people to give one to every open count.
pub spec fn is_cut(noisy: [Int], total: Int, cut: Int) -> Bool {
  0 <= total - kept_at(noisy, cut) < open_at(noisy, cut)
}

// The turn starts where the roll says, and each open count moves it on by the number left over. A
// count that takes it round gets one of them.
pub spec fn turn_at(noisy: [Int], total: Int, roll: Int, cut: Int, place: Int) -> Int {
  require 0 <= place <= noisy.size

  open = open_at(noisy, cut)
  if place == 0 { return roll * open / (1 << 32) }
  step = if noisy[place - 1] >= cut { total - kept_at(noisy, cut) } else { 0 }
  next = turn_at(noisy, total, roll, cut, place - 1) + step
  if next >= open { next - open } else { next }
}

pub spec fn repaired_at(noisy: [Int], total: Int, roll: Int, cut: Int, place: Int) -> Int {
  require 0 <= place < noisy.size

  if noisy[place] < cut { return 0 }
  next = turn_at(noisy, total, roll, cut, place) + total - kept_at(noisy, cut)
  noisy[place] - cut + if next >= open_at(noisy, cut) { 1 } else { 0 }
}

pub spec fn is_repair_at(noisy: [Int], total: Int, roll: Int, cut: Int, counts: [Int]) -> Bool {
  is_cut(noisy, total, cut) and counts.size == noisy.size and every place in 0..noisy.size {
    counts[place] == repaired_at(noisy, total, roll, cut, place)
  }
}

spec fn largest(counts: [Int]) -> Int {
  claim counts.size == 0 or counts.has(result)
  claim every count in counts { count <= result }

  [first, ..] = counts else return 0
  if counts.size == 1 { first } else { max(first, largest(counts[1..])) }
}

// The right cut for one person fewer is either the same or one higher.
spec fn cut_for(noisy: [Int], total: Int) -> Int {
  claim if noisy.size > 0 and total >= 0 { is_cut(noisy, total, result) }

  if total <= 0 { return largest(noisy) }
  cut = cut_for(noisy, total - 1)
  proof lower_cut_keeps_more(noisy, cut - 1, cut)
  if is_cut(noisy, total, cut) { cut } else { cut - 1 }
}

pub spec fn repaired(noisy: [Int], total: Int, roll: u32) -> [Int] {
  opaque

  claim result.size == noisy.size

  range_list(0, noisy.size)
    .map(place => repaired_at(noisy, total, roll, cut_for(noisy, total), place))
}

// A family takes one roll for each place, and then one for the repair.
pub spec fn with_noise(truths: [Population], sampler: Sampler, dice: Dice) -> [Int] {
  range_list(0, truths.size).map(i => truths[i] + sampler.draw(dice.after(i).bits()))
}

pub spec fn divided(truths: [Population], total: Int, sampler: Sampler, dice: Dice) -> [Int] {
  repaired(with_noise(truths, sampler, dice), total, dice.after(truths.size).bits())
}

pub spec fn distance(errors: [Int]) -> Int { errors.sum(error => max(error, -error)) }

// However a right cut was found, it gives the one repair.
pub proof fn only_one_repair(noisy: [Int], total: Int, roll: u32, cut: Int, counts: [Int]) {
  require is_repair_at(noisy, total, roll, cut, counts)
  claim counts == repaired(noisy, total, roll) and total >= 0

  lower_cut_keeps_more(noisy, cut, cut_for(noisy, total))
}

proof fn lower_cut_keeps_more(noisy: [Int], low: Int, high: Int) {
  claim if low < high {
    kept_at(noisy, low) >= kept_at(noisy, high) + open_at(noisy, high)
  }
}

pub proof fn a_repair_divides(noisy: [Int], total: Int, roll: u32) {
  require noisy.size > 0, total >= 0
  claim divides(repaired(noisy, total, roll), total)

  hands_out_evenly(
    noisy,
    total,
    roll,
    cut_for(noisy, total),
    repaired(noisy, total, roll),
    noisy.size,
  )
}

proof fn hands_out_evenly(noisy: [Int], total: Int, roll: u32, cut: Int, counts: [Int], done: Int) {
  require is_repair_at(noisy, total, roll, cut, counts), 0 <= done <= noisy.size
  claim 0 <= turn_at(noisy, total, roll, cut, done) < open_at(noisy, cut)
  claim (counts[..done].sum() - kept_at(noisy[..done], cut)) * open_at(noisy, cut)
      + turn_at(noisy, total, roll, cut, done)
    == turn_at(noisy, total, roll, cut, 0)
      + open_at(noisy[..done], cut) * (total - kept_at(noisy, cut))

  if done > 0 { hands_out_evenly(noisy, total, roll, cut, counts, done - 1) }
}

// Counts that already add up are left as they are.
pub proof fn nothing_to_repair(counts: [Int], roll: u32) {
  require counts.size > 0 and every count in counts { count >= 0 }
  claim repaired(counts, counts.sum(), roll) == counts

  // A cut of 0 keeps everyone, and leaves nobody over to hand out.
  prove every place in 0..counts.size {
    repaired_at(counts, counts.sum(), roll, 0, place) == counts[place]
  }
}

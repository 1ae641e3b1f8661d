// Why a leap lands where rolling does.
part of dice

proof fn next_is_linear(x: Dice, y: Dice) { claim x.xor(y).next() == x.next().xor(y.next()) }

proof fn step_is_linear(x: Dice, y: Dice, u: Dice, v: Dice) {
  claim x.xor(y).next().xor(u.xor(v)) == x.next().xor(u).xor(y.next().xor(v))
}

proof fn xor_regroups(x: Dice, y: Dice, z: Dice) { claim x.xor(y).xor(z) == x.xor(z.xor(y)) }

proof fn after_is_linear(x: Dice, y: Dice, rolls: Int) {
  claim x.xor(y).after(rolls) == x.after(rolls).xor(y.after(rolls))

  if rolls > 0 {
    after_is_linear(x, y, rolls - 1)
    next_is_linear(x.after(rolls - 1), y.after(rolls - 1))
  }
}

proof fn terms_are_linear(leap: Leap, state: Size, x: Dice, y: Dice) {
  decreases 128 - state
  claim leap.terms(state, x.xor(y)) == leap.terms(state, x).xor(leap.terms(state, y))

  if state < 128 {
    terms_are_linear(leap, state + 1, x, y)
    step_is_linear(
      leap.terms(state + 1, x),
      leap.terms(state + 1, y),
      leap.term(state, x),
      leap.term(state, y),
    )
  }
}

// Rolling before a leap is the same as rolling after it.
proof fn terms_follow_a_roll(leap: Leap, state: Size, dice: Dice) {
  decreases 128 - state
  claim leap.terms(state, dice.next()) == leap.terms(state, dice).next()

  if state < 128 {
    terms_follow_a_roll(leap, state + 1, dice)
    next_is_linear(leap.terms(state + 1, dice).next(), leap.term(state, dice))
  }
}

// A leap can be taken a term at a time, from the lowest up.
pub proof fn one_term(leap: Leap, state: Size, sum: Dice, dice: Dice) {
  require state < 128
  claim sum.xor(leap.term(state, dice)).xor(leap.terms(state + 1, dice.next()))
    == sum.xor(leap.terms(state, dice))

  terms_follow_a_roll(leap, state + 1, dice)
  xor_regroups(sum, leap.term(state, dice), leap.terms(state + 1, dice).next())
}

pub proof fn no_terms_past_the_size(leap: Leap, state: Size, dice: Dice) {
  require state >= leap.size()
  decreases 128 - state
  claim leap.terms(state, dice) == zero

  if state < 128 {
    prove not leap.has(state)
    no_terms_past_the_size(leap, state + 1, dice)
  }
}

proof fn terms_add(p: Leap, q: Leap, state: Size, dice: Dice) {
  decreases 128 - state
  claim p.plus(q).terms(state, dice) == p.terms(state, dice).xor(q.terms(state, dice))

  if state < 128 {
    terms_add(p, q, state + 1, dice)
    prove p.plus(q).has(state) == (p.has(state) != q.has(state))
    prove p.plus(q).term(state, dice) == p.term(state, dice).xor(q.term(state, dice))
    step_is_linear(
      p.terms(state + 1, dice),
      q.terms(state + 1, dice),
      p.term(state, dice),
      q.term(state, dice),
    )
  }
}

// A shift moves every term up, and loses the top one.
proof fn terms_shift(leap: Leap, shifted: Leap, state: Size, dice: Dice) {
  require state <= 127, every i in 0..127 { shifted.has(i + 1) == leap.has(i) }
  decreases 128 - state
  claim leap.terms(state, dice)
    == shifted.terms(state + 1, dice).xor(leap.term(127, dice.after(127 - state)))

  if state < 127 {
    terms_shift(leap, shifted, state + 1, dice)
    top = leap.term(127, dice.after(126 - state))
    prove top.next() == leap.term(127, dice.after(127 - state))
    step_is_linear(shifted.terms(state + 2, dice), top, leap.term(state, dice), zero)
  }
}

proof fn times_x_is_one_more_roll(leap: Leap, shifted: Leap, dice: Dice) {
  require shifted == Leap { low: leap.low <<% 1, high: (leap.high <<% 1) | (leap.low >> 63) }
  claim (if leap.has(127) { shifted.plus(modulus) } else { shifted }).from(dice)
    == leap.from(dice).next()

  terms_shift(leap, shifted, 0, dice)
  next_is_linear(shifted.terms(1, dice), leap.term(127, dice.after(127)))
  prove not shifted.has(0)
  prove shifted.from(dice) == shifted.terms(1, dice).next()
  prove leap.term(127, dice.after(127)).next() == leap.term(127, dice.after(128))
  terms_add(shifted, modulus, 0, dice)
  modulus_is_right(dice)
}

// A leap of 128 rolls. The build tries it from each state that has just one bit, and every other
// state is an XOR of those.
type Modulus { leap: Leap } where is_right_from_each_bit(leap)

const checked = Modulus { leap: modulus }

fn is_right_from_each_bit(leap: Leap) -> Bool {
  claim if result {
    every bit in 0..128 { leap.from(only_bit(bit)) == only_bit(bit).after(128) }
  }

  for bit in 0..128 {
    if not is_right_from(leap, only_bit(bit)) { return false }
  }

  true
}

fn is_right_from(leap: Leap, dice: Dice) -> Bool {
  claim result == (leap.from(dice) == dice.after(128))

  var rolled = dice, leapt = zero
  for state in reverse 0..128 {
    invariant rolled == dice.after(128 - state) and leapt == leap.terms(state, dice)

    _ = rolled.roll()
    _ = leapt.roll()
    if leap.has(state) { leapt = leapt.xor(dice) }
  }

  leapt == rolled
}

fn only_bit(bit: Size) -> Dice { low_bits(bit).xor(low_bits(bit + 1)) }

fn low_bits(count: Int) -> Dice {
  Dice { a: ones(count, 0), b: ones(count, 32), c: ones(count, 64), d: ones(count, 96) }
}

fn ones(count: Int, from: u8) -> u32 { u32((1 << (count.clamp(from, from + 32) - from)) - 1) }

spec fn first_bits(dice: Dice, count: Size) -> Dice {
  mask = low_bits(count)
  Dice { a: dice.a & mask.a, b: dice.b & mask.b, c: dice.c & mask.c, d: dice.d & mask.d }
}

proof fn modulus_is_right(dice: Dice) {
  claim modulus.from(dice) == dice.after(128)

  is_right_from_first_bits(dice, 128)
}

proof fn is_right_from_first_bits(dice: Dice, count: Size) {
  require count <= 128
  claim modulus.from(first_bits(dice, count)) == first_bits(dice, count).after(128)

  if count == 0 {
    terms_are_linear(modulus, 0, zero, zero)
    after_is_linear(zero, zero, 128)
  } else {
    (before, bit) = (first_bits(dice, count - 1), only_bit(count - 1))
    is_right_from_first_bits(dice, count - 1)
    prove first_bits(dice, count) == before or first_bits(dice, count) == before.xor(bit)

    prove is_right_from_each_bit(checked.leap)
    terms_are_linear(modulus, 0, before, bit)
    after_is_linear(before, bit, 128)
  }
}

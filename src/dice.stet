// Each run of the simulation has a random generator of its own. It is xoshiro128++, by Blackman and
// Vigna, whose 32-bit words and lack of multiplication suit vector lanes.
part proofs/dice

import random

pub data Dice { a: u32, b: u32, c: u32, d: u32 }

// Depends only on the seed and the run's number, and not on the lane or core that the run gets.
pub fn Dice.for_run(seed: Int, run: Size) -> Dice {
  var source = random.stream(seed, run)
  (first, second) = (source.next(), source.next())
  Dice {
    a: u32.wrap(first) | 1,  // A state of all zeros would never change.
    b: u32(first >> 32),
    c: u32.wrap(second),
    d: u32(second >> 32),
  }
}

// The next roll, and the state that it leaves.
pub spec fn Dice.bits(self) -> u32 { (@a +% @d).rotate_left(7) +% @a }

pub spec fn Dice.next(self) -> Dice {
  Dice { a: @a ^ @b ^ @d, b: @a ^ @b ^ @c, c: @a ^ @c ^ (@b <<% 9), d: (@b ^ @d).rotate_left(11) }
}

pub spec fn Dice.after(self, rolls: Int) -> Dice {
  if rolls <= 0 { self } else { @after(rolls - 1).next() }
}

pub proof fn rolls_add(dice: Dice, first: Int, more: Int) {
  require first >= 0, more >= 0
  claim dice.after(first).after(more) == dice.after(first + more)
}

pub fn Dice.roll(edit self) -> u32 {
  claim result == (old self).bits() and self == (old self).next()

  bits = (@a +% @d).rotate_left(7) +% @a
  shifted = @b <<% 9
  @c ^= @a
  @d ^= @b
  @b ^= @c
  @a ^= @d
  @c ^= shifted
  @d = @d.rotate_left(11)
  bits
}

// A way to skip any number of rolls in at most 128. The generator is linear, so a later state is
// the XOR of some of the next 128, and these bits say which. They're the coefficients of x^rolls,
// modulo the generator's characteristic polynomial.
pub data Leap { low: u64, high: u64 }

pub const zero = Dice { a: 0, b: 0, c: 0, d: 0 }

pub fn Dice.xor(self, other: Dice) -> Dice {
  Dice { a: @a ^ other.a, b: @b ^ other.b, c: @c ^ other.c, d: @d ^ other.d }
}

// Where the leap lands. Its terms from `state` up are a leap too, with that many fewer rolls in
// each.
pub spec fn Leap.from(self, dice: Dice) -> Dice { @terms(0, dice) }

pub spec fn Leap.terms(self, state: Size, dice: Dice) -> Dice {
  decreases 128 - state

  if state >= 128 { return zero }
  @terms(state + 1, dice).next().xor(@term(state, dice))
}

pub spec fn Leap.term(self, state: Size, dice: Dice) -> Dice {
  if @has(state) { dice } else { zero }
}

pub spec fn Leap.skips(self, rolls: Int) -> Bool {
  every dice: Dice { @from(dice) == dice.after(rolls) }
}

// The characteristic polynomial, without its x^128.
const modulus = Leap { low: 0x1b48_9db6_de18_fc01, high: 0x00fc_65a2_0062_54b1 }

pub fn Leap.new(rolls: Size) -> Leap {
  claim result.skips(rolls)

  var power = Leap { low: 1, high: 0 }
  prove every dice: Dice { power.terms(1, dice) == zero } by {
    no_terms_past_the_size(power, 1, dice)
  }

  for bit in reverse 0..rolls.bit_width() {
    invariant power.skips(rolls >> bit)

    spec half = rolls >> (bit + 1)
    prove rolls >> bit == 2 * half + ((rolls >> bit) & 1)
    power = power.squared()
    prove every dice: Dice { power.from(dice) == dice.after(2 * half) } by {
      rolls_add(dice, half, half)
    }

    if (rolls >> bit) & 1 == 1 { power = power.times_x() }
  }

  power
}

// How many states the leap has to look at.
pub fn Leap.size(self) -> Size {
  if @high == 0 { @low.bit_width() } else { 64 + @high.bit_width() }
}

pub fn Leap.has(self, state: Size) -> Bool {
  word = if state < 64 { @low } else { @high }
  (word >> (state % 64)) & 1 == 1
}

fn Leap.plus(self, other: Leap) -> Leap { Leap { low: @low ^ other.low, high: @high ^ other.high } }

fn Leap.times_x(self) -> Leap {
  claim every dice: Dice { result.from(dice) == @from(dice).next() } by {
    times_x_is_one_more_roll(
      self,
      Leap { low: @low <<% 1, high: (@high <<% 1) | (@low >> 63) },
      dice,
    )
  }

  shifted = Leap { low: @low <<% 1, high: (@high <<% 1) | (@low >> 63) }
  if @has(127) { shifted.plus(modulus) } else { shifted }
}

fn Leap.squared(self) -> Leap {
  claim every dice: Dice { result.from(dice) == @from(@from(dice)) }

  var product = Leap { low: 0, high: 0 }
  prove every dice: Dice { product.from(dice) == zero and @terms(@size(), dice) == zero } by {
    no_terms_past_the_size(product, 0, dice)
  }

  for state in reverse 0..@size() {
    invariant every dice: Dice { product.from(dice) == @terms(state, @from(dice)) }

    product = product.times_x()
    prove every dice: Dice {
      product.plus(self).from(dice) == product.from(dice).xor(@from(dice))
    } by {
      terms_add(product, self, 0, dice)
    }

    if @has(state) { product = product.plus(self) }
  }

  product
}

// These are the constants of the reference code's jump(), which skips 2^64 rolls.
test "a leap agrees with xoshiro128++'s own jump" {
  var leap = Leap(1 << 50)
  for _ in 50..64 { leap = leap.squared() }
  expect leap == Leap { low: 0xf542_d2d3_8764_000b, high: 0x77f2_db5b_6fa0_35c3 }
}

test "gives xoshiro128++'s reference sequence" {
  var dice = Dice { a: 1, b: 2, c: 3, d: 4 }
  for bits in [641, 1_573_767, 3_222_811_527, 3_517_856_514, 836_907_274, 4_247_214_768] {
    expect dice.roll() == bits
  }
}

test "no two runs or seeds start alike" {
  starts = List.filled_by(2000, i => Dice.for_run(i % 20, i / 20))
  expect Set.of(starts.map(dice => (dice.a, dice.b))).size == 2000
}

test "every bit of a seed, and of a run's number, changes the dice" (seed: Int, run: u32) {
  dice = Dice.for_run(seed, run)
  for bit in 0..63 { expect Dice.for_run(seed ^ (1 << bit), run) != dice }
  expect Dice.for_run(seed ^ Int.min_value(), run) != dice
  for bit in 0..32 { expect Dice.for_run(seed, run ^ (1 << bit)) != dice }
}

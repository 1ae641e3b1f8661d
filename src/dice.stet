// Each run of the simulation has a random generator of its own. It is xoshiro128++, by Blackman and
// Vigna, whose 32-bit words and lack of multiplication suit vector lanes.
import random

pub data Dice { a: u32, b: u32, c: u32, d: u32 }

// Depends only on the seed and the run's number, and not on the lane or core that the run gets.
pub fn Dice.for_run(seed: Int, run: Size) -> Dice {
  var source = random.stream(seed, run)
  (first, second) = (source.next(), source.next())
  Dice {
    a: u32.wrap(first) | 1,  // A state of all zeros would never change.
    b: u32(first >> 32),
    c: u32.wrap(second),
    d: u32(second >> 32),
  }
}

pub fn Dice.roll(edit self) -> u32 {
  bits = (@a +% @d).rotate_left(7) +% @a
  shifted = @b <<% 9
  @c ^= @a
  @d ^= @b
  @b ^= @c
  @a ^= @d
  @c ^= shifted
  @d = @d.rotate_left(11)
  bits
}

test "gives xoshiro128++'s reference sequence" {
  var dice = Dice { a: 1, b: 2, c: 3, d: 4 }
  for bits in [641, 1_573_767, 3_222_811_527, 3_517_856_514, 836_907_274, 4_247_214_768] {
    expect dice.roll() == bits
  }
}

test "no two runs or seeds start alike" {
  starts = List.filled_by(2000, i => Dice.for_run(i % 20, i / 20))
  expect Set.of(starts.map(dice => (dice.a, dice.b))).size == 2000
}

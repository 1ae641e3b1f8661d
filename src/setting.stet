// One way of dividing the noise among the levels.
//
// Noise of scale b on one level costs each resident a privacy loss of 1 / b, and the levels' losses
// add up. A setting with an overall noise of n may spend 1 / n in all, and gives each level a share
// of that. So a level with a larger share gets less noise.
import ./noise { Scale, Thousandths }

// Each of the board's exact levels has a share of 0, and no other level has.
pub type Share = u32

pub type Setting {
  pub readonly name: Text,
  pub readonly noise: Scale,
  pub readonly scales: List<Scale?>,  // By depth. A level that gets no noise has none.
}
  // The levels that get noise together lose no more privacy than the overall noise says.
  claim every unit: Size { privacy_loss(@scales, unit) * @noise.units <= unit }

  // The lowest level always gets noise, and so does every level below one that does.
  claim @scales.size > 0 and @scales[@scales.size - 1] is not none
  claim every depth in 1..@scales.size { @scales[depth - 1] is none or @scales[depth] is not none }

// The sum of 1 / scale, in fixed point with any precision that `unit` chooses.
pub spec fn privacy_loss(scales: [Scale?], unit: Int) -> Int {
  scales.sum(each => if each is some(scale) { unit / scale.units } else { 0 })
}

// Each level's noise is the overall noise times all the shares over its own, rounded up. No share
// is wasted: a level goes without noise only if it has none.
pub spec fn Setting.has_shares(self, shares: [Share]) -> Bool {
  @scales.size == shares.size and every depth, share in shares {
    if share == 0 {
      @scales[depth] is none
    } else {
      @scales[depth] is some(scale) and scale.units == (@noise.units * shares.sum()).ceil_div(share)
    }
  }
}

// A level's share is so small that its noise would be over the largest scale.
pub data TooNoisy { depth: Size }

pub fn Setting.new(name: Str, noise: Scale, shares: [Share]) -> Setting {
  require shares.size > 0, shares[shares.size - 1] > 0
  require every depth in 1..shares.size { shares[depth - 1] == 0 or shares[depth] > 0 }
  claim if succeeds {
    result.name == name and result.noise == noise and result.has_shares(shares)
  }

  all_shares = shares.sum(share => Int(share))
  var scales = List<Scale?>()
  for depth, share in shares {
    invariant scales.size == depth and every above in 0..depth {
      if shares[above] == 0 {
        scales[above] is none
      } else {
        scales[above] is some(scale)
          and scale.units == (noise.units * all_shares).ceil_div(shares[above])
      }
    }

    invariant every unit: Size {
      privacy_loss(scales, unit) * noise.units * all_shares
        <= unit * shares[..depth].sum(each => Int(each))
    }

    if share == 0 {
      scales.push(none)
      continue
    }

    // This rounds up, toward more noise.
    units = (noise.units * all_shares).ceil_div(share)
    scale = Scale.of(Thousandths.units(units)) else fail TooNoisy { depth }
    prove every unit: Size { unit / units * noise.units * all_shares <= unit * share }
    scales.push(scale)
  }

  Setting { name, noise, scales }
}

expect Setting("even", 2, [5, 5, 5]).scales == [6, 6, 6]
expect Setting("uneven", 1, [1, 3]).scales == [4, 1.334]
expect Setting("widest", 1, [9999, 1]).scales == [1.001, 10_000]
expect Setting("too wide", 1, [10_000, 1]) fails TooNoisy { depth: 1 }
expect Setting("exact total", 2, [0, 1, 3]).scales == [none, 8, 2.667]
expect Setting("only towns", 2, [0, 0, 7]).scales == [none, none, 2]

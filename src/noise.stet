// Discrete Laplace noise: a whole number k, with a chance in proportion to exp(-|k| / scale).
//
// It's drawn by Walker's alias method, which takes one roll and one lookup and has no branch, so a
// vector of lanes can draw together. The roll's low bits choose a column, and its high bits choose
// between that column's own value and one other.

pub type Thousandths = Decimal(3)

// Measured in people. The limit keeps every draw below 2^17, which the 32-bit lanes rely on.
pub const max_scale = 10_000
pub type Scale = Thousandths where 0 < it <= max_scale

const all_rolls = 1 << 32

pub type Sampler {
  pub readonly scale: Scale?,  // It's none for an exact level, whose every roll draws 0.
  // Column i's own value is i - reach. Its low bits name the column whose value is the other
  // choice, and its high bits count the rolls that choose its own. Copies of a sampler share them.
  pub readonly columns: Frozen<List<u32>>,
  // The size of the largest draw. Anything larger has less than one chance in 2^33.
  pub readonly reach: i32,
}
  where 1 <= columns.size <= 1 << 18,
    columns.size == 1 << (columns.size - 1).bit_width(),
    0 <= reach and 2 * reach < columns.size,
    scale is not none or reach == 0,
    every column, entry in columns {
      entry % columns.size <= 2 * reach and (column <= 2 * reach or entry < columns.size)
    }

pub fn Sampler.new(scale: Scale?) -> Sampler {
  claim result.scale == scale

  rolls: List<Int> = if scale is some(size) { rolls_by_value(size) } else { [all_rolls] }
  Sampler { scale, columns: Frozen.of(alias_columns(rolls)), reach: i32(rolls.size / 2) }
}

// The samplers that have been asked for so far. A loud one takes far longer to make than a small
// table takes to simulate, so each is made just once.
pub type Stock { by_scale: Map<Scale?, Sampler> }
  claim every scale, sampler in @by_scale { sampler.scale == scale }

pub fn Stock.new() -> Stock { Stock { by_scale: Map() } }

pub fn Stock.sampler(edit self, scale: Scale?) -> Sampler {
  claim result.scale == scale

  if @by_scale.get(scale) is some(known) { return known }
  made = Sampler(scale)
  @by_scale[scale] = made
  made
}

pub fn Sampler.draw(self, roll: u32) -> Int {
  claim -@reach <= result <= @reach

  size = @columns.size
  column = Int(roll) % size
  entry = Int(@columns[column])
  chosen = if Int(roll) / size < entry / size { column } else { entry % size }
  chosen - @reach
}

// The number of columns is a power of two, so the lanes can draw with a mask in place of dividing.
pub proof fn draws_by_mask(sampler: Sampler, roll: u32) {
  claim {
    mask = u32(sampler.columns.size - 1)
    entry = sampler.columns[Int(roll & mask)]
    sampler.draw(roll) + sampler.reach
      == if (roll | mask) < entry { roll & mask } else { entry & mask }
  }

  mask = u32(sampler.columns.size - 1)
  bits = (sampler.columns.size - 1).bit_width()
  mask_divides(roll, sampler.columns[Int(roll & mask)], mask, bits)
}

pub proof fn mask_divides(roll: u32, entry: u32, mask: u32, bits: Int) {
  require 0 <= bits <= 18, mask + 1 == 1 << bits
  claim roll & mask == roll % (mask + 1) and entry & mask == entry % (mask + 1)
  claim ((roll | mask) < entry) == (roll / (mask + 1) < entry / (mask + 1))
}

// Divides the 2^32 rolls among the values from -reach to reach. Both tails are the same list, so
// rounding can't make the noise lean either way.
fn rolls_by_value(scale: Scale) -> List<Int> {
  ratio = (-1000.0 / F64(scale.units)).exp()
  var tail = List<Int>()
  var unrounded = F64(all_rolls) * (1.0 - ratio) / (1.0 + ratio) * ratio
  while unrounded >= 0.5 {
    tail.push(Int(unrounded.round()))
    unrounded *= ratio
  }

  tail.reversed() + [all_rolls - 2 * tail.sum()] + tail
}

// Fills each column that has too few rolls from one that has too many.
fn alias_columns(rolls: [Int]) -> List<u32> {
  size = 1 << (rolls.size - 1).bit_width()
  capacity = all_rolls / size
  var left = copy rolls
  left.grow_to(size, 0)

  // A column that ends up exactly full keeps itself as its other choice.
  var columns = List.filled_by(size, column => u32(column))
  var short = List<Size>()
  for column, count in left {
    if count < capacity { short.push(column) }
  }

  for donor in 0..size {
    while left[donor] > capacity {
      column = short.pop() else panic("the rolls exactly fill the columns")
      columns[column] = u32(left[column] * size + donor)
      left[donor] -= capacity - left[column]
      if left[donor] < capacity { short.push(donor) }
    }
  }

  columns
}

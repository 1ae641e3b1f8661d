// Why the smaller of a roll and its entry is the sampler's draw.
part of deck

spec fn shifted_entry(sampler: Sampler, column: Int) -> Int {
  entry = sampler.columns.get(column) else 0
  if column < entry & u32(sampler.columns.size - 1) { entry - sampler.columns.size } else { entry }
}

proof fn min_draws(sampler: Sampler, roll: u32, column_mask: Mask, entry: u32) {
  require column_mask + 1 == 1 << Int(column_mask).bit_width()
  require sampler.columns.size <= column_mask + 1
  require entry == shifted_entry(sampler, Int(roll & column_mask) & (sampler.columns.size - 1))
  claim min(roll, entry) & u32(sampler.columns.size - 1) == sampler.draw(roll) + sampler.reach

  mask = u32(sampler.columns.size - 1)
  bits = (sampler.columns.size - 1).bit_width()
  noise.draws_by_mask(sampler, roll)
  masks_nest(roll, column_mask, Int(column_mask).bit_width(), mask, bits)
  min_chooses(roll, sampler.columns[Int(roll & mask)], entry, mask, bits)
}

proof fn masks_nest(roll: u32, long: u32, long_bits: Int, short: u32, short_bits: Int) {
  require 0 <= long_bits <= 13, long + 1 == 1 << long_bits
  require 0 <= short_bits <= 13, short + 1 == 1 << short_bits, short <= long
  claim Int(roll & long) & Int(short) == roll & short by bits
}

proof fn min_chooses(roll: u32, entry: u32, shifted: u32, mask: u32, bits: Int) {
  require 0 <= bits <= 13, mask + 1 == 1 << bits
  require shifted == if roll & mask < entry & mask { entry - mask - 1 } else { entry }
  claim min(roll, shifted) & mask == if (roll | mask) < entry { roll & mask } else { entry & mask }
}

proof fn mask_in_16_bits(word: u32, mask: Mask) {
  claim i16.wrap(word) & i16.wrap(mask) == word & mask
}

// Draws one level's noise for up to eight settings at once, into 16-bit lanes.
//
// Every setting is simulated from the same seed, so they all get the same rolls. A deck puts their
// alias tables side by side, and one load then fetches a roll's entry for all eight.
import cpu/simd
import cpu/simd512
import ./lanes { LaneDice, Rolls, lane_count }
import ./noise { Sampler }
import ./slot { Half, Offset, Seat, Short, Slot, batch_size, group_size, max_columns }

pub type BatchDice = [LaneDice; 2]

// With fewer settings than this, it's quicker to gather each one's entries.
const min_to_share = 4

pub type Vector = [u32; 16]

pub type Deck {
  // By column, and then by setting. A shorter table repeats. The list always has its full size, so
  // that no offset needs a check.
  entries: List<u32>,
  column_mask: u32 where it < max_columns,
  masks: [u32; group_size],  // Each setting's own column mask.
  // By setting. It's none for one that's left out, which takes a scale of over about 200.
  pub readonly reaches: List<i16?>,
} where entries.size == max_columns * group_size, reaches.size <= group_size

pub fn Deck.new(samplers: [Sampler]) -> Deck {
  require samplers.size <= group_size

  var columns = 1
  for sampler in samplers {
    if sampler.columns.size <= max_columns { columns = max(columns, sampler.columns.size) }
  }

  var entries = List<u32>.filled(max_columns * group_size, 0), masks = [u32(0); group_size]
  var reaches = List<i16?>.filled(samplers.size, none)
  for setting, sampler in samplers {
    size = sampler.columns.size
    if size > max_columns { continue }
    reaches[setting] = i16(sampler.reach)
    masks[setting] = u32(size - 1)
    for column in 0..columns {
      entries[column * group_size + setting] = entry_for_min(sampler, column & (size - 1))
    }
  }

  Deck { entries, column_mask: u32(columns - 1), masks, reaches }
}

// Returns an entry such that the draw is the low bits of `min(roll, entry)`. When the high bits
// tie, `min` takes the lower of the column's two values. If that's its own, the tie has to come one
// roll earlier. Only padding has no rolls of its own, and that comes after every value.
fn entry_for_min(sampler: Sampler, column: Size) -> u32 {
  size = u32(sampler.columns.size)
  entry = sampler.columns[column]
  if column < entry & (size - 1) { entry - size } else { entry }
}

// Fills the `rows` of a family's slots, and sets `sums` to each setting's wrapped sum of them.
pub simd fn Deck.draw(
  self,
  edit dice: BatchDice,
  edit slots: [Slot],
  edit sums: [Short; group_size],
) {
  simd.enable_gathers()
  simd512.enable()
  for half in 0..2 {
    @deal(edit dice[half], edit slots)
    if @reaches.size >= min_to_share {
      @draw_together(half * lane_count, edit slots, edit sums)
    } else {
      for seat in 0..@reaches.size {
        @draw_one(seat, half * lane_count, edit slots, edit sums[seat])
      }
    }
  }
}

inline fn Deck.deal(self, edit dice: LaneDice, edit slots: [Slot]) {
  column_mask = @column_mask
  var local = copy dice
  for edit each in slots {
    rolls = local.roll()
    var offsets = [Offset(0); lane_count]
    for k in 0..lane_count { offsets[k] = (rolls[k] & column_mask) * group_size }
    (each.rolls, each.offsets) = (rolls, offsets)
  }

  dice = local
}

inline fn Deck.draw_one(self, seat: Seat, first_lane: Size, edit slots: [Slot], edit sums: Short) {
  require first_lane <= batch_size - lane_count

  (entries, mask) = (@entries[..], i16.wrap(@masks[seat]))
  var sum: Half = [0; lane_count]
  for edit each in slots {
    var chosen: Rolls = [0; lane_count], draws: Half = [0; lane_count]
    for k in 0..lane_count { chosen[k] = entries[Int(each.offsets[k]) + seat] }
    for k in 0..lane_count { draws[k] = i16.wrap(min(chosen[k], each.rolls[k])) & mask }
    for k in 0..lane_count { sum[k] = sum[k] +% draws[k] }
    for k in 0..lane_count { each.rows[seat][first_lane + k] = draws[k] }
  }

  for k in 0..lane_count { sums[first_lane + k] = sum[k] }
}

inline fn Deck.draw_together(
  self,
  first_lane: Size,
  edit slots: [Slot],
  edit sums: [Short; group_size],
) {
  require first_lane <= batch_size - lane_count

  entries = @entries[..]
  var masks: Vector = [0; 16], sum = [[i16(0); lane_count]; group_size]
  for k in 0..16 { masks[k] = @masks[k % group_size] }
  for edit each in slots {
    pairs = look_up(entries, masks, each)
    for seat in 0..group_size {
      var draws: Half = [0; lane_count]
      for k in 0..lane_count { draws[k] = i16.wrap(pairs[seat][k / 2] >> (16 * (k % 2))) }
      for k in 0..lane_count { sum[seat][k] = sum[seat][k] +% draws[k] }
      for k in 0..lane_count { each.rows[seat][first_lane + k] = draws[k] }
    }
  }

  for seat in 0..group_size {
    for k in 0..lane_count { sums[seat][first_lane + k] = sum[seat][k] }
  }
}

// Returns each setting's draws, with two lanes in a word. They come out of the deck by lane, and
// are packed before they're transposed, which halves that work.
inline fn look_up(entries: [u32], masks: Vector, place: Slot) -> [Vector; 8] {
  require entries.size == max_columns * group_size

  var by_lane = [[u32(0); 16]; 8]
  for pair in 0..8 {
    var chosen = [[u32(0); 16]; 2]
    for side in 0..2 {
      lane = 2 * pair + side
      (first, second) = (place.rolls[lane], place.rolls[lane + 16])
      var low: Vector = [0; 16], high: Vector = [0; 16]
      for k in 0..16 { low[k] = entries[Int(place.offsets[lane]) + k % 8] }
      for k in 0..16 { high[k] = entries[Int(place.offsets[lane + 16]) + k % 8] }
      for k in 0..16 { low[k] = min(low[k], first) }
      for k in 0..16 {
        chosen[side][k] = if k < 8 { low[k] } else { min(high[k], second) }
      }
    }

    for k in 0..16 {
      by_lane[pair][k] = (chosen[0][k] & masks[k]) | ((chosen[1][k] & masks[k]) <<% 16)
    }
  }

  transpose(by_lane)
}

// Transposes both halves of eight vectors, as two squares of 8 by 8. Each step is one instruction
// for each vector, and only the last crosses a 128-bit block.
pub inline fn transpose(rows: [Vector; 8]) -> [Vector; 8] {
  var twos = [[u32(0); 16]; 8], fours = [[u32(0); 16]; 8], eights = [[u32(0); 16]; 8]
  for row in 0..8 {
    for k in 0..16 {
      twos[row][k] = rows[(row & 6) + k % 2][(k & 12) + 2 * (row % 2) + k / 2 % 2]
    }
  }

  for row in 0..8 {
    for k in 0..16 {
      fours[row][k] = twos[(row & 4) + (k & 2) + row / 2 % 2][(k & 13) + 2 * (row % 2)]
    }
  }

  for row in 0..8 {
    for k in 0..16 {
      eights[row][k] = fours[(k & 4) + row % 4][(k & 11) + (row & 4)]
    }
  }

  eights
}

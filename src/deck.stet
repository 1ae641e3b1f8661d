// Draws one level's noise for up to eight settings at once, into 16-bit lanes.
//
// Every setting is simulated from the same seed, so they all get the same rolls. A deck puts their
// alias tables side by side, and one load then fetches a roll's entry for all eight.
import hint
import cpu/simd
import cpu/simd512
import ./lanes { LaneDice, Rolls, lane_count }
import ./noise { Sampler }

pub const group_size = 8

// Two of lanes.stet's batches, so that a repair has two chains of steps to work on.
pub const batch_size = 64
pub type BatchDice = [LaneDice; 2]

// One number for each run of a batch.
pub type Short = [i16; batch_size]

// This holds a scale of about 200. A louder setting is left out of the deck.
const max_columns = 8192

// With fewer settings than this, it's quicker to gather each one's entries.
const min_to_share = 4

type Offset = u32 where it <= (max_columns - 1) * group_size
type Offsets = [Offset; lane_count]
type Vector = [u32; 16]

pub type Deck {
  // By column, and then by setting. A shorter table repeats. The list always has its full size, so
  // that no offset needs a check, and the part that isn't used is never touched.
  entries: List<u32>,
  column_mask: u32 where it < max_columns,
  masks: [u32; group_size],  // Each setting's own column mask.
  // By setting. It's none for one that's left out.
  pub readonly reaches: List<i16?>,
} where entries.size == max_columns * group_size, reaches.size <= group_size

pub fn Deck.new(samplers: [Sampler]) -> Deck {
  require samplers.size <= group_size

  var columns = 1
  for sampler in samplers {
    if sampler.columns.size <= max_columns { columns = max(columns, sampler.columns.size) }
  }

  var entries = List<u32>.filled(max_columns * group_size, 0), masks = [u32(0); group_size]
  var reaches = List<i16?>.filled(samplers.size, none)
  for setting, sampler in samplers {
    size = sampler.columns.size
    if size > max_columns { continue }
    reaches[setting] = i16(sampler.reach)
    masks[setting] = u32(size - 1)
    for column in 0..columns {
      entries[column * group_size + setting] = entry_for_min(sampler, column & (size - 1))
    }
  }

  Deck { entries, column_mask: u32(columns - 1), masks, reaches }
}

// Returns an entry such that the draw is the low bits of `min(roll, entry)`. When the high bits
// tie, `min` takes the lower of the column's two values. If that's its own, the tie has to come one
// roll earlier. Only padding has no rolls of its own, and that comes after every value.
fn entry_for_min(sampler: Sampler, column: Size) -> u32 {
  size = u32(sampler.columns.size)
  entry = sampler.columns[column]
  if column < entry & (size - 1) { entry - size } else { entry }
}

// One place's rolls, and where their columns are in the deck. They go through memory, where each
// lane's can be read without a vector instruction.
pub data Hand { rolls: Rolls = [0; lane_count], offsets: Offsets = [0; lane_count] }

// Draws for a family that has a place for each of `hands`, which is scratch space. Each draw has
// its setting's reach added, so it's never negative. `noise` is by setting and then by place, and
// `sums` gets each setting's wrapped sum.
pub simd fn Deck.draw(
  self,
  edit dice: BatchDice,
  edit hands: [Hand],
  edit noise: [Short],
  edit sums: [Short; group_size],
) {
  require noise.size == group_size * hands.size

  hint.no_inline()
  simd.enable_gathers()
  simd512.enable()
  for half in 0..2 {
    @deal(edit dice[half], edit hands)
    if @reaches.size >= min_to_share {
      @draw_together(hands, half * lane_count, edit noise, edit sums)
    } else {
      for setting in 0..@reaches.size {
        @draw_one(
          setting,
          hands,
          half * lane_count,
          edit noise.chunk(setting, hands.size),
          edit sums[setting],
        )
      }
    }
  }
}

inline fn Deck.deal(self, edit dice: LaneDice, edit hands: [Hand]) {
  column_mask = @column_mask
  var local = dice
  for edit hand in hands {
    rolls = local.roll()
    var offsets: Offsets = [0; lane_count]
    for k in 0..lane_count { offsets[k] = (rolls[k] & column_mask) * group_size }
    hand.rolls = rolls
    hand.offsets = offsets
  }

  dice = local
}

inline fn Deck.draw_one(
  self,
  setting: Size,
  hands: [Hand],
  first_lane: Size,
  edit noise: [Short],
  edit sums: Short,
) {
  require setting < group_size, first_lane <= batch_size - lane_count, noise.size == hands.size

  (entries, mask) = (@entries[..], i16.wrap(@masks[setting]))
  var sum = [i16(0); lane_count]
  for i, hand in hands {
    var chosen: Rolls = [0; lane_count], draws = [i16(0); lane_count]
    for k in 0..lane_count { chosen[k] = entries[Int(hand.offsets[k]) + setting] }
    for k in 0..lane_count { draws[k] = i16.wrap(min(chosen[k], hand.rolls[k])) & mask }
    for k in 0..lane_count { sum[k] = sum[k] +% draws[k] }
    for k in 0..lane_count { noise[i][first_lane + k] = draws[k] }
  }

  for k in 0..lane_count { sums[first_lane + k] = sum[k] }
}

inline fn Deck.draw_together(
  self,
  hands: [Hand],
  first_lane: Size,
  edit noise: [Short],
  edit sums: [Short; group_size],
) {
  require noise.size == group_size * hands.size, first_lane <= batch_size - lane_count

  entries = @entries[..]
  var masks: Vector = [0; 16], sum = [[i16(0); lane_count]; group_size]
  for k in 0..16 { masks[k] = @masks[k % group_size] }
  for i, hand in hands {
    pairs = look_up(entries, masks, hand)
    for setting in 0..group_size {
      var draws = [i16(0); lane_count]
      for k in 0..lane_count { draws[k] = i16.wrap(pairs[setting][k / 2] >> (16 * (k % 2))) }
      for k in 0..lane_count { sum[setting][k] = sum[setting][k] +% draws[k] }
      edit row = noise[setting * hands.size + i]
      for k in 0..lane_count { row[first_lane + k] = draws[k] }
    }
  }

  for setting in 0..group_size {
    for k in 0..lane_count { sums[setting][first_lane + k] = sum[setting][k] }
  }
}

// Returns each setting's draws, with two lanes in a word. They come out of the deck by lane, and
// are packed before they're transposed, which halves that work.
inline fn look_up(entries: [u32], masks: Vector, hand: Hand) -> [Vector; 8] {
  require entries.size == max_columns * group_size

  var by_lane = [[u32(0); 16]; 8]
  for pair in 0..8 {
    var chosen = [[u32(0); 16]; 2]
    for side in 0..2 {
      lane = 2 * pair + side
      (first, second) = (hand.rolls[lane], hand.rolls[lane + 16])
      var low: Vector = [0; 16], high: Vector = [0; 16]
      for k in 0..16 { low[k] = entries[Int(hand.offsets[lane]) + k % 8] }
      for k in 0..16 { high[k] = entries[Int(hand.offsets[lane + 16]) + k % 8] }
      for k in 0..16 { low[k] = min(low[k], first) }
      for k in 0..16 {
        chosen[side][k] = if k < 8 { low[k] } else { min(high[k], second) }
      }
    }

    for k in 0..16 {
      by_lane[pair][k] = (chosen[0][k] & masks[k]) | ((chosen[1][k] & masks[k]) <<% 16)
    }
  }

  interleave(interleave(interleave(by_lane, 1), 2), 4)
}

// One of the three steps that transpose both halves of eight vectors, as two squares of 8 by 8.
inline fn interleave(rows: [Vector; 8], width: Size) -> [Vector; 8] {
  var mixed = [[u32(0); 16]; 8]
  for row in 0..8 {
    for k in 0..16 {
      mixed[row][k] = rows[(row & ~width) | (k & width)][(k & ~width) | (row & width)]
    }
  }

  mixed
}

// Draws one level's noise for up to eight settings at once, into 16-bit lanes.
//
// Every setting is simulated from the same seed, so they all get the same rolls. A deck puts their
// alias tables side by side, and one load then fetches a roll's entry for all eight.
part proofs/deck

import cpu/simd
import cpu/simd512
import ./dice { Dice }
import ./lanes { LaneDice, Rolls, lane_count }
import ./noise { Sampler }
import ./slot {
  Half, Offset, Seat, Short, Slot, batch_size, group_size, max_columns, same_places, wraps_to,
}

pub type BatchDice = [LaneDice; 2]

pub spec fn dice_in(pair: BatchDice, k: Int) -> Dice {
  require 0 <= k < batch_size

  pair[k / lane_count].lane(k % lane_count)
}

// With fewer settings than this, it's quicker to gather each one's entries.
const min_to_share = 4

pub type Vector = [u32; 16]

type Mask = u32 where it < max_columns

pub type Deck {
  // By column, and then by setting. A shorter table repeats. The list always has its full size, so
  // that no offset needs a check.
  entries: List<u32>,
  column_mask: Mask,
  masks: [Mask; group_size],  // Each setting's own column mask.
  // By setting. It's none for one that's left out, which takes a scale of over about 200.
  pub readonly reaches: List<i16?>,
} where entries.size == max_columns * group_size, reaches.size <= group_size

// What a roll draws for a setting, with its reach added.
pub spec fn Deck.drawn(self, seat: Seat, roll: u32) -> i16 {
  opaque
  i16(min(roll, @entries[Int(roll & @column_mask) * group_size + seat]) & @masks[seat])
}

// A setting that isn't left out gets just what its own sampler draws.
pub spec fn Deck.stands_for(self, seat: Seat, sampler: Sampler) -> Bool {
  seat < @reaches.size
    and if @reaches[seat] is some(reach) {
      reach == sampler.reach
        and 2 * reach < max_columns
        and every roll: u32 { @drawn(seat, roll) == sampler.draw(roll) + reach }
    }
}

pub fn Deck.new(samplers: [Sampler]) -> Deck {
  require samplers.size <= group_size
  claim result.reaches.size == samplers.size
  claim every seat in 0..samplers.size { result.stands_for(seat, samplers[seat]) }

  var columns = 1
  for i, sampler in samplers {
    invariant columns <= max_columns and columns == 1 << (columns - 1).bit_width()
    invariant every j in 0..i {
      samplers[j].columns.size <= columns or samplers[j].columns.size > max_columns
    }

    if sampler.columns.size <= max_columns { columns = max(columns, sampler.columns.size) }
  }

  var entries = List<u32>.filled(max_columns * group_size, 0), masks = [Mask(0); group_size]
  var reaches = List<i16?>.filled(samplers.size, none)
  for setting, sampler in samplers {
    invariant every seat in 0..setting {
      if reaches[seat] is some(reach) {
        reach == samplers[seat].reach
          and samplers[seat].columns.size <= columns
          and masks[seat] == samplers[seat].columns.size - 1
          and every column in 0..columns {
            entries[column * group_size + seat]
              == shifted_entry(samplers[seat], column & Int(masks[seat]))
          }
      }
    }

    size = sampler.columns.size
    if size > max_columns { continue }
    reaches[setting] = i16(sampler.reach)
    masks[setting] = u32(size - 1)
    spec before = entries
    for column in 0..columns {
      invariant every at in 0..entries.size {
        entries[at]
          == if at % group_size == setting and at / group_size < column {
            shifted_entry(sampler, (at / group_size) & (size - 1))
          } else {
            before[at]
          }
      }

      entries[column * group_size + setting] = entry_for_min(sampler, column & (size - 1))
    }
  }

  deck = Deck { entries, column_mask: u32(columns - 1), masks, reaches }
  prove every seat in 0..samplers.size {
    every roll: u32 {
      if deck.reaches[seat] is not none {
        deck.drawn(seat, roll) == samplers[seat].draw(roll) + samplers[seat].reach
      }
    }
  } by {
    min_draws(
      samplers[seat],
      roll,
      deck.column_mask,
      deck.entries[Int(roll & deck.column_mask) * group_size + seat],
    )
  }

  deck
}

// Returns an entry such that the draw is the low bits of `min(roll, entry)`. When the high bits
// tie, `min` takes the lower of the column's two values. If that's its own, the tie has to come one
// roll earlier. Only padding has no rolls of its own, and that comes after every value.
fn entry_for_min(sampler: Sampler, column: Size) -> u32 {
  claim result == shifted_entry(sampler, column)

  size = u32(sampler.columns.size)
  entry = sampler.columns[column]
  if column < entry & (size - 1) { entry - size } else { entry }
}

pub spec fn Deck.wrapped_sum(self, seat: Seat, dice: Dice, count: Size) -> i16 {
  claim wraps_to(range_list(0, count).sum(i => @drawn(seat, dice.after(i).bits())), result)

  if count == 0 { return 0 }
  @wrapped_sum(seat, dice, count - 1) +% @drawn(seat, dice.after(count - 1).bits())
}

pub spec fn Deck.has_drawn(self, seat: Seat, k: Int, dice: Dice, slots: [Slot], sum: i16) -> Bool {
  require 0 <= k < batch_size

  sum == @wrapped_sum(seat, dice, slots.size)
    and every i in 0..slots.size { slots[i].rows[seat][k] == @drawn(seat, dice.after(i).bits()) }
}

spec fn Deck.has_dealt(self, dice: LaneDice, slots: [Slot]) -> Bool {
  every i in 0..slots.size {
    every k in 0..lane_count {
      slots[i].rolls[k] == dice.lane(k).after(i).bits()
        and slots[i].offsets[k] == (slots[i].rolls[k] & @column_mask) * group_size
    }
  }
}

// Fills the `rows` of a family's slots, and sets `sums` to each setting's wrapped sum of them.
pub simd fn Deck.draw(
  self,
  edit dice: BatchDice,
  edit slots: [Slot],
  edit sums: [Short; group_size],
) {
  claim same_places(slots, old slots)
  claim every k in 0..batch_size { dice_in(dice, k) == dice_in(old dice, k).after(slots.size) }
  claim every seat in 0..@reaches.size {
    every k in 0..batch_size {
      @has_drawn(seat, k, dice_in(old dice, k), slots, sums[seat][k])
    }
  }

  simd.enable_gathers()
  simd512.enable()
  for half in 0..2 {
    invariant every k in 0..batch_size {
      dice_in(dice, k)
        == dice_in(old dice, k).after(if k < half * lane_count { slots.size } else { 0 })
    }

    invariant every seat in 0..@reaches.size {
      every k in 0..half * lane_count {
        @has_drawn(seat, k, dice_in(old dice, k), slots, sums[seat][k])
      }
    }

    start: ProofOnly<LaneDice> = proof_only(dice[half])
    @deal(edit dice[half], edit slots)
    if @reaches.size >= min_to_share {
      @draw_together(half * lane_count, start, edit slots, edit sums)
    } else {
      for seat in 0..@reaches.size {
        invariant every other in 0..@reaches.size {
          every k in 0..(if other < seat { half + 1 } else { half }) * lane_count {
            @has_drawn(other, k, dice_in(old dice, k), slots, sums[other][k])
          }
        }

        @draw_one(seat, half * lane_count, start, edit slots, edit sums[seat])
      }
    }
  }
}

inline fn Deck.deal(self, edit dice: LaneDice, edit slots: [Slot]) {
  claim same_places(slots, old slots) and @has_dealt(old dice, slots)
  claim every i in 0..slots.size { slots[i].rows == (old slots)[i].rows }
  claim every k in 0..lane_count { dice.lane(k) == (old dice).lane(k).after(slots.size) }

  column_mask = @column_mask
  var local = copy dice
  for i, edit each in slots {
    invariant every k in 0..lane_count { local.lane(k) == dice.lane(k).after(i) }

    rolls = local.roll()
    var offsets = [Offset(0); lane_count]
    for k in 0..lane_count { offsets[k] = (rolls[k] & column_mask) * group_size }
    (each.rolls, each.offsets) = (rolls, offsets)
  }

  dice.set(local)
}

inline fn Deck.draw_one(
  self,
  seat: Seat,
  first_lane: Size,
  dice: ProofOnly<LaneDice>,
  edit slots: [Slot],
  edit sums: Short,
) {
  require first_lane <= batch_size - lane_count
  proved require @has_dealt(dice, slots)
  claim same_places(slots, old slots) and @has_dealt(dice, slots)
  claim every k in first_lane..first_lane + lane_count {
    @has_drawn(seat, k, dice.lane(k - first_lane), slots, sums[k])
  }

  claim every k in 0..first_lane { sums[k] == (old sums)[k] }
  claim every i in 0..slots.size {
    every other in 0..group_size {
      every k in 0..batch_size {
        if other != seat or k < first_lane {
          slots[i].rows[other][k] == (old slots)[i].rows[other][k]
        }
      }
    }
  }

  (entries, mask) = (@entries[..], i16.wrap(@masks[seat]))
  var sum: Half = [0; lane_count]
  for i, edit each in slots {
    invariant every k in first_lane..first_lane + lane_count {
      @has_drawn(seat, k, dice.lane(k - first_lane), slots[..i], sum[k - first_lane])
    }

    var chosen: Rolls = [0; lane_count], draws: Half = [0; lane_count]
    for k in 0..lane_count { chosen[k] = entries[Int(each.offsets[k]) + seat] }
    for k in 0..lane_count { draws[k] = i16.wrap(min(chosen[k], each.rolls[k])) & mask }
    prove every k in 0..lane_count { draws[k] == @drawn(seat, each.rolls[k]) } by {
      mask_in_16_bits(min(chosen[k], each.rolls[k]), @masks[seat])
    }

    put(draws, first_lane, edit each.rows[seat], edit sum)
  }

  for k in 0..lane_count { sums[first_lane + k] = sum[k] }
}

inline fn Deck.draw_together(
  self,
  first_lane: Size,
  dice: ProofOnly<LaneDice>,
  edit slots: [Slot],
  edit sums: [Short; group_size],
) {
  require first_lane <= batch_size - lane_count
  proved require @has_dealt(dice, slots)
  claim same_places(slots, old slots)
  claim every seat in 0..group_size {
    every k in first_lane..first_lane + lane_count {
      @has_drawn(seat, k, dice.lane(k - first_lane), slots, sums[seat][k])
    }
  }

  claim every seat in 0..group_size {
    every k in 0..first_lane {
      sums[seat][k] == (old sums)[seat][k]
        and every i in 0..slots.size { slots[i].rows[seat][k] == (old slots)[i].rows[seat][k] }
    }
  }

  entries = @entries[..]
  var masks: Vector = [0; 16], sum = [[i16(0); lane_count]; group_size]
  for k in 0..16 { masks[k] = @masks[k % group_size] }
  for i, edit each in slots {
    invariant every seat in 0..group_size {
      every k in first_lane..first_lane + lane_count {
        @has_drawn(seat, k, dice.lane(k - first_lane), slots[..i], sum[seat][k - first_lane])
      }
    }

    pairs = look_up(entries, masks, each)
    prove every seat in 0..group_size {
      every k in 0..lane_count {
        i16.wrap(pairs[seat][k / 2] >> (16 * (k % 2))) == @drawn(seat, each.rolls[k])
      }
    }

    spread(pairs, first_lane, edit each.rows, edit sum)
  }

  for seat in 0..group_size {
    for k in 0..lane_count { sums[seat][first_lane + k] = sum[seat][k] }
  }
}

// Gives each setting its draws for one place.
inline fn spread(
  pairs: [Vector; 8],
  first_lane: Size,
  edit rows: [Short; group_size],
  edit sums: [Half; group_size],
) {
  require first_lane <= batch_size - lane_count
  claim every seat in 0..group_size {
    (every k in 0..first_lane { rows[seat][k] == (old rows)[seat][k] })
      and every k in 0..lane_count {
        rows[seat][first_lane + k] == i16.wrap(pairs[seat][k / 2] >> (16 * (k % 2)))
          and sums[seat][k] == (old sums)[seat][k] +% rows[seat][first_lane + k]
      }
  }

  for seat in 0..group_size {
    var draws: Half = [0; lane_count]
    for k in 0..lane_count { draws[k] = i16.wrap(pairs[seat][k / 2] >> (16 * (k % 2))) }
    put(draws, first_lane, edit rows[seat], edit sums[seat])
  }
}

inline fn put(draws: Half, first_lane: Size, edit row: Short, edit sum: Half) {
  require first_lane <= batch_size - lane_count
  claim every k in 0..first_lane { row[k] == (old row)[k] }
  claim every k in 0..lane_count {
    row[first_lane + k] == draws[k] and sum[k] == (old sum)[k] +% draws[k]
  }

  for k in 0..lane_count { sum[k] = sum[k] +% draws[k] }
  for k in 0..lane_count { row[first_lane + k] = draws[k] }
}

// Returns each setting's draws, with two lanes in a word. They come out of the deck by lane, and
// are packed before they're transposed, which halves that work.
inline fn look_up(entries: [u32], masks: Vector, place: Slot) -> [Vector; 8] {
  require entries.size == max_columns * group_size
  proved require every k in 0..16 { masks[k] == masks[k % 8] and masks[k] < max_columns }
  claim every seat in 0..group_size {
    every k in 0..lane_count {
      i16.wrap(result[seat][k / 2] >> (16 * (k % 2)))
        == min(place.rolls[k], entries[Int(place.offsets[k]) + seat]) & masks[seat]
    }
  }

  var by_lane = [[u32(0); 16]; 8]
  for pair in 0..8 {
    var chosen = [[u32(0); 16]; 2]
    for side in 0..2 {
      lane = 2 * pair + side
      (first, second) = (place.rolls[lane], place.rolls[lane + 16])
      var low: Vector = [0; 16], high: Vector = [0; 16]
      for k in 0..16 { low[k] = entries[Int(place.offsets[lane]) + k % 8] }
      for k in 0..16 { high[k] = entries[Int(place.offsets[lane + 16]) + k % 8] }
      for k in 0..16 { low[k] = min(low[k], first) }
      for k in 0..16 {
        chosen[side][k] = if k < 8 { low[k] } else { min(high[k], second) }
      }
    }

    for k in 0..16 {
      by_lane[pair][k] = (chosen[0][k] & masks[k]) | ((chosen[1][k] & masks[k]) <<% 16)
    }
  }

  transpose(by_lane)
}

// Transposes both halves of eight vectors, as two squares of 8 by 8. Each step is one instruction
// for each vector, and only the last crosses a 128-bit block.
pub inline fn transpose(rows: [Vector; 8]) -> [Vector; 8] {
  claim every row in 0..8 {
    every k in 0..16 { result[row][k] == rows[k % 8][k / 8 * 8 + row] }
  }

  var twos = [[u32(0); 16]; 8], fours = [[u32(0); 16]; 8], eights = [[u32(0); 16]; 8]
  for row in 0..8 {
    for k in 0..16 {
      twos[row][k] = rows[(row & 6) + k % 2][(k & 12) + 2 * (row % 2) + k / 2 % 2]
    }
  }

  for row in 0..8 {
    for k in 0..16 {
      fours[row][k] = twos[(row & 4) + (k & 2) + row / 2 % 2][(k & 13) + 2 * (row % 2)]
    }
  }

  for row in 0..8 {
    for k in 0..16 {
      eights[row][k] = fours[(k & 4) + row % 4][(k & 11) + (row & 4)]
    }
  }

  eights
}

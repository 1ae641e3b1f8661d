import ./dice { Dice }
import ./noise { Scale }

const scales: List<Scale> = [8, 0.001, 40, 1000, 0.4, 3, 200, 12]

test "each setting gets its own sampler's draws" (seed: Int, places: u8) {
  (settings, size) = (each(1, 3, 4, 8), 1 + places % 20)
  samplers = scales[..settings].map(scale => Sampler(scale))
  deck = Deck(samplers)
  var dice = [LaneDice.for_runs(seed, 0), LaneDice.for_runs(seed, lane_count)]
  var sums = [[i16(0); batch_size]; group_size]
  var slots = List.filled(size, Slot {})
  deck.draw(edit dice, edit slots, edit sums)

  next = [dice[0].roll(), dice[1].roll()]
  for setting, sampler in samplers {
    expect (deck.reaches[setting] is none) == (scales[setting] == 1000)
    reach = deck.reaches[setting] else continue
    rows = slots.map(each => each.rows[setting])
    for lane in 0..batch_size {
      var alone = Dice.for_run(seed, lane)
      for row in rows { expect row[lane] - reach == sampler.draw(alone.roll()) }
      expect sums[setting][lane] == i16.wrap(rows.sum(row => Int(row[lane])))
      expect next[lane / lane_count][lane % lane_count] == alone.roll()
    }
  }
}

// Random rolls would almost never tie with an entry.
test "the smaller of a roll and its entry is the draw, around every column's boundary" {
  sampler = Sampler(scales[each(0..scales.size)])
  size = sampler.columns.size
  for column, entry in sampler.columns[..min(size, max_columns)] {
    boundary = Int(entry) / size * size + column
    for roll in [column, boundary - size, boundary, boundary + size].filter_map(n => u32.of(n)) {
      chosen = min(roll, entry_for_min(sampler, column))
      expect Int(chosen) % size - sampler.reach == sampler.draw(roll)
    }
  }
}

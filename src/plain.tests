import ./samples { any_samplers, any_table, even_samplers, table_of }

test "with next to no noise, the true table is published" (seed: Int) {
  table = any_table(seed)
  truth = table.levels.map(level => level.counts.map(count => Int(count)))
  expect publish(table, even_samplers(table, 0.001), seed, 0) == truth
}

test "an exact level has its true counts, and the rest draw as they would anyway" (seed: Int) {
  table = any_table(seed)
  exact = 1 + seed.floor_mod(table.town_depth())
  below = any_samplers(table, seed)[exact..].list()
  published = publish(table, List.filled(exact, Sampler(none)) + below, seed, 0)
  expect published[..exact] == table.levels[..exact].map(level => level.counts.map(n => Int(n)))
  expect published == publish(table, List.filled(exact, Sampler(0.001)) + below, seed, 0)
}

test "each level adds at most twice its largest draw, and one, to an error" (seed: Int, run: u16) {
  table = any_table(seed)
  samplers = any_samplers(table, seed)
  var limit = 0
  for depth, counts in publish(table, samplers, seed, run) {
    limit += 2 * samplers[depth].reach + 1
    for place, count in counts {
      expect (count - table.levels[depth].counts[place]).abs() <= limit
    }
  }
}

test "an empty town is inflated at the cost of its large neighbor" {
  table = table_of("town,population\nCity,5000\nGhost,0\n")
  samplers = [Sampler(0.001), Sampler(4)]
  var gained = 0
  for run in 0..4000 { gained += publish(table, samplers, 1, run)[1][1] }

  // The town gets half the difference of two draws if that's positive, which averages about 3/8 of
  // the scale. The margin is four standard errors.
  expect (F64(gained) / 4000.0 - 1.49).abs() < 0.16
}

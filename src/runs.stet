// What a whole simulated table is, for the proofs. None of it is compiled.
import ./dice { Dice }
import ./model
import ./noise { Sampler }
import ./places { Table }
import ./setting { Setting }
import ./trial { are_samplers_of }

// One run of one setting.
pub spec data Run { table: Table, samplers: List<Sampler>, seed: Int, number: Int }

pub spec fn Run.later(self, runs: Int) -> Run { Run { ..self, number: @number + runs } }

pub spec fn first_dice(seed: Int, run: Int) -> Dice {
  opaque
  Dice.for_run(max(Int.min_value(), min(seed, Int.max_value())), max(0, min(run, 1 << 56)))
}

// A run takes a roll for each place, and one for each repair. The total has no repair.
pub spec fn rolls_before(table: Table, depth: Int, family: Int) -> Int {
  claim result >= 0

  if not 0 < depth < table.levels.size or not 0 <= family <= table.levels[depth].families() {
    return max(family, 0)
  }

  above = rolls_before(table, depth - 1, table.levels[depth - 1].families())
  above + table.levels[depth].bounds[family] + family
}

// The dice as they are when the run comes to a family.
pub spec fn Run.dice(self, depth: Int, family: Int) -> Dice {
  first_dice(@seed, @number).after(rolls_before(@table, depth, family))
}

pub spec fn Run.count(self, depth: Int, place: Int) -> Int {
  opaque

  decreases depth

  if not @table.has_place(depth, place) or depth >= @samplers.size { return 0 }
  level = @table.levels[depth]
  if depth == 0 {
    return max(level.counts[0] + @samplers[0].draw(@dice(0, 0).bits()), 0)
  }

  family = level.family_of(place)
  parts = model.divided(
    level.family(family),
    @count(depth - 1, family),
    @samplers[depth],
    @dice(depth, family),
  )
  parts[place - level.bounds[family]]
}

pub spec fn Run.counts(self, depth: Int, start: Int, end: Int) -> [Int] {
  range_list(start, end).map(place => @count(depth, place))
}

pub proof fn total_is_drawn(run: Run) {
  require run.samplers.size > 0
  claim run.count(0, 0)
    == max(run.table.levels[0].counts[0] + run.samplers[0].draw(run.dice(0, 0).bits()), 0)
}

pub proof fn family_is_divided(run: Run, depth: Int, family: Int) {
  require 0 < depth < run.samplers.size, run.table.has_family(depth, family)
  claim {
    level = run.table.levels[depth]
    run.counts(depth, level.bounds[family], level.bounds[family + 1]) == model.divided(
      level.family(family),
      run.count(depth - 1, family),
      run.samplers[depth],
      run.dice(depth, family),
    )
  }

  level = run.table.levels[depth]
  prove every place in level.bounds[family]..level.bounds[family + 1] {
    level.family_of(place) == family
  } by {
    places.bounds_ascend(level)
  }
}

// No count is negative, or too large for 32 bits.
pub proof fn count_is_in_range(run: Run, depth: Int, place: Int) {
  decreases depth
  claim 0 <= run.count(depth, place) <= model.max_count

  if depth > 0 and depth < run.samplers.size and run.table.has_place(depth, place) {
    level = run.table.levels[depth]
    family = level.family_of(place)
    count_is_in_range(run, depth - 1, family)
    family_adds_up(run, depth, family, run.count(depth - 1, family))
    prove run.count(depth, place)
      == run.counts(depth, level.bounds[family], level.bounds[family + 1])[place
        - level.bounds[family]]
  }
}

proof fn family_adds_up(run: Run, depth: Int, family: Int, total: Int) {
  require 0 < depth < run.samplers.size, run.table.has_family(depth, family)
  require total == run.count(depth - 1, family), total >= 0
  claim {
    level = run.table.levels[depth]
    model.divides(run.counts(depth, level.bounds[family], level.bounds[family + 1]), total)
  }

  (truths, start) = (run.table.levels[depth].family(family), run.dice(depth, family))
  family_is_divided(run, depth, family)
  model.a_repair_divides(
    model.with_noise(truths, run.samplers[depth], start),
    total,
    start.after(truths.size).bits(),
  )
}

// Rule 1: no count is negative, and every place's parts add up exactly to it.
pub proof fn every_family_adds_up(run: Run, depth: Int, family: Int) {
  require 0 < depth < run.samplers.size, run.table.has_family(depth, family)
  claim {
    level = run.table.levels[depth]
    model.divides(
      run.counts(depth, level.bounds[family], level.bounds[family + 1]),
      run.count(depth - 1, family),
    )
  }

  count_is_in_range(run, depth - 1, family)
  family_adds_up(run, depth, family, run.count(depth - 1, family))
}

// Rule 9: each place at a level that the setting gives no noise has its true count.
pub proof fn exact_levels_are_true(run: Run, setting: Setting, depth: Int, place: Int) {
  require are_samplers_of(run.samplers, setting), run.table.has_place(depth, place)
  require depth < setting.scales.size, setting.scales[depth] is none
  decreases depth
  claim run.count(depth, place) == run.table.levels[depth].counts[place]

  if depth == 0 {
    total_is_drawn(run)
  } else {
    level = run.table.levels[depth]
    family = level.family_of(place)
    (truths, start) = (level.family(family), run.dice(depth, family))
    exact_levels_are_true(run, setting, depth - 1, family)
    family_is_divided(run, depth, family)
    noisy = model.with_noise(truths, run.samplers[depth], start)
    prove noisy == truths.map(count => Int(count))
    prove noisy.sum() == run.count(depth - 1, family)
    model.nothing_to_repair(noisy, start.after(truths.size).bits())
    prove run.count(depth, place)
      == run.counts(depth, level.bounds[family], level.bounds[family + 1])[place
        - level.bounds[family]]
  }
}

pub proof fn dice_move_on(run: Run, depth: Int, family: Int) {
  require depth > 0, run.table.has_family(depth, family)
  claim run.dice(depth, family + 1)
    == run.dice(depth, family).after(run.table.levels[depth].family(family).size + 1)

  dice.rolls_add(
    first_dice(run.seed, run.number),
    rolls_before(run.table, depth, family),
    run.table.levels[depth].family(family).size + 1,
  )
}

// The plain version of the simulation, which makes one table at a time. It defines what the SIMD
// version has to produce.
import ./dice { Dice }
import ./model
import ./noise { Sampler }
import ./places { Level, Population, Table }
import ./repair { repair }

// One simulated table, as a list of counts for each level.
pub type Published = List<List<Int>>

spec fn adds_up(level: Level, parents: [Int], parts: [Int]) -> Bool {
  parts.size == level.counts.size
    and level.bounds.size == parents.size + 1
    and every parent in 0..parents.size {
      parts[level.bounds[parent]..level.bounds[parent + 1]].sum() == parents[parent]
    }
}

// Adds each level's noise to the true counts, and repairs them from the top down.
pub fn publish(table: Table, samplers: [Sampler], seed: Int, run: Size) -> Published {
  require samplers.size == table.levels.size
  claim result.size == table.levels.size and result[0].size == 1
  claim every counts in result {
    every count in counts { count >= 0 }
  }

  claim every depth in 1..result.size {
    adds_up(table.levels[depth], result[depth - 1], result[depth])
  }

  var dice = Dice.for_run(seed, run)
  total = max(table.levels[0].counts[0] + samplers[0].draw(dice.roll()), 0)
  var published: Published = [[total]]
  for depth in 1..table.levels.size {
    published.push(divide(table.levels[depth], published[depth - 1], samplers[depth], edit dice))
  }

  published
}

// Divides each parent's published count among its parts.
fn divide(level: Level, parents: [Int], sampler: Sampler, edit dice: Dice) -> List<Int> {
  require level.bounds.size == parents.size + 1
  claim every count in result { count >= 0 }
  claim adds_up(level, parents, result)

  var parts = List<Int>()
  for parent, total in parents {
    invariant parts.size == level.bounds[parent]
    invariant every done in 0..parent {
      level.bounds[done + 1] <= parts.size
        and parts[level.bounds[done]..level.bounds[done + 1]].sum() == parents[done]
    }

    truths = level.counts[level.bounds[parent]..level.bounds[parent + 1]]
    parts.append(divide_family(truths, total, sampler, edit dice))
  }

  parts
}

// A family takes one roll for each part, and then one for the repair.
fn divide_family(truths: [Population], total: Int, sampler: Sampler, edit dice: Dice) -> List<Int> {
  claim result.size == truths.size and model.divides(result, total)
  claim result == model.divided(truths, total, sampler, old dice)
  claim dice == (old dice).after(truths.size + 1)

  var noisy = List<Int>()
  for i, count in truths {
    invariant dice == (old dice).after(i)
      and noisy == model.with_noise(truths, sampler, old dice)[..i]

    noisy.push(count + sampler.draw(dice.roll()))
  }

  repair(noisy, total, dice.roll())
}

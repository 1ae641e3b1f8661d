// The plain version of the simulation, which makes one table at a time. It defines what the SIMD
// version has to produce.
import ./dice { Dice }
import ./model
import ./noise { Sampler }
import ./places { Level, Population, Table }
import ./repair { repair }
import ./runs { Run }

// One simulated table, as a list of counts for each level.
pub type Published = List<List<Int>>

spec fn adds_up(level: Level, parents: [Int], parts: [Int]) -> Bool {
  parts.size == level.counts.size
    and level.bounds.size == parents.size + 1
    and every parent in 0..parents.size {
      parts[level.bounds[parent]..level.bounds[parent + 1]].sum() == parents[parent]
    }
}

// Adds each level's noise to the true counts, and repairs them from the top down.
pub fn publish(table: Table, samplers: [Sampler], seed: Int, run: Size) -> Published {
  require samplers.size == table.levels.size
  claim result.size == table.levels.size and result[0].size == 1
  claim every counts in result {
    every count in counts { count >= 0 }
  }

  claim every depth in 1..result.size {
    adds_up(table.levels[depth], result[depth - 1], result[depth])
  }

  claim every depth, counts in result {
    counts == Run { table, samplers, seed, number: run }.counts(
      depth,
      0,
      table.levels[depth].counts.size,
    )
  }

  spec ideal = Run { table, samplers, seed, number: run }
  var dice = Dice.for_run(seed, run)
  prove dice == ideal.dice(0, 0)
  proof runs.total_is_drawn(ideal)
  total = max(table.levels[0].counts[0] + samplers[0].draw(dice.roll()), 0)
  var published: Published = [[total]]
  for depth in 1..table.levels.size {
    invariant dice == ideal.dice(depth - 1, table.levels[depth - 1].families())

    published.push(
      divide(
        table.levels[depth],
        published[depth - 1],
        samplers[depth],
        edit dice,
        proof_only(ideal),
        proof_only(depth),
      )
    )
  }

  published
}

// Divides each parent's published count among its parts.
fn divide(
  level: Level,
  parents: [Int],
  sampler: Sampler,
  edit dice: Dice,
  run: ProofOnly<Run>,
  depth: ProofOnly<Int>,
) -> List<Int> {
  require level.bounds.size == parents.size + 1
  proved require 0 < depth < run.table.levels.size and depth < run.samplers.size
  proved require identical(level, run.table.levels[depth])
    and identical(sampler, run.samplers[depth])
  proved require parents == run.counts(depth - 1, 0, parents.size) and dice == run.dice(depth, 0)
  claim result == run.counts(depth, 0, level.counts.size) and dice == run.dice(depth, parents.size)
  claim every count in result { count >= 0 }
  claim adds_up(level, parents, result)

  var parts = List<Int>()
  for parent, total in parents {
    invariant parts == run.counts(depth, 0, level.bounds[parent])
      and dice == run.dice(depth, parent)
    invariant parts.size == level.bounds[parent]
    invariant every done in 0..parent {
      level.bounds[done + 1] <= parts.size
        and parts[level.bounds[done]..level.bounds[done + 1]].sum() == parents[done]
    }

    proof runs.family_is_divided(run, depth, parent)
    proof runs.dice_move_on(run, depth, parent)
    truths = level.counts[level.bounds[parent]..level.bounds[parent + 1]]
    parts.append(divide_family(truths, total, sampler, edit dice))
  }

  parts
}

// A family takes one roll for each part, and then one for the repair.
fn divide_family(truths: [Population], total: Int, sampler: Sampler, edit dice: Dice) -> List<Int> {
  claim result.size == truths.size and model.divides(result, total)
  claim result == model.divided(truths, total, sampler, old dice)
  claim dice == (old dice).after(truths.size + 1)

  var noisy = List<Int>()
  for i, count in truths {
    invariant dice == (old dice).after(i)
      and noisy == model.with_noise(truths, sampler, old dice)[..i]

    noisy.push(count + sampler.draw(dice.roll()))
  }

  repair(noisy, total, dice.roll())
}

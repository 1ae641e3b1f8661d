// What a job is simulating at the moment.
part proofs/subject

import ./deck { BatchDice, dice_in }
import ./figures { Figure, run_of }
import ./held { Held, Spot }
import ./lanes { lane_count }
import ./narrow { Member, max_error, max_family }
import ./outline { Near }
import ./places { Population, Table }
import ./plan { Group, Plan }
import ./runs { Run }
import ./slot { batch_size }
import ./trial { Trial }
import ./walk { Family }

// Some consecutive runs, for one group of settings. The last batch may have lanes to spare.
pub data Block {
  table: read Table,
  trial: read Trial,
  group: read Group,
  first_run: Size,
  runs: Size,
}

// How many of a batch's lanes are counted.
pub fn Block.wanted(self, batch: Size) -> Size {
  max(min(@runs - batch * batch_size, batch_size), 0)
}

// Spare lanes are simulated too, unless a whole half of a batch is spare.
pub spec fn Block.is_simulated(self, batch: Int, k: Int) -> Bool {
  batch * batch_size + k / lane_count * lane_count < @runs
}

pub spec fn Block.run(self, seat: Int, batch: Int, k: Int) -> Run {
  run_of(@table, @trial, @group.first + seat, @first_run + batch * batch_size + k)
}

pub spec fn Block.has_setting(self, figure: Figure) -> Bool {
  0 <= figure.setting - @group.first < @group.size
}

// The dice are ready for a family. Every setting has the same ones.
pub spec fn Block.has_dice(self, dice: BatchDice, batch: Int, depth: Int, family: Int) -> Bool {
  every k in 0..batch_size {
    if @is_simulated(batch, k) { dice_in(dice, k) == @run(0, batch, k).dice(depth, family) }
  }
}

// The lane of this spot has the place's error.
pub spec fn Block.is_held(self, held: [Held], spot: Spot, k: Int, depth: Int, place: Int) -> Bool {
  if @is_simulated(spot.batch, k) and spot.seat < @group.size {
    @table.has_place(depth, place)
      and error_in(held, depth, spot, k) + @table.levels[depth].counts[place]
        == @run(spot.seat, spot.batch, k).count(depth, place)
  }
}

// A level's held rows have these places' errors, in every batch and for every setting.
pub spec fn Block.holds(self, held: [Held], depth: Int, start: Int, end: Int) -> Bool {
  every spot: Spot {
    every k in 0..batch_size {
      if spot.place < end - start { @is_held(held, spot, k, depth, start + spot.place) }
    }
  }
}

// The block's batches all have dice, which are ready for a family.
pub spec fn Block.has_all_dice(self, dice: [BatchDice], depth: Int, family: Int) -> Bool {
  (dice.size - 1) * batch_size < @runs <= dice.size * batch_size
    and every batch in 0..dice.size { @has_dice(dice[batch], batch, depth, family) }
}

pub spec fn error_in(held: [Held], depth: Int, spot: Spot, k: Int) -> Int {
  if 0 <= depth < held.size { held[depth].error(spot, k) } else { 0 }
}

// One family, in a block of runs.
pub type Subject {
  pub readonly block: Block,
  pub readonly family: Family,
  pub readonly truths: [Population],
  pub readonly is_towns: Bool,
  pub readonly is_outlined: Bool,
  pub readonly by_size: [Member],
  pub readonly nears: [Near],
  pub readonly error_limit: Int,
}
  claim @block.group.fits(@block.table, @block.trial) and @family.is_in(@block.table)
  claim @truths == @block.table.levels[@family.depth].family(@family.index)
  claim @is_towns == (@family.depth == @block.table.town_depth())
    and (@family.is_owned or not @is_towns)
  claim if @is_outlined {
    @truths.size <= max_family
      and narrow.is_by_size(@by_size, @truths)
      and if @is_towns {
        outline.are_nears(@nears, @truths, @block.trial.thresholds, @error_limit)
      }
  }

  // The block's errors for a town fit in its slot's nets.
  claim 0 <= @error_limit <= max_error
    and if @is_towns {
      every batch in 0..plan.max_batches {
        batch * batch_size >= @block.runs or 2 * @error_limit * (batch + 1) <= 32_767
      }
    }

  claim @block.runs <= plan.max_block_runs

pub inline fn Subject.new(shared: Plan, section: Size, block: Block, family: Family) -> Subject {
  proved require identical(block.table, shared.table) and identical(block.trial, shared.trial)
  proved require block.group.fits(block.table, block.trial)
    and block.runs <= shared.batches * batch_size
  proved require section < shared.sections.size and family.is_in(block.table)
  proved require {
    span = shared.sections[section].spans[family.depth]
    span.first <= family.index < span.end and family.is_owned == (family.index >= span.first_owned)
  }

  claim identical(result.block, block) and result.family == family

  outlined = shared.outlines[section][family.depth]
  is_towns = family.depth == block.table.town_depth()
  Subject {
    block,
    family,
    truths: block.table.levels[family.depth].counts[family.start..family.end],
    is_towns,
    is_outlined: outlined.has(family.index),
    by_size: outlined.by_size(family.index),
    nears: outlined.nears_of(family.index),
    error_limit: if is_towns { shared.town_limit } else { max_error },
  }
}

pub spec fn Subject.has_parent(self, held: [Held]) -> Bool {
  @family.depth == 0 or every spot: Spot {
    every k in 0..batch_size {
      if spot.place == @family.parent {
        @block.is_held(held, spot, k, @family.depth - 1, @family.index)
      }
    }
  }
}

// Some lanes of a batch have had the family's errors put in them, and no others have changed.
pub spec fn Subject.has_passed_down(
  self,
  held: [Held],
  before: [Held],
  batch: Int,
  seats: u8,
  from: Int,
  to: Int,
) -> Bool {
  every depth: Size {
    every spot: Spot {
      every k in 0..batch_size {
        if not @is_towns
            and depth == @family.depth
            and spot.batch == batch
            and slot.has_seat(seats, spot.seat)
            and from <= k < to
            and spot.place < @truths.size {
          @block.is_held(held, spot, k, depth, @family.start + spot.place)
        } else {
          error_in(held, depth, spot, k) == error_in(before, depth, spot, k)
        }
      }
    }
  }
}

// What the family adds to a figure, in `runs` of the block's from `first` on.
pub spec fn Subject.adds(self, figure: Figure, first: Int, runs: Int) -> Int {
  if not @family.is_owned or figure.kind.depth(@block.table) != @family.depth { return 0 }
  @first_places_add(figure, @truths.size, first, runs)
}

pub spec fn Subject.first_places_add(
  self,
  figure: Figure,
  places: Int,
  first: Int,
  runs: Int,
) -> Int {
  figure.over(
    @block.table,
    @block.trial,
    @family.start,
    @family.start + places,
    @block.first_run + first,
    runs,
  )
}

// These are one place's counts, in the block's runs from `first` on.
pub spec fn Subject.are_counts(self, counts: [Int], setting: Int, place: Int, first: Int) -> Bool {
  0 <= setting < @block.trial.samplers.size and every k in 0..counts.size {
    counts[k] == run_of(@block.table, @block.trial, setting, @block.first_run + first + k)
      .count(@family.depth, @family.start + place)
  }
}

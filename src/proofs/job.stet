// Why a block goes through each family once, with the right dice.
part of job

spec fn have_leapt(dice: [BatchDice], starts: [BatchDice], leap: Leap) -> Bool {
  dice.size == starts.size and every batch in 0..dice.size {
    every k in 0..batch_size {
      dice_in(dice[batch], k) == leap.from(dice_in(starts[batch], k))
    }
  }
}

proof fn leap_lands(
  block: Block,
  starts: [BatchDice],
  dice: [BatchDice],
  leap: Leap,
  depth: Int,
  family: Int,
) {
  require block.has_all_dice(starts, 0, 0), have_leapt(dice, starts, leap)
  require leap.skips(runs.rolls_before(block.table, depth, family))
  claim block.has_all_dice(dice, depth, family)
}

// What the section's own families add to a figure, up to the `next` of each level.
spec fn walked(block: Block, section: Section, next: [Size], figure: Figure) -> Int {
  depth = figure.kind.depth(block.table)
  if not block.has_setting(figure) or depth >= min(next.size, section.spans.size) { return 0 }
  first = section.spans[depth].first_owned
  if next[depth] <= first or not block.table.has_family(depth, next[depth] - 1) { return 0 }
  bounds = block.table.levels[depth].bounds
  figure.over(
    block.table,
    block.trial,
    bounds[first],
    bounds[next[depth]],
    block.first_run,
    block.runs,
  )
}

proof fn one_more_family(subject: Subject, section: Section, next: [Size], figure: Figure) {
  require next.size == section.spans.size == subject.block.table.levels.size
  require next[subject.family.depth] == subject.family.index
  require subject.family.is_owned
    == (subject.family.index >= section.spans[subject.family.depth].first_owned)
  claim walked(
    subject.block,
    section,
    next.with_item_at(subject.family.depth, subject.family.index + 1),
    figure,
  )
    == walked(subject.block, section, next, figure)
      + if subject.block.has_setting(figure) {
        subject.adds(figure, 0, subject.block.runs)
      } else {
        0
      }

  (block, family) = (subject.block, subject.family)
  if family.is_owned { places.bounds_ascend(block.table.levels[family.depth]) }
}

spec fn keeps_other_levels(held: [Held], before: [Held], changed: Int) -> Bool {
  every depth: Size {
    every spot: Spot {
      every k in 0..batch_size {
        depth == changed or error_in(held, depth, spot, k) == error_in(before, depth, spot, k)
      }
    }
  }
}

proof fn halves_have_dice(
  block: Block,
  dice: BatchDice,
  seat: Seat,
  batch: Size,
  depth: Int,
  family: Int,
) {
  require block.wanted(batch) > 0
  claim block.has_dice(dice, batch, depth, family)
    == (are_at(dice[0], block.run(seat, batch, 0), depth, family)
      and (block.wanted(batch) <= lane_count
        or are_at(dice[1], block.run(seat, batch, lane_count), depth, family)))

  prove every k in 0..lane_count {
    dice[0].lane(k) == dice_in(dice, k) and dice[1].lane(k) == dice_in(dice, lane_count + k)
  }
}

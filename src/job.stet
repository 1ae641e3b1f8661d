// One core's share of a tally: every setting, for some runs of one section.
//
// Each family is tried in 16-bit lanes, for a whole group of settings. Any setting that's too loud
// for those, or that they give up on, is then simulated from the same dice in 32-bit lanes.
part job_narrow, job_wide, proofs/job_narrow

import masks
import cpu/simd
import cpu/simd512
import ./board { Boundary }
import ./deck { BatchDice, dice_in }
import ./figures { Figure }
import ./held { Held, Spot }
import ./lanes { LaneDice, Row, are_at, lane_count }
import ./model
import ./narrow { Search, SplitRolls, Unsigned, counts_in, max_error, max_family, too_large }
import ./outline { Near, Outline }
import ./places { Population }
import ./plan { Group, Plan }
import ./proofs/lists
import ./runs
import ./slot {
  Half, Seat, Seats, Short, Slot, batch_size, column, group_size, has_seat, with_seat,
}
import ./subject as subjects { Block, Subject }
import ./sums { Sums }
import ./trial { Trial }
import ./walk { Family, Walk }

pub data Job { section: Size, first_run: Size, end_run: Size }

// Sums over the runs of the towns that wrongly reached a threshold, and that wrongly fell short.
pub data Crossed { gained: Int = 0, lost: Int = 0 }

// Room for any job of a plan. Each core keeps one from job to job.
pub type Worker {
  pub readonly sums: Sums,  // The latest job's.
  held: List<Held>,  // Each level's latest family, by place, batch and setting. Towns aren't held.
  slots: List<Slot>,
  draw_sums: [Short; group_size] = [[0; batch_size]; group_size],
  searches: [Search; group_size] = [Search(); group_size],
  wide: List<Row> = [],
}

pub fn Worker.new(plan: Plan) -> Worker {
  (table, trial) = (plan.table, plan.trial)
  var widest = List<Size>.filled(table.levels.size, 0), slots = 0, towns = 0
  for section in plan.sections {
    towns = max(towns, section.town_count(table))
    for depth, span in section.spans {
      widest[depth] = max(widest[depth], span.widest)
      slots = max(slots, min(span.widest, max_family))
    }
  }

  Worker {
    sums: Sums(trial.setting_count(), table.levels.size, trial.thresholds.size, towns),
    held: widest[..table.town_depth()].map(
      places => Held(places, plan.batches, plan.groups[0].size)
    ),
    slots: List.filled(slots, Slot {}),
  }
}

pub fn Worker.run(edit self, plan: Plan, job: Job) {
  (table, trial, section) = (plan.table, plan.trial, plan.sections[job.section])
  @sums.reset(section.first_town(table), section.town_count(table))

  block_runs = plan.batches * batch_size
  for first_run in job.first_run..job.end_run by block_runs {
    runs = min(block_runs, job.end_run - first_run)
    starts = List.filled_by(runs.ceil_div(batch_size), batch => {
      first = first_run + batch * batch_size
      [LaneDice.for_runs(trial.seed, first), LaneDice.for_runs(trial.seed, first + lane_count)]
    })

    for group in plan.groups {
      var dice = section.spans.map(span => starts.map(pair => [
        pair[0].after(span.leap),
        pair[1].after(span.leap),
      ]))
      block = Block { table, trial, group, first_run, runs }
      var families = Walk(table, section)
      while families.advance(table, section) is some(family) {
        @run_block(Subject(plan, job.section, block, family), edit dice[family.depth])
      }
    }
  }
}

simd fn Worker.run_block(edit self, subject: Subject, edit dice: [BatchDice]) {
  simd512.enable()
  tried = narrow_settings(subject)
  all = u8((1 << subject.block.group.size) - 1)
  size = if tried == 0 { 0 } else { subject.truths.size }
  for i, edit each in @slots[..size] { each.assign(subject.truths[i]) }
  for batch, edit pair in dice {
    start = copy pair
    done = if tried == 0 { 0 } else { @run_narrow(subject, tried, batch, edit pair) }
    for setting in Seats(all & ~done) {
      pair = start
      for half in 0..2 {
        if half * lane_count < subject.block.wanted(batch) {
          @run_wide(subject, setting, batch, half, edit pair[half])
        }
      }
    }
  }

  if subject.is_towns { collect_nets(edit @sums, subject, @slots[..size]) }
}

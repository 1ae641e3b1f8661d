// One core's share of a tally: every setting, for some runs of one section.
//
// Each family is tried in 16-bit lanes, for a whole group of settings. Any setting that's too loud
// for those, or that they give up on, is then simulated from the same dice in 32-bit lanes.
part job_narrow, job_wide, proofs/job, proofs/job_narrow, proofs/job_wide

import masks
import cpu/simd
import cpu/simd512
import ./board { Boundary }
import ./crossed { Way }
import ./deck { BatchDice, dice_in }
import ./dice { Leap }
import ./figures { Figure }
import ./held { Held, Spot }
import ./lanes { LaneDice, Row, are_at, lane_count }
import ./model
import ./narrow { Hunt, SplitRolls, Unsigned, counts_in, max_error, max_family, too_large }
import ./outline { Near, Outline }
import ./places { Population }
import ./plan as plans { Plan }
import ./proofs/lists
import ./runs
import ./sections { Section }
import ./slot {
  Half, Seat, Seats, Short, Slot, batch_size, column, first_seats, group_size, has_seat, with_seat,
}
import ./subject as subjects { Block, Subject, error_in }
import ./sums { Sums }
import ./trial { Trial }
import ./walk { Family, Walk }

pub data Job { section: Size, first_run: Size, end_run: Size }

// Room for any job of a plan. Each core keeps one from job to job.
pub type Worker {
  pub readonly sums: Sums,  // The latest job's.
  held: List<Held>,  // Each level's latest family, by place, batch and setting. Towns aren't held.
  slots: List<Slot>,
  draw_sums: [Short; group_size] = [[0; batch_size]; group_size],
  hunts: [Hunt; group_size] = [Hunt(); group_size],
  wide: List<Row> = [],
}

pub fn Worker.new(plan: Plan) -> Worker {
  (table, trial) = (plan.table, plan.trial)
  var widest = List<Size>.filled(table.levels.size, 0), slots = 0, towns = 0
  for section in plan.sections {
    towns = max(towns, section.town_count(table))
    for depth, span in section.spans {
      widest[depth] = max(widest[depth], span.widest)
      slots = max(slots, min(span.widest, max_family))
    }
  }

  Worker {
    sums: Sums(trial.setting_count(), table.levels.size, trial.thresholds.size, towns),
    held: widest[..table.town_depth()].map(
      places => Held(places, plan.batches, plan.groups[0].size)
    ),
    slots: List.filled(slots, Slot {}),
  }
}

// Each of the section's own places is counted once in each of the job's runs, as the model has it.
pub spec fn Worker.has_run(self, plan: Plan, job: Job) -> Bool {
  job.section < plan.sections.size
    and @sums.distances.size == plan.trial.samplers.size
    and @sums.first_town == plan.first_town(job.section)
    and @sums.nets.size
      == (plan.first_town(job.section + 1) - @sums.first_town) * @sums.distances.size
    and every figure: Figure {
      @sums.get(figure)
        == plan.adds(job.section, figure, job.first_run, job.end_run - job.first_run)
    }
}

pub fn Worker.run(edit self, plan: Plan, job: Job) {
  require job.first_run <= job.end_run, @sums.distances.size == plan.trial.setting_count()
  claim @has_run(plan, job)

  (table, trial, section) = (plan.table, plan.trial, plan.sections[job.section])
  @sums.reset(section.first_town(table), section.town_count(table))
  prove every figure: Figure { plan.adds(job.section, figure, job.first_run, 0) == 0 } by {
    plans.runs_add(plan, job.section, figure, job.first_run, 0, 0)
  }

  var first_run: Size = job.first_run
  while first_run < job.end_run {
    invariant job.first_run <= first_run <= job.end_run and every figure: Figure {
      @sums.get(figure) == plan.adds(job.section, figure, job.first_run, first_run - job.first_run)
    }

    runs = min(plan.batches * batch_size, job.end_run - first_run)
    starts = List.filled_by(runs.ceil_div(batch_size), batch => {
      first = first_run + batch * batch_size
      [LaneDice.for_runs(trial.seed, first), LaneDice.for_runs(trial.seed, first + lane_count)]
    })

    spec before = @sums
    for i, group in plan.groups {
      invariant every figure: Figure {
        @sums.get(figure)
          == before.get(figure)
            + if i > 0 and figure.setting < plan.groups[i - 1].first + plan.groups[i - 1].size {
              plan.adds(job.section, figure, first_run, runs)
            } else {
              0
            }
      }

      @run_block(plan, job.section, Block { table, trial, group, first_run, runs }, starts)
    }

    prove every figure: Figure {
      @sums.get(figure)
        == plan.adds(job.section, figure, job.first_run, first_run + runs - job.first_run)
    } by {
      plans.runs_add(plan, job.section, figure, job.first_run, first_run - job.first_run, runs)
    }

    first_run += runs
  }
}

// Takes a block through every family of a section.
fn Worker.run_block(edit self, plan: Plan, index: Size, block: Block, starts: [BatchDice]) {
  proved require identical(block.table, plan.table) and identical(block.trial, plan.trial)
  proved require block.group.fits(block.table, block.trial)
    and block.runs <= plan.batches * batch_size
  proved require block.has_all_dice(starts, 0, 0)
  claim every figure: Figure {
    @sums.get(figure)
      == (old @sums).get(figure)
        + if block.has_setting(figure) {
          plan.adds(index, figure, block.first_run, block.runs)
        } else {
          0
        }
  }

  (table, section) = (block.table, plan.sections[index])
  var dice = section.spans.map(span => leap_all(starts, span.leap))
  prove every depth in 0..dice.size {
    block.has_all_dice(dice[depth], depth, section.spans[depth].first)
  } by {
    leap_lands(
      block,
      starts,
      dice[depth],
      section.spans[depth].leap,
      depth,
      section.spans[depth].first,
    )
  }

  var families = Walk(table, section)
  loop {
    invariant families.is_in(table, section) and dice.size == table.levels.size
    invariant every depth in 0..dice.size {
      block.has_all_dice(dice[depth], depth, families.next[depth])
    }

    invariant every depth in 0..table.town_depth() {
      (bounds, next) = (table.levels[depth].bounds, families.next[depth])
      next == section.spans[depth].first
        or block.holds(@held, depth, bounds[next - 1], bounds[next])
    }

    invariant every figure: Figure {
      @sums.get(figure) == (old @sums).get(figure) + walked(block, section, families.next, figure)
    }

    spec before = families.next
    family = families.advance(table, section) else return
    subject = Subject(plan, index, block, family)
    prove every figure: Figure {
      walked(block, section, families.next, figure)
        == walked(block, section, before, figure)
          + if block.has_setting(figure) { subject.adds(figure, 0, block.runs) } else { 0 }
    } by {
      one_more_family(subject, section, before, figure)
    }

    @run_family(subject, edit dice[family.depth])
  }
}

fn leap_all(starts: [BatchDice], leap: Leap) -> List<BatchDice> {
  claim have_leapt(result, starts, leap)

  starts.map(pair => [pair[0].after(leap), pair[1].after(leap)])
}

simd fn Worker.run_family(edit self, subject: Subject, edit dice: [BatchDice]) {
  proved require subject.has_parent(@held)
  proved require subject.block.has_all_dice(dice, subject.family.depth, subject.family.index)
  claim subject.block.has_all_dice(dice, subject.family.depth, subject.family.index + 1)
  claim subject.is_towns
    or subject.block.holds(@held, subject.family.depth, subject.family.start, subject.family.end)
  claim keeps_other_levels(@held, old @held, subject.family.depth)
  claim every figure: Figure {
    @sums.get(figure)
      == (old @sums).get(figure)
        + if subject.block.has_setting(figure) {
          subject.adds(figure, 0, subject.block.runs)
        } else {
          0
        }
  }

  simd512.enable()
  tried = narrow_settings(subject)
  if tried != 0 { assign(edit @slots, subject) }
  spec assigned = @slots
  prove every figure: Figure { subject.adds(figure, 0, 0) == 0 }

  for batch, edit pair in dice {
    invariant every each in 0..dice.size {
      subject.block.has_dice(
        dice[each],
        each,
        subject.family.depth,
        subject.family.index + Int(each < batch),
      )
    }

    invariant if tried == 0 {
      identical(@slots, assigned)
    } else {
      are_assigned(@slots, subject) and have_room(@slots, subject, batch)
    }

    invariant subject.is_towns or every spot: Spot {
      every k in 0..batch_size {
        if spot.place < subject.truths.size and spot.batch < batch {
          subject.block.is_held(
            @held,
            spot,
            k,
            subject.family.depth,
            subject.family.start + spot.place,
          )
        }
      }
    }

    invariant every figure: Figure {
      counted(@sums, @slots, subject, figure)
        == counted(old @sums, assigned, subject, figure)
          + if subject.block.has_setting(figure) {
            subject.adds(figure, 0, min(batch * batch_size, subject.block.runs))
          } else {
            0
          }
    }

    prove every figure: Figure {
      subject.adds(figure, 0, min((batch + 1) * batch_size, subject.block.runs))
        == subject.adds(figure, 0, batch * batch_size)
          + subject.adds(figure, batch * batch_size, subject.block.wanted(batch))
    } by {
      subjects.runs_add(subject, figure, 0, batch * batch_size, subject.block.wanted(batch))
    }

    @run_batch(subject, tried, batch, edit pair)
  }

  if subject.is_towns and tried != 0 {
    collect_nets(edit @sums, subject, @slots[..subject.truths.size])
  }
}

inline fn assign(edit slots: [Slot], subject: Subject) {
  claim are_assigned(slots, subject) and have_room(slots, subject, 0)
  claim every figure: Figure { in_slots(slots, subject, figure) == 0 }

  for i, truth in subject.truths { slots[i].assign(truth) }
}

// Each setting is counted in one width or the other, and never in both.
inline fn Worker.run_batch(
  edit self,
  subject: Subject,
  tried: u8,
  batch: Size,
  edit dice: BatchDice,
) {
  proved require subject.has_parent(@held) and subject.block.wanted(batch) > 0
  proved require subject.block.has_dice(dice, batch, subject.family.depth, subject.family.index)
  proved require tried == 0
    or (subject.is_outlined
      and subject.family.depth > 0
      and are_assigned(@slots, subject)
      and have_room(@slots, subject, batch))
  claim if tried == 0 {
    identical(@slots, old @slots)
  } else {
    are_assigned(@slots, subject) and have_room(@slots, subject, batch + 1)
  }

  claim subject.block.has_dice(dice, batch, subject.family.depth, subject.family.index + 1)
  claim subject.has_passed_down(
    @held,
    old @held,
    batch,
    first_seats(subject.block.group.size),
    0,
    batch_size,
  )
  claim every figure: Figure {
    counted(@sums, @slots, subject, figure)
      == counted(old @sums, old @slots, subject, figure)
        + if subject.block.has_setting(figure) {
          subject.adds(figure, batch * batch_size, subject.block.wanted(batch))
        } else {
          0
        }
  }

  start = copy dice
  all = first_seats(subject.block.group.size)
  done: u8 = if tried == 0 { 0 } else { @run_narrow(subject, tried, batch, edit dice) }
  for seat in Seats(all & ~done) {
    invariant every each in 0..group_size {
      if has_seat(_rest.mask, each) { has_seat(all, each) }
    }

    invariant _rest.mask == all
      or subject.block.has_dice(dice, batch, subject.family.depth, subject.family.index + 1)
    invariant subject.has_parent(@held)
      and subject.has_passed_down(@held, old @held, batch, all & ~_rest.mask, 0, batch_size)
    invariant every figure: Figure {
      counted(@sums, @slots, subject, figure)
        == counted(old @sums, old @slots, subject, figure)
          + if has_seat(all & ~_rest.mask, figure.setting - subject.block.group.first) {
            subject.adds(figure, batch * batch_size, subject.block.wanted(batch))
          } else {
            0
          }
    }

    dice = start
    @run_halves(subject, seat, batch, edit dice)
  }
}

inline fn Worker.run_halves(
  edit self,
  subject: Subject,
  seat: Seat,
  batch: Size,
  edit dice: BatchDice,
) {
  proved require subject.has_parent(@held)
    and subject.block.wanted(batch) > 0
    and seat < subject.block.group.size
  proved require subject.block.has_dice(dice, batch, subject.family.depth, subject.family.index)
  claim subject.block.has_dice(dice, batch, subject.family.depth, subject.family.index + 1)
  claim subject.has_passed_down(@held, old @held, batch, u8(1 << seat), 0, batch_size)
  claim every figure: Figure {
    @sums.get(figure)
      == (old @sums).get(figure)
        + if figure.setting == subject.block.group.first + seat {
          subject.adds(figure, batch * batch_size, subject.block.wanted(batch))
        } else {
          0
        }
  } by {
    if subject.block.wanted(batch) > lane_count {
      subjects.runs_add(
        subject,
        figure,
        batch * batch_size,
        lane_count,
        subject.block.wanted(batch) - lane_count,
      )
    }
  }

  proof halves_have_dice(
    subject.block, dice, seat, batch, subject.family.depth, subject.family.index,
  )
  @run_wide(subject, seat, batch, 0, edit dice[0])
  if subject.block.wanted(batch) > lane_count { @run_wide(subject, seat, batch, 1, edit dice[1]) }
}

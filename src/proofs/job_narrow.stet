// Why the 16-bit lanes simulate the model's family, and count each wanted run of it once.
part of job

proof fn dice_are_used(subject: Subject, batch: Size, before: BatchDice, dice: BatchDice) {
  require subject.family.depth > 0,
    subject.block.has_dice(before, batch, subject.family.depth, subject.family.index)
  require every k in 0..batch_size {
    dice_in(dice, k) == dice_in(before, k).after(subject.truths.size).next()
  }

  claim subject.block.has_dice(dice, batch, subject.family.depth, subject.family.index + 1)

  prove every k in 0..batch_size {
    subject.block.run(0, batch, k).dice(subject.family.depth, subject.family.index + 1)
      == subject.block.run(0, batch, k)
        .dice(subject.family.depth, subject.family.index)
        .after(subject.truths.size + 1)
  } by {
    runs.dice_move_on(subject.block.run(0, batch, k), subject.family.depth, subject.family.index)
  }
}

// The hunt has the model's noisy counts, and its parent's count unless that error didn't fit.
spec fn has_inputs(hunt: Hunt, subject: Subject, seat: Seat, batch: Int, dice: BatchDice) -> Bool {
  seat < subject.block.group.size and every k in 0..batch_size {
    run = subject.block.run(seat, batch, k)
    hunt.noisy(seat, k)
        == model.with_noise(subject.truths, run.samplers[subject.family.depth], dice_in(dice, k))
      and if subject.block.is_simulated(batch, k) and hunt.parent[k] != too_large {
        hunt.total(k) == run.count(subject.family.depth - 1, subject.family.index)
      }
  }
}

spec fn is_set_up(
  hunt: Hunt,
  subject: Subject,
  seat: Seat,
  batch: Int,
  slots: [Slot],
  dice: BatchDice,
) -> Bool {
  hunt.is_started(seat, subject.by_size)
    and hunt.is_of(seat, slots)
    and hunt.small_count == 0
    and has_inputs(hunt, subject, seat, batch, dice)
}

proof fn starts_from_the_model(
  hunt: Hunt,
  subject: Subject,
  seat: Seat,
  batch: Size,
  slots: [Slot],
  dice: BatchDice,
  sums: Short,
) {
  require subject.is_outlined, subject.family.depth > 0, seat < subject.block.group.size
  require slots.size == subject.truths.size, are_assigned(slots, subject)
  require identical(hunt.drawn, slots), hunt.small_count == 0
  require subject.block.group.decks[subject.family.depth].reaches[seat] == some(hunt.reach)
  require every k in 0..batch_size {
    subject.block.group.decks[subject.family.depth].has_drawn(
      seat,
      k,
      dice_in(dice, k),
      slots,
      sums[k],
    )
      and hunt.base[k] == hunt.parent[k] -% sums[k]
      and if subject.block.is_simulated(batch, k) and hunt.parent[k] != too_large {
        subject.block.table.levels[subject.family.depth - 1].counts[subject.family.index]
            + hunt.parent[k]
          == subject.block.run(seat, batch, k).count(subject.family.depth - 1, subject.family.index)
      }
  }

  claim is_set_up(hunt, subject, seat, batch, slots, dice)

  (block, depth) = (subject.block, subject.family.depth)
  (shared, sampler) =
    (block.group.decks[depth], block.trial.samplers[block.group.first + seat][depth])
  prove every i in 0..slots.size {
    every k in 0..batch_size {
      slots[i].rows[seat][k] == sampler.draw(dice_in(dice, k).after(i).bits()) + hunt.reach
    }
  }

  prove narrow.population(slots) == block.table.levels[depth - 1].counts[subject.family.index]
  prove narrow.are_drawn(seat, slots, hunt.reach)
  prove every k in 0..batch_size {
    column(slots, seat, k).sum()
      == range_list(0, slots.size).sum(i => shared.drawn(seat, dice_in(dice, k).after(i).bits()))
  }

  prove hunt.is_started(seat, subject.by_size)
  prove every k in 0..batch_size {
    hunt.noisy(seat, k) == model.with_noise(subject.truths, sampler, dice_in(dice, k))
  }
}

// The hunt has found a cut, and the repair that it stands for is the model's family.
spec fn is_the_models(
  hunt: Hunt,
  subject: Subject,
  seat: Seat,
  batch: Int,
  rolls: SplitRolls,
) -> Bool {
  seat < subject.block.group.size
    and hunt.has_cut(seat)
    and hunt.error_bound <= subject.error_limit
    and every k in 0..batch_size {
      if subject.block.is_simulated(batch, k) and hunt.parent[k] != too_large {
        model.repaired(hunt.noisy(seat, k), hunt.total(k), rolls.whole(k))
          == subject.block.run(seat, batch, k)
            .counts(subject.family.depth, subject.family.start, subject.family.end)
      }
    }
}

proof fn finds_the_models(
  hunt: Hunt,
  subject: Subject,
  seat: Seat,
  batch: Size,
  dice: BatchDice,
  rolls: SplitRolls,
) {
  require subject.family.depth > 0,
    subject.block.has_dice(dice, batch, subject.family.depth, subject.family.index)
  require has_inputs(hunt, subject, seat, batch, dice),
    hunt.has_cut(seat),
    hunt.error_bound <= subject.error_limit
  require every k in 0..batch_size {
    rolls.whole(k) == dice_in(dice, k).after(subject.truths.size).bits()
  }

  claim is_the_models(hunt, subject, seat, batch, rolls)

  prove every k in 0..batch_size {
    if subject.block.is_simulated(batch, k) and hunt.parent[k] != too_large {
      model.repaired(hunt.noisy(seat, k), hunt.total(k), rolls.whole(k))
        == subject.block.run(seat, batch, k)
          .counts(subject.family.depth, subject.family.start, subject.family.end)
    }
  } by {
    runs.family_is_divided(
      subject.block.run(seat, batch, k),
      subject.family.depth,
      subject.family.index,
    )
  }
}

proof fn errors_are_the_models(
  hunt: Hunt,
  subject: Subject,
  seat: Seat,
  batch: Size,
  rolls: SplitRolls,
  slots: [Slot],
) {
  require is_the_models(hunt, subject, seat, batch, rolls),
    slots.size == subject.truths.size,
    are_assigned(slots, subject)
  require every k in 0..batch_size {
    hunt.parent[k] != too_large
      and counts_in(slots, seat, k)
        == model.repaired(hunt.noisy(seat, k), hunt.total(k), rolls.whole(k))
  }

  claim every i in 0..slots.size {
    every k in 0..batch_size {
      if subject.block.is_simulated(batch, k) {
        subject.truths[i] + slots[i].rows[seat][k]
          == subject.block.run(seat, batch, k).count(subject.family.depth, subject.family.start + i)
      }
    }
  }
}

// A lane's error if it's one of the first `wanted`.
spec fn wanted_error(place: Slot, seat: Seat, k: Int, wanted: Int) -> i16 {
  if 0 <= k < min(wanted, batch_size) { place.rows[seat][k] } else { 0 }
}

spec fn is_taken_back(place: Slot, before: Slot, seat: Seat, wanted: Int) -> Bool {
  place.keeps_other_seats(before, seat) and place.rows == before.rows and every k in 0..lane_count {
    place.nets[seat][k]
      == before.nets[seat][k]
        -% (if k < wanted { 0 } else { place.rows[seat][k] })
        -% (if lane_count + k < wanted { 0 } else { place.rows[seat][lane_count + k] })
  }
}

spec fn has_added(place: Slot, before: Slot, seat: Seat, wanted: Int) -> Bool {
  place.keeps_other_seats(before, seat) and every k in 0..lane_count {
    place.nets[seat][k]
      == before.nets[seat][k]
        +% wanted_error(place, seat, k, wanted)
        +% wanted_error(place, seat, lane_count + k, wanted)
  }
}

// One place's counts in the first `wanted` lanes.
spec fn wanted_counts(subject: Subject, slots: [Slot], seat: Seat, wanted: Int, i: Int) -> [Int] {
  require 0 <= i < slots.size == subject.truths.size

  range_list(0, wanted).map(k => subject.truths[i] + wanted_error(slots[i], seat, k, wanted))
}

spec fn place_adds(
  subject: Subject,
  figure: Figure,
  slots: [Slot],
  seat: Seat,
  wanted: Int,
  i: Int,
) -> Int {
  if not 0 <= i < slots.size == subject.truths.size { return 0 }
  wanted_counts(subject, slots, seat, wanted, i).sum(count => {
    figure.kind.score(subject.block.trial, subject.family.start + i, subject.truths[i], count)
  })
}

proof fn one_more_slot(
  subject: Subject,
  figure: Figure,
  slots: [Slot],
  seat: Seat,
  batch: Size,
  bound: Int,
  i: Int,
) {
  require has_errors(slots, subject, seat, batch, bound), 0 <= i < slots.size
  require figure.setting == subject.block.group.first + seat,
    figure.kind.depth(subject.block.table) == subject.family.depth
  claim subject.first_places_add(figure, i + 1, batch * batch_size, subject.block.wanted(batch))
    == subject.first_places_add(figure, i, batch * batch_size, subject.block.wanted(batch))
      + place_adds(subject, figure, slots, seat, subject.block.wanted(batch), i)

  subjects.one_more_place(
    subject,
    figure,
    i,
    batch * batch_size,
    wanted_counts(subject, slots, seat, subject.block.wanted(batch), i),
  )
}

// No net overflows, so each has gained just its wanted lanes' errors.
proof fn net_is_exact(place: Slot, before: Slot, seat: Seat, wanted: Int, room: Int, bound: Int) {
  require has_added(place, before, seat, wanted), 0 <= wanted <= batch_size
  require before.nets_are_within(seat, room), room + 2 * bound <= 32_767
  require every k in 0..batch_size { -bound <= place.rows[seat][k] <= bound }
  claim place.nets_are_within(seat, room + 2 * bound)
  claim place.net(seat)
    == before.net(seat) + range_list(0, wanted).sum(k => Int(wanted_error(place, seat, k, wanted)))

  errors = range_list(0, batch_size).map(k => Int(wanted_error(place, seat, k, wanted)))

  prove every n in 0..lane_count + 1 {
    slot.lanes_sum(place.nets[seat], n)
      == slot.lanes_sum(before.nets[seat], n)
        + errors[..n].sum()
        + errors[lane_count..lane_count + n].sum()
  }

  prove errors[..lane_count].sum() + errors[lane_count..].sum()
    == errors[..wanted].sum() + errors[wanted..].sum()
  prove errors[wanted..].sum() == 0
}

proof fn nets_are_counted(
  slots: [Slot],
  before: [Slot],
  subject: Subject,
  seat: Seat,
  batch: Size,
  wanted: Int,
  bound: Int,
) {
  require slots.size == before.size == subject.truths.size, subject.block.wanted(batch) > 0
  require has_room(before, subject, seat, batch), bound <= subject.error_limit
  require wanted == 0
    or (wanted == subject.block.wanted(batch) and has_errors(slots, subject, seat, batch, bound))
  require every i in 0..slots.size {
    has_added(slots[i], before[i], seat, wanted)
      and every k in 0..batch_size { -bound <= slots[i].rows[seat][k] <= bound }
  }

  claim has_room(slots, subject, seat, batch + 1)
  claim every figure: Figure {
    in_slots(slots, subject, figure)
      == in_slots(before, subject, figure)
        + if wanted > 0
            and figure.setting == subject.block.group.first + seat
            and figure.kind is :net(_) {
              subject.adds(figure, batch * batch_size, wanted)
            } else {
              0
            }
  } by {
    subjects.what_is_left_out(subject, figure, batch * batch_size, wanted)
    if wanted > 0
        and figure.setting == subject.block.group.first + seat
        and subject.is_towns
        and figure.kind is :net(town)
        and subject.family.start <= town < subject.family.end {
      i = town - subject.family.start
      one_more_slot(subject, figure, slots, seat, batch, bound, i)
      prove place_adds(subject, figure, slots, seat, wanted, i)
        == range_list(0, wanted).sum(k => Int(wanted_error(slots[i], seat, k, wanted)))
    }
  }

  if subject.is_towns {
    prove 2 * subject.error_limit * (batch + 1) <= 32_767
    prove every i in 0..slots.size {
      slots[i].nets_are_within(seat, 2 * subject.error_limit * (batch + 1))
        and slots[i].net(seat)
          == before[i].net(seat)
            + range_list(0, wanted).sum(k => Int(wanted_error(slots[i], seat, k, wanted)))
    } by {
      net_is_exact(
        slots[i],
        before[i],
        seat,
        wanted,
        2 * subject.error_limit * batch,
        subject.error_limit,
      )
    }
  }
}

spec fn lane_distances(slots: [Slot], seat: Seat, wanted: Int, places: Int) -> Int {
  require 0 <= wanted <= batch_size, 0 <= places <= slots.size

  range_list(0, wanted).sum(k => model.distance(column(slots, seat, k)[..places]))
}

proof fn distances_add_up(
  slots: [Slot],
  subject: Subject,
  figure: Figure,
  seat: Seat,
  batch: Size,
  bound: Int,
  places: Int,
) {
  require has_errors(slots, subject, seat, batch, bound), 0 <= places <= slots.size
  require figure.setting == subject.block.group.first + seat,
    figure.kind == :distance(subject.family.depth)
  claim lane_distances(slots, seat, subject.block.wanted(batch), places)
    == subject.first_places_add(figure, places, batch * batch_size, subject.block.wanted(batch))

  if places > 0 {
    (wanted, row) = (subject.block.wanted(batch), slots[places - 1].rows[seat])
    distances_add_up(slots, subject, figure, seat, batch, bound, places - 1)
    one_more_slot(subject, figure, slots, seat, batch, bound, places - 1)
    prove every k in 0..wanted {
      model.distance(column(slots, seat, k)[..places])
        == model.distance(column(slots, seat, k)[..places - 1]) + max(row[k], -row[k])
    }

    prove place_adds(subject, figure, slots, seat, wanted, places - 1)
      == range_list(0, wanted).sum(k => max(row[k], -row[k]))
  }
}

proof fn bits_are_counted(crossed: u64, errors: Short, near: Near, wanted: Int, bits: Int) {
  require 0 <= wanted <= batch_size, 0 <= bits <= batch_size
  require every k in 0..batch_size {
    has_bit(crossed, k) == (k < wanted and (errors[k] >= near.gap) != (near.way is :lost))
  }

  claim count_ones(crossed, bits) == range_list(0, min(wanted, bits))
    .sum(k => Int((errors[k] >= near.gap) != (near.way is :lost)))

  if bits > 0 { bits_are_counted(crossed, errors, near, wanted, bits - 1) }
}

// What the first `done` of the nears add to a figure.
spec fn nears_add(
  subject: Subject,
  figure: Figure,
  slots: [Slot],
  seat: Seat,
  wanted: Int,
  done: Int,
) -> Int {
  if not 0 < done <= subject.nears.size { return 0 }
  near = subject.nears[done - 1]
  nears_add(subject, figure, slots, seat, wanted, done - 1)
    + if figure.kind == :crossed(near.threshold, near.way) {
      place_adds(subject, figure, slots, seat, wanted, near.position)
    } else {
      0
    }
}

// A town that crosses a threshold is within the bound of it, and so is listed once.
proof fn nears_are_enough(
  subject: Subject,
  figure: Figure,
  slots: [Slot],
  seat: Seat,
  batch: Size,
  bound: Int,
  done: Int,
) {
  require subject.is_towns,
    subject.is_outlined,
    has_errors(slots, subject, seat, batch, bound),
    bound <= subject.error_limit
  require figure.setting == subject.block.group.first + seat, figure.kind is :crossed(_, _)
  require 0 <= done <= subject.nears.size,
    every j in done..subject.nears.size { subject.nears[j].distance() > bound }
  claim nears_add(subject, figure, slots, seat, subject.block.wanted(batch), done)
    == subject.adds(figure, batch * batch_size, subject.block.wanted(batch))

  wanted = subject.block.wanted(batch)
  :crossed(threshold, way) = figure.kind else return
  values = range_list(0, slots.size).map(i => place_adds(subject, figure, slots, seat, wanted, i))
  prove every i in 0..slots.size {
    values[i] == 0 or listed(subject.nears, threshold, way, done).count_of(i) == 1
  } by {
    if values[i] != 0 {
      crossing_is_listed(subject, figure, threshold, way, slots, seat, batch, bound, done, i)
    }
  }

  lists.listed_once(listed(subject.nears, threshold, way, done), values)
  prove every n in 0..done + 1 {
    nears_add(subject, figure, slots, seat, wanted, n)
      == listed(subject.nears, threshold, way, n).sum(at => lists.value_at(values, at))
  }

  prove every n in 0..slots.size + 1 {
    values[..n].sum() == subject.first_places_add(figure, n, batch * batch_size, wanted)
  } by {
    if n > 0 {
      one_more_slot(subject, figure, slots, seat, batch, bound, n - 1)
    }
  }
}

// The positions that the first `done` of the nears have for one threshold, crossed one way.
spec fn listed(nears: [Near], threshold: Int, way: Way, done: Int) -> [Int] {
  require 0 <= done <= nears.size
  claim every at: Int {
    result.count_of(at)
      == nears[..done].count(near => near.is_for(threshold, way) and near.position == at)
  }

  if done == 0 { return [] }
  listed(nears, threshold, way, done - 1)
    + if nears[done - 1].is_for(threshold, way) { [Int(nears[done - 1].position)] } else { [] }
}

proof fn crossing_is_listed(
  subject: Subject,
  figure: Figure,
  threshold: Size,
  way: Way,
  slots: [Slot],
  seat: Seat,
  batch: Size,
  bound: Int,
  done: Int,
  i: Int,
) {
  require subject.is_towns,
    subject.is_outlined,
    has_errors(slots, subject, seat, batch, bound),
    bound <= subject.error_limit
  require figure.kind == :crossed(threshold, way), 0 <= i < slots.size
  require 0 <= done <= subject.nears.size,
    every j in done..subject.nears.size { subject.nears[j].distance() > bound }
  require place_adds(subject, figure, slots, seat, subject.block.wanted(batch), i) != 0
  claim listed(subject.nears, threshold, way, done).count_of(i) == 1

  (thresholds, nears) = (subject.block.trial.thresholds, subject.nears)
  prove threshold < thresholds.size
  gap = thresholds[threshold] - subject.truths[i]
  prove -bound <= gap <= bound and (way is :lost) == (gap <= 0)
  prove outline.times_listed(nears, i, threshold) == 1
  prove nears.count(near => near.is_for(threshold, way) and near.position == i) == 1
  prove nears[done..].count(near => near.is_for(threshold, way) and near.position == i) == 0
}

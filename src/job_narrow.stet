// Simulates and counts one batch of a family in 16-bit lanes.
part of job

// Returns a bit for each setting that's worth trying in 16-bit lanes. A draw's average size is
// about a twentieth of its reach, and a family's have to add up to less than 2^16.
fn narrow_settings(subject: Subject) -> u8 {
  claim result == 0 or (subject.is_outlined and subject.family.depth > 0)

  var settings: u8 = 0
  if subject.family.depth == 0 or not subject.is_outlined { return 0 }
  for setting, reach in subject.block.group.decks[subject.family.depth].reaches {
    if reach is some(size) and subject.truths.size * size < 1 << 20 { settings |= 1 << setting }
  }

  settings
}

// Returns a bit for each of the `seats` that it finished. It counts and passes down just those.
simd fn Worker.run_narrow(
  edit self,
  subject: Subject,
  seats: u8,
  batch: Size,
  edit dice: BatchDice,
) -> u8 {
  proved require subject.is_outlined
    and subject.family.depth > 0
    and subject.block.wanted(batch) > 0
  proved require subject.has_parent(@held)
    and are_assigned(@slots, subject)
    and have_room(@slots, subject, batch)
  proved require subject.block.has_dice(dice, batch, subject.family.depth, subject.family.index)
  claim are_assigned(@slots, subject) and have_room(@slots, subject, batch + 1)
  claim subject.block.has_dice(dice, batch, subject.family.depth, subject.family.index + 1)
  claim every seat in subject.block.group.size..group_size { not has_seat(result, seat) }
  claim subject.has_passed_down(@held, old @held, batch, result, 0, batch_size)
  claim every figure: Figure {
    counted(@sums, @slots, subject, figure)
      == counted(old @sums, old @slots, subject, figure)
        + if has_seat(result, figure.setting - subject.block.group.first) {
          subject.adds(figure, batch * batch_size, subject.block.wanted(batch))
        } else {
          0
        }
  }

  simd512.enable()
  edit slots = @slots[..subject.truths.size]
  subject.block.group.decks[subject.family.depth].draw(edit dice, edit slots, edit @draw_sums)
  rolls = SplitRolls([dice[0].roll(), dice[1].roll()])
  proof dice_are_used(subject, batch, old dice, dice)
  start_hunts(edit @hunts, subject, seats, batch, slots, @draw_sums, @held, proof_only(old dice))
  found = narrow.find_cuts(edit @hunts, seats, edit slots, subject.by_size, subject.error_limit)
  prove every seat in 0..group_size {
    if has_seat(found, seat) { is_the_models(@hunts[seat], subject, seat, batch, rolls) }
  } by {
    finds_the_models(@hunts[seat], subject, seat, batch, old dice, rolls)
  }

  count_seats(edit @sums, edit @held, edit slots, @hunts, subject, found, batch, rolls)
}

// Each slot is for its own place of the family, and has that place's floor.
spec fn are_assigned(slots: [Slot], subject: Subject) -> Bool {
  subject.truths.size <= slots.size and every i in 0..subject.truths.size {
    slots[i].truth == subject.truths[i] and slots[i].has_own_floor()
  }
}

// No net is larger than this many batches could have made it.
spec fn have_room(slots: [Slot], subject: Subject, batches: Int) -> Bool {
  every seat in 0..group_size { has_room(slots, subject, seat, batches) }
}

spec fn has_room(slots: [Slot], subject: Subject, seat: Seat, batches: Int) -> Bool {
  not subject.is_towns or every i in 0..min(subject.truths.size, slots.size) {
    slots[i].nets_are_within(seat, 2 * subject.error_limit * batches)
  }
}

// A town's net stays in its slot until the end of the block.
spec fn counted(sums: Sums, slots: [Slot], subject: Subject, figure: Figure) -> Int {
  sums.get(figure) + in_slots(slots, subject, figure)
}

spec fn in_slots(slots: [Slot], subject: Subject, figure: Figure) -> Int {
  :net(town) = figure.kind else return 0
  (i, seat) = (town - subject.family.start, figure.setting - subject.block.group.first)
  if subject.is_towns
      and 0 <= i < min(subject.truths.size, slots.size)
      and 0 <= seat < subject.block.group.size {
    slots[i].net(seat)
  } else {
    0
  }
}

inline fn start_hunts(
  edit hunts: [Hunt; group_size],
  subject: Subject,
  seats: u8,
  batch: Size,
  slots: [Slot],
  draw_sums: [Short; group_size],
  held: [Held],
  dice: ProofOnly<BatchDice>,
) {
  proved require subject.is_outlined and subject.family.depth > 0 and subject.has_parent(held)
  proved require slots.size == subject.truths.size and are_assigned(slots, subject)
  proved require every seat in 0..subject.block.group.size {
    every k in 0..batch_size {
      subject.block.group.decks[subject.family.depth].has_drawn(
        seat,
        k,
        dice_in(dice, k),
        slots,
        draw_sums[seat][k],
      )
    }
  }

  claim every seat in 0..group_size {
    if has_seat(seats, seat) { is_set_up(hunts[seat], subject, seat, batch, slots, dice) }
  }

  (depth, shared) = (subject.family.depth, subject.block.group.decks[subject.family.depth])
  for seat in Seats(seats) {
    invariant every each in 0..group_size {
      if has_seat(seats, each) and not has_seat(_rest.mask, each) {
        is_set_up(hunts[each], subject, each, batch, slots, dice)
      }
    }

    reach = shared.reaches[seat] else panic("the setting is in the deck")
    spot = Spot { place: subject.family.parent, batch, seat }
    hunts[seat].start(slots, reach, draw_sums[seat], held[depth - 1].short_errors(spot))
    prove every k in 0..batch_size {
      subject.block.is_held(held, spot, k, depth - 1, subject.family.index)
    }

    proof starts_from_the_model(hunts[seat], subject, seat, batch, slots, dice, draw_sums[seat])
  }
}

// Returns a bit for each of the `found` that it finished.
inline fn count_seats(
  edit sums: Sums,
  edit held: [Held],
  edit slots: [Slot],
  hunts: [Hunt; group_size],
  subject: Subject,
  found: u8,
  batch: Size,
  rolls: SplitRolls,
) -> u8 {
  proved require subject.is_outlined and subject.block.wanted(batch) > 0
  proved require slots.size == subject.truths.size
    and are_assigned(slots, subject)
    and have_room(slots, subject, batch)
  proved require every seat in 0..group_size {
    if has_seat(found, seat) {
      is_the_models(hunts[seat], subject, seat, batch, rolls) and hunts[seat].is_of(seat, slots)
    }
  }

  claim are_assigned(slots, subject) and have_room(slots, subject, batch + 1)
  claim every seat in subject.block.group.size..group_size { not has_seat(result, seat) }
  claim subject.has_passed_down(held, old held, batch, result, 0, batch_size)
  claim every figure: Figure {
    counted(sums, slots, subject, figure)
      == counted(old sums, old slots, subject, figure)
        + if has_seat(result, figure.setting - subject.block.group.first) {
          subject.adds(figure, batch * batch_size, subject.block.wanted(batch))
        } else {
          0
        }
  }

  var done: u8 = 0
  for seat in Seats(found) {
    invariant are_assigned(slots, subject)
    invariant every each in 0..group_size {
      if has_seat(_rest.mask, each) {
        has_seat(found, each)
          and not has_seat(done, each)
          and hunts[each].is_of(each, slots)
          and has_room(slots, subject, each, batch)
      } else {
        has_room(slots, subject, each, batch + 1)
          and (has_seat(found, each) or not has_seat(done, each))
      }
    }

    invariant subject.has_passed_down(held, old held, batch, done, 0, batch_size)
    invariant every figure: Figure {
      counted(sums, slots, subject, figure)
        == counted(old sums, old slots, subject, figure)
          + if has_seat(done, figure.setting - subject.block.group.first) {
            subject.adds(figure, batch * batch_size, subject.block.wanted(batch))
          } else {
            0
          }
    }

    if count_seat(edit sums, edit slots, hunts[seat], subject, seat, batch, rolls) {
      done = with_seat(done, seat)
      if not subject.is_towns {
        hold_rows(edit held[subject.family.depth], slots, batch, seat)
      }
    }
  }

  done
}

// Repairs the family for one setting, and counts it. If it returns false, nothing has been counted.
inline fn count_seat(
  edit sums: Sums,
  edit slots: [Slot],
  hunt: Hunt,
  subject: Subject,
  seat: Seat,
  batch: Size,
  rolls: SplitRolls,
) -> Bool {
  proved require subject.is_outlined and subject.block.wanted(batch) > 0
  proved require is_the_models(hunt, subject, seat, batch, rolls) and hunt.is_of(seat, slots)
  proved require slots.size == subject.truths.size
    and are_assigned(slots, subject)
    and has_room(slots, subject, seat, batch)
  claim has_room(slots, subject, seat, batch + 1)
  claim every i in 0..slots.size { slots[i].keeps_other_seats((old slots)[i], seat) }
  claim if result { has_errors(slots, subject, seat, batch, subject.error_limit) }
  claim every figure: Figure {
    counted(sums, slots, subject, figure)
      == counted(old sums, old slots, subject, figure)
        + if result and figure.setting == subject.block.group.first + seat {
          subject.adds(figure, batch * batch_size, subject.block.wanted(batch))
        } else {
          0
        }
  }

  var distances: Unsigned = [0; batch_size]
  adds_up = hunt.apply(seat, edit slots, rolls, edit distances)
  spec applied = slots
  wanted: Size = if adds_up { subject.block.wanted(batch) } else { 0 }
  if wanted < batch_size { take_back(seat, edit slots, edit distances, wanted) }
  prove every k in 0..batch_size {
    counts_in(slots, seat, k) == counts_in(applied, seat, k)
      and column(slots, seat, k) == column(applied, seat, k)
  }

  prove every i in 0..slots.size { has_added(slots[i], (old slots)[i], seat, wanted) }
  prove if adds_up { has_errors(slots, subject, seat, batch, hunt.error_bound) } by {
    errors_are_the_models(hunt, subject, seat, batch, rolls, slots)
  }

  proof nets_are_counted(slots, old slots, subject, seat, batch, wanted, hunt.error_bound)
  if not adds_up { return false }

  if subject.family.is_owned {
    whole = Figure {
      setting: subject.block.group.first + seat,
      kind: :distance(subject.family.depth),
    }

    proof distances_add_up(slots, subject, whole, seat, batch, hunt.error_bound, slots.size)
    prove range_list(0, wanted).sum(k => Int(distances[k]))
      == lane_distances(slots, seat, wanted, slots.size)
    sums.add(whole, add_distances(distances, proof_only(wanted)))
  }

  if subject.is_towns {
    count_crossings(edit sums, subject, seat, batch, slots, hunt.error_bound)
  }

  true
}

// The rows hold the model's errors, and none is larger than `bound`.
spec fn has_errors(slots: [Slot], subject: Subject, seat: Seat, batch: Int, bound: Int) -> Bool {
  seat < subject.block.group.size
    and slots.size == subject.truths.size
    and every i in 0..slots.size {
      every k in 0..batch_size {
        -bound <= slots[i].rows[seat][k] <= bound
          and if subject.block.is_simulated(batch, k) {
            subject.truths[i] + slots[i].rows[seat][k] == subject.block.run(seat, batch, k)
              .count(subject.family.depth, subject.family.start + i)
          }
      }
    }
}

// Takes all but the first `wanted` lanes back out of the sums.
inline fn take_back(seat: Seat, edit slots: [Slot], edit distances: Unsigned, wanted: Size) {
  claim every k in 0..batch_size {
    distances[k] == if k < wanted { (old distances)[k] } else { 0 }
  }

  claim every i in 0..slots.size { is_taken_back(slots[i], (old slots)[i], seat, wanted) }

  var spare: Short = [0; batch_size]
  for k in 0..batch_size {
    spare[k] = if k < wanted { 0 } else { -1 }
  }

  for k in 0..batch_size { distances[k] &= ~u16.wrap(spare[k]) }
  for i, edit each in slots {
    invariant every j in 0..i { is_taken_back(slots[j], (old slots)[j], seat, wanted) }

    var errors: Short = [0; batch_size], net = copy each.nets[seat]
    for k in 0..batch_size { errors[k] = each.rows[seat][k] & spare[k] }
    for k in 0..lane_count { net[k] = net[k] -% errors[k] -% errors[lane_count + k] }
    each.nets[seat] = net
  }
}

inline fn add_distances(distances: Unsigned, wanted: ProofOnly<Size>) -> u32 {
  proved require wanted <= batch_size and every k in wanted..batch_size { distances[k] == 0 }
  claim result == range_list(0, wanted).sum(k => Int(distances[k]))

  var sum: u32 = 0
  for lane in 0..batch_size {
    invariant sum <= 65_535 * lane
      and sum == range_list(0, min(lane, wanted)).sum(k => Int(distances[k]))

    sum = sum +% distances[lane]
  }

  sum
}

inline fn hold_rows(edit held: Held, slots: [Slot], batch: Size, seat: Seat) {
  proved require every place in slots {
    every k in 0..batch_size { place.rows[seat][k] <= max_error }
  }

  claim every spot: Spot {
    every k in 0..batch_size {
      held.error(spot, k)
        == if spot.place < slots.size and spot.batch == batch and spot.seat == seat {
          slots[spot.place].rows[seat][k]
        } else {
          (old held).error(spot, k)
        }
    }
  }

  for i, each in slots {
    held.set_short(Spot { place: i, batch, seat }, each.rows[seat])
  }
}

inline fn count_crossings(
  edit sums: Sums,
  subject: Subject,
  seat: Seat,
  batch: Size,
  slots: [Slot],
  bound: Int,
) {
  proved require subject.is_towns and subject.is_outlined and subject.block.wanted(batch) > 0
  proved require has_errors(slots, subject, seat, batch, bound) and bound <= subject.error_limit
  claim every figure: Figure {
    sums.get(figure)
      == (old sums).get(figure)
        + if figure.setting == subject.block.group.first + seat and figure.kind is :crossed(_, _) {
          subject.adds(figure, batch * batch_size, subject.block.wanted(batch))
        } else {
          0
        }
  }

  // With its type here, the range of `setting` isn't checked again for each town.
  setting: Size = subject.block.group.first + seat
  wanted = subject.block.wanted(batch)
  spec var done = 0
  for i, near in subject.nears {
    invariant done == i and every figure: Figure {
      sums.get(figure)
        == (old sums).get(figure)
          + if figure.setting == setting {
            nears_add(subject, figure, slots, seat, wanted, done)
          } else {
            0
          }
    }

    if not -bound <= near.gap <= bound { break }
    crossed = crossed_lanes(slots[Int(near.position)].rows[seat], near, wanted)
    figure = Figure { setting, kind: :crossed(near.threshold, near.way) }
    prove crossed == place_adds(subject, figure, slots, seat, wanted, near.position)
    sums.add(figure, crossed)
    spec done += 1
  }

  prove every figure: Figure {
    if figure.setting == setting and figure.kind is :crossed(_, _) {
      nears_add(subject, figure, slots, seat, wanted, done)
        == subject.adds(figure, batch * batch_size, wanted)
    }
  } by {
    nears_are_enough(subject, figure, slots, seat, batch, bound, done)
  }
}

// Returns how many of the first `wanted` lanes put the town on the wrong side of its threshold.
inline fn crossed_lanes(errors: Short, near: Near, wanted: Size) -> Int {
  proved require 0 < wanted <= batch_size
  claim result
    == range_list(0, wanted).sum(k => Int((errors[k] >= near.gap) != (near.way is :lost)))

  funded = masks.bitmask_x64(k => errors[k] >= near.gap)
  truly_funded = 0 -% u64(Int(near.way))  // Every bit is set for :lost, and none for :gained.
  crossed = (funded ^ truly_funded) & (u64.max_value() >> ((batch_size - wanted) & 63))
  proof bits_are_counted(crossed, errors, near, wanted, 64)
  crossed.count_ones()
}

// Moves a block's nets from the slots to the job's sums.
inline fn collect_nets(edit sums: Sums, subject: Subject, slots: [Slot]) {
  proved require subject.is_towns and slots.size <= subject.truths.size
  claim every figure: Figure {
    sums.get(figure) == counted(old sums, slots, subject, figure)
  }

  (start, group) = (subject.family.start, subject.block.group)
  for i, each in slots {
    nets = add_lanes(each.nets)
    for seat in 0..group.size {
      invariant every figure: Figure {
        sums.get(figure) == counted(
          old sums,
          slots[..i + Int(figure.setting < group.first + seat)],
          subject,
          figure,
        )
      }

      sums.add(Figure { setting: group.first + seat, kind: :net(start + i) }, nets[seat])
    }
  }
}

// Returns the sum of each row.
inline fn add_lanes(rows: [Half; group_size]) -> [i32; group_size] {
  claim every seat in 0..group_size { result[seat] == slot.lanes_sum(rows[seat], lane_count) }

  var pairs = [[u32(0); 16]; group_size]
  for seat in 0..group_size {
    for k in 0..16 {
      pairs[seat][k] = u32.wrap(i32(rows[seat][2 * k]) + rows[seat][2 * k + 1])
    }
  }

  var total = [u32(0); 16], sums = [i32(0); group_size]
  for column in deck.transpose(pairs) {
    for k in 0..16 { total[k] = total[k] +% column[k] }
  }

  for seat in 0..group_size {
    sums[seat] = i32.wrap(total[seat] +% total[group_size + seat])
  }

  sums
}

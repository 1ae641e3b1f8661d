// Simulates and counts a family in 32-bit lanes, which can hold anything that the limits allow.
part of job

// Simulates half of a batch for one setting, and counts its wanted lanes.
simd fn Worker.run_wide(
  edit self,
  subject: Subject,
  seat: Seat,
  batch: Size,
  half: Size,
  edit dice: LaneDice,
) {
  require half < 2
  proved require seat < subject.block.group.size
    and subject.block.is_simulated(batch, half * lane_count)
  proved require subject.has_parent(@held)
  proved require are_at(
    dice,
    subject.block.run(seat, batch, half * lane_count),
    subject.family.depth,
    subject.family.index,
  )
  claim are_at(
    dice,
    subject.block.run(seat, batch, half * lane_count),
    subject.family.depth,
    subject.family.index + 1,
  )
  claim subject.has_passed_down(
    @held,
    old @held,
    batch,
    u8(1 << seat),
    half * lane_count,
    (half + 1) * lane_count,
  )
  claim every figure: Figure {
    first = batch * batch_size + half * lane_count
    @sums.get(figure)
      == (old @sums).get(figure)
        + if figure.setting == subject.block.group.first + seat {
          subject.adds(figure, first, min(subject.block.runs - first, lane_count))
        } else {
          0
        }
  }

  simd.enable_gathers()
  simd512.enable()
  (block, family, depth) = (subject.block, subject.family, subject.family.depth)
  spec run = block.run(seat, batch, half * lane_count)
  var parents: Row = [0; lane_count]
  if depth > 0 {
    spot = Spot { place: family.parent, batch, seat }
    (errors, truth) =
      (@held[depth - 1].half(spot, half), block.table.levels[depth - 1].counts[family.index])
    for k in 0..lane_count { parents[k] = errors[k] + truth }
    prove every k in 0..lane_count {
      block.is_held(@held, spot, half * lane_count + k, depth - 1, family.index)
    }
  }

  setting = block.group.first + seat
  @wide.grow_to(subject.truths.size, [0; lane_count])
  edit rows = @wide[..subject.truths.size]
  lanes.simulate(
    block.table,
    family,
    block.trial.samplers[setting][depth],
    parents,
    edit dice,
    edit rows,
    proof_only(run),
  )

  first = batch * batch_size + half * lane_count
  wanted: Size = min(block.runs - first, lane_count)
  prove every i in 0..rows.size { lanes.are_counts(rows[i]) } by {
    lanes.counts_are_in_range(rows[i], run, depth, family.start + i)
  }

  count_errors(edit @sums, subject, setting, rows, first, wanted)
  if subject.is_towns {
    count_wide_crossings(edit @sums, subject, setting, rows, first, wanted)
  } else {
    hold_halves(edit @held[depth], subject.truths, rows, batch, seat, half)
  }
}

spec fn first_lanes(row: Row, wanted: Int) -> [Int] {
  require 0 <= wanted <= lane_count

  range_list(0, wanted).map(k => Int(row[k]))
}

spec fn are_rows(subject: Subject, setting: Size, rows: [Row], first: Int, wanted: Int) -> Bool {
  0 <= wanted <= lane_count and rows.size == subject.truths.size and every i in 0..rows.size {
    lanes.are_counts(rows[i])
      and subject.are_counts(first_lanes(rows[i], wanted), setting, i, first)
  }
}

inline fn hold_halves(
  edit held: Held,
  truths: [Population],
  rows: [Row],
  batch: Size,
  seat: Seat,
  half: Size,
) {
  require half < 2, truths.size == rows.size
  proved require every row in rows { lanes.are_counts(row) }
  claim every spot: Spot {
    every k in 0..batch_size {
      held.error(spot, k)
        == if spot.place < rows.size
            and spot.batch == batch
            and spot.seat == seat
            and k / lane_count == half {
              rows[spot.place][k % lane_count] - truths[spot.place]
            } else {
              (old held).error(spot, k)
            }
    }
  }

  for i, row in rows {
    var errors: Row = [0; lane_count]
    for k in 0..lane_count { errors[k] = row[k] -% truths[i] }
    held.set_half(Spot { place: i, batch, seat }, half, errors)
  }
}

// Adds the family's distance, and its towns' nets.
inline fn count_errors(
  edit sums: Sums,
  subject: Subject,
  setting: Size,
  rows: [Row],
  first: Size,
  wanted: Size,
) {
  proved require are_rows(subject, setting, rows, first, wanted)
  claim every figure: Figure {
    sums.get(figure)
      == (old sums).get(figure)
        + if figure.setting == setting and figure.kind is not :crossed(_, _) {
          subject.adds(figure, first, wanted)
        } else {
          0
        }
  }

  whole = Figure { setting, kind: :distance(subject.family.depth) }
  var distance = 0
  for i, row in rows {
    invariant distance == subject.first_places_add(whole, i, first, wanted)
    invariant every figure: Figure {
      sums.get(figure)
        == (old sums).get(figure)
          + if figure.setting == setting
              and figure.kind is :net(town)
              and town < subject.family.start + i {
                subject.adds(figure, first, wanted)
              } else {
                0
              }
    } by {
      subjects.what_is_left_out(subject, figure, first, wanted)
    }

    errors = row_errors(row, subject.truths[i], wanted)
    proof subjects.one_more_place(subject, whole, i, first, first_lanes(row, wanted))
    distance += errors.distance
    if subject.is_towns {
      net = Figure { setting, kind: :net(subject.family.start + i) }
      proof subjects.one_more_place(subject, net, i, first, first_lanes(row, wanted))
      sums.add(net, errors.net)
    }
  }

  if subject.family.is_owned { sums.add(whole, distance) }
}

// Every bit is set in the first `wanted` lanes, and none in the rest.
inline fn lane_mask(wanted: Size) -> Row {
  claim every k in 0..lane_count {
    result[k] == if k < wanted { -1 } else { 0 }
  }

  var mask: Row = [0; lane_count]
  for k in 0..lane_count {
    mask[k] = if k < wanted { -1 } else { 0 }
  }

  mask
}

// Sums over a row's lanes of the error, and of its size.
data Errors { net: Int, distance: Int }

inline fn row_errors(row: Row, truth: Population, wanted: Size) -> Errors {
  proved require lanes.are_counts(row) and wanted <= lane_count
  claim result.net == first_lanes(row, wanted).sum(count => count - truth)
  claim result.distance == first_lanes(row, wanted).sum(count => max(count - truth, truth - count))

  mask = lane_mask(wanted)
  var net = 0, above = 0
  for k in 0..lane_count {
    invariant net == first_lanes(row, wanted)[..min(k, wanted)].sum(count => count - truth)
    invariant 2 * above - net
      == first_lanes(row, wanted)[..min(k, wanted)].sum(count => max(count - truth, truth - count))

    error = (row[k] -% truth) & mask[k]
    net += error
    above += max(error, 0)
  }

  Errors { net, distance: 2 * above - net }
}

inline fn count_wide_crossings(
  edit sums: Sums,
  subject: Subject,
  setting: Size,
  rows: [Row],
  first: Size,
  wanted: Size,
) {
  proved require subject.is_towns and are_rows(subject, setting, rows, first, wanted)
  claim every figure: Figure {
    sums.get(figure)
      == (old sums).get(figure)
        + if figure.setting == setting and figure.kind is :crossed(_, _) {
          subject.adds(figure, first, wanted)
        } else {
          0
        }
  } by {
    subjects.what_is_left_out(subject, figure, first, wanted)
  }

  for i, threshold in subject.block.trial.thresholds {
    invariant every figure: Figure {
      sums.get(figure)
        == (old sums).get(figure)
          + if figure.setting == setting and figure.kind is :crossed(done, _) and done < i {
            subject.adds(figure, first, wanted)
          } else {
            0
          }
    }

    (gained, lost) = lane_crossings(threshold, rows, subject.truths)
    (gains, losses) =
      (Figure { setting, kind: :crossed(i, :gained) }, Figure { setting, kind: :crossed(i, :lost) })
    proof lanes_add_up(subject, gains, rows, first, wanted, rows.size)
    proof lanes_add_up(subject, losses, rows, first, wanted, rows.size)
    prove every k in 0..wanted {
      gained[k] == by_lane(subject, gains, rows, wanted, rows.size)[k]
        and lost[k] == by_lane(subject, losses, rows, wanted, rows.size)[k]
    } by {
      lane_is_scored(subject, setting, i, rows, wanted, k)
    }

    prove first_lanes(gained, wanted) == by_lane(subject, gains, rows, wanted, rows.size)
    prove first_lanes(lost, wanted) == by_lane(subject, losses, rows, wanted, rows.size)
    sums.add(gains, masked_sum(gained, wanted))
    sums.add(losses, masked_sum(lost, wanted))
  }
}

// Returns how many towns each lane wrongly funds, and how many it wrongly refuses.
inline fn lane_crossings(threshold: Boundary, rows: [Row], truths: [Population]) -> (Row, Row) {
  require truths.size == rows.size <= i32.max_value()
  proved require every row in rows { lanes.are_counts(row) }
  claim every k in 0..lane_count {
    result.0[k] == range_list(0, rows.size).sum(i => Int(truths[i] < threshold <= rows[i][k]))
      and result.1[k] == range_list(0, rows.size).sum(i => Int(rows[i][k] < threshold <= truths[i]))
  }

  var gained: Row = [0; lane_count], lost: Row = [0; lane_count]
  for done, row in rows {
    invariant every k in 0..lane_count {
      0 <= gained[k] <= done
        and 0 <= lost[k] <= done
        and gained[k] == range_list(0, done).sum(i => Int(truths[i] < threshold <= rows[i][k]))
        and lost[k] == range_list(0, done).sum(i => Int(rows[i][k] < threshold <= truths[i]))
    }

    // No count is negative or reaches the largest i32, so one of the two tests always fails.
    is_funded = truths[done] >= threshold
    gains_from: i32 = if is_funded { i32.max_value() } else { threshold }
    loses_below: i32 = if is_funded { threshold } else { 0 }
    for k in 0..lane_count {
      gained[k] = gained[k] +% if row[k] >= gains_from { 1 } else { 0 }
      lost[k] = lost[k] +% if row[k] < loses_below { 1 } else { 0 }
    }
  }

  (gained, lost)
}

inline fn masked_sum(row: Row, wanted: Size) -> Int {
  proved require wanted <= lane_count
  claim result == first_lanes(row, wanted).sum()

  mask = lane_mask(wanted)
  var sum = 0
  for k in 0..lane_count {
    invariant sum == first_lanes(row, wanted)[..min(k, wanted)].sum()

    sum += row[k] & mask[k]
  }

  sum
}

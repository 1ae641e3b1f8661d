// Simulates and counts a family in 32-bit lanes, which can hold anything that the limits allow.
part of job

// Simulates half of a batch for one setting, and counts the lanes that have a bit in `counted`.
simd fn Worker.run_wide(
  edit self,
  trial: Trial,
  subject: Subject,
  setting: Size,
  batch: Size,
  half: Size,
  counted: u32,
  edit dice: LaneDice,
) {
  require half < 2

  simd.enable_gathers()
  simd512.enable()
  (truths, depth, overall) = (subject.truths, subject.family.depth, subject.group.first + setting)
  sampler = trial.samplers[overall][depth]
  @wide.grow_to(truths.size, [0; lane_count])
  edit family = @wide[..truths.size]
  if depth == 0 {
    family[0] = lanes.publish_total(truths[0], sampler, edit dice)
  } else {
    total = truths.sum(truth => Int(truth))
    var totals =
      @held[depth - 1].half(Spot { place: subject.family.parent, batch, seat: setting }, half)
    for k in 0..lane_count { totals[k] += i32(total) }
    lanes.divide(truths, totals, sampler, edit dice, edit family)
  }

  var wanted: Row = [0; lane_count], distance = 0
  for k in 0..lane_count {
    wanted[k] = if (counted >> k) & 1 == 1 { -1 } else { 0 }
  }

  for i, row in family {
    errors = row_errors(row, truths[i], wanted)
    distance += errors.distance
    if subject.is_towns {
      @sums.add(Figure { setting: overall, kind: :net(subject.family.start + i) }, errors.net)
    } else {
      var each: Row = [0; lane_count]
      for k in 0..lane_count { each[k] = row[k] -% truths[i] }
      @held[depth].set_half(Spot { place: i, batch, seat: setting }, half, each)
    }
  }

  if subject.family.is_owned {
    @sums.add(Figure { setting: overall, kind: :distance(depth) }, distance)
  }

  if not subject.is_towns { return }
  for i, threshold in trial.thresholds {
    var crossed = Crossed {}
    crossed.add(threshold, family, truths, wanted)
    @sums.add(Figure { setting: overall, kind: :crossed(2 * i) }, crossed.gained)
    @sums.add(Figure { setting: overall, kind: :crossed(2 * i + 1) }, crossed.lost)
  }
}

// Sums over a row's lanes of the error, and of its size.
data Errors { net: Int, distance: Int }

// Each level adds less than 2^18 to an error, so 32 lanes of 100 levels' errors fit in an i32.
inline fn row_errors(row: Row, truth: Population, wanted: Row) -> Errors {
  var net: i32 = 0, above: i32 = 0
  for k in 0..lane_count {
    error = (row[k] -% truth) & wanted[k]
    net = net +% error
    above = above +% max(error, 0)
  }

  Errors { net, distance: 2 * Int(above) - net }
}

// A lane counts each town at most once, so it can't overflow.
inline fn Crossed.add(
  edit self,
  threshold: Boundary,
  family: [Row],
  truths: [Population],
  wanted: Row,
) {
  require truths.size == family.size

  var gained: Row = [0; lane_count], lost: Row = [0; lane_count]
  for i, row in family {
    // No count is negative or reaches the largest i32, so one of the two tests always fails.
    is_funded = truths[i] >= threshold
    gains_from: i32 = if is_funded { i32.max_value() } else { threshold }
    loses_below: i32 = if is_funded { threshold } else { 0 }
    for k in 0..lane_count {
      gained[k] = gained[k] +% if row[k] >= gains_from { 1 } else { 0 }
      lost[k] = lost[k] +% if row[k] < loses_below { 1 } else { 0 }
    }
  }

  var all_gained = 0, all_lost = 0
  for k in 0..lane_count {
    all_gained += gained[k] & wanted[k]
    all_lost += lost[k] & wanted[k]
  }

  @gained += all_gained
  @lost += all_lost
}

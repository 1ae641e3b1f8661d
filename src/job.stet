// One core's share of a tally: every setting, for some runs of one section.
//
// Each family is tried in 16-bit lanes, for a whole group of settings. Any setting that's too loud
// for those, or that they give up on, is then simulated from the same dice in 32-bit lanes.
import hint
import masks
import cpu/simd
import cpu/simd512
import ./board { Boundary }
import ./deck { BatchDice }
import ./held { Held }
import ./lanes { LaneDice, Row, lane_count }
import ./narrow { Member, Search, SplitRolls, Unsigned, max_error, max_family }
import ./outline { Near, Outline }
import ./places { Population, Table }
import ./plan { Group, Plan }
import ./sections { Family, Section }
import ./slot { Half, Seat, Short, Slot, batch_size, each_seat, group_size }
import ./trial { Trial }

pub data Job { section: Size, first_run: Size, end_run: Size }

// Sums over the runs of the towns that wrongly reached a threshold, and that wrongly fell short.
pub data Crossed { gained: Int = 0, lost: Int = 0 }

pub data Sums {
  distances: List<List<i128>>,  // By setting, and then by depth.
  crossed: List<List<Int>>,  // By setting. Each threshold has the towns that gained, and then lost.
  nets: List<Int>,  // By the section's town, and then by setting.
}

// The family that's being simulated, and the group of settings that it's for.
data Subject {
  family: Family,
  truths: [Population],
  is_towns: Bool,
  group: read Group,
  by_size: [Member],
  nears: [Near],
  error_limit: Int,
  batches: Size,
  first_net: Size,  // The first town's position in `Sums.nets`.
}

type Worker {
  sums: Sums,
  held: List<Held>,  // Each level's latest family, by place, batch and setting. Towns aren't held.
  slots: List<Slot>,
  draw_sums: [Short; group_size] = [[0; batch_size]; group_size],
  searches: [Search; group_size] = [Search(); group_size],
  wide: List<Row> = [],
}

pub fn run(table: Table, trial: Trial, plan: Plan, section: Section, job: Job) -> Sums {
  var worker = Worker(table, trial, plan, section)
  block_runs = plan.batches * batch_size
  for first_run in job.first_run..job.end_run by block_runs {
    runs = min(block_runs, job.end_run - first_run)
    starts = List.filled_by(runs.ceil_div(batch_size), batch => {
      first = first_run + batch * batch_size
      [LaneDice.for_runs(trial.seed, first), LaneDice.for_runs(trial.seed, first + lane_count)]
    })

    for group in plan.groups {
      var dice = section.spans.map(span => starts.map(pair => [
        pair[0].after(span.leap),
        pair[1].after(span.leap),
      ]))
      section.each_family(table, family => {
        outline = plan.outlines[job.section][family.depth]
        is_towns = family.depth == table.town_depth()
        subject = Subject {
          family,
          truths: table.levels[family.depth].counts[family.start..family.end],
          is_towns,
          group,
          by_size: outline.by_size(family.index),
          nears: outline.nears_of(family.index),
          error_limit: if is_towns { plan.town_limit } else { max_error },
          batches: plan.batches,
          first_net: if is_towns {
            (family.start - section.first_town(table)) * trial.setting_count()
          } else {
            0
          },
        }

        worker.run_block(trial, subject, outline.has(family.index), edit dice[family.depth], runs)
      })
    }
  }

  worker.sums
}

fn Worker.new(table: Table, trial: Trial, plan: Plan, section: Section) -> Worker {
  (bounds, towns) = (table.towns().bounds[..], section.spans[table.town_depth()])
  settings = trial.setting_count()
  var slots = 0
  for span in section.spans { slots = max(slots, min(span.widest, max_family)) }
  Worker {
    sums: Sums {
      distances: List.filled(settings, List.filled(table.levels.size, 0)),
      crossed: List.filled(settings, List.filled(2 * trial.thresholds.size, 0)),
      nets: List.filled((bounds[towns.end] - bounds[towns.first]) * settings, 0),
    },
    held: section.spans[..table.town_depth()].map(
      span => Held(plan.batches * plan.groups[0].size * span.widest)
    ),
    slots: List.filled(slots, Slot {}),
  }
}

// Where the group's rows for a place start, in a level's `Held`.
fn Subject.own_row(self, batch: Size, place: Size) -> Size {
  (place * @batches + batch) * @group.size
}

fn Subject.parent_row(self, batch: Size, setting: Size) -> Size {
  @own_row(batch, @family.parent) + setting
}

// Returns a bit for each setting that's worth trying in 16-bit lanes. A draw's average size is
// about a twentieth of its reach, and a family's have to add up to less than 2^16.
fn Subject.narrow_settings(self) -> u8 {
  var settings: u8 = 0
  if @family.depth == 0 { return 0 }
  for setting, reach in @group.decks[@family.depth].reaches {
    if reach is some(size) and @truths.size * size < 1 << 20 { settings |= 1 << setting }
  }

  settings
}

// A bit for each lane that holds one of the `runs`. The last batch may have lanes to spare.
fn wanted_lanes(runs: Int) -> u64 { u64.max_value() >> (batch_size - min(runs, batch_size)) }

simd fn Worker.run_block(
  edit self,
  trial: Trial,
  subject: Subject,
  is_outlined: Bool,
  edit dice: [BatchDice],
  runs: Size,
) {
  simd512.enable()
  tried = if is_outlined { subject.narrow_settings() } else { 0 }
  all = u8((1 << subject.group.size) - 1)
  size = if tried == 0 { 0 } else { subject.truths.size }
  for i, edit each in @slots[..size] { each.assign(subject.truths[i]) }
  for batch, edit pair in dice {
    start = copy pair
    wanted = wanted_lanes(runs - batch * batch_size)
    done = if tried == 0 { 0 } else { @run_narrow(subject, tried, batch, wanted, edit pair) }
    each_seat(all & ~done, setting => {
      pair = start
      for half in 0..2 {
        lanes = u32.wrap(wanted >> (half * lane_count))
        if lanes != 0 {
          @run_wide(trial, subject, setting, batch, half, lanes, edit pair[half])
        }
      }
    })
  }

  if not subject.is_towns { return }
  for i, each in @slots[..size] {
    nets = add_lanes(each.nets)
    first = subject.first_net + i * trial.setting_count() + subject.group.first
    for seat, edit sum in @sums.nets[first..first + subject.group.size] { sum += nets[seat] }
  }
}

// Returns the sum of each row.
inline fn add_lanes(rows: [Half; group_size]) -> [i32; group_size] {
  var pairs = [[u32(0); 16]; group_size]
  for seat in 0..group_size {
    for k in 0..16 {
      pairs[seat][k] = u32.wrap(i32(rows[seat][2 * k]) + rows[seat][2 * k + 1])
    }
  }

  var total = [u32(0); 16], sums = [i32(0); group_size]
  for column in deck.transpose(pairs) {
    for k in 0..16 { total[k] = total[k] +% column[k] }
  }

  for seat in 0..group_size {
    sums[seat] = i32.wrap(total[seat] +% total[group_size + seat])
  }

  sums
}

// Returns a bit for each of the `seats` that it finished.
simd fn Worker.run_narrow(
  edit self,
  subject: Subject,
  seats: u8,
  batch: Size,
  wanted: u64,
  edit dice: BatchDice,
) -> u8 {
  hint.no_inline()
  simd512.enable()
  (size, depth) = (subject.truths.size, subject.family.depth)
  cards = subject.group.decks[depth]
  edit slots = @slots[..size]
  cards.draw(edit dice, edit slots, edit @draw_sums)
  rolls = SplitRolls([dice[0].roll(), dice[1].roll()])

  parents = @held[depth - 1].short[subject.parent_row(batch, 0)..]
  each_seat(seats, seat => {
    reach = cards.reaches[seat] else panic("the setting is in the deck")
    @searches[seat].start(i16(size), reach, @draw_sums[seat], parents[seat])
  })

  var done =
    narrow.find_cuts(edit @searches, seats, edit slots, subject.by_size, subject.error_limit)
  each_seat(done, seat => {
    var distances: Unsigned = [0; batch_size]
    adds_up = @searches[seat].apply(seat, edit slots, rolls, edit distances)
    counted = if adds_up { wanted } else { 0 }
    if counted != u64.max_value() { take_back(seat, edit slots, edit distances, counted) }
    if not adds_up {
      done &= ~(1 << seat)
      return
    }

    if subject.family.is_owned {
      var distance: u32 = 0
      for k in 0..batch_size { distance = distance +% distances[k] }
      @sums.distances[subject.group.first + seat][depth] += distance
    }

    if subject.is_towns {
      edit crossed = @sums.crossed[subject.group.first + seat][..]
      count_crossings(edit crossed, seat, slots, subject.nears, @searches[seat].error_bound, wanted)
    } else {
      edit rows = @held[depth].short[..]
      for i, each in slots { rows[subject.own_row(batch, i) + seat] = each.rows[seat] }
    }
  })

  done
}

// Takes the lanes that aren't `counted` back out of the sums.
inline fn take_back(seat: Seat, edit slots: [Slot], edit distances: Unsigned, counted: u64) {
  var spare: Short = [0; batch_size]
  for k in 0..batch_size {
    spare[k] = if (counted >> k) & 1 == 1 { 0 } else { -1 }
  }

  for k in 0..batch_size { distances[k] &= ~u16.wrap(spare[k]) }
  for edit each in slots {
    var errors: Short = [0; batch_size]
    for k in 0..batch_size { errors[k] = each.rows[seat][k] & spare[k] }
    edit net = each.nets[seat]
    for k in 0..lane_count { net[k] = net[k] -% errors[k] -% errors[lane_count + k] }
  }
}

inline fn count_crossings(
  edit crossed: [Int],
  seat: Seat,
  slots: [Slot],
  nears: [Near],
  bound: Int,
  wanted: u64,
) {
  for near in nears {
    if near.distance > bound { break }
    row = slots[Int(near.position)].rows[seat]
    funded = masks.bitmask_x64(k => row[k] >= near.gap)
    truly_funded = 0 -% u64(near.counter & 1)
    crossed[Int(near.counter)] += ((funded ^ truly_funded) & wanted).count_ones()
  }
}

// Simulates half of a batch for one setting, and counts the lanes that have a bit in `counted`.
simd fn Worker.run_wide(
  edit self,
  trial: Trial,
  subject: Subject,
  setting: Size,
  batch: Size,
  half: Size,
  counted: u32,
  edit dice: LaneDice,
) {
  require half < 2

  hint.no_inline()
  simd.enable_gathers()
  simd512.enable()
  (truths, depth, overall) = (subject.truths, subject.family.depth, subject.group.first + setting)
  sampler = trial.samplers[overall][depth]
  @wide.grow_to(truths.size, [0; lane_count])
  edit family = @wide[..truths.size]
  if depth == 0 {
    family[0] = lanes.publish_total(truths[0], sampler, edit dice)
  } else {
    total = truths.sum(truth => Int(truth))
    var totals = @held[depth - 1].half(subject.parent_row(batch, setting), half)
    for k in 0..lane_count { totals[k] += i32(total) }
    lanes.divide(truths, totals, sampler, edit dice, edit family)
  }

  var wanted: Row = [0; lane_count], distance = 0
  for k in 0..lane_count {
    wanted[k] = if (counted >> k) & 1 == 1 { -1 } else { 0 }
  }

  for i, row in family {
    errors = row_errors(row, truths[i], wanted)
    distance += errors.distance
    if subject.is_towns {
      @sums.nets[subject.first_net + i * trial.setting_count() + overall] += errors.net
    } else {
      var each: Row = [0; lane_count]
      for k in 0..lane_count { each[k] = row[k] -% truths[i] }
      @held[depth].set_half(subject.own_row(batch, i) + setting, half, each)
    }
  }

  if subject.family.is_owned { @sums.distances[overall][depth] += distance }
  if not subject.is_towns { return }
  for i, threshold in trial.thresholds {
    var crossed = Crossed {}
    crossed.add(threshold, family, truths, wanted)
    @sums.crossed[overall][2 * i] += crossed.gained
    @sums.crossed[overall][2 * i + 1] += crossed.lost
  }
}

// Sums over a row's lanes of the error, and of its size.
data Errors { net: Int, distance: Int }

// Each level adds less than 2^18 to an error, so 32 lanes of 100 levels' errors fit in an i32.
inline fn row_errors(row: Row, truth: Population, wanted: Row) -> Errors {
  var net: i32 = 0, above: i32 = 0
  for k in 0..lane_count {
    error = (row[k] -% truth) & wanted[k]
    net = net +% error
    above = above +% max(error, 0)
  }

  Errors { net, distance: 2 * Int(above) - net }
}

// A lane counts each town at most once, so it can't overflow.
inline fn Crossed.add(
  edit self,
  threshold: Boundary,
  family: [Row],
  truths: [Population],
  wanted: Row,
) {
  require truths.size == family.size

  var gained: Row = [0; lane_count], lost: Row = [0; lane_count]
  for i, row in family {
    // No count is negative or reaches the largest i32, so one of the two tests always fails.
    is_funded = truths[i] >= threshold
    gains_from: i32 = if is_funded { i32.max_value() } else { threshold }
    loses_below: i32 = if is_funded { threshold } else { 0 }
    for k in 0..lane_count {
      gained[k] = gained[k] +% if row[k] >= gains_from { 1 } else { 0 }
      lost[k] = lost[k] +% if row[k] < loses_below { 1 } else { 0 }
    }
  }

  var all_gained = 0, all_lost = 0
  for k in 0..lane_count {
    all_gained += gained[k] & wanted[k]
    all_lost += lost[k] & wanted[k]
  }

  @gained += all_gained
  @lost += all_lost
}

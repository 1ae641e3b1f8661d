// One core's share of a tally: every setting, for some runs of one section.
//
// Each family is tried in 16-bit lanes, for a whole group of settings. Any setting that's too loud
// for those, or that they give up on, is then simulated from the same dice in 32-bit lanes.
import hint
import masks
import cpu/simd
import cpu/simd512
import ./board { Boundary }
import ./deck { BatchDice, Deck, Hand, Short, batch_size, group_size }
import ./held { Held }
import ./lanes { LaneDice, Row, lane_count }
import ./narrow { Member, Net, Noisy, Search, SplitRolls, Unsigned, max_error, max_family }
import ./outline { Near, Outline }
import ./places { Population, Table }
import ./plan { Group, Plan }
import ./sections { Family, Section }
import ./trial { Trial }

pub data Job { section: Size, first_run: Size, end_run: Size }

// Sums over the runs of the towns that wrongly reached a threshold, and that wrongly fell short.
pub data Crossed { gained: Int = 0, lost: Int = 0 }

pub data Sums {
  distances: List<List<i128>>,  // By setting, and then by depth.
  crossed: List<List<Int>>,  // By setting. Each threshold has the towns that gained, and then lost.
  nets: List<Int>,  // By the section's town, and then by setting.
}

// The family that's being simulated, and the group of settings that it's for.
data Subject {
  family: Family,
  truths: [Population],
  is_towns: Bool,
  group: read Group,
  by_size: [Member],
  nears: [Near],
  error_limit: Int,
  parent_rows: Size,  // How many rows the level above holds for each batch and setting.
  own_rows: Size,
  first_net: Size,  // The first town's position in `Sums.nets`.
}

// Room for one batch in 16-bit lanes. Each list is by setting, and then by place.
data Scratch {
  hands: List<Hand>,
  draws: List<Short>,
  smalls: List<Short>,
  nets: List<Net>,  // These add up a whole block.
  draw_sums: [Short; group_size] = [[0; batch_size]; group_size],
  searches: [Search; group_size] = [Search(); group_size],
}

type Worker {
  sums: Sums,
  held: List<Held>,  // Each level's latest family, by batch, setting and place. Towns aren't held.
  scratch: Scratch,
  wide: List<Row> = [],
}

// A search that has taken this many passes is given up.
const max_passes = 40

pub fn run(table: Table, trial: Trial, plan: Plan, section: Section, job: Job) -> Sums {
  var worker = Worker(table, trial, plan, section)
  block_runs = plan.batches * batch_size
  for first_run in job.first_run..job.end_run by block_runs {
    runs = min(block_runs, job.end_run - first_run)
    starts = List.filled_by(runs.ceil_div(batch_size), batch => {
      first = first_run + batch * batch_size
      [LaneDice.for_runs(trial.seed, first), LaneDice.for_runs(trial.seed, first + lane_count)]
    })

    for group in plan.groups {
      var dice = section.spans.map(span => starts.map(pair => [
        pair[0].after(span.leap),
        pair[1].after(span.leap),
      ]))
      section.each_family(table, family => {
        outline = plan.outlines[job.section][family.depth]
        is_towns = family.depth == table.town_depth()
        subject = Subject {
          family,
          truths: table.levels[family.depth].counts[family.start..family.end],
          is_towns,
          group,
          by_size: outline.by_size(family.index),
          nears: outline.nears_of(family.index),
          error_limit: if is_towns { plan.town_limit } else { max_error },
          parent_rows: section.spans[max(family.depth - 1, 0)].widest,
          own_rows: section.spans[family.depth].widest,
          first_net: if is_towns {
            (family.start - section.first_town(table)) * trial.setting_count()
          } else {
            0
          },
        }

        worker.run_block(trial, subject, outline.has(family.index), edit dice[family.depth], runs)
      })
    }
  }

  worker.sums
}

fn Worker.new(table: Table, trial: Trial, plan: Plan, section: Section) -> Worker {
  (bounds, towns) = (table.towns().bounds[..], section.spans[table.town_depth()])
  settings = trial.setting_count()
  var rows = 0
  for span in section.spans { rows = max(rows, group_size * min(span.widest, max_family)) }
  Worker {
    sums: Sums {
      distances: List.filled(settings, List.filled(table.levels.size, 0)),
      crossed: List.filled(settings, List.filled(2 * trial.thresholds.size, 0)),
      nets: List.filled((bounds[towns.end] - bounds[towns.first]) * settings, 0),
    },
    held: section.spans[..table.town_depth()].map(
      span => Held(plan.batches * plan.groups[0].size * span.widest)
    ),
    scratch: Scratch {
      hands: List.filled(rows / group_size, Hand {}),
      draws: List.filled(rows, [0; batch_size]),
      smalls: List.filled(rows, [0; batch_size]),
      nets: List.filled(rows, [0; lane_count]),
    },
  }
}

fn Subject.parent_row(self, batch: Size, setting: Size) -> Size {
  (batch * @group.size + setting) * @parent_rows + @family.parent
}

fn Subject.own_row(self, batch: Size, setting: Size) -> Size {
  (batch * @group.size + setting) * @own_rows
}

// Returns a bit for each setting that's worth trying in 16-bit lanes. A draw's average size is
// about a twentieth of its reach, and a family's have to add up to less than 2^16.
fn Subject.narrow_settings(self) -> u64 {
  var settings: u64 = 0
  if @family.depth == 0 { return 0 }
  for setting, reach in @group.decks[@family.depth].reaches {
    if reach is some(size) and @truths.size * size < 1 << 20 { settings |= 1 << setting }
  }

  settings
}

inline fn each_bit(bits: u64, visit: fn(Size)) {
  var rest = bits
  while rest != 0 {
    visit(masks.first_set_bit(rest))
    rest = masks.clear_first_set_bit(rest)
  }
}

// A bit for each lane that holds one of the `runs`. The last batch may have lanes to spare.
fn wanted_lanes(runs: Int) -> u64 { u64.max_value() >> (batch_size - min(runs, batch_size)) }

simd fn Worker.run_block(
  edit self,
  trial: Trial,
  subject: Subject,
  is_outlined: Bool,
  edit dice: [BatchDice],
  runs: Size,
) {
  simd512.enable()
  tried = if is_outlined { subject.narrow_settings() } else { 0 }
  all = (u64(1) << subject.group.size) - 1
  for batch, edit pair in dice {
    start = copy pair
    wanted = wanted_lanes(runs - batch * batch_size)
    done = if tried == 0 { 0 } else { @run_narrow(subject, tried, batch, wanted, edit pair) }
    each_bit(all & ~done, setting => {
      pair = start
      for half in 0..2 {
        lanes = u32.wrap(wanted >> (half * lane_count))
        if lanes != 0 {
          @run_wide(trial, subject, setting, batch, half, lanes, edit pair[half])
        }
      }
    })
  }

  size = subject.truths.size
  each_bit(tried, setting => {
    edit nets = @scratch.nets.chunk(setting, size)
    if subject.is_towns {
      edit sums = @sums.nets[subject.first_net + subject.group.first + setting..]
      for i, net in nets {
        var sum: i32 = 0
        for k in 0..lane_count { sum = sum +% net[k] }
        sums[i * trial.setting_count()] += sum
      }
    }

    nets.fill([0; lane_count])
  })
}

// Returns a bit for each of the `settings` that it finished.
simd fn Worker.run_narrow(
  edit self,
  subject: Subject,
  settings: u64,
  batch: Size,
  wanted: u64,
  edit dice: BatchDice,
) -> u64 {
  hint.no_inline()
  simd512.enable()
  (size, depth) = (subject.truths.size, subject.family.depth)
  deck = subject.group.decks[depth]
  edit draws = @scratch.draws[..group_size * size]
  deck.draw(edit dice, edit @scratch.hands[..size], edit draws, edit @scratch.draw_sums)
  rolls = SplitRolls([dice[0].roll(), dice[1].roll()])

  edit smalls = @scratch.smalls[..group_size * size]
  edit searches = @scratch.searches
  each_bit(settings, setting => {
    noisy = noisy_of(subject, deck, draws, setting)
    parent = @held[depth - 1].short[subject.parent_row(batch, setting)]
    searches[setting].start(noisy, @scratch.draw_sums[setting], parent)
    searches[setting].watch(noisy, noisy.reach * 5 / 16, edit smalls.chunk(setting, size))
  })

  // The settings take each pass together, so that one's division overlaps the next one's work.
  var searching = settings, found: u64 = 0, bounds = [0; group_size]
  for _ in 0..max_passes {
    var wrong: u64 = 0
    each_bit(searching, setting => {
      is_right = searches[setting].try_cut(i16(size), smalls.chunk(setting, size))
      wrong |= u64(Int(not is_right)) << setting
    })

    each_bit(wrong, setting => searches[setting].step())
    each_bit(searching & ~wrong, setting => {
      noisy = noisy_of(subject, deck, draws, setting)
      bound = searches[setting].error_bound(noisy.reach)
      bounds[setting] = bound
      if bound > subject.error_limit { return }
      if searches[setting].misses_a_place(noisy, bound) {
        searches[setting].watch(noisy, bound, edit smalls.chunk(setting, size))
        wrong |= 1 << setting
      } else {
        found |= 1 << setting
      }
    })

    searching = wrong
    if searching == 0 { break }
  }

  var done: u64 = 0
  each_bit(found, setting => {
    edit rows = draws.chunk(setting, size)
    edit nets = @scratch.nets.chunk(setting, size)
    var distances: Unsigned = [0; batch_size]
    parent = @held[depth - 1].short[subject.parent_row(batch, setting)]
    adds_up =
      searches[setting].apply(edit rows, subject.truths, parent, rolls, edit nets, edit distances)
    counted = if adds_up { wanted } else { 0 }
    if counted != u64.max_value() { take_back(edit nets, edit distances, rows, counted) }
    if not adds_up { return }

    done |= 1 << setting
    if subject.family.is_owned {
      var distance: u32 = 0
      for k in 0..batch_size { distance = distance +% distances[k] }
      @sums.distances[subject.group.first + setting][depth] += distance
    }

    if subject.is_towns {
      edit crossed = @sums.crossed[subject.group.first + setting][..]
      count_crossings(edit crossed, rows, subject.nears, bounds[setting], wanted)
    } else {
      first = subject.own_row(batch, setting)
      @held[depth].short[first..first + size].copy_from(rows)
    }
  })

  done
}

inline fn noisy_of(subject: Subject, deck: Deck, draws: [Short], setting: Size) -> Noisy {
  reach = deck.reaches[setting] else panic("the setting is in the deck")
  Noisy { draws: draws.chunk(setting, subject.truths.size), reach, by_size: subject.by_size }
}

// Takes the lanes that aren't `counted` back out of the sums.
inline fn take_back(edit nets: [Net], edit distances: Unsigned, rows: [Short], counted: u64) {
  var spare: Short = [0; batch_size]
  for k in 0..batch_size {
    spare[k] = if (counted >> k) & 1 == 1 { 0 } else { -1 }
  }

  for k in 0..batch_size { distances[k] &= ~u16.wrap(spare[k]) }
  for i, edit net in nets {
    row = rows[i]
    for k in 0..lane_count {
      net[k] = net[k] -% (row[k] & spare[k]) -% (row[lane_count + k] & spare[lane_count + k])
    }
  }
}

inline fn count_crossings(
  edit crossed: [Int],
  rows: [Short],
  nears: [Near],
  bound: Int,
  wanted: u64,
) {
  for near in nears {
    if near.gap.abs() > bound { break }
    row = rows[Int(near.position)]
    funded = masks.bitmask_x64(k => row[k] >= near.gap)
    truly_funded = 0 -% u64(near.counter & 1)
    crossed[Int(near.counter)] += ((funded ^ truly_funded) & wanted).count_ones()
  }
}

// Simulates half of a batch for one setting, and counts the lanes that have a bit in `counted`.
simd fn Worker.run_wide(
  edit self,
  trial: Trial,
  subject: Subject,
  setting: Size,
  batch: Size,
  half: Size,
  counted: u32,
  edit dice: LaneDice,
) {
  require half < 2

  hint.no_inline()
  simd.enable_gathers()
  simd512.enable()
  (truths, depth, overall) = (subject.truths, subject.family.depth, subject.group.first + setting)
  sampler = trial.samplers[overall][depth]
  @wide.grow_to(truths.size, [0; lane_count])
  edit family = @wide[..truths.size]
  if depth == 0 {
    family[0] = lanes.publish_total(truths[0], sampler, edit dice)
  } else {
    total = truths.sum(truth => Int(truth))
    var totals = @held[depth - 1].half(subject.parent_row(batch, setting), half)
    for k in 0..lane_count { totals[k] += i32(total) }
    lanes.divide(truths, totals, sampler, edit dice, edit family)
  }

  var wanted: Row = [0; lane_count], distance = 0
  for k in 0..lane_count {
    wanted[k] = if (counted >> k) & 1 == 1 { -1 } else { 0 }
  }

  for i, row in family {
    errors = row_errors(row, truths[i], wanted)
    distance += errors.distance
    if subject.is_towns {
      @sums.nets[subject.first_net + i * trial.setting_count() + overall] += errors.net
    } else {
      var each: Row = [0; lane_count]
      for k in 0..lane_count { each[k] = row[k] -% truths[i] }
      @held[depth].set_half(subject.own_row(batch, setting) + i, half, each)
    }
  }

  if subject.family.is_owned { @sums.distances[overall][depth] += distance }
  if not subject.is_towns { return }
  for i, threshold in trial.thresholds {
    var crossed = Crossed {}
    crossed.add(threshold, family, truths, wanted)
    @sums.crossed[overall][2 * i] += crossed.gained
    @sums.crossed[overall][2 * i + 1] += crossed.lost
  }
}

// Sums over a row's lanes of the error, and of its size.
data Errors { net: Int, distance: Int }

// Each level adds less than 2^18 to an error, so 32 lanes of 100 levels' errors fit in an i32.
inline fn row_errors(row: Row, truth: Population, wanted: Row) -> Errors {
  var net: i32 = 0, above: i32 = 0
  for k in 0..lane_count {
    error = (row[k] -% truth) & wanted[k]
    net = net +% error
    above = above +% max(error, 0)
  }

  Errors { net, distance: 2 * Int(above) - net }
}

// A lane counts each town at most once, so it can't overflow.
inline fn Crossed.add(
  edit self,
  threshold: Boundary,
  family: [Row],
  truths: [Population],
  wanted: Row,
) {
  require truths.size == family.size

  var gained: Row = [0; lane_count], lost: Row = [0; lane_count]
  for i, row in family {
    // No count is negative or reaches the largest i32, so one of the two tests always fails.
    is_funded = truths[i] >= threshold
    gains_from: i32 = if is_funded { i32.max_value() } else { threshold }
    loses_below: i32 = if is_funded { threshold } else { 0 }
    for k in 0..lane_count {
      gained[k] = gained[k] +% if row[k] >= gains_from { 1 } else { 0 }
      lost[k] = lost[k] +% if row[k] < loses_below { 1 } else { 0 }
    }
  }

  var all_gained = 0, all_lost = 0
  for k in 0..lane_count {
    all_gained += gained[k] & wanted[k]
    all_lost += lost[k] & wanted[k]
  }

  @gained += all_gained
  @lost += all_lost
}

// All that a tally's jobs share, and how much each should take on at once.
import parallel
import ./board { Boundary }
import ./deck { Deck }
import ./figures { Figure }
import ./narrow { max_error }
import ./outline { Outline }
import ./places { Table }
import ./sections { Section }
import ./slot { batch_size, group_size }
import ./trial { Trial }

// A job takes each family through a *block* of batches before it goes on. That keeps the family's
// sums in the cache, and lets the processor learn the lengths of its loops.
pub const max_batches = 8
pub const max_block_runs = max_batches * batch_size

// A job holds a row for each batch, setting and place in the latest family of each level above the
// towns. Blocks shrink to keep to the first of these numbers, and groups to keep to the second.
const cached_rows = 1 << 14
const max_rows = 1 << 18

// Some consecutive settings, with a deck for each depth.
pub data Group { first: Size, size: Size, decks: List<Deck> }

pub spec fn Group.fits(self, table: Table, trial: Trial) -> Bool {
  0 < @size <= group_size
    and @first + @size <= trial.samplers.size
    and @decks.size == table.levels.size
    and every depth in 0..@decks.size {
      @decks[depth].reaches.size == @size and every seat in 0..@size {
        trial.samplers[@first + seat].size == table.levels.size
          and @decks[depth].stands_for(seat, trial.samplers[@first + seat][depth])
      }
    }
}

// Only towns are funded.
pub fn thresholds_at(table: Table, trial: Trial, depth: Size) -> [Boundary] {
  if depth == table.town_depth() { trial.thresholds[..] } else { trial.thresholds[..0] }
}

pub spec fn are_outlines(
  outlines: [Outline],
  table: Table,
  trial: Trial,
  section: Section,
  limit: Int,
) -> Bool {
  outlines.size == table.levels.size
    and section.spans.size == outlines.size
    and every depth in 0..outlines.size {
      every family in section.spans[depth].first..section.spans[depth].end {
        table.has_family(depth, family)
          and outlines[depth].fits(
            family,
            table.levels[depth].family(family),
            thresholds_at(table, trial, depth),
            limit,
          )
      }
    }
}

pub type Plan {
  pub readonly table: read Table,
  pub readonly trial: read Trial,
  pub readonly sections: List<Section>,
  pub readonly groups: List<Group>,
  pub readonly outlines: List<List<Outline>>,  // By section, and then by depth.
  pub readonly batches: Size,  // In a block.
  pub readonly town_limit: Int,  // The largest error that 16-bit lanes may give a town.
}
  claim sections.tile(@sections, @table)

  // Each setting is in just one group.
  claim @groups.size > 0 and every i, group in @groups {
    group.fits(@table, @trial)
      and group.first == (if i == 0 { 0 } else { @groups[i - 1].first + @groups[i - 1].size })
      and (i < @groups.size - 1 or group.first + group.size == @trial.samplers.size)
  }

  claim @outlines.size == @sections.size and every i in 0..@sections.size {
    are_outlines(@outlines[i], @table, @trial, @sections[i], @town_limit)
  }

  // A block's worth of a town's errors fits in a slot's nets.
  claim 0 < @batches <= max_batches
    and 0 <= @town_limit <= max_error
    and 2 * @town_limit * @batches <= 32_767

// Where a section's own places start at one level. After the last section, it's where they all end.
pub spec fn Plan.first_place(self, section: Int, depth: Int) -> Int {
  if not 0 <= depth < @table.levels.size { return 0 }
  level = @table.levels[depth]
  if not 0 <= section < @sections.size { return level.counts.size }
  level.bounds[@sections[section].spans[depth].first_owned]
}

pub spec fn Plan.first_town(self, section: Int) -> Int {
  @first_place(section, @table.levels.size - 1)
}

pub proof fn sections_meet(shared: Plan, section: Int, figure: Figure, first_run: Int, runs: Int) {
  require 0 <= section < shared.sections.size,
    figure.kind.depth(shared.table) < shared.table.levels.size
  claim {
    depth = figure.kind.depth(shared.table)
    (start, end) = (shared.first_place(section, depth), shared.first_place(section + 1, depth))
    shared.first_place(0, depth) == 0
      and 0 <= start <= end <= shared.table.levels[depth].counts.size
      and shared.adds(section, figure, first_run, runs)
        == figure.over(shared.table, shared.trial, start, end, first_run, runs)
  }

  places.bounds_ascend(shared.table.levels[figure.kind.depth(shared.table)])
}

// What a section's own places add to a figure, in `runs` from `first_run` on.
pub spec fn Plan.adds(self, section: Int, figure: Figure, first_run: Int, runs: Int) -> Int {
  depth = figure.kind.depth(@table)
  if not 0 <= section < @sections.size or depth >= @table.levels.size { return 0 }
  (span, bounds) = (@sections[section].spans[depth], @table.levels[depth].bounds)
  figure.over(@table, @trial, bounds[span.first_owned], bounds[span.end], first_run, runs)
}

pub fn Plan.new(table: Table, trial: Trial, section_ratio: Size) -> Plan {
  claim identical(result.table, table) and identical(result.trial, trial)

  parts = sections.split(table, section_ratio)
  towns = table.town_depth()
  var held = 0
  for depth in 0..towns {
    held += parts.map(section => section.spans[depth].widest).max() else panic("there is a section")
  }

  per_group = (max_rows / held).clamp(1, min(group_size, trial.setting_count()))

  var groups = List<Group>(), reach = 0, first: Size = 0
  while first < trial.setting_count() {
    invariant first <= trial.samplers.size and (first == 0) == (groups.size == 0)
    invariant every i, group in groups {
      group.fits(table, trial)
        and group.first == (if i == 0 { 0 } else { groups[i - 1].first + groups[i - 1].size })
        and (i < groups.size - 1 or group.first + group.size == first)
    }

    group = Group(table, trial, first, min(per_group, trial.setting_count() - first))
    for each in group.decks[towns].reaches { reach = max(reach, each else 0) }
    first += group.size
    groups.push(group)
  }

  // This leaves at least as much room for a cut as for a draw.
  town_limit = min(max(2 * reach + 32, 1023), max_error)
  batches = min(cached_rows / (held * per_group), 32_767 / (2 * town_limit)).clamp(1, max_batches)
  outlines = parallel.map(parts, section => outline_section(table, trial, section, town_limit))
  Plan { table, trial, sections: parts, groups, outlines, batches, town_limit }
}

fn Group.new(table: Table, trial: Trial, first: Size, size: Size) -> Group {
  require 0 < size <= group_size
  require trial.samplers[first..first + size].all(each => each.size == table.levels.size)
  claim result.fits(table, trial) and result.first == first and result.size == size

  settings = trial.samplers[first..first + size]
  decks = List.filled_by(table.levels.size, depth => Deck(settings.map(each => each[depth])))
  Group { first, size, decks }
}

fn outline_section(table: Table, trial: Trial, section: Section, limit: Int) -> List<Outline> {
  require section.spans.size == table.levels.size
  claim are_outlines(result, table, trial, section, limit)

  List.filled_by(table.levels.size, depth => {
    Outline(table.levels[depth], section.spans[depth], thresholds_at(table, trial, depth), limit)
  })
}

pub proof fn runs_add(
  shared: Plan,
  section: Int,
  figure: Figure,
  first_run: Int,
  runs: Int,
  more: Int,
) {
  require runs >= 0, more >= 0
  claim shared.adds(section, figure, first_run, runs + more)
    == shared.adds(section, figure, first_run, runs)
      + shared.adds(section, figure, first_run + runs, more)
  claim figure.setting < shared.trial.samplers.size
    or shared.adds(section, figure, first_run + runs, more) == 0

  (table, depth) = (shared.table, figure.kind.depth(shared.table))
  if 0 <= section < shared.sections.size and depth < table.levels.size {
    (span, bounds) = (shared.sections[section].spans[depth], table.levels[depth].bounds)
    figures.runs_add(
      figure,
      table,
      shared.trial,
      bounds[span.first_owned],
      bounds[span.end],
      first_run,
      runs,
      more,
    )
    if figure.setting >= shared.trial.samplers.size {
      figures.nothing_to_add(
        figure,
        table,
        shared.trial,
        bounds[span.first_owned],
        bounds[span.end],
        first_run + runs,
        more,
      )
    }
  }
}

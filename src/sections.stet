// Cuts a table into sections that can be simulated apart, so that cores can share one batch of runs
// and need memory for only a part of the table.
//
// A section is some consecutive families of towns, and every family above them. Neighboring
// sections both simulate the families that they share, and the first of them *owns* each.
import ./dice { Leap }
import ./places { Table }

// A section's families at one level.
pub data Span {
  first: Size,
  first_owned: Size,
  end: Size,
  widest: Size,  // The most places in any of them.
  leap: Leap,    // From the start of a run to the first family's first roll.
}

pub data Section { spans: List<Span> }  // By depth.

pub data Family {
  depth: Size,
  index: Size,
  start: Size,
  end: Size,
  parent: Size,  // The parent's position within its own family.
  is_owned: Bool,
}

// What a leap costs, counted in places.
const leap_cost = 16

// Sections of this length spend under 2% of their time on what others have done.
pub const usual_ratio = 64

// Ends a section once it has `ratio` times as many towns as the next would have to repeat places.
pub fn split(table: Table, ratio: Size = usual_ratio) -> List<Section> {
  bounds = table.towns().bounds
  var found = List<Section>(), first: Size = 0
  for family in 1..bounds.size - 1 {
    towns = bounds[family] - bounds[first]
    if towns < ratio * leap_cost or towns < ratio * cost_to_start(table, family) { continue }
    found.push(Section(table, first, family))
    first = family
  }

  found.push(Section(table, first, bounds.size - 1))
  found
}

fn cost_to_start(table: Table, town_family: Size) -> Int {
  var cost = 0, place = town_family
  for level in reverse table.levels[..table.town_depth()] {
    place = level.family_of(place)
    cost += leap_cost + level.bounds[place + 1] - level.bounds[place]
  }

  cost
}

// The section whose families of towns are `first_family..end_family`.
fn Section.new(table: Table, first_family: Size, end_family: Size) -> Section {
  var spans = List<Span>()
  var first: Size = first_family, first_owned: Size = first_family, end: Size = end_family
  for depth, level in reverse table.levels {
    if depth < table.town_depth() {
      first_owned = level.bounds.partition_point(start => start < first_owned)
      (first, end) = (level.family_of(first), level.family_of(end - 1) + 1)
    }

    var widest: Size = 0
    for i in first..end { widest = max(widest, level.bounds[i + 1] - level.bounds[i]) }
    spans.push(Span {
      first,
      first_owned,
      end,
      widest,
      leap: Leap(rolls_before(table, depth, first)),
    })
  }

  spans.reverse()
  Section { spans }
}

pub fn Section.first_town(self, table: Table) -> Size {
  table.towns().bounds[@spans[table.town_depth()].first]
}

pub fn Section.town_count(self, table: Table) -> Size {
  table.towns().bounds[@spans[table.town_depth()].end] - @first_town(table)
}

// A run takes a roll for each place, and one for each repair. The total has no repair.
fn rolls_before(table: Table, depth: Size, family: Size) -> Size {
  if depth == 0 { return 0 }
  above = table.levels[..depth].sum(level => level.counts.size + level.bounds.size - 1) - 1
  above + table.levels[depth].bounds[family] + family
}

// Visits each family and then all those below it, so a family's parent is always in the latest
// family of the level above. Each level's families come in order.
pub inline fn Section.each_family(self, table: Table, visit: fn(Family)) {
  var next = @spans.map(span => span.first), depth: Size = 0
  loop {
    (bounds, index) = (table.levels[depth].bounds[..], next[depth])
    visit(Family {
      depth,
      index,
      start: bounds[index],
      end: bounds[index + 1],
      parent: if depth == 0 {
        0
      } else {
        index - table.levels[depth - 1].bounds[next[depth - 1] - 1]
      },
      is_owned: index >= @spans[depth].first_owned,
    })

    next[depth] += 1
    if depth < table.town_depth() {
      depth += 1
      continue
    }

    if next[depth] == @spans[depth].end { return }
    while next[depth] == table.levels[depth - 1].bounds[next[depth - 1]] { depth -= 1 }
  }
}

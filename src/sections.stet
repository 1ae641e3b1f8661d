// Cuts a table into sections that can be simulated apart, so that cores can share the same runs
// and need memory for only a part of the table.
//
// A section is some consecutive families of towns, and every family above them. Neighboring
// sections both simulate the families that they share, and the first of them *owns* each.
import ./dice { Leap }
import ./places { Table }
import ./runs

// A section's families at one level.
pub data Span {
  first: Size,
  first_owned: Size,
  end: Size,
  widest: Size,  // The most places in any of them.
  leap: Leap,    // From the start of a run to the first family's first roll.
}

pub data Section { spans: List<Span> }  // By depth.

// The first family that starts at or after a place.
spec fn is_first_from(bounds: [Size], place: Int, family: Int) -> Bool {
  0 <= family < bounds.size
    and place <= bounds[family]
    and (family == 0 or bounds[family - 1] < place)
}

// The spans are those of the levels from `top` down. Each has just the families above the next
// one's, and a leap to its first roll.
spec fn fit_from(spans: [Span], table: Table, top: Size) -> Bool {
  top + spans.size == table.levels.size and every i in 0..spans.size {
    (span, bounds) = (spans[i], table.levels[top + i].bounds)
    span.first <= span.first_owned <= span.end
      and span.first < span.end < bounds.size
      and span.leap.skips(runs.rolls_before(table, top + i, span.first))
      and if i == spans.size - 1 {
        span.first_owned == span.first
      } else {
        bounds[span.first] <= spans[i + 1].first < bounds[span.first + 1]
          and is_first_from(bounds, spans[i + 1].first_owned, span.first_owned)
          and is_first_from(bounds, spans[i + 1].end, span.end)
      }
  }
}

pub spec fn Section.fits(self, table: Table) -> Bool { fit_from(@spans, table, 0) }

// Every family is owned by just one section.
pub spec fn tile(sections: [Section], table: Table) -> Bool {
  sections.size > 0
    and (every i in 0..sections.size { sections[i].fits(table) })
    and every depth in 0..table.levels.size {
      sections[0].spans[depth].first_owned == 0
        and sections[sections.size - 1].spans[depth].end == table.levels[depth].families()
        and every i in 1..sections.size {
          sections[i].spans[depth].first_owned == sections[i - 1].spans[depth].end
        }
    }
}

// What a leap costs, counted in places.
const leap_cost = 16

// Sections of this length spend under 2% of their time on what others have done.
pub const usual_ratio = 64

// Ends a section once it has `ratio` times as many towns as the next would have to repeat places.
pub fn split(table: Table, ratio: Size = usual_ratio) -> List<Section> {
  claim tile(result, table)

  bounds = table.towns().bounds
  var found = List<Section>(), first: Size = 0
  for family in 1..bounds.size - 1 {
    invariant first < family and (found.size == 0) == (first == 0)
    invariant every i in 0..found.size {
      found[i].fits(table)
        and found[i].town_span().first == (if i == 0 { 0 } else { found[i - 1].town_span().end })
        and (i < found.size - 1 or found[i].town_span().end == first)
    }

    towns = bounds[family] - bounds[first]
    if towns < ratio * leap_cost or towns < ratio * cost_to_start(table, family) { continue }
    found.push(Section(table, first, family))
    first = family
  }

  found.push(Section(table, first, bounds.size - 1))
  proof towns_decide(found, table, 0)
  found
}

spec fn Section.town_span(self) -> Span {
  require @spans.size > 0

  @spans[@spans.size - 1]
}

// Sections that share out the towns share out the levels above them too.
proof fn towns_decide(sections: [Section], table: Table, from: Int) {
  require sections.size > 0, 0 <= from < table.levels.size
  require every i in 0..sections.size {
    sections[i].fits(table)
      and sections[i].town_span().first == if i == 0 { 0 } else { sections[i - 1].town_span().end }
  }

  require sections[sections.size - 1].town_span().end == table.towns().families()
  decreases table.levels.size - from
  claim every depth in from..table.levels.size {
    sections[0].spans[depth].first_owned == 0
      and sections[sections.size - 1].spans[depth].end == table.levels[depth].families()
      and every i in 1..sections.size {
        sections[i].spans[depth].first_owned == sections[i - 1].spans[depth].end
      }
  }

  if from < table.town_depth() { towns_decide(sections, table, from + 1) }
  places.bounds_ascend(table.levels[from])
}

fn cost_to_start(table: Table, town_family: Size) -> Int {
  var cost = 0, place = town_family
  for level in reverse table.levels[..table.town_depth()] {
    place = level.family_of(place)
    cost += leap_cost + level.bounds[place + 1] - level.bounds[place]
  }

  cost
}

// The section whose families of towns are `first_family..end_family`.
fn Section.new(table: Table, first_family: Size, end_family: Size) -> Section {
  require first_family < end_family < table.towns().bounds.size
  claim result.fits(table)
  claim result.town_span().first == first_family and result.town_span().end == end_family

  var spans: List<Span> = [Span(table, table.town_depth(), first_family, first_family, end_family)]
  for depth, level in reverse table.levels[..table.town_depth()] {
    invariant spans.size == table.levels.size - depth and fit_from(spans, table, depth)

    proof places.bounds_ascend(level)
    below = copy spans[0]
    first_owned = level.bounds.partition_point(start => start < below.first_owned)
    (first, end) = (level.family_of(below.first), level.family_of(below.end - 1) + 1)
    spans.insert(0, Span(table, depth, first, first_owned, end))
  }

  Section { spans }
}

fn Span.new(table: Table, depth: Size, first: Size, first_owned: Size, end: Size) -> Span {
  require depth < table.levels.size, first < table.levels[depth].bounds.size
  claim result.first == first and result.first_owned == first_owned and result.end == end
  claim result.leap.skips(runs.rolls_before(table, depth, first))

  bounds = table.levels[depth].bounds[..]
  var widest: Size = 0
  for i in first..end { widest = max(widest, bounds[i + 1] - bounds[i]) }
  Span { first, first_owned, end, widest, leap: Leap(rolls_before(table, depth, first)) }
}

pub fn Section.first_town(self, table: Table) -> Size {
  table.towns().bounds[@spans[table.town_depth()].first]
}

pub fn Section.town_count(self, table: Table) -> Size {
  table.towns().bounds[@spans[table.town_depth()].end] - @first_town(table)
}

fn rolls_before(table: Table, depth: Size, family: Size) -> Size {
  claim result == runs.rolls_before(table, depth, family)

  if depth == 0 { return family }
  var above = 1
  for i, level in table.levels[1..depth] {
    invariant above == runs.rolls_before(table, i, table.levels[i].families())

    above += level.counts.size + level.bounds.size - 1
  }

  above + table.levels[depth].bounds[family] + family
}

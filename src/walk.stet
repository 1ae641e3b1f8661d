// Goes through a section's families. Each is followed by all those below it, so a family's parent
// is always in the latest family of the level above.
import ./places { Table }
import ./sections { Section }

pub data Family {
  depth: Size,
  index: Size,
  start: Size,
  end: Size,
  parent: Size,  // The parent's position within its own family.
  is_owned: Bool,
}

pub type Walk {
  pub readonly next: List<Size>,  // Each level's next family.
  depth: Size = 0,
}

pub spec fn Walk.is_in(self, table: Table, section: Section) -> Bool {
  section.fits(table)
    and @next.size == table.levels.size
    and @depth < @next.size
    and (every depth in 0..@next.size {
      section.spans[depth].first <= @next[depth] <= section.spans[depth].end
    })
    and (@next[@depth] < section.spans[@depth].end or @depth == @next.size - 1)
    and every depth in 1..@next.size {
      (bounds, above, here) = (table.levels[depth - 1].bounds, @next[depth - 1], @next[depth])
      if depth > @depth {
        here < section.spans[depth].end
          and here == max(bounds[above], section.spans[depth].first)
          and (above > section.spans[depth - 1].first or here == section.spans[depth].first)
      } else {
        above > section.spans[depth - 1].first
          and bounds[above - 1] + Int(depth < @depth) <= here <= bounds[above]
          and (depth < @depth or here < bounds[above] or here == section.spans[depth].end)
      }
    }
}

pub fn Walk.new(table: Table, section: Section) -> Walk {
  proved require section.fits(table)
  claim result.is_in(table, section)
  claim every depth in 0..table.levels.size { result.next[depth] == section.spans[depth].first }

  Walk { next: section.spans.map(span => span.first) }
}

pub spec fn Family.is_in(self, table: Table) -> Bool {
  table.has_family(@depth, @index)
    and @start == table.levels[@depth].bounds[@index]
    and @end == table.levels[@depth].bounds[@index + 1]
}

pub inline fn Walk.advance(edit self, table: Table, section: Section) -> Family? {
  proved require @is_in(table, section)
  claim @is_in(table, section)

  // Each level's families come in order, and none is left out.
  claim if result is some(family) {
    family.is_in(table)
      and family.index == (old @next)[family.depth]
      and @next == (old @next).with_item_at(family.depth, family.index + 1)
      and family.is_owned == (family.index >= section.spans[family.depth].first_owned)
  } else {
    @next == old @next and every depth in 0..@next.size { @next[depth] == section.spans[depth].end }
  }

  // The parent is in the latest family of the level above.
  claim if result is some(family) and family.depth > 0 {
    (bounds, above) = (table.levels[family.depth - 1].bounds, @next[family.depth - 1])
    above > section.spans[family.depth - 1].first
      and bounds[above - 1] + family.parent == family.index < bounds[above]
  }

  depth = @depth
  (bounds, index) = (table.levels[depth].bounds[..], @next[depth])
  if index == section.spans[depth].end {
    proof all_are_visited(self, table, section, 0)
    return none
  }

  family = Family {
    depth,
    index,
    start: bounds[index],
    end: bounds[index + 1],
    parent: if depth == 0 {
      0
    } else {
      index - table.levels[depth - 1].bounds[@next[depth - 1] - 1]
    },
    is_owned: index >= section.spans[depth].first_owned,
  }

  prove every each in 0..table.levels.size {
    every j in 0..table.levels[each].bounds.size {
      every i in 0..j { table.levels[each].bounds[i] < table.levels[each].bounds[j] }
    }
  } by {
    places.bounds_ascend(table.levels[each])
  }

  @next[depth] += 1
  if depth < table.town_depth() {
    @depth += 1
  } else if @next[depth] < section.spans[depth].end {
    while @next[@depth] == table.levels[@depth - 1].bounds[@next[@depth - 1]] {
      invariant @depth <= depth and @next[@depth] < section.spans[@depth].end

      @depth -= 1
    }
  }

  family
}

proof fn all_are_visited(walk: Walk, table: Table, section: Section, from: Int) {
  require walk.is_in(table, section), walk.next[walk.depth] == section.spans[walk.depth].end
  require 0 <= from < table.levels.size
  decreases table.levels.size - from
  claim every depth in from..table.levels.size { walk.next[depth] == section.spans[depth].end }

  if from < table.town_depth() { all_are_visited(walk, table, section, from + 1) }
  places.bounds_ascend(table.levels[from])
}

// Holds a whole table for each 32-bit lane, compactly enough to print them one after another.
import parallel
import cpu/simd
import cpu/simd512
import ./lanes { LaneDice, Row, are_at, has_counts, lane_count }
import ./noise { Sampler }
import ./places { Population, Table }
import ./runs { Run }
import ./sections { Section }
import ./walk { Walk }

// The places of one level that a section owns. Each run's errors come together in `low`. An error
// is `low + (high << 16)`, and `high` stays empty until one needs it, which takes very loud noise.
pub type Piece {
  pub readonly depth: Size,
  pub readonly start: Size,
  pub readonly size: Size,
  low: List<i16>,
  high: List<i16> = [],
} where low.size == size * lane_count, high.size == 0 or high.size == low.size

spec fn Piece.is_blank_from(self, first: Int) -> Bool {
  @high.is_empty() or every i in max(first, 0)..@size {
    every lane in 0..lane_count { @high[lane * @size + i] == 0 }
  }
}

// The piece's first `done` places have the model's counts, in the runs from `first` on.
spec fn Piece.is_right(self, first: Run, done: Int) -> Bool {
  0 <= done <= @size and @is_blank_from(done) and every i in 0..done {
    first.table.has_place(@depth, @start + i) and every lane in 0..lane_count {
      first.table.levels[@depth].counts[@start + i] + @error(lane, i)
        == first.later(lane).count(@depth, @start + i)
    }
  }
}

// Simulates `lane_count` runs, and returns their pieces in the order of the table's places.
pub fn publish_lanes(
  table: Table,
  samplers: [Sampler],
  seed: Int,
  first_run: Size,
  section_ratio: Size = sections.usual_ratio,
) -> List<Piece> {
  require samplers.size == table.levels.size
  claim every piece in result {
    piece.is_right(Run { table, samplers, seed, number: first_run }, piece.size)
  }

  claim are_in_order(result, table) and is_next(result, table, table.levels.size, 0)

  parts = sections.split(table, section_ratio)
  var found =
    parallel.map(parts, section => publish_section(table, section, samplers, seed, first_run))
  spec (first, made) = (Run { table, samplers, seed, number: first_run }, found)
  var pieces = List<Piece>()
  for depth, level in table.levels {
    for i, edit own in found {
      invariant are_in_order(pieces, table)
      invariant is_next(
        pieces,
        table,
        depth,
        if i == 0 { 0 } else { level.bounds[parts[i - 1].spans[depth].end] },
      )
      invariant every piece in pieces { piece.is_right(first, piece.size) }
      invariant every j in 0..made.size { identical(found[j], made[j][depth + Int(j < i)..]) }

      piece = own.remove(0)
      if piece.size > 0 { pieces.push(piece) }
    }
  }

  pieces
}

// Each piece starts with the place after the last one's, so none is left out or repeated.
spec fn are_in_order(pieces: [Piece], table: Table) -> Bool {
  every i, piece in pieces {
    piece.size > 0 and is_next(pieces[..i], table, piece.depth, piece.start)
  }
}

// The end of one level is also the start of the next.
spec fn is_next(pieces: [Piece], table: Table, depth: Int, place: Int) -> Bool {
  last = pieces.last() else return depth == 0 and place == 0
  end = last.start + last.size
  (depth == last.depth and place == end)
    or (depth == last.depth + 1
      and place == 0
      and last.depth < table.levels.size
      and end == table.levels[last.depth].counts.size)
}

// Returns published - true, for the piece's place `i` in one run.
pub inline fn Piece.error(self, lane: Size, i: Size) -> Int {
  at = lane * @size + i
  if @high.is_empty() { @low[at] } else { @low[at] + Int(@high[at]) * (1 << 16) }
}

simd fn publish_section(
  table: Table,
  section: Section,
  samplers: [Sampler],
  seed: Int,
  first_run: Size,
) -> List<Piece> {
  proved require section.fits(table) and samplers.size == table.levels.size
  claim every piece in result {
    piece.is_right(Run { table, samplers, seed, number: first_run }, piece.size)
  }

  claim result.size == table.levels.size and every depth, piece in result {
    (bounds, span) = (table.levels[depth].bounds, section.spans[depth])
    piece.depth == depth
      and piece.start == bounds[span.first_owned]
      and piece.start + piece.size == bounds[span.end]
  }

  simd.enable_gathers()
  simd512.enable()
  spec first = Run { table, samplers, seed, number: first_run }
  var pieces = List.filled_by(table.levels.size, depth => {
    (bounds, span) = (table.levels[depth].bounds[..], section.spans[depth])
    size = bounds[span.end] - bounds[span.first_owned]
    Piece { depth, start: bounds[span.first_owned], size, low: List.filled(size * lane_count, 0) }
  })

  start = LaneDice.for_runs(seed, first_run)
  var dice = section.spans.map(span => start.after(span.leap))

  // Each level's latest family.
  var rows = section.spans.map(span => List<Row>.filled(span.widest, [0; lane_count]))
  var families = Walk(table, section)
  loop {
    invariant every depth in 0..pieces.size {
      are_at(dice[depth], first, depth, families.next[depth])
    }

    invariant every depth in 0..pieces.size {
      (bounds, span, next) =
        (table.levels[depth].bounds, section.spans[depth], families.next[depth])
      pieces[depth].depth == depth
        and pieces[depth].start == bounds[span.first_owned]
        and pieces[depth].size == bounds[span.end] - bounds[span.first_owned]
        and pieces[depth].is_right(
          first,
          bounds[max(next, span.first_owned)] - bounds[span.first_owned],
        )
    }

    invariant every depth in 0..pieces.size {
      (bounds, next) = (table.levels[depth].bounds, families.next[depth])
      next == section.spans[depth].first
        or are_right(rows[depth], first, depth, bounds[next - 1], bounds[next])
    }

    family = families.advance(table, section) else return pieces
    (depth, size) = (family.depth, family.end - family.start)
    parents: Row = if depth == 0 { [0; lane_count] } else { copy rows[depth - 1][family.parent] }
    edit counts = rows[depth][..size]
    lanes.simulate(
      table,
      family,
      samplers[depth],
      parents,
      edit dice[depth],
      edit counts,
      proof_only(first),
    )
    if family.is_owned {
      pieces[depth].add_family(table, family.start, counts, proof_only(first))
    }
  }
}

spec fn are_right(rows: [Row], first: Run, depth: Int, start: Int, end: Int) -> Bool {
  end - start <= rows.size
    and every i in 0..end - start { has_counts(rows[i], first, depth, start + i) }
}

inline fn Piece.add_family(
  edit self,
  table: Table,
  start: Size,
  rows: [Row],
  first: ProofOnly<Run>,
) {
  proved require identical(first.table, table) and @is_right(first, start - @start)
  proved require are_right(rows, first, @depth, start, start + rows.size)
  claim @depth == old @depth and @start == old @start and @size == old @size
  claim @is_right(first, start - @start + rows.size)

  for i, row in rows {
    invariant @is_right(first, start - @start + i)

    proof lanes.counts_are_in_range(row, first, @depth, start + i)
    @put(start - @start + i, row, table.levels[@depth].counts[start + i])
  }
}

inline fn Piece.put(edit self, i: Size, row: Row, truth: Population) {
  require i < @size
  proved require @is_blank_from(i)
  claim @is_blank_from(i + 1)
  claim every lane in 0..lane_count {
    @error(lane, i) == row[lane] - truth
      and every earlier in 0..i { @error(lane, earlier) == (old self).error(lane, earlier) }
  }

  var high: Row = [0; lane_count], any_high: i32 = 0
  for k in 0..lane_count {
    error = row[k] - truth
    high[k] = (error - i16.wrap(error)) >> 16
    any_high |= high[k]
  }

  prove every k in 0..lane_count {
    row[k] - truth == i16.wrap(row[k] -% truth) + high[k] * 65_536
  }

  prove every k in 0..lane_count { any_high != 0 or high[k] == 0 }
  size = @size
  edit low = @low[..]
  for k in 0..lane_count { low[k * size + i] = i16.wrap(row[k] -% truth) }
  if any_high == 0 { return }

  @high.grow_to(@low.size, 0)
  for k in 0..lane_count { @high[k * size + i] = i16(high[k]) }
}

// Holds the whole tables of one batch of runs, compactly enough to print them one after another.
import parallel
import cpu/simd
import cpu/simd512
import ./lanes { Row, lane_count, run_batch }
import ./noise { Sampler }
import ./places { Population, Table }
import ./plain { Published }
import ./sections { Section }

// The places of one level that a section owns. Each run's errors come together in `low`. An error
// is `low + (high << 16)`, and `high` stays empty until one needs it, which takes very loud noise.
pub type Piece {
  pub readonly depth: Size,
  pub readonly start: Size,
  pub readonly size: Size,
  low: List<i16>,
  high: List<i16> = [],
}

// Returns the batch's pieces, in the order of the table's places.
pub fn publish_batch(
  table: Table,
  samplers: [Sampler],
  seed: Int,
  first_run: Size,
  section_ratio: Size = sections.usual_ratio,
) -> List<Piece> {
  require samplers.size == table.levels.size
  tested claim every lane in 0..lane_count {
    unpack(table, result, lane) == plain.publish(table, samplers, seed, first_run + lane)
  }

  var pieces = List<Piece>()
  found = parallel.map(
    sections.split(table, section_ratio),
    section => publish_section(table, section, samplers, seed, first_run),
  )
  for each in take found { pieces.append(each) }
  pieces.retain(piece => piece.size > 0)
  pieces.sort_by(piece => piece.depth)
  pieces
}

// Returns one run's table.
fn unpack(table: Table, pieces: [Piece], lane: Size) -> Published {
  List.filled_by(table.levels.size, depth => {
    pieces.filter(piece => piece.depth == depth).flat_map(piece => {
      truths = table.levels[depth].counts[piece.start..]
      List.filled_by(piece.size, i => truths[i] + piece.error(lane, i))
    })
  })
}

// Returns published - true, for the piece's place `i` in one run.
pub inline fn Piece.error(self, lane: Size, i: Size) -> Int {
  at = lane * @size + i
  if @high.is_empty() { @low[at] } else { @low[at] + Int(@high[at]) * (1 << 16) }
}

simd fn publish_section(
  table: Table,
  section: Section,
  samplers: [Sampler],
  seed: Int,
  first_run: Size,
) -> List<Piece> {
  simd.enable_gathers()
  simd512.enable()
  var pieces = List.filled_by(table.levels.size, depth => {
    (bounds, span) = (table.levels[depth].bounds[..], section.spans[depth])
    size = bounds[span.end] - bounds[span.first_owned]
    Piece { depth, start: bounds[span.first_owned], size, low: List.filled(size * lane_count, 0) }
  })

  run_batch(table, section, samplers, seed, first_run, (depth, start, family) => {
    edit piece = pieces[depth]
    for i, row in family {
      piece.put(start - piece.start + i, row, table.levels[depth].counts[start + i])
    }
  })

  pieces
}

inline fn Piece.put(edit self, i: Size, row: Row, truth: Population) {
  var high: Row = [0; lane_count], any_high: i32 = 0
  for k in 0..lane_count {
    error = row[k] - truth
    high[k] = (error - i16.wrap(error)) >> 16
    any_high |= high[k]
  }

  size = @size
  edit low = @low[..]
  for k in 0..lane_count { low[k * size + i] = i16.wrap(row[k] -% truth) }
  if any_high == 0 { return }

  @high.grow_to(@low.size, 0)
  for k in 0..lane_count { @high[k * size + i] = i16(high[k]) }
}

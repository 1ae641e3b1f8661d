// Writes simulated tables as CSV, with a row for each place in each run.
import cores
import csv
import ./labels { Labels }
import ./lanes { lane_count }
import ./noise { Sampler }
import ./piece { Piece, publish_lanes }
import ./places { Table }
import ./plain { Published }
import ./trial { Runs }

// Enough to make a write worth its call, and few enough to stay in the cache.
const rows_per_write = 4096

// Some rows of one run, as positions in a piece.
data Stretch { lane: Size, piece: Size, start: Size, end: Size }

pub fn write_plain_tables<E>(
  table: Table,
  samplers: [Sampler],
  seed: Int,
  runs: Runs,
  write: fn([u8]) fails E,
) {
  write(header(table))
  var writer = csv.Writer.for_programs(',', line_ending: :lf)
  for run in 0..Int(runs) {
    write_table(edit writer, table, run + 1, plain.publish(table, samplers, seed, run))
    write(writer.take_text())
  }
}

fn header(table: Table) -> Text {
  var writer = csv.Writer.for_programs(',', line_ending: :lf)
  writer.write_row(["run"] + table.levels[1..].map(level => level.name) + ["true", "published"])
  writer.take_text()
}

// A place above the towns leaves the names of the lower levels blank.
fn write_table(edit writer: csv.Writer, table: Table, run_number: Int, published: Published) {
  for depth, level in table.levels {
    for place, truth in level.counts {
      writer.write_cell("{run_number}")
      for name in table.path(depth, place) { writer.write_cell(name) }
      for _ in depth..table.town_depth() { writer.write_cell("") }
      writer.write_cell("{truth}")
      writer.write_cell("{published[depth][place]}")
      writer.end_row()
    }
  }
}

// Writes what `write_plain_tables` does. The other cores lay out rows while one is writing.
pub fn write_tables<E: Copy>(
  table: Table,
  samplers: [Sampler],
  seed: Int,
  runs: Runs,
  write: concurrent fn([u8]) fails E,
) {
  write(header(table))
  labels = Labels(table)
  for first_run in 0..Int(runs) by lane_count {
    pieces = publish_lanes(table, samplers, seed, first_run)
    _ = cores.fold(
      plan_writes(pieces, min(lane_count, runs - first_run), rows_per_write),
      :in_order,
      (),
      stretches => lay_out(table, labels, pieces, first_run, stretches),
      (edit _, take rows) => write(rows),
    )
  }
}

// Cuts the rows of the first `runs` lanes into writes of `size` rows each.
fn plan_writes(pieces: [Piece], runs: Size, size: Size) -> List<List<Stretch>> {
  var writes = List<List<Stretch>>(), room = 0
  for lane in 0..runs {
    for piece, each in pieces {
      var start = 0
      while start < each.size {
        if room == 0 {
          writes.push([])
          room = size
        }

        end = min(start + room, each.size)
        writes[writes.size - 1].push(Stretch { lane, piece, start, end })
        (start, room) = (end, room - (end - start))
      }
    }
  }

  writes
}

fn lay_out(
  table: Table,
  labels: Labels,
  pieces: [Piece],
  first_run: Size,
  stretches: [Stretch],
) -> List<u8> {
  var out = List<u8>()
  for stretch in stretches {
    piece = pieces[stretch.piece]
    level = table.levels[piece.depth]
    places = (piece.start + stretch.start, piece.start + stretch.end)
    labels.add_rows(
      edit out,
      level,
      piece.depth,
      first_run + stretch.lane + 1,
      places.0,
      places.1,
      place => {
        level.counts[place] + piece.error(stretch.lane, place - piece.start)
      },
    )
  }

  out
}

// Writes simulated tables as CSV, with a row for each place in each run.
import csv
import ./lanes { lane_count }
import ./places { Table }
import ./plain { Published }
import ./sections
import ./tally { Trial }

pub fn write_tables<E>(table: Table, trial: Trial, is_plain: Bool, add: fn([u8]) fails E) {
  var writer = csv.Writer.for_programs(',', line_ending: :lf)
  writer.write_row(["run"] + table.levels[1..].map(level => level.name) + ["true", "published"])

  parts = sections.split(table)
  for first_run in 0..Int(trial.runs) by lane_count {
    count = min(lane_count, trial.runs - first_run)
    batch = if is_plain {
      List.filled_by(count, k => plain.publish(table, trial.samplers, trial.seed, first_run + k))
    } else {
      lanes.publish_batch(table, parts, trial.samplers, trial.seed, first_run)
    }

    for k, published in batch[..count] {
      write_table(edit writer, table, first_run + k + 1, published)
      add(writer.take_text())
    }
  }
}

// A place above the towns leaves the names of the lower levels blank.
fn write_table(edit writer: csv.Writer, table: Table, run_number: Int, published: Published) {
  for depth, level in table.levels {
    for place, truth in level.counts {
      writer.write_cell("{run_number}")
      for name in table.path(depth, place) { writer.write_cell(name) }
      for _ in depth..table.town_depth() { writer.write_cell("") }
      writer.write_cell("{truth}")
      writer.write_cell("{published[depth][place]}")
      writer.end_row()
    }
  }
}

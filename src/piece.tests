import ./plain { Published }
import ./samples { any_samplers, any_table, table_of }

// Returns one run's table.
fn unpack(table: Table, pieces: [Piece], lane: Size) -> Published {
  List.filled_by(table.levels.size, depth => {
    pieces.filter(piece => piece.depth == depth).flat_map(piece => {
      truths = table.levels[depth].counts[piece.start..]
      List.filled_by(piece.size, i => truths[i] + piece.error(lane, i))
    })
  })
}

fn expect_plain_tables(table: Table, samplers: [Sampler], seed: Int, first_run: Size) {
  pieces = publish_lanes(table, samplers, seed, first_run, each(0, 1000))
  for k in 0..lane_count {
    expect unpack(table, pieces, k) == plain.publish(table, samplers, seed, first_run + k)
  }
}

test "each lane makes the plain version's table" (seed: Int, first_run: u32) {
  table = any_table(seed)
  expect_plain_tables(table, any_samplers(table, seed), seed, first_run)
}

fn flat_table(people: [Int]) -> Table {
  table_of("town,population\n" + List.filled_by(people.size, i => "t{i},{people[i]}\n").join(""))
}

test "the largest noise on empty and full tables" {
  table = flat_table(each([0], [0, 0, 0, 0], [2_000_000_000], [0, 1_999_999_999, 1, 0]).map(n => n))
  loudest = Sampler(10_000)
  expect_plain_tables(table, [loudest, loudest], 5, 0)
}

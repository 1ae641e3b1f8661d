import ./board { Boundary }
import ./noise { Sampler }
import ./samples { any_samplers, any_table, even_samplers, table_of }
import ./trial { Runs }

type FewRuns = u32 where 1 <= it <= 100

fn trial_of(samplers: [List<Sampler>], thresholds: [Boundary], seed: Int, runs: Runs) -> Trial {
  Trial { samplers, thresholds, town_sizes: [1, 10, 100], listed_towns: 3, seed, runs }
}

test "any sections and jobs give the plain tally" (
  seed: Int,
  runs: FewRuns,
  job_runs: FewRuns,
  listed: u8,
) {
  table = any_table(seed)
  samplers = [any_samplers(table, seed), any_samplers(table, ~seed)]
  plan = Trial {
    ..trial_of(samplers, [1, 2, 10, 2_000_000_000], seed, runs),
    listed_towns: listed % 30,
  }

  expect fast_tally(table, plan, sections.split(table, each(0, 64)), job_runs)
    == plain_tally(table, plan)
}

test "each run is counted once, at the edges of batches too" {
  runs: Runs = each(1, 31, 32, 33, 64, 97)
  table = table_of("town,population\nAshby,5\n")
  samplers = even_samplers(table, 3)
  counts = List.filled_by(runs, run => plain.publish(table, samplers, 7, run)[1][0])

  tally = fast_tally(
    table,
    trial_of([samplers], [5, 6], 7, runs),
    sections.split(table),
    runs_per_job(runs, 1, 3),
  )
  net = counts.sum() - 5 * runs
  expect tally.most_inflated == [Gain { town: 0, nets: [net], overall: net }]
  expect tally.totals[0].band_nets == [0, net, 0, 0]
  expect tally.totals[0].distances[1] == counts.sum(count => (count - 5).abs())

  // A town that's exactly at a threshold is funded, so it can only lose by crossing.
  expect tally.totals[0].crossed == [
    Crossed { gained: 0, lost: counts.count(count => count <= 4) },
    Crossed { gained: counts.count(count => count >= 6), lost: 0 },
  ]
}

test "towns that gain the same are listed in order, across sections too" {
  table = table_of("county,town,population\na,a,1\na,b,1\nb,a,1\nb,b,1\nc,a,1\n")
  plan = trial_of([even_samplers(table, 0.001)], [], 1, 1)
  tally = fast_tally(table, plan, sections.split(table, 0), 1)
  expect tally.most_inflated.map(gain => gain.town) == [0, 1, 2]
}

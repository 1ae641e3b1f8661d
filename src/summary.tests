import ./samples { even_samplers, table_of }
import ./tally { Gain, Totals }

fn mean(sum: i128, count: i128) -> Mean { Mean { sum, count } }

// Ten runs of four towns, two of which are on either side of a band's start.
fn example() -> Summary {
  table = table_of("town,population\na,0\nb,9\nc,10\nd,5000\n")
  trial = Trial {
    samplers: [even_samplers(table, 1)],
    thresholds: [10, 6000],
    town_sizes: [10, 100, 1000],
    listed_towns: 4,
    seed: 1,
    runs: 10,
  }

  var crossed = Crossed(2)
  crossed.add(0, :gained, 5)
  crossed.add(0, :lost, 3)
  totals = Totals { distances: [15, 125], band_nets: [35, -2, 0, -40], crossed }
  most_inflated = List.filled_by(4, town => {
    net = [30, 5, -2, -40][town]
    Gain { town, nets: [net], overall: net }
  })

  summarize(table, trial, Tally { totals: [totals], most_inflated }, 0)
}

test "bias is averaged within each size of town" {
  expect example().bands == [
    Band { low: 0, high: 9, towns: 2, bias: mean(35, 20) },
    Band { low: 10, high: 99, towns: 1, bias: mean(-2, 10) },
    Band { low: 1000, high: none, towns: 1, bias: mean(-40, 10) },
  ]
  expect example().town_biases.map(bias => bias.value()) == [3.0, 0.5, -0.2, -4.0]
}

test "crossings are averaged over the runs, and over all towns for the percentage" {
  expect example().crossings[0]
    == Crossings { threshold: 10, gained: mean(5, 10), lost: mean(3, 10), percent: mean(800, 40) }
}

test "a target covers every band and threshold, and bias of either sign" {
  expect example().figures(:average_error(0)) == [mean(15, 10)]
  expect example().figures(:average_error(1)) == [mean(125, 40)]
  expect example().figures(:town_bias) == [mean(35, 20), mean(2, 10), mean(40, 10)]
  expect example().figures(:wrong_side) == [mean(800, 40), mean(0, 40)]
}

// The plain version of the tally, which takes one run of one setting at a time.
part of tally

pub fn plain_tally(table: Table, trial: Trial) -> Tally {
  claim result.is_right(table, trial)

  var totals = List<Totals>(), nets = List<List<Int>>()
  for setting in 0..trial.setting_count() {
    invariant totals.size == setting and nets.size == setting and every each in 0..setting {
      totals[each].are_right(table, trial, each)
        and are_nets(nets[each], table, trial, each, trial.runs)
    }

    (own_totals, own_nets) = tally_setting(table, trial, setting)
    totals.push(own_totals)
    nets.push(own_nets)
  }

  var gains =
    List.filled_by(table.towns().counts.size, town => gain_of(town, nets.map(each => each[town])))
  gains.sort_by(gain => -gain.overall)
  Tally { totals, most_inflated: gains.first_items(trial.listed_towns).list() }
}

fn gain_of(town: Size, take nets: List<Int>) -> Gain {
  claim result.town == town and result.nets == old nets and result.overall == result.nets.sum()

  overall = nets.sum(net => i128(net))
  Gain { town, nets, overall }
}

// Each town's errors in the first `runs`.
spec fn are_nets(nets: [Int], table: Table, trial: Trial, setting: Size, runs: Int) -> Bool {
  nets.size == table.towns().counts.size and every town in 0..table.towns().counts.size {
    nets[town] == Figure { setting, kind: :net(town) }.at_place(table, trial, town, 0, runs)
  }
}

spec fn in_runs(figure: Figure, table: Table, trial: Trial, first_run: Int, runs: Int) -> Int {
  depth = figure.kind.depth(table)
  if depth >= table.levels.size { return 0 }
  figure.over(table, trial, 0, table.levels[depth].counts.size, first_run, runs)
}

proof fn one_more_run(figure: Figure, table: Table, trial: Trial, run: Size) {
  claim in_runs(figure, table, trial, 0, run + 1)
    == in_runs(figure, table, trial, 0, run) + in_runs(figure, table, trial, run, 1)
  claim in_runs(figure, table, trial, 0, 0) == 0

  if figure.kind.depth(table) < table.levels.size {
    size = table.levels[figure.kind.depth(table)].counts.size
    figures.runs_add(figure, table, trial, 0, size, 0, run, 1)
    figures.nothing_to_add(figure, table, trial, 0, size, 0, 0)
  }
}

fn tally_setting(table: Table, trial: Trial, setting: Size) -> (Totals, List<Int>) {
  claim result.0.are_right(table, trial, setting)
    and are_nets(result.1, table, trial, setting, trial.runs)

  truths = table.towns().counts[..]
  var totals = Totals(table, trial), nets = List.filled(truths.size, 0)
  prove every figure: Figure { in_runs(figure, table, trial, 0, 0) == 0 }

  for run in 0..Int(trial.runs) {
    invariant every kind: Kind {
      kind is :net(_) or totals.get(kind) == in_runs(Figure { setting, kind }, table, trial, 0, run)
    }

    invariant are_nets(nets, table, trial, setting, run)

    prove every figure: Figure {
      in_runs(figure, table, trial, 0, run + 1)
        == in_runs(figure, table, trial, 0, run) + in_runs(figure, table, trial, run, 1)
    } by {
      one_more_run(figure, table, trial, run)
    }

    published = plain.publish(table, trial.samplers[setting], trial.seed, run)
    totals.add_run(table, trial, published, proof_only(setting), proof_only(run))
    for town, count in published[table.town_depth()] { nets[town] += count - truths[town] }

    prove every town in 0..truths.size {
      nets[town] == Figure { setting, kind: :net(town) }.at_place(table, trial, town, 0, run + 1)
    } by {
      figures.runs_add_at(Figure { setting, kind: :net(town) }, table, trial, town, 0, run, 1)
    }
  }

  for town, net in nets {
    invariant every band in 0..totals.band_nets.size {
      totals.band_nets[band] == band_net(table, trial, setting, band, town)
    }

    totals.band_nets[trial.band_of(truths[town])] += net
  }

  (totals, nets)
}

fn Totals.add_run(
  edit self,
  table: Table,
  trial: Trial,
  published: Published,
  setting: ProofOnly<Size>,
  run: ProofOnly<Size>,
) {
  proved require @fits(table, trial)
    and setting < trial.samplers.size
    and published.size == table.levels.size
  proved require every depth, counts in published {
    counts == figures.run_of(table, trial, setting, run)
      .counts(depth, 0, table.levels[depth].counts.size)
  }

  claim @fits(table, trial) and @band_nets == old @band_nets
  claim every kind: Kind {
    kind is :net(_)
      or @get(kind)
        == (old self).get(kind) + in_runs(Figure { setting, kind }, table, trial, run, 1)
  } by {
    if kind is :crossed(i, _) and i >= trial.thresholds.size {
      figures.nothing_to_add(
        Figure { setting, kind },
        table,
        trial,
        0,
        table.towns().counts.size,
        run,
        1,
      )
    }
  }

  for depth, counts in published {
    invariant every each in 0..table.levels.size {
      @distances[each]
        == (old @distances)[each]
          + if each < depth {
            in_runs(Figure { setting, kind: :distance(each) }, table, trial, run, 1)
          } else {
            0
          }
    }

    var distance = 0
    for place, count in counts {
      invariant distance
        == Figure { setting, kind: :distance(depth) }.over(table, trial, 0, place, run, 1)

      distance += (count - table.levels[depth].counts[place]).abs()
    }

    @distances[depth] += distance
  }

  for i, threshold in trial.thresholds {
    invariant every each in 0..trial.thresholds.size {
      every way: Way {
        figure = Figure { setting, kind: :crossed(each, way) }
        @crossed.count(each, way)
          == (old @crossed).count(each, way)
            + if each < i { in_runs(figure, table, trial, run, 1) } else { 0 }
      }
    }

    var gained = 0, lost = 0
    for town, count in published[table.town_depth()] {
      invariant gained
        == Figure { setting, kind: :crossed(i, :gained) }.over(table, trial, 0, town, run, 1)
      invariant lost
        == Figure { setting, kind: :crossed(i, :lost) }.over(table, trial, 0, town, run, 1)

      truth = table.towns().counts[town]
      if truth < threshold <= count { gained += 1 }
      if count < threshold <= truth { lost += 1 }
    }

    @crossed.add(i, :gained, gained)
    @crossed.add(i, :lost, lost)
  }
}

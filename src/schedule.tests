import sim
import tasks
import ./samples { even_samplers, table_of }
import ./trial { Trial }

const two_counties = table_of("county,town,population\na,a,1\nb,b,1\n")

fn five_runs() -> Trial {
  samplers = [even_samplers(two_counties, 1)]
  Trial { samplers, thresholds: [], town_sizes: [], listed_towns: 0, seed: 1, runs: 5 }
}

test "a section is finished only when all of its jobs are back" {
  asked = five_runs()
  shared = Plan(two_counties, asked, 0)
  var schedule = Schedule(shared, 3), jobs = List<Job>()
  while schedule.start(proof_only(shared)) is some(each) { jobs.push(each) }
  expect jobs.map(each => (each.section, each.first_run, each.end_run))
    == [(0, 0, 3), (0, 3, 5), (1, 0, 3), (1, 3, 5)]

  for i in [3, 1, 2] { schedule.finish(proof_only(shared), jobs[i]) }
  expect schedule.has_finished(1) and not schedule.has_finished(0) and not schedule.is_done()
  schedule.finish(proof_only(shared), jobs[0])
  expect schedule.is_done()
}

fn finish_twice() {
  asked = five_runs()
  shared = Plan(two_counties, asked, 0)
  var schedule = Schedule(shared, 3)
  first = schedule.start(proof_only(shared)) else return
  for _ in 0..2 { schedule.finish(proof_only(shared), first) }
}

test "a job can't be counted twice" {
  sim.allow_panics(1)
  expect tasks.isolated(() => finish_twice()) fails tasks.StopReport { .. }
}

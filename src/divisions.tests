import random
import ./setting { Setting }

const whole_range: Range? = Range { least: 1, most: 100 }

fn visited(step: Step, ranges: [Range?], noise: Scale) -> List<List<Share>> {
  divisions = Divisions.of(step, ranges, noise) else return []
  var all = List<List<Share>>(), next: Extras? = divisions.first()
  while next is not none { all.append(divisions.visit(edit next, 7)) }
  all
}

// Tries every share for every level, and keeps what the rules allow.
fn by_brute_force(step: Step, ranges: [Range?], noise: Scale) -> List<List<Share>> {
  var all: List<List<Share>> = [[]]
  for range in ranges {
    allowed = List.filled_by(101, i => Share(i)).filter(share => {
      ends = range else return share == 0
      share % step == 0 and ends.least <= share <= ends.most
    })

    all = all.flat_map(above => allowed.map(share => above + [share]))
    all.retain(shares => shares.sum(share => Int(share)) <= 100)
  }

  all.filter(shares => {
    if shares.sum(share => Int(share)) != 100 { return false }
    _ = Setting("any", noise, shares.filter(share => share > 0)) catch _ { return false }
    true
  })
}

test "every division is visited once, in order, and nothing else is" (seed: Int) {
  var rng = random.new(seed)
  step: Step = [4, 5, 10, 10, 20, 25, 50, 100][rng.below(8)]
  var ranges: List<Range?> = List.filled_by(2 + rng.below(if step < 10 { 2 } else { 4 }), _ => {
    least = 1 + rng.below(30)
    if rng.below(2) == 0 { whole_range } else { Range { least, most: least + rng.below(70) } }
  })

  for _ in 0..rng.below(3) { ranges.insert(rng.below(ranges.size), none) }
  noises: List<Scale> = [0.001, 4, 500, 500.001, 1000, 1000.001, 2500, 10_000]
  noise = noises[rng.below(noises.size)]
  expected = by_brute_force(step, ranges, noise)
  expect visited(step, ranges, noise) == expected
  expect (Divisions.of(step, ranges, noise)?.count(1000) else 0) == expected.size
}

test "a level's noise may be exactly at the limit" {
  expect visited(25, [whole_range; 2], 2500) == [[25, 75], [50, 50], [75, 25]]
  expect visited(25, [whole_range; 2], 2500.001) == [[50, 50]]
  expect visited(25, [whole_range; 2], 5000.001) == []
}

test "an exact level has no share, and so isn't held to the limit on noise" {
  expect visited(25, [none, whole_range, whole_range], 2500.001) == [[0, 50, 50]]
  expect visited(each(1, 5, 100), [none, none, whole_range], 10_000) == [[0, 0, 100]]
  expect visited(5, [none, Range { least: 1, most: 99 }], 1) == []
}

test "a range needs a multiple of the step" {
  expect visited(10, [Range { least: 11, most: 19 }, whole_range], 1) == []
  expect visited(10, [Range { least: 11, most: 20 }, whole_range], 1) == [[20, 80]]
}

fn count_of(step: Step, ranges: [Range?], limit: Size) -> Size? {
  (Divisions.of(step, ranges, 1) else panic("there is a division")).count(limit)
}

test "counting stops at its limit" {
  expect count_of(5, [whole_range; 4], 969) == 969
  expect count_of(5, [whole_range; 4], 968) is none
  expect count_of(1, [whole_range; 50], 1000) is none
}

test "no time goes on shares that can't be completed" {
  ranges = List.filled(49, whole_range) + [Range { least: 51, most: 100 }]
  expect count_of(1, ranges, 1) == 1
  expect count_of(1, [Range { least: 1, most: 2 }; 50], 1) == 1
}

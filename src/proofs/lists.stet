// Facts about sums that several proofs use. None of it is compiled.

pub spec fn value_at(values: [Int], at: Int) -> Int { values.get(at) else 0 }

// A list of positions may leave out, or repeat, only values that are 0.
pub proof fn listed_once(positions: [Int], values: [Int]) {
  require every at in 0..values.size { values[at] == 0 or positions.count_of(at) == 1 }
  decreases positions.size
  claim positions.sum(at => value_at(values, at)) == values.sum()

  if positions.last() is some(last) {
    rest = positions[..positions.size - 1]
    others = if value_at(values, last) == 0 { values } else { values.with_item_at(last, 0) }

    listed_once(rest, others)
  }
}

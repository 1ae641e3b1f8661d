// Counts the towns that are put on the wrong side of each funding threshold.

// Such a town has wrongly gained its funding, or lost it.
pub type Way = gained | lost

// A count for each threshold and way. The list is flat for the sake of `count_crossings`, which
// runs about a fifth slower with a pair for each threshold. With a field for each way, the build
// even gives its caller no version for AVX-512.
pub type Crossed { counts: List<Int> }
  claim @counts.size % 2 == 0

// A threshold is given by its position among the board's.
inline fn index_of(threshold: Size, way: Way) -> Int { 2 * threshold + Int(way) }

pub spec fn Crossed.thresholds(self) -> Int { @counts.size / 2 }

// As `get`, but it's 0 past the last threshold.
pub spec fn Crossed.count(self, threshold: Size, way: Way) -> Int {
  @counts.get(index_of(threshold, way)) else 0
}

pub spec fn Crossed.is_clear(self) -> Bool {
  every threshold: Size {
    every way: Way { @count(threshold, way) == 0 }
  }
}

pub fn Crossed.new(thresholds: Size) -> Crossed {
  claim result.thresholds() == thresholds and result.is_clear()

  Crossed { counts: List.filled(2 * thresholds, 0) }
}

pub fn Crossed.get(self, threshold: Size, way: Way) -> Int {
  claim result == @count(threshold, way)

  @counts[index_of(threshold, way)]
}

pub inline fn Crossed.add(edit self, threshold: Size, way: Way, towns: Int) {
  claim @thresholds() == (old self).thresholds()
  claim every other: Size {
    every its_way: Way {
      @count(other, its_way)
        == (old self).count(other, its_way)
          + if other == threshold and its_way == way { towns } else { 0 }
    }
  }

  @counts[index_of(threshold, way)] += towns
}

pub fn Crossed.add_all(edit self, more: Crossed) {
  require more.counts.size == @counts.size
  claim @thresholds() == (old self).thresholds()
  claim every threshold: Size {
    every way: Way {
      @count(threshold, way) == (old self).count(threshold, way) + more.count(threshold, way)
    }
  }

  for i, edit count in @counts { count += more.counts[i] }
}

pub fn Crossed.clear(edit self) {
  claim @is_clear()

  @counts.fill(0)
}

test "each threshold and way is counted apart" {
  var crossed = Crossed(2), more = Crossed(2)
  crossed.add(0, :lost, 3)
  more.add(0, :lost, 4)
  more.add(1, :gained, 5)
  crossed.add_all(more)
  expect [0, 1].map(i => (crossed.get(i, :gained), crossed.get(i, :lost))) == [(0, 7), (5, 0)]
  crossed.clear()
  expect crossed == Crossed(2)
}

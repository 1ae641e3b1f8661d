// What one job has added up.
import ./crossed { Crossed }
import ./figures { Figure }

pub type Sums {
  pub readonly distances: List<List<i128>>,  // By setting, and then by depth.
  pub readonly crossed: List<Crossed>,       // By setting.
  pub readonly nets: List<Int>,              // By the section's town, and then by setting.
  pub readonly first_town: Size = 0,
}

pub spec fn Sums.get(self, figure: Figure) -> Int {
  opaque

  setting = figure.setting
  match figure.kind {
    :distance(depth) => if setting < @distances.size and depth < @distances[setting].size {
      @distances[setting][depth]
    } else {
      0
    }
    :crossed(i, way) => if setting < @crossed.size { @crossed[setting].count(i, way) } else { 0 }
    :net(town) => net_in(@nets, @distances.size, town - @first_town, setting)
  }
}

pub spec fn net_in(nets: [Int], settings: Int, town: Int, setting: Int) -> Int {
  at = town * settings + setting
  if town >= 0 and 0 <= setting < settings and 0 <= at < nets.size { nets[at] } else { 0 }
}

pub fn Sums.new(settings: Size, levels: Size, thresholds: Size, most_towns: Size) -> Sums {
  Sums {
    distances: List.filled(settings, List.filled(levels, 0)),
    crossed: List.filled(settings, Crossed(thresholds)),
    nets: List.filled(most_towns * settings, 0),
  }
}

pub fn Sums.reset(edit self, first_town: Size, towns: Size) {
  claim every figure: Figure { @get(figure) == 0 }
  claim @first_town == first_town and @nets.size == towns * @distances.size

  for edit distances in @distances { distances.fill(0) }
  for edit crossed in @crossed { crossed.clear() }
  @nets.clear()
  @nets.grow_to(towns * @distances.size, 0)
  @first_town = first_town
}

pub inline fn Sums.add(edit self, figure: Figure, amount: Int) {
  claim every each: Figure {
    @get(each) == (old self).get(each) + if each == figure { amount } else { 0 }
  }

  setting = figure.setting
  match figure.kind {
    :distance(depth) => @distances[setting][depth] += amount
    :crossed(i, way) => @crossed[setting].add(i, way, amount)
    :net(town) => @nets[net_index(@distances.size, town - @first_town, setting)] += amount
  }
}

inline fn net_index(settings: Size, town: Size, setting: Size) -> Size {
  require setting < settings
  claim result == town * settings + setting
  claim every other: Int {
    every seat in 0..settings {
      other * settings + seat != result or (other == town and seat == setting)
    }
  }

  town * settings + setting
}

test "each sum is kept apart" {
  var sums = Sums(2, 2, 1, 1)
  sums.reset(10, 2)
  sums.add(Figure { setting: 1, kind: :distance(0) }, 3)
  sums.add(Figure { setting: 0, kind: :crossed(0, :lost) }, 4)
  sums.add(Figure { setting: 0, kind: :net(11) }, -5)
  expect sums.distances == [[0, 0], [3, 0]]
  expect sums.crossed.map(each => (each.get(0, :gained), each.get(0, :lost))) == [(0, 4), (0, 0)]
  expect sums.nets == [0, 0, -5, 0]
}

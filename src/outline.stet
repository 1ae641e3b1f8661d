// What the 16-bit lanes need to know about a section's families at one level. It's the same for
// every run and setting, so it's worked out once.
import ./board { Boundary }
import ./crossed { Way }
import ./narrow { Member, max_family }
import ./places { Level, Population }
import ./sections { Span }

// A town that could cross a threshold.
pub data Near {
  position: u16,
  gap: i16,        // It's funded when its error is at least this.
  threshold: u16,  // The threshold's position.
  way: Way,        // A town that's truly funded can only lose by crossing.
}

// Past this many for each town, a list of them would take too much memory.
const max_nears = 16

// Where a family's items end in each list.
data Ends { members: Size, nears: Size, is_outlined: Bool }

pub type Outline { first: Size, ends: List<Ends>, members: List<Member>, nears: List<Near> }

pub spec fn Near.distance(self) -> Int { max(@gap, -@gap) }

pub spec fn Near.is_of(self, truths: [Population], thresholds: [Boundary]) -> Bool {
  @position < truths.size
    and @threshold < thresholds.size
    and @gap == thresholds[@threshold] - truths[@position]
    and (@way is :lost) == (@gap <= 0)
}

pub spec fn Near.is_for(self, threshold: Int, way: Way) -> Bool {
  @threshold == threshold and @way == way
}

pub spec fn times_listed(nears: [Near], place: Int, threshold: Int) -> Int {
  nears.count(near => near.position == place and near.threshold == threshold)
}

// Each town is there once for each threshold that it's within `limit` of, from the nearest up.
pub spec fn are_nears(
  nears: [Near],
  truths: [Population],
  thresholds: [Boundary],
  limit: Int,
) -> Bool {
  (every near in nears { near.is_of(truths, thresholds) })
    and (every j in 0..nears.size {
      every i in 0..j { nears[i].distance() <= nears[j].distance() }
    })
    and every place in 0..truths.size {
      every i in 0..thresholds.size {
        not -limit <= thresholds[i] - truths[place] <= limit or times_listed(nears, place, i) == 1
      }
    }
}

pub spec fn Outline.fits(
  self,
  family: Int,
  truths: [Population],
  thresholds: [Boundary],
  limit: Int,
) -> Bool {
  at = family - @first
  0 <= at < @ends.size - 1
    and @ends[at].members <= @ends[at + 1].members <= @members.size
    and @ends[at].nears <= @ends[at + 1].nears <= @nears.size
    and if @ends[at + 1].is_outlined {
      truths.size <= max_family
        and narrow.is_by_size(@members[@ends[at].members..@ends[at + 1].members], truths)
        and are_nears(@nears[@ends[at].nears..@ends[at + 1].nears], truths, thresholds, limit)
    }
}

// Leaves out the thresholds that an error of `error_limit` can't cross.
pub fn Outline.new(level: Level, span: Span, thresholds: [Boundary], error_limit: Int) -> Outline {
  require thresholds.is_sorted(), span.end < level.bounds.size
  claim every family in span.first..span.end {
    result.fits(family, level.family(family), thresholds, error_limit)
  }

  var outline = Outline {
    first: span.first,
    ends: [Ends { members: 0, nears: 0, is_outlined: false }],
    members: [],
    nears: [],
  }

  for family in span.first..span.end {
    invariant outline.first + outline.ends.size == family + 1 and outline.is_closed()

    truths = level.counts[level.bounds[family]..level.bounds[family + 1]]
    nears = if truths.size <= max_family { nears_in(truths, thresholds, error_limit) } else { none }
    if nears is some(found) {
      outline.add(narrow.by_size(truths), found, true)
    } else {
      outline.add([], [], false)
    }
  }

  outline
}

spec fn Outline.is_closed(self) -> Bool {
  @ends.last() is some(last) and last.members == @members.size and last.nears == @nears.size
}

fn Outline.add(edit self, members: [Member], nears: [Near], is_outlined: Bool) {
  proved require @is_closed()
  claim @is_closed() and @first == old @first
  claim @members == old @members + members and @nears == old @nears + nears
  claim @ends == old @ends + [Ends { members: @members.size, nears: @nears.size, is_outlined }]

  @members.extend(members)
  @nears.extend(nears)
  @ends.push(Ends { members: @members.size, nears: @nears.size, is_outlined })
}

// Returns none if the family has too many.
fn nears_in(truths: [Population], thresholds: [Boundary], limit: Int) -> List<Near>? {
  proved require thresholds.is_sorted()
  claim if result is some(nears) { are_nears(nears, truths, thresholds, limit) }

  if thresholds.size > u16.max_value() { return none }
  var nears = List<Near>()
  for position, truth in truths {
    invariant every place in 0..truths.size {
      every j in 0..thresholds.size {
        times_listed(nears, place, j)
          == Int(place < position and -limit <= thresholds[j] - truths[place] <= limit)
      }
    }

    for i in thresholds.partition_point(each => each < Int(truth) - limit)..thresholds.size {
      invariant every near in nears { near.is_of(truths, thresholds) }
      invariant every place in 0..truths.size {
        every j in 0..thresholds.size {
          times_listed(nears, place, j)
            == Int((place, j) < (position, i) and -limit <= thresholds[j] - truths[place] <= limit)
        }
      }

      gap = Int(thresholds[i]) - truth
      if gap > limit { break }
      way: Way = if gap <= 0 { :lost } else { :gained }
      nears.push(Near { position: u16(position), gap: i16(gap), threshold: u16(i), way })
    }

    if nears.size > max_nears * truths.size { return none }
  }

  nears.sort_by_int(near => near.gap.abs())
  nears
}

pub fn Outline.has(self, family: Size) -> Bool { @ends[family - @first + 1].is_outlined }

pub fn Outline.by_size(self, family: Size) -> [Member] {
  @members[@ends[family - @first].members..@ends[family - @first + 1].members]
}

pub fn Outline.nears_of(self, family: Size) -> [Near] {
  @nears[@ends[family - @first].nears..@ends[family - @first + 1].nears]
}

// What the 16-bit lanes need to know about a section's families at one level. It's the same for
// every run and setting, so it's worked out once.
import ./board { Boundary }
import ./narrow { Member, max_family }
import ./places { Level, Population }
import ./sections { Span }

// A town that could cross a threshold.
pub data Near {
  position: u16,
  gap: i16,       // It's funded when its error is at least this.
  distance: u16,  // The size of the gap.
  counter: u16,   // Twice the threshold's position, and one more if the town is truly funded.
}

// Past this many for each town, a list of them would take too much memory.
const max_nears = 16

// Where a family's items end in each list.
data Ends { members: Size, nears: Size, is_outlined: Bool }

pub type Outline { first: Size, ends: List<Ends>, members: List<Member>, nears: List<Near> }

// Leaves out the thresholds that an error of `error_limit` can't cross.
pub fn Outline.new(level: Level, span: Span, thresholds: [Boundary], error_limit: Int) -> Outline {
  var ends: List<Ends> = [Ends { members: 0, nears: 0, is_outlined: false }]
  var members = List<Member>(), nears = List<Near>()
  for family in span.first..span.end {
    truths = level.counts[level.bounds[family]..level.bounds[family + 1]]
    is_outlined =
      truths.size <= max_family and add_nears(edit nears, truths, thresholds, error_limit)
    if is_outlined { members.append(narrow.by_size(truths)) }
    ends.push(Ends { members: members.size, nears: nears.size, is_outlined })
  }

  Outline { first: span.first, ends, members, nears }
}

// Adds a family's nears, from the smallest gap up, or returns false if it has too many.
fn add_nears(
  edit nears: List<Near>,
  truths: [Population],
  thresholds: [Boundary],
  limit: Int,
) -> Bool {
  if 2 * thresholds.size > u16.max_value() { return false }
  start = nears.size
  for position, truth in truths {
    for i in thresholds.partition_point(each => each < Int(truth) - limit)..thresholds.size {
      gap = Int(thresholds[i]) - truth
      if gap > limit { break }
      counter = u16(2 * i + Int(gap <= 0))
      nears.push(Near { position: u16(position), gap: i16(gap), distance: u16(gap.abs()), counter })
    }

    if nears.size - start > max_nears * truths.size {
      nears.truncate(start)
      return false
    }
  }

  nears[start..].sort_by(near => near.distance)
  true
}

pub fn Outline.has(self, family: Size) -> Bool { @ends[family - @first + 1].is_outlined }

pub fn Outline.by_size(self, family: Size) -> [Member] {
  @members[@ends[family - @first].members..@ends[family - @first + 1].members]
}

pub fn Outline.nears_of(self, family: Size) -> [Near] {
  @nears[@ends[family - @first].nears..@ends[family - @first + 1].nears]
}

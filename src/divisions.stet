// The ways in which a search may divide the noise. They're visited one after another, and never
// listed, since there may be too many to hold.
import ./noise { Scale, max_scale }
import ./setting { Share }

pub type Percent = Int where 1 <= it <= 100
pub type Step = Percent where 100 % it == 0, "must divide 100"

// The shares that a level may have, ends included.
pub data Range { least: Percent, most: Percent }

// A division, as the number of steps that each level has beyond its least.
pub type Extras = List<Int>

pub type Divisions {
  step: Step,
  least: List<Int>,  // Each level's smallest share, in steps.
  room: List<Int>,   // How many more it may have.
  spare: Int,        // The steps that are left when every level has its least.
}

// Returns none if there's no division at all.
pub fn Divisions.of(step: Step, ranges: [Range], noise: Scale) -> Divisions? {
  // A smaller share than this would put its level's noise over the limit.
  quiet_enough = (noise.units * 100).ceil_div(max_scale * 1000)
  least = ranges.map(range => max(range.least, quiet_enough).ceil_div(step))
  room = List.filled_by(ranges.size, depth => ranges[depth].most / step - least[depth])
  spare = 100 / step - least.sum()
  if room.any(each => each < 0) or not 0 <= spare <= room.sum() { return none }
  Divisions { step, least, room, spare }
}

pub fn Divisions.shares(self, extras: [Int]) -> List<Share> {
  List.filled_by(extras.size, depth => Share((@least[depth] + extras[depth]) * @step))
}

// Divisions are in order of the total's share, and then of each level's below.
pub fn Divisions.first(self) -> Extras { lowest_first(@room, @spare) }

// Takes a step from the levels below to the lowest level that can have it, and starts them again.
pub fn Divisions.after(self, extras: [Int]) -> Extras? {
  var below = 0
  for depth, extra in reverse extras {
    if below > 0 and extra < @room[depth] {
      return extras[..depth] + [extra + 1] + lowest_first(@room[depth + 1..], below - 1)
    }

    below += extra
  }

  none
}

// Hands out steps, filling each level before the one above it.
fn lowest_first(room: [Int], steps: Int) -> Extras {
  var extras = List.filled(room.size, 0), left = steps
  for depth in reverse 0..room.size {
    extras[depth] = min(room[depth], left)
    left -= extras[depth]
  }

  extras
}

// Returns none, without counting them all, if there are more than `limit`.
pub fn Divisions.count(self, limit: Size) -> Size? {
  var extras = @first()
  for count in 1..=limit { extras = @after(extras) else return count }
  none
}

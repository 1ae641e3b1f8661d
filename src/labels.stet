// The parts of each place's row that are the same in every run, already quoted, and a quick way to
// put rows together from them.
import csv
import ./places { Level, Table }

// Text is copied in blocks of this size, so there's always this much room past its end.
const block = 32

// The longest count, and the end of its line.
const count_room = 11

// Label `i` is `bytes[starts[i]..starts[i + 1]]`.
data Strip { bytes: List<u8> = [], starts: List<Size> = [0] }

// For each level, what each family's rows start with, as "North,", and what each place adds to
// that, as "Ashby,120,".
pub type Labels { paths: List<Strip>, stems: List<Strip> }

pub fn Labels.new(table: Table) -> Labels {
  Labels {
    paths: List.filled_by(table.levels.size, depth => {
      Strip(table.levels[depth].bounds.size - 1, (parent, edit bytes) => {
        for name in table.path(max(depth - 1, 0), parent) { add_cell(edit bytes, name) }
      })
    }),
    stems: List.filled_by(table.levels.size, depth => {
      level = table.levels[depth]
      Strip(level.counts.size, (place, edit bytes) => {
        if depth > 0 { add_cell(edit bytes, level.names.get(place)) }
        for _ in depth..table.town_depth() { bytes.push(',') }
        bytes.extend_number(level.counts[place], 10)
        bytes.push(',')
      })
    }),
  }
}

fn Strip.new(count: Size, add: fn(Size, edit List<u8>)) -> Strip {
  var strip = Strip {}
  strip.starts.reserve(count)
  for i in 0..count {
    add(i, edit strip.bytes)
    strip.starts.push(strip.bytes.size)
  }

  strip.bytes.grow_by(block, 0)
  strip
}

// A name with none of these is never quoted, unless it starts with a byte-order mark.
const special = ascii_set(",\"\r\n")

fn add_cell(edit bytes: List<u8>, name: Str) {
  if name.find_in(special) is none and not name.starts_with("\u{feff}") {
    bytes.extend(name)
    bytes.push(',')
    return
  }

  var line = ""
  csv.add_exact_row(edit line, [name, ""], ',', line_ending: :lf)
  bytes.extend(line.bytes[..line.size - 1])
}

// Adds one run's rows for the places `start..end` of a level, whose published counts `count` gives.
pub inline fn Labels.add_rows(
  self,
  edit out: List<u8>,
  level: Level,
  depth: Size,
  run_number: Int,
  start: Size,
  end: Size,
  count: fn(Size) -> Int,
) {
  (paths, stems, starts) = (@paths[depth], @stems[depth].bytes[..], @stems[depth].starts[..])
  (first_family, last_family) = (level.family_of(start), level.family_of(end - 1))
  var head = copy "{run_number},".bytes
  number_size = head.size

  var room = starts[end] - starts[start] + (end - start) * (number_size + count_room) + block
  for family in first_family..=last_family {
    rows = min(level.bounds[family + 1], end) - max(level.bounds[family], start)
    room += rows * (paths.starts[family + 1] - paths.starts[family])
  }

  var at = out.size
  out.grow_by(room, 0)
  edit bytes = out[..]
  for family in first_family..=last_family {
    head_size = number_size + paths.starts[family + 1] - paths.starts[family]
    head.truncate(number_size)
    head.extend(paths.bytes[paths.starts[family]..paths.starts[family + 1] + block])
    for place in max(level.bounds[family], start)..min(level.bounds[family + 1], end) {
      at = put_text(edit bytes, at, head, 0, head_size)
      at = put_text(edit bytes, at, stems, starts[place], starts[place + 1])
      at = put_count(edit bytes, at, u32(count(place)))
    }
  }

  out.truncate(at)
}

// Copies `from[start..end]` to `at`, and returns where it ends.
inline fn put_text(edit out: [u8], at: Size, from: [u8], start: Size, end: Size) -> Size {
  var done = 0
  loop {
    out[at + done..at + done + block].copy_from(from[start + done..start + done + block])
    done += block
    if done >= end - start { return at + end - start }
  }
}

// The four digits of each number below 10,000, with the first in the lowest byte.
const digits: List<u32> = List.filled_by(10_000, n => {
  u32(n / 1000 + ((n / 100 % 10) << 8) + ((n / 10 % 10) << 16) + ((n % 10) << 24))
})

// Writes a count and a line's end, and returns where they end. Lengths are too varied to branch on.
inline fn put_count(edit out: [u8], at: Size, count: u32) -> Size {
  if count >= 100_000_000 {
    text = "{count}\n"
    out[at..at + text.size].copy_from(text)
    return at + text.size
  }

  word = u64(digits[Int(count / 10_000)]) | (u64(digits[Int(count % 10_000)]) << 32)
  zeros = (word | (1 << 56)).trailing_zeros() / 8
  out.store_le64(at, (word | 0x3030_3030_3030_3030) >> (8 * zeros))
  out[at + 8 - zeros] = '\n'
  at + 9 - zeros
}

test "a count has the usual digits" (any: u32) {
  power = u32(10.pow(each(0..10)))
  for count in [any, any % power, power - 1, power] {
    var out = [u8(0); count_room]
    expect out[..put_count(edit out, 0, count)] == "{count}\n"
  }
}

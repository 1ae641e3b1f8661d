// Made-up tables and noise for the tests.
import random
import ./noise { Sampler, Scale }
import ./places { Table }

pub fn table_of(text: Str) -> Table {
  places.parse(text) catch e { panic("{e.message}") }
}

// A table of one to four levels below the total. Its towns are often empty or tiny, and one table
// in four has the largest population that's allowed.
pub fn any_table(seed: Int) -> Table {
  var rng = random.new(seed)
  above_towns = rng.below(4)
  size_bits = rng.below(16)
  var people = List.filled_by(1 + rng.below(24), _ => rng.below(1 << rng.below(size_bits + 1)))
  if rng.below(4) == 0 {
    giant = rng.below(people.size)
    people[giant] += places.max_population - people.sum()
  }

  var text = List.filled_by(above_towns, i => "level{i},").join("") + "town,population\n"
  for town, count in people {
    for _ in 0..above_towns { text.add("p{rng.below(3)},") }
    text.add("t{town},{count}\n")
  }

  table_of(text)
}

const scales: List<Scale?> = [none, 0.001, 0.4, 1, 3, 12]

pub fn any_samplers(table: Table, seed: Int) -> List<Sampler> {
  var rng = random.stream(seed, 1)
  table.levels.map(_ => Sampler(scales[rng.below(scales.size)]))
}

pub fn even_samplers(table: Table, scale: Scale) -> List<Sampler> {
  List.filled(table.levels.size, Sampler(scale))
}

// Each row has some ways to type one letter, which are all printed alike.
const letters: List<List<Text>> = [
  ["a"],
  ["A"],
  ["\u{e5}", "a\u{30a}"],
  ["\u{c5}", "A\u{30a}", "\u{212b}"],
  ["\u{d55c}", "\u{1112}\u{1161}\u{11ab}"],
  ["\u{1}", "\u{2}", "\u{202e}", "\u{fffd}"],
]

const spaces: List<Text> = [" ", "  ", "\u{a0}", "\u{2009}", "\u{3000}"]

const invisibles: List<Text> = [
  "\u{ad}",
  "\u{61c}",
  "\u{200b}",
  "\u{200e}",
  "\u{200f}",
  "\u{fe0f}",
  "\u{feff}",
]

// One of the names that are made of two letters with a space between.
pub type NameNumber = Int where 0 <= it < 36

// Some way to type a name. A reader can tell two results apart just when their numbers differ.
pub fn any_spelling(name: NameNumber, edit rng: random.Rng) -> Text {
  var text = ""
  for part, ways in [spaces, letters[name / 6], spaces, letters[name % 6], spaces] {
    is_at_an_end = part == 0 or part == 4
    if not is_at_an_end or rng.below(4) == 0 { text.add(ways[rng.below(ways.size)]) }
    if rng.below(8) == 0 { text.add(invisibles[rng.below(invisibles.size)]) }
  }

  text
}

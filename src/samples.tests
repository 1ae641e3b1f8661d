// Made-up tables and noise for the tests.
import random
import ./noise { Sampler, Scale }
import ./places { Table }

pub fn table_of(text: Str) -> Table {
  places.parse(text) catch e { panic("{e.message}") }
}

// A table of one to four levels below the total. Its towns are often empty or tiny, and one table
// in four has the largest population that's allowed.
pub fn any_table(seed: Int) -> Table {
  var rng = random.new(seed)
  above_towns = rng.below(4)
  size_bits = rng.below(16)
  var people = List.filled_by(1 + rng.below(24), _ => rng.below(1 << rng.below(size_bits + 1)))
  if rng.below(4) == 0 {
    giant = rng.below(people.size)
    people[giant] += places.max_population - people.sum()
  }

  var text = List.filled_by(above_towns, i => "level{i},").join("") + "town,population\n"
  for town, count in people {
    for _ in 0..above_towns { text.add("p{rng.below(3)},") }
    text.add("t{town},{count}\n")
  }

  table_of(text)
}

const scales: List<Scale> = [0.001, 0.4, 1, 3, 12]
const samplers = scales.map(scale => Sampler(scale))

pub fn any_samplers(table: Table, seed: Int) -> List<Sampler> {
  var rng = random.stream(seed, 1)
  table.levels.map(_ => samplers[rng.below(samplers.size)])
}

pub fn even_samplers(table: Table, scale: Scale) -> List<Sampler> {
  List.filled(table.levels.size, Sampler(scale))
}

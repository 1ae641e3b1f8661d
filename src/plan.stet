// All that a tally's jobs share, and how much each should take on at once.
import parallel
import ./deck { Deck }
import ./narrow { max_error }
import ./outline { Outline }
import ./places { Table }
import ./sections { Section }
import ./slot { batch_size, group_size }
import ./trial { Trial }

// A job takes each family through a *block* of batches before it goes on. That keeps the family's
// sums in the cache, and lets the processor learn the lengths of its loops.
const max_batches = 8
pub const max_block_runs = max_batches * batch_size

// A job holds a row for each batch, setting and place in the latest family of each level above the
// towns. Blocks shrink to keep to the first of these numbers, and groups to keep to the second.
const cached_rows = 1 << 14
const max_rows = 1 << 18

// Some consecutive settings, with a deck for each depth.
pub data Group { first: Size, size: Size, decks: List<Deck> }

pub data Plan {
  groups: List<Group>,
  outlines: List<List<Outline>>,  // By section, and then by depth.
  batches: Size,                  // In a block.
  // The largest error that 16-bit lanes may give a town. A block's worth of them fits in a slot's
  // nets.
  town_limit: Int,
}

pub fn Plan.new(table: Table, trial: Trial, sections: [Section]) -> Plan {
  towns = table.town_depth()
  var held = 0
  for depth in 0..towns {
    held += sections.map(section => section.spans[depth].widest).max()
      else panic("there is a section")
  }

  per_group = (max_rows / held).clamp(1, min(group_size, trial.setting_count()))

  var groups = List<Group>(), reach = 0
  for first in 0..trial.setting_count() by per_group {
    settings = trial.samplers[first..].first_items(per_group)
    decks = List.filled_by(table.levels.size, depth => Deck(settings.map(each => each[depth])))
    for each in decks[towns].reaches { reach = max(reach, each else 0) }
    groups.push(Group { first, size: settings.size, decks })
  }

  // This leaves at least as much room for a cut as for a draw.
  town_limit = min(max(2 * reach + 32, 1023), max_error)
  batches = min(cached_rows / (held * per_group), 32_767 / (2 * town_limit)).clamp(1, max_batches)
  outlines = parallel.map(sections, section => List.filled_by(table.levels.size, depth => {
    thresholds = if depth == towns { trial.thresholds[..] } else { trial.thresholds[..0] }
    Outline(table.levels[depth], section.spans[depth], thresholds, town_limit)
  }))

  Plan { groups, outlines, batches, town_limit }
}

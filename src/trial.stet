// What to simulate.
import ./board { Board, Boundaries, Boundary }
import ./noise { Sampler, Stock }
import ./setting { Setting }

pub type Runs = u32 where it >= 1, "must be at least 1"

pub data Trial {
  samplers: List<List<Sampler>>,  // By setting, and then by depth.
  thresholds: Boundaries,
  town_sizes: Boundaries,
  listed_towns: Size,  // How many of the most inflated towns to keep.
  seed: Int,
  runs: Runs,
} where samplers.size > 0

// Each setting is simulated with its own scales, and at the board's thresholds and sizes.
pub spec fn Trial.is_for(self, board: Board, settings: [Setting]) -> Bool {
  @thresholds == board.thresholds
    and @town_sizes == board.town_sizes
    and @samplers.size == settings.size
    and every i, setting in settings { are_samplers_of(@samplers[i], setting) }
}

pub spec fn are_samplers_of(samplers: [Sampler], setting: Setting) -> Bool {
  samplers.size == setting.scales.size
    and every depth, scale in setting.scales { samplers[depth].scale == scale }
}

pub fn Trial.new(
  board: Board,
  settings: [Setting],
  listed_towns: Size,
  seed: Int,
  runs: Runs,
  edit stock: Stock,
) -> Trial {
  require settings.size > 0
  claim result.is_for(board, settings) and result.seed == seed and result.runs == runs
  claim result.listed_towns == listed_towns

  Trial {
    samplers: settings.map(setting => samplers_from(edit stock, setting)),
    thresholds: board.thresholds,
    town_sizes: board.town_sizes,
    listed_towns,
    seed,
    runs,
  }
}

pub fn samplers_of(setting: Setting) -> List<Sampler> {
  claim are_samplers_of(result, setting)

  // Many of its levels may have the same scale.
  var stock = Stock()
  samplers_from(edit stock, setting)
}

fn samplers_from(edit stock: Stock, setting: Setting) -> List<Sampler> {
  claim are_samplers_of(result, setting)

  setting.scales.map(scale => stock.sampler(scale))
}

pub fn Trial.setting_count(self) -> Size { @samplers.size }

// The first band starts at 0, and the last has no end.
pub spec fn is_in_band(starts: [Boundary], band: Int, truth: Int) -> Bool {
  0 <= band <= starts.size
    and (band == 0 or starts[band - 1] <= truth)
    and (band == starts.size or truth < starts[band])
}

pub fn Trial.band_of(self, truth: Int) -> Size {
  claim result <= @town_sizes.size
  claim every band in 0..@town_sizes.size + 1 {
    is_in_band(@town_sizes, band, truth) == (band == result)
  }

  @town_sizes.partition_point(start => start <= truth)
}

// Measures how far a block's pairs landed from their levels.

import ./constellation { Modulation }
import ./layout { block_pairs }
import ./noise { Noise }
import ./pair { Strength }

// A pair is on its levels if it misses them by at most an eighth of the way to a boundary. The rest
// of this allows for rounding, so that steady paths with no noise never take a pair off them.
pub inline fn is_on_levels(miss: u32, strength: Strength) -> Bool {
  miss <= u32(strength) / 8 + 192
}

// The misses are in the margins' scale.
pub data Scatter {
  misses: [u32; block_pairs] = [0; block_pairs],

  // The largest miss of any pair that's off its levels and isn't erased, or 0 if there's none.
  worst_miss: u32 = 0,
  mean_miss: u32 = 0,
  mean_strength: Strength = 0,

  // The noise that would cause the mean miss.
  noise: Noise = 1,
}

// Returns the block's noise without the pairs that a brief fade may have hit. This goes by its
// middle pair, with room for that to be lower than the mean.
pub fn Scatter.background_noise(self, modulation: Modulation) -> Noise {
  var misses = @misses
  misses.sort()
  typical = noise.of_data(modulation, misses[(block_pairs - 1) / 2], @mean_strength)
  min(@noise, typical + typical / 2)
}

// At the most noise that the advice allows, symbols miss by a fifth of the way to a boundary, on
// average. Symbols that land anywhere at all miss by half.
pub inline fn Scatter.is_blurred(self) -> Bool {
  @worst_miss > 0 and 4 * Int(@mean_miss) > @mean_strength
}

pub inline fn Scatter.is_unreadable(self) -> Bool {
  @worst_miss > 0 and 8 * Int(@mean_miss) > 3 * Int(@mean_strength)
}

// Is the worst miss over so many times the miss that this much noise causes on average?
pub inline fn Scatter.has_miss_over(
  self,
  modulation: Modulation,
  usual: Noise,
  times: u32,
) -> Bool {
  require times >= 2

  share = Int(@worst_miss / times)
  share * share > usual * noise.squared_miss_of_one(modulation, @mean_strength)
}

// What a run's blocks showed, taken together.
pub data Findings {
  total_noise: Int = 0,
  is_off_levels: Bool = false,
  has_erasures: Bool = false,
  is_unreadable: Bool = false,
}

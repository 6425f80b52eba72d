// Measures how far a block's pairs landed from their levels.

import ./constellation { Modulation }
import ./layout { block_pairs }
import ./noise { Noise }
import ./pair { Strength }

// A pair is on its levels if it misses them by at most an eighth of the way to a boundary. The rest
// of this allows for rounding, so that steady paths with no noise never take a pair off them.
pub inline fn is_on_levels(miss: u32, strength: Strength) -> Bool {
  miss <= u32(strength) / 8 + 192
}

// The misses are in the margins' scale.
pub data Scatter {
  misses: [u32; block_pairs] = [0; block_pairs],

  // The largest miss of any pair that's off its levels and isn't erased, or 0 if there's none.
  worst_miss: u32 = 0,
  mean_miss: u32 = 0,
  mean_strength: Strength = 0,

  // The noise that would cause the mean miss.
  noise: Noise = 1,
}

// Returns the block's noise without the pairs that a brief fade may have hit. This goes by its
// middle pair, with room for that to be lower than the mean.
pub fn Scatter.background_noise(self, modulation: Modulation) -> Noise {
  var misses = @misses
  misses.sort()
  typical = noise.of_data(modulation, misses[(block_pairs - 1) / 2], @mean_strength)
  min(@noise, typical + typical / 2)
}

// At the most noise that the advice allows, symbols miss by a fifth of the way to a boundary, on
// average. Symbols that land anywhere at all miss by half.
pub inline fn Scatter.is_blurred(self) -> Bool {
  @worst_miss > 0 and 4 * Int(@mean_miss) > @mean_strength
}

pub inline fn Scatter.is_unreadable(self) -> Bool {
  @worst_miss > 0 and 8 * Int(@mean_miss) > 3 * Int(@mean_strength)
}

// Would it take 16 times this much noise to cause the worst miss? This much does that to under one
// pair in a million.
pub inline fn Scatter.has_stray_pair(self, modulation: Modulation, expected: Noise) -> Bool {
  quarter = Int(@worst_miss / 4)
  quarter * quarter > expected * noise.squared_miss_of_one(modulation, @mean_strength)
}

// Is the worst miss three times what this much noise causes on average, and wide enough that a pair
// near it may be on the wrong levels? In BPSK and QPSK a wrong pair comes with wider misses, and
// the smooth fades that have to get through cause up to about a third of the way to a boundary.
pub inline fn Scatter.has_doubtful_pair(self, modulation: Modulation, expected: Noise) -> Bool {
  (miss, third) = (Int(@worst_miss), Int(@worst_miss / 3))
  percent = if modulation.top_level == 1 { 35 } else { 25 }
  100 * miss > percent * @mean_strength
    and third * third > expected * noise.squared_miss_of_one(modulation, @mean_strength)
}

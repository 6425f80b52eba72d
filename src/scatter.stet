// Judges from the data's own scatter whether the pilots missed something, such as a fade or a turn
// that came and went between two groups of them.
//
// A confidence supposes that the paths are right, and that the rest is noise. If they're wrong, a
// symbol can land squarely on another level, so the bits near it mustn't be trusted at all.

import ./background { Background }
import ./constellation { Modulation }
import ./noise { Noise }
import ./pair { Strength }

// A pair is on its levels if it misses them by at most an eighth of the way to a boundary. The rest
// of this allows for rounding, so that steady paths with no noise never take a pair off them.
pub inline fn is_on_levels(miss: u32, strength: Strength) -> Bool {
  miss <= u32(strength) / 8 + 192
}

// How far a block's pairs landed from their levels, in the margins' scale.
pub data Scatter {
  // The largest miss of any pair that's off its levels and isn't erased, or 0 if there's none.
  worst_miss: u32,
  mean_miss: u32,
  mean_strength: Strength,
}

pub inline fn Scatter.noise(self, modulation: Modulation) -> Noise {
  noise.of_data(modulation, @mean_miss, @mean_strength)
}

// Symbols that land anywhere at all miss by half of the way to a boundary, on average. At the most
// noise that the advice allows, they miss by a fifth.
pub inline fn Scatter.is_unreadable(self) -> Bool {
  @worst_miss > 0 and 8 * Int(@mean_miss) > 3 * Int(@mean_strength)
}

// The most noise that the pilots can account for, over a whole block and in a single pair.
pub data Allowance { block: Int, pair: Int }

// A pair has only four axes to average, and a few groups of pilots can show far less noise than
// there is, so a single pair gets much more room.
pub inline fn Allowance.new(background: Background, run_noise: Noise) -> Allowance {
  Allowance { block: 5 * background.noise / 2, pair: run_noise * (12 + 48 / background.groups) }
}

pub inline fn Scatter.is_astray(self, modulation: Modulation, allowance: Allowance) -> Bool {
  @worst_miss > 0
    and (noise.of_data(modulation, @worst_miss, @mean_strength) > allowance.pair
      or (@is_unreadable() and @noise(modulation) > allowance.block))
}

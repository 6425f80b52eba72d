// Decides when a pair is too weak to be read.

import ./constellation { Modulation }
import ./pair { Paths, Sample }

// The least magnitude at which a path is usable. Much below min_level, the rounding of samples and
// pilots to whole numbers could flip a bit of 64-QAM, even with no noise.
pub type Level = Int where min_level <= it <= i16.max_value()
pub const min_level = 128

// The powers below which a pair is erased.
pub data Thresholds { path_power: u32, sample_power: u32 }

pub fn thresholds(usable_level: Level, modulation: Modulation) -> Thresholds {
  path_power = usable_level * usable_level

  // The faintest pair that a usable path can deliver has level 1 on every axis, and a mean power of
  // 2 × path_power / top_level². Half of that leaves room for rounding.
  top = Int(modulation.top_level)
  Thresholds { path_power: u32(path_power), sample_power: u32(path_power / (top * top)) }
}

// The pilots can't show a fade that comes and goes between them, so this also erases a pair that's
// too quiet to have come by any usable path.
pub inline fn Thresholds.erases(self, paths: Paths, early: Sample, late: Sample) -> Bool {
  is_faded = max(paths.first.power(), paths.second.power()) < @path_power
  is_silent = (early.power() >> 1) + (late.power() >> 1) < @sample_power
  is_faded | is_silent
}

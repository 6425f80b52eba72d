// Decides when a pair is too weak to be read.

import ./constellation { Modulation }
import ./pair { Paths, Sample, strength }
import ./pilots { Track }

// The least magnitude at which a path is usable. Much below min_level, the rounding of samples and
// pilots to whole numbers could flip a bit of 64-QAM, even with no noise.
pub type Level = Int where min_level <= it <= i16.max_value()
pub const min_level = 128

// The powers below which the pairs of one run are erased.
pub data Thresholds { path_power: u32, sample_power: u32 }

pub inline fn is_unusable(usable_level: Level, paths: Paths) -> Bool {
  stronger_power(paths) < usable_level * usable_level
}

// Does neither path reach 1.1 times the level?
pub inline fn is_marginal(usable_level: Level, paths: Paths) -> Bool {
  100 * Int(stronger_power(paths)) < 121 * usable_level * usable_level
}

pub inline fn thresholds(usable_level: Level, modulation: Modulation, track: Track) -> Thresholds {
  usable_power = u32(usable_level * usable_level)

  // If the paths are unusable at one end of a run, the pilots can't say where in it they fell, or
  // where they came back. No path is as strong as the largest u32, so that erases the whole run.
  has_faded_end = is_unusable(usable_level, track.start) or is_unusable(usable_level, track.end)

  // The faintest pair that a usable path can deliver has level 1 on every axis, and a mean power of
  // 2 × usable_power / top_level². Half of that leaves room for rounding.
  Thresholds {
    path_power: if has_faded_end { u32.max_value() } else { usable_power },
    sample_power: usable_power / squared_top(modulation),
  }
}

// The pilots can't show a fade that comes and goes between them. So this also erases a pair that's
// too quiet to have come by any usable path, or by these ones.
pub inline fn Thresholds.erases(
  self,
  modulation: Modulation,
  paths: Paths,
  early: Sample,
  late: Sample,
) -> Bool {
  // This is an eighth of the faintest pair that these paths can deliver. It lets us see a fade that
  // leaves noise behind, and noise takes a real pair that low far less often than it flips a bit.
  far_below_paths = 4 * u32(strength(paths)) / squared_top(modulation)

  is_faded = stronger_power(paths) < @path_power
  is_silent = (early.power() >> 1) + (late.power() >> 1) < max(@sample_power, far_below_paths)
  is_faded | is_silent
}

// Could two paths that are both unusable have delivered this much power? They deliver under
// 8 × level² in a pair, which may all be in one of its samples. The rest is room for rounding.
pub inline fn is_quiet(usable_level: Level, power: Int) -> Bool {
  power < 9 * usable_level * usable_level
}

inline fn stronger_power(paths: Paths) -> u32 { max(paths.first.power(), paths.second.power()) }

inline fn squared_top(modulation: Modulation) -> u32 {
  u32(modulation.top_level * modulation.top_level)
}

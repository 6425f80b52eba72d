// Measures how far the samples stray from what the paths explain, and turns that into confidences.
//
// There are three measures, since each sees trouble that the others miss. A block's confidences
// come from the worst of them.

import ./constellation { Margin, Modulation, magnitude }
import ./layout { group_size }
import ./pair { Paths, Sample, Strength }
import ./pilots { Track }

// The variance of each part of a sample. Rounding to whole numbers keeps it from being 0, and it
// saturates where noise would fill the samples' whole range.
pub type Noise = Int where 1 <= it <= max_noise
pub const max_noise = 1 << 32

pub inline fn saturated(variance: Int) -> Noise { variance.clamp(1, max_noise) }

// A sum of the squares of four parts, or of four differences between parts.
pub type Energy = Int where 0 <= it <= 1 << 34

// A group's two pairs are sent alike, so they differ only by noise.
pub fn mismatch_of(group: [Sample]) -> Energy {
  require group.size == group_size

  squared_distance(group[0], group[2]) + squared_distance(group[1], group[3])
}

// The first measure, which still holds when the data is too noisy to read. A mismatch is eight
// variances. The noise also gets into the paths' estimates, which adds a third to what a corner
// symbol sees, and the mean symbol has (top + 2) / (3 × top) of a corner's power.
pub fn of_pilots(modulation: Modulation, mean_mismatch: Energy) -> Noise {
  top = Int(modulation.top_level)
  saturated(mean_mismatch * (9 * top + top + 2) / (8 * 9 * top))
}

// The second measure is for paths that moved between two groups, since we don't know how they got
// there. A straight line is good for a small move, and its error grows with the square of the move.
pub fn of_movement(track: Track) -> Noise { of_move(track, movement(track)) }

// That's generous, which is safe for a confidence, but would excuse a fade. A path that only turns
// keeps far closer to the line, so this counts a move in full only where a path grew or shrank.
pub fn of_straying(track: Track) -> Noise {
  max(of_move(track, growth(track)), of_movement(track) / 32)
}

fn of_move(track: Track, moved: Energy) -> Noise {
  power = (power_of(track.start) + power_of(track.end)) / 2
  fraction = min((moved << 16) / (power + 1), 4 << 16)
  saturated((moved * fraction) >> 17)
}

// The third measure is how far a block's symbols landed from their levels, which shows trouble that
// fell between the pilots.
pub inline fn of_data(modulation: Modulation, mean_miss: u32, mean_strength: Strength) -> Noise {
  miss = Int(min(mean_miss, 1 << 31))
  saturated(miss * miss / squared_miss_of_one(modulation, mean_strength))
}

// Returns the square of the mean miss that a noise of 1 causes. Gaussian noise has a variance of
// π/2 times its mean size squared, and a Strength is 1/16 of a power, so the factor is 8π.
pub inline fn squared_miss_of_one(modulation: Modulation, strength: Strength) -> Int {
  top = Int(modulation.top_level)
  (Int(strength) / 25 + 1) * top * top
}

pub fn movement(track: Track) -> Energy {
  squared_distance(track.start.first, track.end.first)
    + squared_distance(track.start.second, track.end.second)
}

// The same, for the paths' magnitudes alone.
pub fn growth(track: Track) -> Energy {
  squared_growth(track.start.first, track.end.first)
    + squared_growth(track.start.second, track.end.second)
}

pub fn power_of(paths: Paths) -> Energy { Int(paths.first.power()) + paths.second.power() }

inline fn squared_distance(a: Sample, b: Sample) -> Int {
  (re, im) = (Int(a.re) - b.re, Int(a.im) - b.im)
  re * re + im * im
}

inline fn squared_growth(a: Sample, b: Sample) -> Int {
  change = Int(a.power()).isqrt() - Int(b.power()).isqrt()
  change * change
}

// A confidence is 8 × ln(odds), which comes to 256 × margin / (noise × top_level²). A Scale does
// that division once for a whole block, and keeps 12 bits of the divisor.
pub type Scale { shift: Shift, divisor: u32, reciprocal: u32 }
  where Int(divisor) * reciprocal < 1 << 28

type Shift = Int where 0 <= it < 32

pub inline fn Scale.new(modulation: Modulation, noise: Noise) -> Scale {
  whole = noise * modulation.top_level * modulation.top_level
  shift = max(whole.bit_width() - 12, 0)
  divisor = u32(whole >> shift)
  Scale { shift, divisor, reciprocal: ((1 << 28) - 1) / divisor }
}

pub inline fn Scale.confidence(self, margin: Margin) -> u8 {
  claim if margin == 0 { result == 0 }

  u8((min(magnitude(margin) >> @shift, @divisor) * @reciprocal) >> 20)
}

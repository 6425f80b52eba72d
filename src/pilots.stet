// Estimates the two paths from the pilots, and follows them from one group of pilots to the next.

import ./layout { group_size }
import ./pair { Paths, Sample }

const weight_bits = 14

// How far a pair is along the way from one group of pilots to the next.
pub type Weight = i32 where 0 <= it <= 1 << weight_bits

// The paths at the two ends of a run.
pub data Track { start: Paths, end: Paths }

// With the pilot p = 1 + i, the early instants hear (first + second) × p, and the late ones hear
// (second - first) × conj(p). This solves for the paths, and averages the group's two pairs.
pub fn estimate(group: [Sample]) -> Paths {
  require group.size == group_size

  (early_re, early_im) = (Int(group[0].re) + group[2].re, Int(group[0].im) + group[2].im)
  (late_re, late_im) = (Int(group[1].re) + group[3].re, Int(group[1].im) + group[3].im)
  (sum_re, sum_im) = (early_re + early_im, early_im - early_re)
  (difference_re, difference_im) = (late_re - late_im, late_re + late_im)
  Paths {
    first: Sample { re: eighth(sum_re - difference_re), im: eighth(sum_im - difference_im) },
    second: Sample { re: eighth(sum_re + difference_re), im: eighth(sum_im + difference_im) },
  }
}

// Rounding can take the very loudest pilots one past the top of an i16, so this saturates.
inline fn eighth(total: Int) -> i16 { i16(min((total + 4) >> 3, i16.max_value())) }

// Returns the weight of a pair in a run of this many pairs. Each group's estimate is for its
// middle, which is a pair and a half from the nearest pair of the run.
pub inline fn weight_of(pair: i32, run_pairs: i32) -> Weight {
  require 0 <= pair < run_pairs <= 256

  half_step = (1 << (weight_bits + 10)) / (2 * run_pairs + 4)
  ((2 * pair + 3) * half_step) >> 10
}

pub inline fn Track.at(self, weight: Weight) -> Paths {
  Paths {
    first: sample_between(@start.first, @end.first, weight),
    second: sample_between(@start.second, @end.second, weight),
  }
}

inline fn sample_between(start: Sample, end: Sample, weight: Weight) -> Sample {
  Sample { re: between(start.re, end.re, weight), im: between(start.im, end.im, weight) }
}

inline fn between(start: i16, end: i16, weight: Weight) -> i16 {
  claim min(start, end) <= result <= max(start, end)

  i16(i32(start) + (((i32(end) - start) * weight) >> weight_bits))
}

// Estimates the two paths from the pilots, and follows them from one group of pilots to the next.

import ./layout { group_size }
import ./pair { Paths, Sample }

const weight_bits = 14

// How far a pair is along the way from one group of pilots to the next.
pub type Weight = i32 where 0 <= it <= 1 << weight_bits

// The paths at the two ends of a run.
pub data Track { start: Paths, end: Paths }

// Averages what the group's two pairs say.
pub fn estimate(group: [Sample]) -> Paths {
  require group.size == group_size

  (before, after) = (solve(group[0], group[1]), solve(group[2], group[3]))
  Paths { first: mean(before.0, after.0), second: mean(before.1, after.1) }
}

// Four times a path, as one pair of pilots shows it.
pub data Solved { re: SolvedPart, im: SolvedPart }
pub type SolvedPart = Int where -(1 << 17) <= it <= 1 << 17

// With the pilot p = 1 + i, the early instant hears (first + second) × p, and the late one hears
// (second - first) × conj(p). This solves for the two paths.
pub inline fn solve(early: Sample, late: Sample) -> (Solved, Solved) {
  (sum_re, sum_im) = (Int(early.re) + early.im, Int(early.im) - early.re)
  (difference_re, difference_im) = (Int(late.re) - late.im, Int(late.re) + late.im)
  first = Solved { re: sum_re - difference_re, im: sum_im - difference_im }
  second = Solved { re: sum_re + difference_re, im: sum_im + difference_im }
  (first, second)
}

inline fn mean(a: Solved, b: Solved) -> Sample {
  Sample { re: eighth(a.re + b.re), im: eighth(a.im + b.im) }
}

// Rounding can take the very loudest pilots one past the top of an i16, so this saturates.
inline fn eighth(total: Int) -> i16 { i16(min((total + 4) >> 3, i16.max_value())) }

// Returns the weight of a pair in a run of this many pairs. Each group's estimate is for its
// middle, which is a pair and a half from the nearest pair of the run.
pub inline fn weight_of(pair: i32, run_pairs: i32) -> Weight {
  require 0 <= pair < run_pairs <= 256

  half_step = (1 << (weight_bits + 10)) / (2 * run_pairs + 4)
  ((2 * pair + 3) * half_step) >> 10
}

pub inline fn Track.at(self, weight: Weight) -> Paths {
  Paths {
    first: sample_between(@start.first, @end.first, weight),
    second: sample_between(@start.second, @end.second, weight),
  }
}

inline fn sample_between(start: Sample, end: Sample, weight: Weight) -> Sample {
  Sample { re: between(start.re, end.re, weight), im: between(start.im, end.im, weight) }
}

inline fn between(start: i16, end: i16, weight: Weight) -> i16 {
  claim min(start, end) <= result <= max(start, end)

  i16(i32(start) + (((i32(end) - start) * weight) >> weight_bits))
}

// The package's laws, each stated on the functions that the sender and the receiver really call.
// This file is only here for its proofs, so users can't import it.

import ./air { Gains }
import ./src/advice { Quality, advise }
import ./src/constellation { Modulation, PairBits, PowerLimit, to_margins, to_symbols, unit_within }
import ./src/erasure { Level, thresholds }
import ./src/pair { Part, Paths, Sample, combine, spread, strength }
import ./src/pilots { Track, Weight }
import ./src/recovery { is_close }
import ./src/sender { pilot_pair }

// Sends any pair through steady paths with no noise. If either path is usable, the pair isn't
// erased and each bit comes back, whatever the other path is. The receiver's idea of the paths may
// be off by a rounding, and the next two laws show that it's no worse than that.
pub proof fn a_pair_survives(
  bits: PairBits,
  modulation: Modulation,
  power_limit: PowerLimit,
  gains: Gains,
  paths: Paths,
  level: Level,
) {
  spec unit = unit_within(power_limit, modulation)

  require is_close(paths, gains, unit * modulation.top_level)
  require not are_both_weak(paths, level)

  spec symbols = to_symbols(modulation, unit, bits)
  spec early = gains.arrival(spread(symbols.0, symbols.1).0)
  spec late = gains.arrival(spread(symbols.0, symbols.1).1)
  spec steady = Track { start: paths, end: paths }
  spec margins = to_margins(modulation, combine(paths, early, late), strength(paths))

  claim not thresholds(level, modulation, steady).erases(modulation, paths, early, late)
  claim every at in 0..2 * modulation.bits { (margins[at] > 0) == bits[at] }

  levels = recovery.levels_of(modulation, bits)
  recovery.samples_fit(modulation, unit, bits, gains, paths, early, late)
  recovery.usable_is_heard(modulation, level, levels, paths, early, late)
  recovery.axes_land_near(modulation, levels, paths, early, late)
  recovery.near_gives_bits(modulation, bits, combine(paths, early, late), strength(paths))
}

pub proof fn known_paths_are_close(modulation: Modulation, power_limit: PowerLimit, gains: Gains) {
  spec peak = unit_within(power_limit, modulation) * modulation.top_level

  claim is_close(gains.paths(modulation, power_limit), gains, peak)
}

pub proof fn estimated_paths_are_close(peak: Part, gains: Gains, weight: Weight) {
  spec early = gains.arrival(pilot_pair(peak).0)
  spec late = gains.arrival(pilot_pair(peak).1)
  spec paths = pilots.estimate([early, late, early, late])

  claim is_close(paths, gains, peak)

  // Steady paths stay as they are along a run.
  claim Track { start: paths, end: paths }.at(weight) == paths
}

// A pair is erased if both paths are weak where it is, or at either end of its run, or if it's
// silent.
pub proof fn weak_paths_erase(
  modulation: Modulation,
  level: Level,
  track: Track,
  paths: Paths,
  early: Sample,
  late: Sample,
) {
  spec is_erased = thresholds(level, modulation, track).erases(modulation, paths, early, late)

  claim if are_both_weak(paths, level) { is_erased }
  claim if are_both_weak(track.start, level) or are_both_weak(track.end, level) { is_erased }
  claim if early == Sample { re: 0, im: 0 } and late == early { is_erased }
}

pub proof fn a_worse_signal_never_gets_more_bits(better: Quality, worse: Quality) {
  require worse.weakest_power <= better.weakest_power, worse.largest_move >= better.largest_move
  require worse.pilot_noise >= better.pilot_noise, worse.data_noise >= better.data_noise
  require worse.has_erasures or not better.has_erasures, worse.longest_run == better.longest_run
  require worse.has_unreadable_block or not better.has_unreadable_block

  claim advise(worse).modulation.bits <= advise(better).modulation.bits
}

spec fn are_both_weak(paths: Paths, level: Int) -> Bool {
  (h, k) = (paths.first, paths.second)
  h.re * h.re + h.im * h.im < level * level and k.re * k.re + k.im * k.im < level * level
}

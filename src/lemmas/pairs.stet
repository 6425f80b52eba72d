// The lemmas about one pair, which the laws in proved.stet apply to each pair of a frame.

import ../../air { Gains }
import ../constellation {
  Modulation, PairBits, PowerLimit, to_margins, to_miss, to_symbols, unit_within,
}
import ../erasure { Level, thresholds }
import ../pair { Part, Paths, Sample, combine, spread, strength }
import ../pilots { Track, Weight }
import ../scatter { is_on_levels }
import ../sender { pilot_pair }
import ../spec/steady { are_both_weak }
import ./recovery { is_close }

// Sends any pair through steady paths with no noise. If either path is usable, the pair isn't
// erased and each bit comes back, whatever the other path is. The receiver's idea of the paths may
// be off by a rounding, and the next two lemmas show that it's no worse than that.
pub proof fn a_pair_survives(
  bits: PairBits,
  modulation: Modulation,
  power_limit: PowerLimit,
  gains: Gains,
  paths: Paths,
  level: Level,
) {
  spec unit = unit_within(power_limit, modulation)

  require is_close(paths, gains, unit * modulation.top_level)
  require not are_both_weak(paths, level)

  spec symbols = to_symbols(modulation, unit, bits)
  spec early = gains.arrival(spread(symbols.0, symbols.1).0)
  spec late = gains.arrival(spread(symbols.0, symbols.1).1)
  spec steady = Track { start: paths, end: paths }
  spec margins = to_margins(modulation, combine(paths, early, late), strength(paths))

  claim not thresholds(level, modulation, steady).erases(modulation, paths, early, late)
  claim every at in 0..2 * modulation.bits { (margins[at] > 0) == bits[at] }
  claim is_on_levels(
    to_miss(modulation, combine(paths, early, late), strength(paths)),
    strength(paths),
  )

  levels = recovery.levels_of(modulation, bits)
  recovery.samples_fit(modulation, unit, bits, gains, paths, early, late)
  recovery.usable_is_heard(modulation, level, levels, paths, early, late)
  recovery.axes_land_near(modulation, levels, paths, early, late)
  recovery.pair_is_on_levels(modulation, bits, paths, early, late)
  recovery.near_gives_bits(modulation, bits, combine(paths, early, late), strength(paths))
}

pub proof fn known_paths_are_close(modulation: Modulation, power_limit: PowerLimit, gains: Gains) {
  spec peak = unit_within(power_limit, modulation) * modulation.top_level

  claim is_close(gains.paths(modulation, power_limit), gains, peak)
}

pub proof fn estimated_paths_are_close(peak: Part, gains: Gains, weight: Weight) {
  spec early = gains.arrival(pilot_pair(peak).0)
  spec late = gains.arrival(pilot_pair(peak).1)
  spec paths = pilots.estimate([early, late, early, late])

  claim is_close(paths, gains, peak)

  // Steady paths stay as they are along a run.
  claim Track { start: paths, end: paths }.at(weight) == paths
}

// A pair is erased if both paths are weak where it is, or at either end of its run, or if it's
// silent.
pub proof fn weak_paths_erase(
  modulation: Modulation,
  level: Level,
  track: Track,
  paths: Paths,
  early: Sample,
  late: Sample,
) {
  spec is_erased = thresholds(level, modulation, track).erases(modulation, paths, early, late)

  claim if are_both_weak(paths, level) { is_erased }
  claim if are_both_weak(track.start, level) or are_both_weak(track.end, level) { is_erased }
  claim if early == Sample { re: 0, im: 0 } and late == early { is_erased }
}

// The package's laws, each stated on the functions that the sender and the receiver really call.
// This file is only here for its proofs, so users can't import it.

import ./air { Gains }
import ./src/advice { Quality, advise }
import ./src/constellation { Modulation }
import ./src/erasure { Level, thresholds }
import ./src/pair { Paths, Sample }

pub proof fn two_weak_paths_erase(
  modulation: Modulation,
  level: Level,
  paths: Paths,
  early: Sample,
  late: Sample,
) {
  require not is_usable(paths.first, level), not is_usable(paths.second, level)

  claim thresholds(level, modulation).erases(paths, early, late)
}

pub proof fn silence_erases(modulation: Modulation, level: Level, paths: Paths) {
  claim thresholds(level, modulation)
    .erases(paths, Sample { re: 0, im: 0 }, Sample { re: 0, im: 0 })
}

pub proof fn a_worse_signal_never_gets_more_bits(better: Quality, worse: Quality) {
  require worse.weakest_power <= better.weakest_power, worse.largest_move >= better.largest_move
  require worse.pilot_noise >= better.pilot_noise, worse.data_noise >= better.data_noise
  require worse.has_erasures or not better.has_erasures, worse.longest_run == better.longest_run

  claim advise(worse).modulation.bits <= advise(better).modulation.bits
}

spec fn is_usable(path: Sample, level: Int) -> Bool {
  path.re * path.re + path.im * path.im >= level * level
}

// The lemmas that take the receiver's claims from one run to a whole frame.

import ../block { Run }
import ../erasure
import ../layout { block_pairs, block_size, group_size }
import ../pair { Sample }
import ../pilots { Track }
import ../readings { Readings }
import ../spec/heard { Heard }
import ../spec/places { frame_length }
import ./placing

pub proof fn run_is_heard(heard: Heard, first: Int, run: Run, samples: [Sample]) {
  spec (start, length) =
    (frame_length(heard.spacing, first), min(heard.spacing, heard.blocks - first))
  spec end = start + length * block_size

  require 0 <= first < heard.blocks, first % heard.spacing == 0
  require end <= heard.samples.size,
    samples == heard.samples[start..end],
    run.pairs == length * block_pairs
  require run.track == Track { start: heard.paths_at(start - group_size), end: heard.paths_at(end) }
  require run.thresholds == erasure.thresholds(heard.level, heard.modulation, run.track)

  claim every block in first..first + length {
    every lane in 0..block_pairs {
      run.verdict_in(samples, heard.modulation, block - first, lane) == heard.verdict(block, lane)
    }
  }

  placing.run_is_placed(heard.spacing, heard.blocks, first)
}

pub proof fn agreement_grows(earlier: Readings, later: Readings, heard: Heard) {
  require earlier.agrees_with(heard), earlier.modulation == later.modulation
  require earlier.erased_pairs.is_prefix_of(later.erased_pairs),
    earlier.bytes.is_prefix_of(later.bytes)
  require every block in earlier.erased_pairs.size..later.erased_pairs.size {
    every lane in 0..block_pairs { later.follows(block, lane, heard.verdict(block, lane)) }
  }

  claim later.agrees_with(heard)
}

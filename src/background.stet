// Measures the noise over all of a frame's pilots, since one group is too few samples to tell.

import ./constellation { Modulation }
import ./layout { Spacing, block_size, group_size }
import ./noise { Noise }
import ./pair { Sample }

// The fewer groups there are, the further the true noise may be from what they showed.
pub data Background { noise: Noise, groups: Int } where groups >= 1

pub fn measure(samples: [Sample], modulation: Modulation, spacing: Spacing) -> Background {
  require samples.size >= group_size

  last = samples.size - group_size
  var total = i128(noise.mismatch_of(samples[last..])), groups = 1
  for at in 0..last by group_size + spacing * block_size {
    total += noise.mismatch_of(samples[at..at + group_size])
    groups += 1
  }

  Background { noise: noise.of_pilots(modulation, Int(total / groups)), groups }
}

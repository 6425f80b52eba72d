// Decodes one block, with a pair in each lane of a vector.

import ./constellation { Margin, Modulation, max_pair_bits, to_margins, to_miss }
import ./erasure { Level, Thresholds, is_quiet }
import ./layout { block_bytes, block_pairs, block_size }
import ./noise { Noise, Scale }
import ./pair { Sample, Strength, combine, strength }
import ./pilots { Track, weight_of }
import ./scatter { Scatter, is_on_levels }
import ./spec/heard { Verdict, judge, paths_along }
import ./spec/places { has_lane }

// Only the first block_bytes(modulation) bytes are used, with eight confidences for each.
pub data Block {
  bytes: [u8; max_pair_bits],
  confidences: [u8; 8 * max_pair_bits],

  // Bit k is set if pair k is erased.
  erased_pairs: u8,
  scatter: Scatter,
}

// An erased pair's bits read as 0, and have a confidence of 0.
pub spec fn Block.hides_erasures(self, modulation: Modulation) -> Bool {
  every at in 0..block_bytes(modulation) {
    every lane in 0..block_pairs {
      if has_lane(@erased_pairs, lane) {
        not has_lane(@bytes[at], lane) and @confidences[8 * at + lane] == 0
      }
    }
  }
}

// What the pilots say about the run that a block is in.
pub data Run { track: Track, pairs: i32, noise: Noise, thresholds: Thresholds }
  where block_pairs <= pairs <= 256

// What a run says of one pair, given the samples and the position of that pair's block.
pub spec fn Run.verdict(
  self,
  samples: [Sample],
  modulation: Modulation,
  first_pair: Int,
  lane: Int,
) -> Verdict {
  require samples.size == block_size, 0 <= lane < block_pairs

  paths = paths_along(@track, first_pair + lane, @pairs)
  judge(modulation, @thresholds, paths, samples[2 * lane], samples[2 * lane + 1])
}

// The same, given the whole run's samples.
pub spec fn Run.verdict_in(
  self,
  samples: [Sample],
  modulation: Modulation,
  block: Int,
  lane: Int,
) -> Verdict {
  require 0 <= block, (block + 1) * block_size <= samples.size, 0 <= lane < block_pairs

  @verdict(samples[block * block_size..][..block_size], modulation, block * block_pairs, lane)
}

pub spec fn Block.follows(self, modulation: Modulation, lane: Int, verdict: Verdict) -> Bool {
  has_lane(@erased_pairs, lane) == verdict.is_lost
    and (verdict.is_lost or every at in 0..block_bytes(modulation) {
      has_lane(@bytes[at], lane) == (verdict.margins[at] > 0)
    })
}

// first_pair is the block's position in its run.
pub inline fn decode(
  samples: [Sample],
  modulation: Modulation,
  run: Run,
  first_pair: i32,
) -> Block {
  require samples.size == block_size, 0 <= first_pair <= run.pairs - block_pairs

  claim result.hides_erasures(modulation)
  claim every lane in 0..block_pairs {
    result.follows(modulation, lane, run.verdict(samples, modulation, first_pair, lane))
  }

  claim if every lane in 0..block_pairs {
    run.verdict(samples, modulation, first_pair, lane).is_clean()
  } {
    result.erased_pairs == 0 and result.scatter.worst_miss == 0
  }

  lanes = read_lanes(samples, modulation, run, first_pair)
  scattered = lanes.scatter(modulation)
  lanes.pack(modulation, Scale(modulation, max(run.noise, scattered.noise)), scattered)
}

// Each array has an item for each pair. A pair is erased if its item is positive.
data Lanes {
  margins: [[Margin; block_pairs]; max_pair_bits],
  erased: [Margin; block_pairs],
  misses: [u32; block_pairs],
  strengths: [Strength; block_pairs],
}

spec fn Lanes.holds(self, modulation: Modulation, lane: Int, verdict: Verdict) -> Bool {
  require 0 <= lane < block_pairs

  (@erased[lane] > 0) == verdict.is_lost
    and is_on_levels(@misses[lane], @strengths[lane]) == verdict.is_on_levels
    and every at in 0..block_bytes(modulation) { @margins[at][lane] == verdict.margins[at] }
}

inline fn read_lanes(
  samples: [Sample],
  modulation: Modulation,
  run: Run,
  first_pair: i32,
) -> Lanes {
  require samples.size == block_size, 0 <= first_pair <= run.pairs - block_pairs

  claim every lane in 0..block_pairs {
    result.holds(modulation, lane, run.verdict(samples, modulation, first_pair, lane))
  }

  var margins = [[Margin(0); block_pairs]; max_pair_bits], erased = [Margin(0); block_pairs]
  var misses = [u32(0); block_pairs], strengths = [Strength(0); block_pairs]
  for lane in 0..block_pairs {
    invariant every done in 0..lane {
      Lanes { margins, erased, misses, strengths }.holds(
        modulation,
        done,
        run.verdict(samples, modulation, first_pair, done),
      )
    }

    paths = run.track.at(weight_of(first_pair + i32(lane), run.pairs))
    (early, late) = (samples[2 * lane], samples[2 * lane + 1])
    axes = combine(paths, early, late)
    strengths[lane] = strength(paths)
    found = to_margins(modulation, axes, strengths[lane])
    for at in 0..block_bytes(modulation) { margins[at][lane] = found[at] }
    misses[lane] = to_miss(modulation, axes, strengths[lane])
    erased[lane] = if run.thresholds.erases(modulation, paths, early, late) { 1 } else { 0 }
  }

  Lanes { margins, erased, misses, strengths }
}

inline fn Lanes.scatter(self, modulation: Modulation) -> Scatter {
  claim if every lane in 0..block_pairs { is_on_levels(@misses[lane], @strengths[lane]) } {
    result.worst_miss == 0
  }

  var worst_miss = u32(0), mean_miss = u32(0), mean_strength = i32(0)
  for lane in 0..block_pairs {
    is_excused = (@erased[lane] > 0) | is_on_levels(@misses[lane], @strengths[lane])
    worst_miss = max(worst_miss, if is_excused { 0 } else { @misses[lane] })
    mean_miss += @misses[lane] / block_pairs
    mean_strength += @strengths[lane] / block_pairs
  }

  data_noise = noise.of_data(modulation, mean_miss, mean_strength)
  Scatter { misses: @misses, worst_miss, mean_miss, mean_strength, noise: data_noise }
}

inline fn Lanes.pack(self, modulation: Modulation, scale: Scale, scattered: Scatter) -> Block {
  claim result.hides_erasures(modulation) and result.scatter == scattered
  claim every lane in 0..block_pairs { has_lane(result.erased_pairs, lane) == (@erased[lane] > 0) }

  claim if every lane in 0..block_pairs { @erased[lane] <= 0 } { result.erased_pairs == 0 }
  claim every at in 0..block_bytes(modulation) {
    every lane in 0..block_pairs {
      @erased[lane] > 0 or has_lane(result.bytes[at], lane) == (@margins[at][lane] > 0)
    }
  }

  var bytes = [u8(0); max_pair_bits], confidences = [u8(0); 8 * max_pair_bits]
  for at in 0..block_bytes(modulation) {
    invariant every done in 0..at {
      every lane in 0..block_pairs {
        if @erased[lane] > 0 {
          not has_lane(bytes[done], lane) and confidences[8 * done + lane] == 0
        }
      }
    }

    // An erased pair leans to neither value of any bit.
    var row = @margins[at]
    for lane in 0..block_pairs {
      row[lane] = if @erased[lane] > 0 { 0 } else { row[lane] }
    }

    bytes[at] = positive_lanes(row)
    for lane in 0..block_pairs { confidences[8 * at + lane] = scale.confidence(row[lane]) }
  }

  Block { bytes, confidences, erased_pairs: positive_lanes(@erased), scatter: scattered }
}

// Returns a bit for each pair that unusable paths could have delivered. In a block that's astray,
// one of its samples is enough, since a fade can start or end in the middle of a pair.
pub inline fn quiet_pairs(samples: [Sample], usable_level: Level, is_astray: Bool) -> u8 {
  require samples.size == block_size

  var quiet = [Margin(0); block_pairs]
  for lane in 0..block_pairs {
    (early, late) = (Int(samples[2 * lane].power()), Int(samples[2 * lane + 1].power()))
    power = if is_astray { min(early, late) } else { early + late }
    quiet[lane] = if is_quiet(usable_level, power) { 1 } else { 0 }
  }

  positive_lanes(quiet)
}

inline fn positive_lanes(row: [Margin; block_pairs]) -> u8 {
  claim every lane in 0..block_pairs { has_lane(result, lane) == (row[lane] > 0) }

  var mask = u32(0)
  for lane in 0..block_pairs {
    mask |= if row[lane] > 0 { u32(1) << lane } else { 0 }
  }

  u8(mask)
}

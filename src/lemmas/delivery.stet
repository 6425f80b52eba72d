// The lemmas that take the laws in proved.stet from one pair to a whole frame.

import ../../air { Gains }
import ../constellation { PowerLimit, unit_within }
import ../erasure { Level }
import ../layout { Format, block_bytes, block_count, block_pairs }
import ../pair { Instant, Paths, Sample }
import ../pilots { Track }
import ../spec/heard { Heard }
import ../spec/places { block_start, group_after, run_length }
import ../spec/sent { bits_of, has_block, has_pilots, is_frame_of, sent_pair }
import ../spec/steady { paths_seen }
import ./placing
import ./recovery { is_close }

// With steady paths and no noise, every pair is heard through the same paths, as it was sent.
pub proof fn pair_is_heard(
  frame: [Instant],
  message: [u8],
  format: Format,
  power_limit: PowerLimit,
  gains: Gains,
  heard: Heard,
  block: Int,
  lane: Int,
) {
  spec (modulation, spacing) = (format.modulation, format.pilot_spacing)
  spec unit = unit_within(power_limit, modulation)
  spec paths = paths_seen(gains, modulation, power_limit, heard.known_paths is not none)

  require is_frame_of(frame, message, format, unit), heard.samples.size == frame.size
  require every at in 0..frame.size { heard.samples[at] == gains.arrival(frame[at]) }
  require heard.spacing == spacing, heard.blocks == block_count(modulation, message.size)
  require heard.known_paths is none or heard.known_paths == gains.paths(modulation, power_limit)
  require 0 <= block < heard.blocks, 0 <= lane < block_pairs

  spec pair =
    sent_pair(modulation, unit, bits_of(message, block * block_bytes(modulation), modulation, lane))
  spec start = block_start(spacing, block) + 2 * lane

  claim heard.track(block) == Track { start: paths, end: paths }
    and heard.paths(block, lane) == paths
  claim heard.sample(start) == gains.arrival(pair.0)
    and heard.sample(start + 1) == gains.arrival(pair.1)

  // The pilots after a run are either the frame's last, or those before the next run.
  first = block - block % spacing
  next = first + run_length(spacing, heard.blocks, block)
  placing.run_is_placed(spacing, heard.blocks, first)
  prove has_block(frame, message, modulation, spacing, unit, block)
  if next < heard.blocks { placing.run_is_placed(spacing, heard.blocks, next) }

  prove has_pilots(frame, group_after(spacing, heard.blocks, block), modulation, unit)
  prove heard.paths_at(group_after(spacing, heard.blocks, block)) == paths
}

// The same paths are heard at the first pilots, even if the message is empty.
pub proof fn start_is_heard(
  frame: [Instant],
  message: [u8],
  format: Format,
  power_limit: PowerLimit,
  gains: Gains,
  heard: Heard,
) {
  spec modulation = format.modulation
  spec unit = unit_within(power_limit, modulation)

  require is_frame_of(frame, message, format, unit), heard.samples.size == frame.size
  require every at in 0..frame.size { heard.samples[at] == gains.arrival(frame[at]) }
  require heard.known_paths is none or heard.known_paths == gains.paths(modulation, power_limit)

  claim heard.paths_at(0)
    == paths_seen(gains, modulation, power_limit, heard.known_paths is not none)

  if not message.is_empty() {
    prove has_block(frame, message, modulation, format.pilot_spacing, unit, 0)
  }
}

// Two modulations' peaks are at most 6 apart, and each view of a path may be off by 1.
spec fn is_near(a: Sample, b: Sample) -> Bool { -8 <= a.re - b.re <= 8 and -8 <= a.im - b.im <= 8 }

pub proof fn close_paths_are_near(a: Paths, b: Paths, gains: Gains, peak_a: Int, peak_b: Int) {
  require is_close(a, gains, peak_a), is_close(b, gains, peak_b), -6 <= peak_a - peak_b <= 6

  claim is_near(a.first, b.first) and is_near(a.second, b.second)
}

// That moves a path by under 12, and a tenth of the lowest level is more.
pub proof fn near_path_stays_usable(path: Sample, other: Sample, level: Level) {
  require is_near(path, other)

  claim if 100 * path.power() >= 121 * level * level { other.power() >= level * level }

  (re, im) = (Int(other.re).abs(), Int(other.im).abs())
  prove (re + im) * (re + im) <= 2 * other.power()
  prove if other.power() < level * level { 2 * (re + im) <= 3 * level }
}

pub proof fn neighbor_is_nearly_as_long(path: Sample, neighbor: Sample, length: Int) {
  require length >= 0, -1 <= path.re - neighbor.re <= 1, -1 <= path.im - neighbor.im <= 1

  claim if path.power() >= (length + 2) * (length + 2) { neighbor.power() >= length * length }

  (re, im) = (Int(neighbor.re).abs(), Int(neighbor.im).abs())
  prove if neighbor.power() < length * length { re < length and im < length }
}

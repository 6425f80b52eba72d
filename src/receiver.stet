// Turns the samples of a frame back into its message.

import ./advice { Quality }
import ./background { Background }
import ./block { Run }
import ./constellation { Modulation }
import ./erasure { Level }
import ./layout {
  Format, Spacing, block_bytes, block_count, block_pairs, block_size, group_size, max_spacing,
}
import ./noise
import ./pair { Paths, Sample }
import ./pilots { Track }
import ./readings { Readings, hides_erasures }
import ./review { is_suspect, review }
import ./scatter { Scatter }

// What the receiver made of a frame. Bits are numbered from the lowest bit of the first byte, and
// symbols in the order that they were sent, leaving out the pilots.
pub type Reception {
  modulation: Modulation,

  // The likeliest value of each bit, or 0 if it's erased.
  pub readonly best_guess: List<u8>,

  // For each bit, 8 × ln of the odds that it's right, up to 255. So 0 is a coin toss, and a bit
  // with 55 is wrong about once in a thousand times. An erased bit has 0.
  pub readonly confidences: List<u8>,

  pub readonly quality: Quality,

  // A byte for each block, with a bit for each of its pairs.
  erased_pairs: List<u8>,
}
  claim @best_guess.size <= @erased_pairs.size * block_bytes(@modulation)
  claim @confidences.size == 8 * @best_guess.size
  claim hides_erasures(@modulation, @best_guess, @confidences, @erased_pairs)

// Returns the message, or none if any of it was erased. There's no checksum, so noise may still
// have flipped some bits.
pub fn Reception.message(self) -> [u8]? {
  if @erased_pairs.any(pairs => pairs != 0) { none } else { @best_guess }
}

// Returns the format that the sender should use for its next frame.
pub fn Reception.advice(self) -> Format { advice.advise(@quality) }

pub fn Reception.symbol_count(self) -> Int { @erased_pairs.size * block_size }

pub fn Reception.erased_symbol_count(self) -> Int {
  var count = 0
  for pairs in @erased_pairs { count += 2 * pairs.count_ones() }
  count
}

pub fn Reception.is_symbol_erased(self, symbol: Int) -> Bool {
  require 0 <= symbol < @symbol_count()

  (@erased_pairs[symbol / block_size] >> (symbol % block_size / 2)) & 1 == 1
}

pub fn Reception.is_bit_erased(self, bit: Int) -> Bool {
  require 0 <= bit < 8 * @best_guess.size

  @is_symbol_erased(bit / 8 / block_bytes(@modulation) * block_size + bit % 8 * 2)
}

// There aren't as many samples as a frame of that format and size has.
pub data WrongLength { expected: Int, found: Int }

WrongLength is Shown {
  fn text(self) -> Text {
    "the frame should have {@expected} samples, but it has {@found}"
  }
}

pub simd fn receive(
  samples: [Sample],
  format: Format,
  message_size: Size,
  usable_level: Level,
  known_paths: Paths?,
) -> Reception fails WrongLength {
  claim fails == (samples.size != format.frame_size(message_size))

  expected = format.frame_size(message_size)
  if samples.size != expected { fail WrongLength { expected, found: samples.size } }

  var readings = Readings.with_room(format.modulation, message_size)

  // Each arm gets its own vector code, with the modulation folded in.
  spacing = format.pilot_spacing
  quality = match format.modulation {
    :bpsk => read_frame(edit readings, samples, :bpsk, spacing, usable_level, known_paths)
    :qpsk => read_frame(edit readings, samples, :qpsk, spacing, usable_level, known_paths)
    :qam16 => read_frame(edit readings, samples, :qam16, spacing, usable_level, known_paths)
    :qam64 => read_frame(edit readings, samples, :qam64, spacing, usable_level, known_paths)
  }

  (best_guess, confidences, erased_pairs) = readings.finish(message_size)
  Reception { modulation: format.modulation, best_guess, confidences, quality, erased_pairs }
}

inline fn read_frame(
  edit readings: Readings,
  samples: [Sample],
  modulation: Modulation,
  spacing: Spacing,
  usable_level: Level,
  known_paths: Paths?,
) -> Quality {
  require samples.size >= group_size
  proved require modulation == readings.modulation

  claim readings.modulation == modulation

  var measured = Background(samples, modulation, spacing), scatters = [Scatter {}; max_spacing]
  var start = paths_at(samples, known_paths), rest = samples[group_size..], total_noise = i128(0)

  // The runs fill in the rest of this.
  var quality = Quality {
    weakest_power: noise.power_of(start),
    pilot_noise: measured.noise,
    data_noise: 1,
    largest_move: 0,
    longest_run: 1,
    has_erasures: false,
  }

  while rest.size >= block_size + group_size {
    invariant 0 <= total_noise <= readings.erased_pairs.size * noise.max_noise

    blocks = min(spacing, (rest.size - group_size) / block_size)
    end = paths_at(rest[blocks * block_size..], known_paths)
    track = Track { start, end }
    run = Run {
      track,
      pairs: i32(blocks * block_pairs),
      noise: max(measured.noise, noise.of_movement(track)),
      thresholds: erasure.thresholds(usable_level, modulation, track),
    }

    (first, heard) = (readings.erased_pairs.size, rest[..blocks * block_size])
    found = read_run(edit readings, edit scatters[..blocks], heard, modulation, run)
    is_in_doubt = found.is_off_levels and known_paths is none
    if is_in_doubt and measured.drowns(track, found.total_noise, blocks) {
      for at in first..first + blocks { readings.erase(at, 0xff) }
    } else if found.is_suspect {
      review(edit readings, heard, scatters[..blocks], run, edit measured, usable_level)
    }

    total_noise += found.total_noise
    quality.has_unreadable_block |= found.is_unreadable
    quality.weakest_power = min(quality.weakest_power, noise.power_of(end))
    quality.largest_move = max(quality.largest_move, noise.movement(track))
    quality.longest_run = max(quality.longest_run, blocks)
    start = end
    rest = rest[blocks * block_size + group_size..]
  }

  quality.has_erasures = readings.erased_pairs.any(pairs => pairs != 0)
  if not readings.erased_pairs.is_empty() {
    quality.data_noise = max(Int(total_noise / readings.erased_pairs.size), 1)
  }

  quality
}

// What a run's blocks showed, taken together.
data Findings {
  total_noise: Int = 0,
  is_off_levels: Bool = false,
  is_suspect: Bool = false,
  is_unreadable: Bool = false,
}

// Adds a run's blocks, and notes their scatters.
inline fn read_run(
  edit readings: Readings,
  edit scatters: [Scatter],
  samples: [Sample],
  modulation: Modulation,
  run: Run,
) -> Findings {
  require samples.size == scatters.size * block_size, run.pairs == scatters.size * block_pairs
  proved require modulation == readings.modulation

  claim readings.modulation == modulation
    and readings.erased_pairs.size == old readings.erased_pairs.size + scatters.size
  claim 0 <= result.total_noise <= scatters.size * noise.max_noise

  var found = Findings {}
  for at in 0..scatters.size {
    heard = samples[at * block_size..][..block_size]
    decoded = block.decode(heard, modulation, run, i32(at * block_pairs))
    readings.add(modulation, decoded)
    scatters[at] = decoded.scatter
    found.total_noise += decoded.scatter.noise
    found.is_off_levels |= decoded.scatter.worst_miss > 0
    found.is_unreadable |= decoded.scatter.is_unreadable()
    found.is_suspect |= is_suspect(decoded, modulation, run)
  }

  found
}

// Returns the paths at the group of pilots that these samples start with.
inline fn paths_at(samples: [Sample], known_paths: Paths?) -> Paths {
  require samples.size >= group_size

  known_paths else pilots.estimate(samples[..group_size])
}

// Turns the samples of a frame back into its message.

import ./advice { Quality }
import ./block { Run }
import ./constellation { Modulation }
import ./erasure { Level }
import ./layout { Format, Spacing, block_bytes, block_count, block_pairs, block_size, group_size }
import ./noise { Noise }
import ./pair { Paths, Sample }
import ./pilots { Track }

// What the receiver made of a frame. Bits are numbered from the lowest bit of the first byte, and
// symbols in the order that they were sent, leaving out the pilots.
pub type Reception {
  modulation: Modulation,

  // The likeliest value of each bit, or 0 if it's erased.
  pub readonly best_guess: List<u8>,

  // For each bit, 8 × ln of the odds that it's right, up to 255. So 0 is a coin toss, and a bit
  // with 55 is wrong about once in a thousand times. An erased bit has 0.
  pub readonly confidences: List<u8>,

  pub readonly quality: Quality,

  // A byte for each block, with a bit for each of its pairs.
  erased_pairs: List<u8>,
}
  claim @best_guess.size <= @erased_pairs.size * block_bytes(@modulation)

// Returns the message, or none if any of it was erased. There's no checksum, so noise may still
// have flipped some bits.
pub fn Reception.message(self) -> [u8]? {
  if @erased_pairs.any(pairs => pairs != 0) { none } else { @best_guess }
}

// Returns the format that the sender should use for its next frame.
pub fn Reception.advice(self) -> Format { advice.advise(@quality) }

pub fn Reception.symbol_count(self) -> Int { @erased_pairs.size * block_size }

pub fn Reception.erased_symbol_count(self) -> Int {
  var count = 0
  for pairs in @erased_pairs { count += 2 * pairs.count_ones() }
  count
}

pub fn Reception.is_symbol_erased(self, symbol: Int) -> Bool {
  require 0 <= symbol < @symbol_count()

  (@erased_pairs[symbol / block_size] >> (symbol % block_size / 2)) & 1 == 1
}

pub fn Reception.is_bit_erased(self, bit: Int) -> Bool {
  require 0 <= bit < 8 * @best_guess.size

  @is_symbol_erased(bit / 8 / block_bytes(@modulation) * block_size + bit % 8 * 2)
}

// There aren't as many samples as a frame of that format and size has.
pub data WrongLength { expected: Int, found: Int }

WrongLength is Shown {
  fn text(self) -> Text {
    "the frame should have {@expected} samples, but it has {@found}"
  }
}

pub simd fn receive(
  samples: [Sample],
  format: Format,
  message_size: Size,
  usable_level: Level,
  known_paths: Paths?,
) -> Reception fails WrongLength {
  claim fails == (samples.size != format.frame_size(message_size))

  expected = format.frame_size(message_size)
  if samples.size != expected { fail WrongLength { expected, found: samples.size } }

  // The runs fill in the rest of this.
  quality = Quality {
    weakest_power: noise.power_of(paths_at(samples, known_paths)),
    pilot_noise: measure_pilots(samples, format.modulation, format.pilot_spacing),
    data_noise: 1,
    largest_move: 0,
    longest_run: 1,
    has_erasures: false,
  }

  var reception = Reception {
    modulation: format.modulation,
    best_guess: [],
    confidences: [],
    quality,
    erased_pairs: [],
  }

  padded_size = message_size + block_bytes(format.modulation)
  reception.best_guess.reserve(padded_size)
  reception.confidences.reserve(8 * padded_size)
  reception.erased_pairs.reserve(block_count(format.modulation, message_size))

  // Each arm gets its own vector code, with the modulation folded in.
  spacing = format.pilot_spacing
  match format.modulation {
    :bpsk => reception.add_runs(samples, :bpsk, spacing, usable_level, known_paths)
    :qpsk => reception.add_runs(samples, :qpsk, spacing, usable_level, known_paths)
    :qam16 => reception.add_runs(samples, :qam16, spacing, usable_level, known_paths)
    :qam64 => reception.add_runs(samples, :qam64, spacing, usable_level, known_paths)
  }

  reception.best_guess.truncate(message_size)
  reception.confidences.truncate(8 * message_size)
  reception
}

inline fn Reception.add_runs(
  edit self,
  samples: [Sample],
  modulation: Modulation,
  spacing: Spacing,
  usable_level: Level,
  known_paths: Paths?,
) {
  require samples.size >= group_size
  proved require modulation == @modulation

  var start = paths_at(samples, known_paths), rest = samples[group_size..], total_noise = i128(0)
  while rest.size >= block_size + group_size {
    invariant 0 <= total_noise <= @erased_pairs.size * noise.max_noise

    blocks = min(spacing, (rest.size - group_size) / block_size)
    end = paths_at(rest[blocks * block_size..], known_paths)
    track = Track { start, end }
    run_noise = max(@quality.pilot_noise, noise.of_movement(track))
    thresholds = erasure.thresholds(usable_level, modulation, track)
    run = Run { track, pairs: i32(blocks * block_pairs), noise: run_noise, thresholds }
    astray_above = noise.astray_above(modulation, track, @quality.pilot_noise)
    first_confidence = @confidences.size
    var astray = 0
    for at in 0..blocks {
      invariant 0 <= total_noise <= @erased_pairs.size * noise.max_noise

      heard = rest[at * block_size..][..block_size]
      decoded = block.decode(heard, modulation, run, i32(at * block_pairs))
      @best_guess.extend(decoded.bytes[..block_bytes(modulation)])
      @confidences.extend(decoded.confidences[..8 * block_bytes(modulation)])
      @erased_pairs.push(decoded.erased_pairs)
      total_noise += decoded.data_noise
      astray += Int(decoded.data_noise > astray_above)
    }

    // Paths that turn a whole circle between pilots look steady. Even the blocks that seem clean
    // are then wrong, since a constellation looks the same after a quarter turn.
    if 2 * astray > blocks { @confidences[first_confidence..].fill(0) }

    @quality.weakest_power = min(@quality.weakest_power, noise.power_of(end))
    @quality.largest_move = max(@quality.largest_move, noise.movement(track))
    @quality.longest_run = max(@quality.longest_run, blocks)
    start = end
    rest = rest[blocks * block_size + group_size..]
  }

  @quality.has_erasures = @erased_pairs.any(pairs => pairs != 0)
  if not @erased_pairs.is_empty() {
    @quality.data_noise = max(Int(total_noise / @erased_pairs.size), 1)
  }
}

// Returns the paths at the group of pilots that these samples start with.
inline fn paths_at(samples: [Sample], known_paths: Paths?) -> Paths {
  require samples.size >= group_size

  known_paths else pilots.estimate(samples[..group_size])
}

// Returns the noise over all of a frame's pilots, since one group is too few samples to tell.
fn measure_pilots(samples: [Sample], modulation: Modulation, spacing: Spacing) -> Noise {
  require samples.size >= group_size

  last = samples.size - group_size
  var total = i128(noise.mismatch_of(samples[last..])), groups = 1
  for at in 0..last by group_size + spacing * block_size {
    total += noise.mismatch_of(samples[at..at + group_size])
    groups += 1
  }

  noise.of_pilots(modulation, Int(total / groups))
}

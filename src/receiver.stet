// Turns the samples of a frame back into its message.

import ./advice { Quality }
import ./background { Background }
import ./block { Run }
import ./constellation { Modulation }
import ./erasure { Level }
import ./layout {
  Format, Spacing, block_bytes, block_count, block_pairs, block_size, group_size, max_spacing,
}
import ./lemmas/placing
import ./lemmas/reading
import ./noise
import ./pair { Paths, Sample }
import ./pilots { Track }
import ./readings { Readings, hides_erasures }
import ./review { Evidence, review }
import ./scatter { Findings, Scatter }
import ./spec/heard { Heard }
import ./spec/places { frame_length, has_lane }

// What the receiver made of a frame. Bits are numbered from the lowest bit of the first byte, and
// symbols in the order that they were sent, leaving out the pilots.
pub type Reception {
  modulation: Modulation,

  // The likeliest value of each bit, or 0 if it's erased.
  pub readonly best_guess: List<u8>,

  // For each bit, 8 × ln of the odds that it's right, up to 255. So 0 is a coin toss, and a bit
  // with 55 is wrong about once in a thousand times. An erased bit has 0.
  pub readonly confidences: List<u8>,

  // Some block's confidences were set to 0, because its data doesn't fit the pilots. That withholds
  // the message, whether or not anything is erased.
  pub readonly has_lost_track: Bool,

  pub readonly quality: Quality,

  // A byte for each block, with a bit for each of its pairs.
  erased_pairs: List<u8>,
}
  claim @best_guess.size <= @erased_pairs.size * block_bytes(@modulation)
  claim @confidences.size == 8 * @best_guess.size
  claim hides_erasures(@modulation, @best_guess, @confidences, @erased_pairs)

// Returns the message, or none if any of it was erased or the receiver lost track. There's no
// checksum, so noise may still have flipped some bits.
pub fn Reception.message(self) -> [u8]? {
  claim (result is none) == (@has_lost_track or @has_erased_symbol())
  claim if result is some(bytes) { bytes == @best_guess }

  if @has_lost_track or @erased_pairs.any(pairs => pairs != 0) { none } else { @best_guess }
}

pub spec fn Reception.has_erased_symbol(self) -> Bool {
  claim result == any pairs in @erased_pairs { pairs != 0 }

  prove every block in 0..@erased_pairs.size {
    (@erased_pairs[block] != 0)
      == any lane in 0..block_pairs { @is_symbol_erased(block * block_size + 2 * lane) }
  }

  any symbol in 0..@symbol_count() { @is_symbol_erased(symbol) }
}

// Returns the format that the sender should use for its next frame.
pub fn Reception.advice(self) -> Format { advice.advise(@quality) }

pub fn Reception.symbol_count(self) -> Int { @erased_pairs.size * block_size }

pub fn Reception.erased_symbol_count(self) -> Int {
  var count = 0
  for pairs in @erased_pairs { count += 2 * pairs.count_ones() }
  count
}

pub fn Reception.is_symbol_erased(self, symbol: Int) -> Bool {
  require 0 <= symbol < @symbol_count()

  claim result == has_lane(@erased_pairs[symbol / block_size], symbol % block_size / 2)

  (@erased_pairs[symbol / block_size] >> (symbol % block_size / 2)) & 1 == 1
}

pub fn Reception.is_bit_erased(self, bit: Int) -> Bool {
  require 0 <= bit < 8 * @best_guess.size

  claim if result {
    not has_lane(@best_guess[bit / 8], bit % 8) and @confidences[bit] == 0
  }

  @is_symbol_erased(bit / 8 / block_bytes(@modulation) * block_size + bit % 8 * 2)
}

// A pair is erased if its samples say that it's lost, and unless it's erased, it has their bits.
// Nothing is erased, and track is kept, if every pair is on its levels and none is lost. The
// quality says whether the first pilots were usable, whether any were marginal, and whether there
// was any data.
pub spec fn agrees_with(reception: Reception, heard: Heard) -> Bool {
  size = block_bytes(heard.modulation)
  reception.modulation == heard.modulation
    and reception.quality.has_unusable_start == erasure.is_unusable(heard.level, heard.paths_at(0))
    and reception.quality.has_marginal_pilots == heard.has_marginal_pilots(heard.blocks)
    and reception.quality.has_no_data == (heard.blocks == 0)
    and reception.erased_pairs.size == heard.blocks
    and not (reception.has_lost_track and heard.is_clean())
    and every block in 0..heard.blocks {
      every lane in 0..block_pairs {
        verdict = heard.verdict(block, lane)
        if has_lane(reception.erased_pairs[block], lane) {
          not heard.is_clean()
        } else {
          not verdict.is_lost
            and every at in 0..min(size, reception.best_guess.size - block * size) {
              has_lane(reception.best_guess[block * size + at], lane) == (verdict.margins[at] > 0)
            }
        }
      }
    }
}

// There aren't as many samples as a frame of that format and size has.
pub data WrongLength { expected: Int, found: Int }

WrongLength is Shown {
  fn text(self) -> Text {
    "the frame should have {@expected} samples, but it has {@found}"
  }
}

pub simd fn receive(
  samples: [Sample],
  format: Format,
  message_size: Size,
  usable_level: Level,
  known_paths: Paths?,
) -> Reception fails WrongLength {
  claim fails == (samples.size != format.frame_size(message_size))
  claim if succeeds {
    result.best_guess.size == message_size
      and agrees_with(result, Heard.of(samples, format, message_size, usable_level, known_paths))
      and result.quality.has_erasures == result.has_erased_symbol()
  }

  claim if succeeds { result.has_lost_track == Readings.distrust called }

  expected = format.frame_size(message_size)
  if samples.size != expected { fail WrongLength { expected, found: samples.size } }

  var readings = Readings.with_room(format.modulation, message_size)

  // Each arm gets its own vector code, with the modulation folded in.
  spacing = format.pilot_spacing
  blocks: ProofOnly<Int> = proof_only(block_count(format.modulation, message_size))
  quality = match format.modulation {
    :bpsk => read_frame(edit readings, samples, :bpsk, spacing, usable_level, known_paths, blocks)
    :qpsk => read_frame(edit readings, samples, :qpsk, spacing, usable_level, known_paths, blocks)
    :qam16 => read_frame(edit readings, samples, :qam16, spacing, usable_level, known_paths, blocks)
    :qam64 => read_frame(edit readings, samples, :qam64, spacing, usable_level, known_paths, blocks)
  }

  has_lost_track = readings.has_lost_track
  (best_guess, confidences, erased_pairs) = readings.finish(message_size)
  Reception {
    modulation: format.modulation,
    best_guess,
    confidences,
    has_lost_track,
    quality,
    erased_pairs,
  }
}

inline fn read_frame(
  edit readings: Readings,
  samples: [Sample],
  modulation: Modulation,
  spacing: Spacing,
  usable_level: Level,
  known_paths: Paths?,
  all_blocks: ProofOnly<Int>,
) -> Quality {
  require samples.size >= group_size
  proved require modulation == readings.modulation, readings.erased_pairs.is_empty()
  proved require not readings.has_lost_track
  proved require all_blocks >= 0, samples.size == frame_length(spacing, all_blocks)

  spec heard = Heard {
    samples,
    modulation,
    spacing,
    blocks: all_blocks,
    level: usable_level,
    known_paths,
  }

  claim readings.modulation == modulation and readings.erased_pairs.size == all_blocks
  claim readings.agrees_with(heard)
  claim if heard.is_clean() {
    not readings.has_lost_track and every pairs in readings.erased_pairs { pairs == 0 }
  }

  claim readings.has_lost_track == Readings.distrust called
  claim result.has_erasures == any pairs in readings.erased_pairs { pairs != 0 }
  claim result.has_unusable_start == erasure.is_unusable(usable_level, heard.paths_at(0))
  claim result.has_marginal_pilots == heard.has_marginal_pilots(all_blocks)
  claim result.has_no_data == (all_blocks == 0)

  var background = Background(samples, modulation, spacing), scatters = [Scatter {}; max_spacing]
  var start = paths_at(samples, known_paths), rest = samples[group_size..], total_noise = i128(0)

  // The runs fill in the rest of this.
  var quality = Quality {
    weakest_power: noise.power_of(start),
    pilot_noise: background.frame_noise,
    data_noise: 1,
    largest_move: 0,
    longest_run: 1,
    has_erasures: false,
    has_unusable_start: erasure.is_unusable(usable_level, start),
    has_marginal_pilots: erasure.is_marginal(usable_level, start),
    has_no_data: rest.is_empty(),
  }

  while rest.size >= block_size + group_size {
    spec done = readings.erased_pairs.size

    invariant readings.modulation == modulation and done <= all_blocks
    invariant done == all_blocks or done % spacing == 0
    invariant rest == samples[frame_length(spacing, done)..]

    // Each run starts from the pilots that ended the last, and leaves the earlier ones as they
    // were.
    invariant start == heard.paths_at(frame_length(spacing, done) - group_size)
    invariant readings.agrees_with(heard)
    invariant if heard.is_clean() {
      not readings.has_lost_track and every pairs in readings.erased_pairs { pairs == 0 }
    }

    // Only a review can lose track, and nothing finds it again.
    invariant readings.has_lost_track == Readings.distrust called
    invariant quality.has_marginal_pilots == heard.has_marginal_pilots(done)
    invariant 0 <= total_noise <= readings.erased_pairs.size * noise.max_noise

    blocks = min(spacing, (rest.size - group_size) / block_size)
    end = paths_at(rest[blocks * block_size..], known_paths)
    track = Track { start, end }
    pilot_noise = background.run_noise(samples.size - rest.size - group_size)
    run = Run {
      track,
      pairs: i32(blocks * block_pairs),
      noise: max(pilot_noise, noise.of_movement(track)),
      thresholds: erasure.thresholds(usable_level, modulation, track),
    }

    (first, run_samples) = (readings.erased_pairs.size, rest[..blocks * block_size])
    proof placing.run_is_placed(spacing, all_blocks, first)
    proof reading.run_is_heard(heard, first, run, run_samples)
    spec earlier = readings
    found = read_run(edit readings, edit scatters[..blocks], run_samples, modulation, run)
    proof reading.agreement_grows(earlier, readings, heard)
    if found.is_off_levels or found.has_erasures {
      evidence = Evidence {
        samples: run_samples,
        scatters: scatters[..blocks],
        found,
        track,
        are_paths_known: known_paths is not none,
        pilot_noise,
      }

      review(edit readings, evidence, edit background, usable_level)
    }

    total_noise += found.total_noise
    quality.has_unreadable_block |= found.is_unreadable
    quality.has_marginal_pilots |= erasure.is_marginal(usable_level, end)
    quality.weakest_power = min(quality.weakest_power, noise.power_of(end))
    quality.largest_move = max(quality.largest_move, noise.movement(track))
    quality.longest_run = max(quality.longest_run, blocks)
    start = end
    rest = rest[blocks * block_size + group_size..]
  }

  quality.has_erasures = readings.erased_pairs.any(pairs => pairs != 0)
  if not readings.erased_pairs.is_empty() {
    quality.data_noise = max(Int(total_noise / readings.erased_pairs.size), 1)
  }

  quality
}

// Adds a run's blocks, and notes their scatters.
inline fn read_run(
  edit readings: Readings,
  edit scatters: [Scatter],
  samples: [Sample],
  modulation: Modulation,
  run: Run,
) -> Findings {
  require samples.size == scatters.size * block_size, run.pairs == scatters.size * block_pairs
  proved require modulation == readings.modulation

  claim readings.modulation == modulation
    and readings.erased_pairs.size == old readings.erased_pairs.size + scatters.size
  claim 0 <= result.total_noise <= scatters.size * noise.max_noise
  claim (old readings.erased_pairs).is_prefix_of(readings.erased_pairs)
    and (old readings.bytes).is_prefix_of(readings.bytes)

  spec first = old readings.erased_pairs.size
  spec is_clean = every at in 0..scatters.size {
    every lane in 0..block_pairs { run.verdict_in(samples, modulation, at, lane).is_clean() }
  }

  claim every at in 0..scatters.size {
    every lane in 0..block_pairs {
      readings.follows(first + at, lane, run.verdict_in(samples, modulation, at, lane))
    }
  }

  claim if is_clean {
    not result.is_off_levels
      and not result.has_erasures
      and every at in 0..scatters.size { readings.erased_pairs[first + at] == 0 }
  }

  var found = Findings {}
  for at in 0..scatters.size {
    invariant readings.modulation == modulation and readings.erased_pairs.size == first + at
    invariant every done in 0..at {
      every lane in 0..block_pairs {
        readings.follows(first + done, lane, run.verdict_in(samples, modulation, done, lane))
      }
    }

    invariant if is_clean {
      not found.is_off_levels
        and not found.has_erasures
        and every done in 0..at { readings.erased_pairs[first + done] == 0 }
    }

    decoded =
      block.decode(samples[at * block_size..][..block_size], modulation, run, i32(at * block_pairs))
    readings.add(modulation, decoded)
    scatters[at] = decoded.scatter
    found.total_noise += decoded.scatter.noise
    found.is_off_levels |= decoded.scatter.worst_miss > 0
    found.is_unreadable |= decoded.scatter.is_unreadable()
    found.has_erasures |= decoded.erased_pairs != 0
  }

  found
}

// Returns the paths at the group of pilots that these samples start with.
inline fn paths_at(samples: [Sample], known_paths: Paths?) -> Paths {
  require samples.size >= group_size

  known_paths else pilots.estimate(samples[..group_size])
}

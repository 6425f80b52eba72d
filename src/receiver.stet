// Turns the samples of a frame back into its message.

import ./block { Run }
import ./constellation { Modulation }
import ./layout { Format, Spacing, block_bytes, block_pairs, block_size, group_size }
import ./pair { Paths, Sample }
import ./pilots { Track }

pub type Reception { pub readonly best_guess: List<u8> }

// There aren't as many samples as a frame of that format and size has.
pub data WrongLength { expected: Int, found: Int }

WrongLength is Shown {
  fn text(self) -> Text {
    "the frame should have {@expected} samples, but it has {@found}"
  }
}

pub simd fn receive(
  samples: [Sample],
  format: Format,
  message_size: Size,
  known_paths: Paths?,
) -> Reception fails WrongLength {
  claim fails == (samples.size != format.frame_size(message_size))

  expected = format.frame_size(message_size)
  if samples.size != expected { fail WrongLength { expected, found: samples.size } }

  var reception = Reception { best_guess: [] }
  reception.best_guess.reserve(message_size + block_bytes(format.modulation))

  // Each arm gets its own vector code, with the modulation folded in.
  spacing = format.pilot_spacing
  match format.modulation {
    :bpsk => reception.add_runs(samples, :bpsk, spacing, known_paths)
    :qpsk => reception.add_runs(samples, :qpsk, spacing, known_paths)
    :qam16 => reception.add_runs(samples, :qam16, spacing, known_paths)
    :qam64 => reception.add_runs(samples, :qam64, spacing, known_paths)
  }

  reception.best_guess.truncate(message_size)
  reception
}

inline fn Reception.add_runs(
  edit self,
  samples: [Sample],
  modulation: Modulation,
  spacing: Spacing,
  known_paths: Paths?,
) {
  require samples.size >= group_size

  var start = known_paths else pilots.estimate(samples[..group_size])
  var rest = samples[group_size..]
  while rest.size >= block_size + group_size {
    blocks = min(spacing, (rest.size - group_size) / block_size)
    end = known_paths else pilots.estimate(rest[blocks * block_size..][..group_size])
    run = Run { track: Track { start, end }, pairs: i32(blocks * block_pairs) }
    for at in 0..blocks {
      heard = rest[at * block_size..][..block_size]
      decoded = block.decode(heard, modulation, run, i32(at * block_pairs))
      @best_guess.extend(decoded.bytes[..block_bytes(modulation)])
    }

    start = end
    rest = rest[blocks * block_size + group_size..]
  }
}

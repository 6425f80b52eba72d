// What a frame has to hold, in the words of the sender's claims.

import ../constellation { Modulation, PairBits, max_pair_bits, to_symbols }
import ../layout { Format, Spacing, block_bytes, block_count, block_pairs, block_size, group_size }
import ../pair { Instant, Part, max_part, spread }
import ../sender { pilot_pair }
import ./places { block_start, group_before, has_lane }

// The frame has each block of the message in its place, with pilots before each run and at the end.
pub spec fn is_frame_of(frame: [Instant], message: [u8], format: Format, unit: Part) -> Bool {
  frame.size == format.frame_size(message.size)
    and has_pilots(frame, frame.size - group_size, format.modulation, unit)
    and every block in 0..block_count(format.modulation, message.size) {
      has_block(frame, message, format.modulation, format.pilot_spacing, unit, block)
    }
}

pub spec fn has_block(
  frame: [Instant],
  message: [u8],
  modulation: Modulation,
  spacing: Spacing,
  unit: Part,
  block: Int,
) -> Bool {
  start = block_start(spacing, block)
  has_pilots(frame, group_before(spacing, block), modulation, unit)
    and 0 <= start <= frame.size - block_size
    and carries(
      frame[start..start + block_size],
      message,
      block * block_bytes(modulation),
      modulation,
      unit,
    )
}

pub spec fn has_pilots(frame: [Instant], at: Int, modulation: Modulation, unit: Part) -> Bool {
  if not (0 <= unit * modulation.top_level <= max_part) { return false }
  (early, late) = pilot_pair(unit * modulation.top_level)
  0 <= at <= frame.size - group_size
    and frame[at] == early
    and frame[at + 1] == late
    and frame[at + 2] == early
    and frame[at + 3] == late
}

// The instants are a block, made of the bytes from `first` on.
pub spec fn carries(
  instants: [Instant],
  bytes: [u8],
  first: Int,
  modulation: Modulation,
  unit: Part,
) -> Bool {
  instants.size == block_size
    and 0 <= unit * modulation.top_level <= max_part
    and every lane in 0..block_pairs {
      (instants[2 * lane], instants[2 * lane + 1])
        == sent_pair(modulation, unit, bits_of(bytes, first, modulation, lane))
    }
}

pub spec fn sent_pair(modulation: Modulation, unit: Part, bits: PairBits) -> (Instant, Instant) {
  require 0 <= unit * modulation.top_level <= max_part

  (a, b) = to_symbols(modulation, unit, bits)
  spread(a, b)
}

// A pair takes one bit of each of its block's bytes, and those past the end are zeros.
pub spec fn bits_of(bytes: [u8], first: Int, modulation: Modulation, lane: Int) -> PairBits {
  claim every at in 0..max_pair_bits {
    result[at]
      == (at < block_bytes(modulation)
        and 0 <= first + at < bytes.size
        and has_lane(bytes[first + at], lane))
  }

  var bits = [false; max_pair_bits]
  for at in 0..block_bytes(modulation) {
    bits[at] = 0 <= first + at < bytes.size and has_lane(bytes[first + at], lane)
  }

  bits
}

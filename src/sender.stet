// Turns a message into the frame that the two antennas send.

import ./constellation { Modulation, PowerLimit, max_pair_bits, to_symbols, unit_within }
import ./layout { Format, Spacing, block_bytes, block_count, block_pairs, block_size, group_size }
import ./pair { Instant, Part, Sample, Symbol, max_part, spread }
import ./spec/places { block_start, group_before }
import ./spec/sent { bits_of, carries, has_block, has_pilots, is_frame_of }

pub simd fn send(message: [u8], format: Format, power_limit: PowerLimit) -> List<Instant> {
  claim every instant in result {
    instant.first.power() + instant.second.power() <= power_limit
  }

  claim is_frame_of(result, message, format, unit_within(power_limit, format.modulation))

  unit = unit_within(power_limit, format.modulation)
  var frame = List<Instant>()
  frame.reserve(format.frame_size(message.size))

  // Each arm gets its own vector code, with the modulation folded in.
  match format.modulation {
    :bpsk => add_frame(edit frame, message, :bpsk, format.pilot_spacing, unit)
    :qpsk => add_frame(edit frame, message, :qpsk, format.pilot_spacing, unit)
    :qam16 => add_frame(edit frame, message, :qam16, format.pilot_spacing, unit)
    :qam64 => add_frame(edit frame, message, :qam64, format.pilot_spacing, unit)
  }

  frame
}

// Both symbols of a pilot pair are the constellation's top right corner.
pub inline fn pilot_pair(peak: Part) -> (Instant, Instant) {
  corner = Symbol { re: peak, im: peak }
  spread(corner, corner)
}

inline fn add_frame(
  edit frame: List<Instant>,
  message: [u8],
  modulation: Modulation,
  spacing: Spacing,
  unit: Part,
) {
  require 0 <= unit * modulation.top_level <= max_part
  proved require frame.is_empty()

  claim every instant in frame { is_within(instant, unit * modulation.top_level) }
  claim is_frame_of(frame, message, Format { modulation, pilot_spacing: spacing }, unit)

  (early, late) = pilot_pair(unit * modulation.top_level)
  pilots = [early, late, early, late]
  size = block_bytes(modulation)
  var blocks_to_pilots = 0
  for block in 0..block_count(modulation, message.size) {
    invariant blocks_to_pilots == if block % spacing == 0 { 0 } else { spacing - block % spacing }
    invariant frame.size
      == block_start(spacing, block) - if block % spacing == 0 { group_size } else { 0 }
    invariant block % spacing == 0
      or has_pilots(frame, group_before(spacing, block), modulation, unit)
    invariant every done in 0..block { has_block(frame, message, modulation, spacing, unit, done) }

    start = block * size
    if blocks_to_pilots == 0 {
      frame.extend(pilots)
      blocks_to_pilots = spacing
    }

    blocks_to_pilots -= 1
    if start + size <= message.size {
      frame.extend(encode_block(message[start..start + size], modulation, unit))
    } else {
      var padded = [u8(0); max_pair_bits]
      padded[..message.size - start].copy_from(message[start..])
      frame.extend(encode_block(padded[..size], modulation, unit))
    }
  }

  frame.extend(pilots)
}

inline fn encode_block(bytes: [u8], modulation: Modulation, unit: Part) -> [Instant; block_size] {
  require bytes.size == block_bytes(modulation), 0 <= unit * modulation.top_level <= max_part

  spec peak = unit * modulation.top_level

  claim every instant in result { is_within(instant, peak) }
  claim carries(result, bytes, 0, modulation, unit)

  // This loop only stores numbers, so that it's vectorized. The next one builds the records.
  var parts = [[Part(0); block_pairs]; 4]
  for lane in 0..block_pairs {
    invariant every k in 0..lane {
      to_symbols(modulation, unit, bits_of(bytes, 0, modulation, k))
        == (
          Symbol { re: parts[0][k], im: parts[1][k] },
          Symbol { re: parts[2][k], im: parts[3][k] },
        )
    }

    var bits = [false; max_pair_bits]
    for at in 0..block_bytes(modulation) { bits[at] = u32(bytes[at]) & (u32(1) << lane) != 0 }
    (a, b) = to_symbols(modulation, unit, bits)
    (parts[0][lane], parts[1][lane], parts[2][lane], parts[3][lane]) = (a.re, a.im, b.re, b.im)
  }

  nothing = Sample { re: 0, im: 0 }
  var block = [Instant { first: nothing, second: nothing }; block_size]
  for lane in 0..block_pairs {
    a = Symbol { re: parts[0][lane], im: parts[1][lane] }
    b = Symbol { re: parts[2][lane], im: parts[3][lane] }
    (block[2 * lane], block[2 * lane + 1]) = spread(a, b)
  }

  block
}

spec fn is_within(instant: Instant, peak: Int) -> Bool {
  -peak <= instant.first.re <= peak
    and -peak <= instant.first.im <= peak
    and -peak <= instant.second.re <= peak
    and -peak <= instant.second.im <= peak
}

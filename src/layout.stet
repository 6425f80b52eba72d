// Where things are in a frame:
//
//   pilots  run  pilots  run  …  pilots
//
// A group of pilots is two pairs of known symbols. A run is `pilot_spacing` blocks, though the last
// may be shorter, and a block is eight pairs of data symbols.
//
// A block carries 2 × Modulation.bits bytes of the message, and the last is padded with zeros. Pair
// k of a block takes bit k of each of its bytes, counting from the lowest. That lets both ends
// handle a whole block in one vector, with a pair in each lane.

import ./constellation { Modulation }
import ./spec/places { frame_length }

// These sizes are in instants. Each instant carries one symbol.
pub const group_size = 4
pub const block_size = 16

pub const block_pairs = block_size / 2

// The number of blocks between two groups of pilots. At the widest, pilots take under 1% of a long
// frame, so there's next to nothing to gain from going wider.
pub type Spacing = Int where 1 <= it <= max_spacing
pub const max_spacing = 32

// Both ends have to use the same format for a frame. The default is the sturdiest.
pub data Format { modulation: Modulation = :bpsk, pilot_spacing: Spacing = 1 }

// Returns how many instants it takes to send a message of this many bytes.
pub fn Format.frame_size(self, message_size: Size) -> Int {
  claim result == frame_length(@pilot_spacing, block_count(@modulation, message_size))

  blocks = block_count(@modulation, message_size)
  blocks * block_size + (blocks.ceil_div(@pilot_spacing) + 1) * group_size
}

pub inline fn block_bytes(modulation: Modulation) -> Int { 2 * modulation.bits }

pub fn block_count(modulation: Modulation, message_size: Size) -> Size {
  message_size.ceil_div(block_bytes(modulation))
}

// The span is the number of pairs from the middle of one group of pilots to the middle of the next.
pub fn squared_span(spacing: Spacing) -> Int {
  span = spacing * block_pairs + 2
  span * span
}

// Where things are in a frame:
//
//   pilots  run  pilots  run  …  pilots
//
// A group of pilots is two pairs of known symbols. A run is `pilot_spacing` blocks, though the last
// may be shorter, and a block is eight pairs of data symbols.
//
// A block carries 2 × Modulation.bits bytes of the message, and the last is padded with zeros. Pair
// k of a block takes bit k of each of its bytes, counting from the lowest. That lets both ends
// handle a whole block in one vector, with a pair in each lane.

import ./constellation { Modulation }

// These sizes are in instants. Each instant carries one symbol.
pub const group_size = 4
pub const block_size = 16

pub const block_pairs = block_size / 2

// The number of blocks between two groups of pilots. At the widest, pilots take under 1% of a long
// frame, so there's next to nothing to gain from going wider.
pub type Spacing = Int where 1 <= it <= max_spacing
pub const max_spacing = 32

// Both ends have to use the same format for a frame. The default is the sturdiest.
pub data Format { modulation: Modulation = :bpsk, pilot_spacing: Spacing = 1 }

// Returns how many instants it takes to send a message of this many bytes.
pub fn Format.frame_size(self, message_size: Size) -> Int {
  claim result == frame_length(@pilot_spacing, block_count(@modulation, message_size))

  blocks = block_count(@modulation, message_size)
  blocks * block_size + (blocks.ceil_div(@pilot_spacing) + 1) * group_size
}

pub inline fn block_bytes(modulation: Modulation) -> Int { 2 * modulation.bits }

pub fn block_count(modulation: Modulation, message_size: Size) -> Size {
  message_size.ceil_div(block_bytes(modulation))
}

// The span is the number of pairs from the middle of one group of pilots to the middle of the next.
pub fn squared_span(spacing: Spacing) -> Int {
  span = spacing * block_pairs + 2
  span * span
}

// Bit k of a block's byte belongs to its pair k.
pub spec fn has_lane(byte: u8, lane: Int) -> Bool {
  0 <= lane < block_pairs and (byte >> lane) & 1 == 1
}

pub proof fn some_lane_is_set(byte: u8) {
  claim (byte != 0) == any lane in 0..block_pairs { has_lane(byte, lane) }
}

pub proof fn same_lanes_are_equal(a: u8, b: u8) {
  require every lane in 0..block_pairs { has_lane(a, lane) == has_lane(b, lane) }

  claim a == b
}

// Where a block starts in its frame. A group of pilots comes before its run, and before each other.
pub spec fn block_start(spacing: Spacing, block: Int) -> Int {
  block * block_size + (block / spacing + 1) * group_size
}

// Where the group of pilots before a block's run starts.
pub spec fn group_before(spacing: Spacing, block: Int) -> Int {
  block_start(spacing, block) - block % spacing * block_size - group_size
}

// How many blocks there are in a block's run, in a frame that has this many.
pub spec fn run_length(spacing: Spacing, blocks: Int, block: Int) -> Int {
  min(spacing, blocks - (block - block % spacing))
}

pub spec fn group_after(spacing: Spacing, blocks: Int, block: Int) -> Int {
  group_before(spacing, block) + group_size + run_length(spacing, blocks, block) * block_size
}

// A frame ends with the group of pilots after its last block.
pub spec fn frame_length(spacing: Spacing, blocks: Int) -> Int {
  if blocks <= 0 { group_size } else { block_start(spacing, blocks - 1) + block_size + group_size }
}

// Where the parts of the run that starts with this block are.
pub proof fn run_is_placed(spacing: Spacing, blocks: Int, first: Int) {
  require 0 <= first < blocks, first % spacing == 0

  spec (start, length) = (frame_length(spacing, first), min(spacing, blocks - first))

  claim frame_length(spacing, first + length) == start + length * block_size + group_size
  claim every block in first..first + length {
    block % spacing == block - first
      and run_length(spacing, blocks, block) == length
      and block_start(spacing, block) == start + (block - first) * block_size
      and group_before(spacing, block) == start - group_size
      and group_after(spacing, blocks, block) == start + length * block_size
  }
}

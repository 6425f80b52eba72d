// Where each block, group of pilots and bit is in a frame, in the words of the claims.

import ../layout { Spacing, block_pairs, block_size, group_size }

// Bit k of a block's byte belongs to its pair k.
pub spec fn has_lane(byte: u8, lane: Int) -> Bool {
  0 <= lane < block_pairs and (byte >> lane) & 1 == 1
}

// Where a block starts in its frame. A group of pilots comes before its run, and before each other.
pub spec fn block_start(spacing: Spacing, block: Int) -> Int {
  block * block_size + (block / spacing + 1) * group_size
}

// Where the group of pilots before a block's run starts.
pub spec fn group_before(spacing: Spacing, block: Int) -> Int {
  block_start(spacing, block) - block % spacing * block_size - group_size
}

// How many blocks there are in a block's run, in a frame that has this many.
pub spec fn run_length(spacing: Spacing, blocks: Int, block: Int) -> Int {
  min(spacing, blocks - (block - block % spacing))
}

pub spec fn group_after(spacing: Spacing, blocks: Int, block: Int) -> Int {
  group_before(spacing, block) + group_size + run_length(spacing, blocks, block) * block_size
}

// A frame ends with the group of pilots after its last block.
pub spec fn frame_length(spacing: Spacing, blocks: Int) -> Int {
  if blocks <= 0 { group_size } else { block_start(spacing, blocks - 1) + block_size + group_size }
}

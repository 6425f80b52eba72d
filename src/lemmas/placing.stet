// The lemmas about where things are in a frame, and in a block's bytes.

import ../layout { Spacing, block_pairs, block_size, group_size }
import ../spec/places { block_start, frame_length, group_after, group_before, has_lane, run_length }

pub proof fn some_lane_is_set(byte: u8) {
  claim (byte != 0) == any lane in 0..block_pairs { has_lane(byte, lane) }
}

pub proof fn same_lanes_are_equal(a: u8, b: u8) {
  require every lane in 0..block_pairs { has_lane(a, lane) == has_lane(b, lane) }

  claim a == b
}

// Where the parts of the run that starts with this block are.
pub proof fn run_is_placed(spacing: Spacing, blocks: Int, first: Int) {
  require 0 <= first < blocks, first % spacing == 0

  spec (start, length) = (frame_length(spacing, first), min(spacing, blocks - first))

  claim frame_length(spacing, first + length) == start + length * block_size + group_size
  claim every block in first..first + length {
    block % spacing == block - first
      and run_length(spacing, blocks, block) == length
      and block_start(spacing, block) == start + (block - first) * block_size
      and group_before(spacing, block) == start - group_size
      and group_after(spacing, blocks, block) == start + length * block_size
  }
}

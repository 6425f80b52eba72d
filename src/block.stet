// Decodes one block, with a pair in each lane of a vector.

import ./constellation { Modulation, max_pair_bits, to_margins }
import ./layout { block_bytes, block_pairs, block_size }
import ./pair { Sample, combine, strength }
import ./pilots { Track, weight_of }

// Only the first block_bytes(modulation) bytes are used.
pub data Block { bytes: [u8; max_pair_bits] }

// What the pilots say about the run that a block is in.
pub data Run { track: Track, pairs: i32 } where block_pairs <= pairs <= 256

// first_pair is the block's position in its run.
pub inline fn decode(
  samples: [Sample],
  modulation: Modulation,
  run: Run,
  first_pair: i32,
) -> Block {
  require samples.size == block_size, 0 <= first_pair <= run.pairs - block_pairs

  var margins = [[i32(0); block_pairs]; max_pair_bits]
  for lane in 0..block_pairs {
    paths = run.track.at(weight_of(first_pair + i32(lane), run.pairs))
    axes = combine(paths, samples[2 * lane], samples[2 * lane + 1])
    found = to_margins(modulation, axes, strength(paths))
    for at in 0..block_bytes(modulation) { margins[at][lane] = found[at] }
  }

  var bytes = [u8(0); max_pair_bits]
  for at in 0..block_bytes(modulation) { bytes[at] = positive_lanes(margins[at]) }
  Block { bytes }
}

inline fn positive_lanes(row: [i32; block_pairs]) -> u8 {
  var mask = u32(0)
  for lane in 0..block_pairs {
    mask |= if row[lane] > 0 { u32(1) << lane } else { 0 }
  }

  u8(mask)
}

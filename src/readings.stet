// What has been read of a frame so far, in whole blocks.

import ./block { Block }
import ./constellation { Modulation }
import ./layout { block_bytes, block_count, block_pairs }

pub data Readings {
  bytes: List<u8>,
  confidences: List<u8>,

  // A byte for each block, with a bit for each of its pairs.
  erased_pairs: List<u8>,
}

pub fn Readings.with_room(modulation: Modulation, message_size: Size) -> Readings {
  var readings = Readings { bytes: [], confidences: [], erased_pairs: [] }
  padded_size = message_size + block_bytes(modulation)
  readings.bytes.reserve(padded_size)
  readings.confidences.reserve(8 * padded_size)
  readings.erased_pairs.reserve(block_count(modulation, message_size))
  readings
}

pub inline fn Readings.add(edit self, modulation: Modulation, decoded: Block) {
  @bytes.extend(decoded.bytes[..block_bytes(modulation)])
  @confidences.extend(decoded.confidences[..8 * block_bytes(modulation)])
  @erased_pairs.push(decoded.erased_pairs)
}

// Gives a confidence of 0 to every bit of the blocks from start to end.
pub fn Readings.distrust(edit self, modulation: Modulation, start: Size, end: Size) {
  require start <= end, end * 8 * block_bytes(modulation) <= @confidences.size

  @confidences[start * 8 * block_bytes(modulation)..end * 8 * block_bytes(modulation)].fill(0)
}

// Erases the pairs of a block whose bits are set in the mask.
pub fn Readings.erase(edit self, modulation: Modulation, at: Size, mask: u8) {
  require at < @erased_pairs.size, (at + 1) * block_bytes(modulation) <= @bytes.size
  require @confidences.size == 8 * @bytes.size

  @erased_pairs[at] |= mask
  for byte in at * block_bytes(modulation)..(at + 1) * block_bytes(modulation) {
    @bytes[byte] &= ~mask
    for lane in 0..block_pairs {
      if (mask >> lane) & 1 == 1 { @confidences[8 * byte + lane] = 0 }
    }
  }
}

// What has been read of a frame so far, in whole blocks.

import ./block { Block }
import ./constellation { Modulation }
import ./layout { block_bytes, block_count, block_pairs }
import ./spec/heard { Heard, Verdict }
import ./spec/places { has_lane }

pub type Readings {
  pub readonly modulation: Modulation,
  pub readonly bytes: List<u8>,
  pub readonly confidences: List<u8>,

  // A byte for each block, with a bit for each of its pairs.
  pub readonly erased_pairs: List<u8>,

  // Some block's confidences were set to 0, because its data doesn't fit the pilots.
  pub readonly has_lost_track: Bool = false,
}
  claim @bytes.size == @erased_pairs.size * block_bytes(@modulation)
  claim @confidences.size == 8 * @bytes.size
  claim hides_erasures(@modulation, @bytes, @confidences, @erased_pairs)

// An erased pair's bits read as 0, and have a confidence of 0.
pub spec fn hides_erasures(
  modulation: Modulation,
  bytes: [u8],
  confidences: [u8],
  erased_pairs: [u8],
) -> Bool {
  require bytes.size <= erased_pairs.size * block_bytes(modulation),
    confidences.size == 8 * bytes.size

  every byte in 0..bytes.size {
    every lane in 0..block_pairs {
      if has_lane(erased_pairs[byte / block_bytes(modulation)], lane) {
        not has_lane(bytes[byte], lane) and confidences[8 * byte + lane] == 0
      }
    }
  }
}

pub spec fn Readings.is_erased(self, block: Int, lane: Int) -> Bool {
  has_lane(@erased_pairs.get(block) else 0, lane)
}

pub spec fn Readings.bit(self, block: Int, lane: Int, at: Int) -> Bool {
  has_lane(@bytes.get(block * block_bytes(@modulation) + at) else 0, lane)
}

// A pair is erased if its samples say that it's lost, and unless it's erased, it has their bits.
pub spec fn Readings.follows(self, block: Int, lane: Int, verdict: Verdict) -> Bool {
  @is_erased(block, lane)
    or (not verdict.is_lost and every at in 0..block_bytes(@modulation) {
      @bit(block, lane, at) == (verdict.margins[at] > 0)
    })
}

// Every pair so far follows its samples.
pub spec fn Readings.agrees_with(self, heard: Heard) -> Bool {
  every block in 0..@erased_pairs.size {
    every lane in 0..block_pairs { @follows(block, lane, heard.verdict(block, lane)) }
  }
}

// These are the earlier readings, except that more pairs may be erased.
pub spec fn Readings.only_erases_from(self, earlier: Readings) -> Bool {
  @modulation == earlier.modulation
    and @erased_pairs.size == earlier.erased_pairs.size
    and every block in 0..@erased_pairs.size {
      every lane in 0..block_pairs {
        @is_erased(block, lane)
          or (not earlier.is_erased(block, lane) and every at in 0..block_bytes(@modulation) {
            @bit(block, lane, at) == earlier.bit(block, lane, at)
          })
      }
    }
}

pub fn Readings.with_room(modulation: Modulation, message_size: Size) -> Readings {
  claim result.modulation == modulation and result.erased_pairs.is_empty()
  claim not result.has_lost_track

  var readings = Readings { modulation, bytes: [], confidences: [], erased_pairs: [] }
  padded_size = message_size + block_bytes(modulation)
  readings.bytes.reserve(padded_size)
  readings.confidences.reserve(8 * padded_size)
  readings.erased_pairs.reserve(block_count(modulation, message_size))
  readings
}

// The caller passes the modulation too, so that these copies have constant sizes.
pub inline fn Readings.add(edit self, modulation: Modulation, decoded: Block) {
  proved require modulation == @modulation, decoded.hides_erasures(modulation)

  claim @modulation == modulation and @erased_pairs == old @erased_pairs + [decoded.erased_pairs]
  claim @bytes == old @bytes + decoded.bytes[..block_bytes(modulation)]

  @bytes.extend(decoded.bytes[..block_bytes(modulation)])
  @confidences.extend(decoded.confidences[..8 * block_bytes(modulation)])
  @erased_pairs.push(decoded.erased_pairs)
}

// Gives a confidence of 0 to every bit of the blocks from start to end, which is a loss of track.
pub fn Readings.distrust(edit self, start: Size, end: Size) {
  require start < end <= @erased_pairs.size

  claim @modulation == old @modulation
    and @bytes == old @bytes
    and @erased_pairs == old @erased_pairs
  claim @has_lost_track

  bits = 8 * block_bytes(@modulation)
  @confidences[start * bits..end * bits].fill(0)
  @has_lost_track = true
}

// Erases the pairs of a block whose bits are set in the mask.
pub fn Readings.erase(edit self, at: Size, mask: u8) {
  require at < @erased_pairs.size

  claim @only_erases_from(old self)

  size = block_bytes(@modulation)
  for byte in at * size..(at + 1) * size {
    invariant every done in at * size..byte {
      every lane in 0..block_pairs {
        if has_lane(mask, lane) {
          not has_lane(@bytes[done], lane) and @confidences[8 * done + lane] == 0
        }
      }
    }

    @bytes[byte] &= ~mask
    for lane in 0..block_pairs {
      if (mask >> lane) & 1 == 1 { @confidences[8 * byte + lane] = 0 }
    }
  }

  @erased_pairs[at] |= mask
}

pub fn Readings.erase_blocks(edit self, start: Size, end: Size) {
  require end <= @erased_pairs.size

  claim @only_erases_from(old self)

  for at in start..end { @erase(at, 0xff) }
}

// Returns the bytes and the confidences without their padding, and the erased pairs.
pub fn Readings.finish(take self, message_size: Size) -> (List<u8>, List<u8>, List<u8>) {
  claim result.0 == @bytes[..min(message_size, @bytes.size)] and result.2 == @erased_pairs
  claim result.1 == @confidences[..8 * result.0.size]

  var bytes = take @bytes, confidences = take @confidences
  bytes.truncate(message_size)
  confidences.truncate(8 * message_size)
  (bytes, confidences, take @erased_pairs)
}

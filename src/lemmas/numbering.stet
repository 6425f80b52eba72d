// The lemmas that show that a packet's number always changes its check.

import crc { Crc, crc32c }

const poly: u32 = 0x82f6_3b78

// The CRCs differ above their lowest bit, so sending 0 as 1 can't make them the same.
pub proof fn last_two_bytes_show(start: u32, a: [u8; 5], b: [u8; 5]) {
  require a[0] == b[0], a[1] == b[1], a[2] == b[2], a[3] != b[3] or a[4] != b[4]

  claim crc32c(start, a) >> 1 != crc32c(start, b) >> 1

  spec register = Crc.register_after(~start, poly, a, 3)
  prove Crc.register_after(~start, poly, a, 5) == fed(fed(register, a[3]), a[4])
  prove Crc.register_after(~start, poly, b, 5) == fed(fed(register, b[3]), b[4])
  two_bytes_show(register, a[3], a[4], b[3], b[4])
}

proof fn two_bytes_show(register: u32, a: u8, b: u8, c: u8, d: u8) {
  require a != c or b != d

  claim ~fed(fed(register, a), b) >> 1 != ~fed(fed(register, c), d) >> 1

  // The register cancels out of the two results' xor, which leaves just 16 bits to try.
  high_bits_differ(fed(fed(register, a), b), fed(fed(register, c), d))
}

proof fn high_bits_differ(a: u32, b: u32) {
  require a ^ b > 1

  claim ~a >> 1 != ~b >> 1
}

// The CRC's register, once it's fed one more byte.
spec fn fed(register: u32, byte: u8) -> u32 { Crc.shift_bits(register ^ u32(byte), poly, 8) }

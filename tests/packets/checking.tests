// A packet's check has to protect a message that contains checksums of its own.

import alamouti { Format, receive_packet }
import crc { Crc }
import random { Rng }
import ../helpers/links { arrives_as, heard_packet, qam16_8, silence, with_gap }

// A bare CRC starts at 0 and isn't inverted, so a record of zeros is a valid one.
type Checksum = bare_crc32c | crc32c | crc32

fn Checksum.of(self, text: [u8]) -> [u8; 4] {
  match self {
    :bare_crc32c => (~crc.crc32c(0xffff_ffff, text)).le_bytes()
    :crc32c => crc.crc32c(0, text).le_bytes()
    :crc32 => crc.crc32(0, text).le_bytes()
  }
}

fn log_of(state: Str, checksum: Checksum) -> List<u8> {
  var log = List<u8>()
  for row in 0..12 {
    line = "row {row.zero_pad(3)} {state}\n"
    log.extend(concat([line, checksum.of(line)]))
  }

  log
}

expect log_of("dry", :bare_crc32c)[12..16] == [0x11, 0x7e, 0xd9, 0xae]
expect log_of("dry", :crc32c)[12..16] == [0x4c, 0xcb, 0xb9, 0x85]

test "a log whose records end in their own CRC arrives whole through a gap, at any instant" {
  log = log_of("dry", :bare_crc32c)
  clean = heard_packet(log, qam16_8, number: 42)
  for t in 0..clean.size { expect arrives_as(with_gap(clean, t, 20), log, 42) }
}

test "two such logs that are joined give one of them, or no message" {
  checksum = each(Checksum.crc32c, :crc32)
  (dry, wet) = (log_of("dry", checksum), log_of("wet", checksum))
  (early, late) = (heard_packet(dry, qam16_8, number: 7), heard_packet(wet, qam16_8, number: 7))
  for t in 0..=early.size {
    if receive_packet(early[..t] + late[t..]).outcome is :arrived(message, _) {
      expect message == dry or message == wet
    }
  }
}

test "one log doesn't arrive with another's header and check" {
  checksum = each(Checksum.crc32c, :crc32)
  var heard = heard_packet(log_of("dry", checksum), qam16_8, number: 7)
  heard[204..684].copy_from(heard_packet(log_of("wet", checksum), qam16_8, number: 8)[204..684])
  reception = receive_packet(heard)
  expect reception.outcome == :damaged(heard.size) and reception.header?.number == 7
}

// The records are all of one size, and each ends in a CRC of its drawn bytes.
fn drawn_log(count: Size, size: Size, table: Crc, mask: u32, edit rng: Rng) -> List<u8> {
  var log = List<u8>()
  for _ in 0..count {
    text = rng.bytes(size - 4)
    log.extend(concat([text, (table.update_raw(mask, text) ^ mask).le_bytes()]))
  }

  log
}

test "whatever CRC its records end in, a message arrives as it was sent or not at all" (
  format: Format,
  seed: u32,
) {
  set_time_limit(120s)
  var rng = random.new(seed)
  table = Crc.of(each(u32(0x82f6_3b78), 0xedb8_8320, 0xeb31_d82e))
  (count, size, mask) = (1 + rng.below(12), 4 * (2 + rng.below(5)), each(u32(0), 0xffff_ffff))
  logs = List.filled_by(2, _ => drawn_log(count, size, table, mask, edit rng))
  numbers = [7, 7 + rng.below(2)]
  packets = [0, 1].map(k => heard_packet(logs[k], format, number: numbers[k]))
  sources = [packets[1], List.filled(packets[0].size, silence)]

  // A stretch of the first packet is replaced by the second's, or by silence.
  for _ in 0..50 {
    var heard = copy packets[0]
    start = rng.below(heard.size)
    end = start + rng.below(heard.size - start)
    heard[start..end].copy_from(sources[rng.below(2)][start..end])
    reception = receive_packet(heard)
    if reception.outcome is :arrived(message, _) {
      expect [0, 1].any(k => message == logs[k] and reception.header?.number == numbers[k])
    }
  }
}

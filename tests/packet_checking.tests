// A packet's check has to protect a message that contains checksums of its own.

import alamouti { Format, receive_packet }
import crc
import ./link { arrives, heard_packet, silence }

const qam16_8 = Format { modulation: :qam16, pilot_spacing: 8 }

// A bare CRC starts at 0 and isn't inverted, so a record of zeros is a valid one.
type Checksum = bare_crc32c | crc32c | crc32

fn Checksum.of(self, text: [u8]) -> [u8; 4] {
  match self {
    :bare_crc32c => (~crc.crc32c(0xffff_ffff, text)).le_bytes()
    :crc32c => crc.crc32c(0, text).le_bytes()
    :crc32 => crc.crc32(0, text).le_bytes()
  }
}

fn log_of(state: Str, checksum: Checksum) -> List<u8> {
  var log = List<u8>()
  for row in 0..12 {
    line = "row {row.zero_pad(3)} {state}\n"
    log.extend(concat([line, checksum.of(line)]))
  }

  log
}

expect log_of("dry", :bare_crc32c)[12..16] == [0x11, 0x7e, 0xd9, 0xae]
expect log_of("dry", :crc32c)[12..16] == [0x4c, 0xcb, 0xb9, 0x85]

test "a log whose records end in their own CRC arrives whole through a gap, at any instant" {
  log = log_of("dry", :bare_crc32c)
  clean = heard_packet(log, qam16_8, number: 42)
  for t in 0..clean.size {
    var heard = copy clean
    heard[t..min(t + 20, heard.size)].fill(silence)
    expect arrives(heard, log) and receive_packet(heard).header?.number == 42
  }
}

test "two such logs that are joined give one of them, or no message" {
  checksum = each(Checksum.crc32c, :crc32)
  (dry, wet) = (log_of("dry", checksum), log_of("wet", checksum))
  (early, late) = (heard_packet(dry, qam16_8, number: 7), heard_packet(wet, qam16_8, number: 7))
  for t in 0..=early.size {
    if receive_packet(early[..t] + late[t..]).outcome is :arrived(message, _) {
      expect message == dry or message == wet
    }
  }
}

test "one log doesn't arrive with another's header and check" {
  checksum = each(Checksum.crc32c, :crc32)
  var heard = heard_packet(log_of("dry", checksum), qam16_8, number: 7)
  heard[204..684].copy_from(heard_packet(log_of("wet", checksum), qam16_8, number: 8)[204..684])
  reception = receive_packet(heard)
  expect reception.outcome == :damaged(heard.size) and reception.header?.number == 7
}

// A packet's check has to stop a body that's silent, or that's joined together from two packets,
// even if the message contains checksums of its own.

import alamouti { Format, max_power, receive_packet, send_packet }
import crc { Crc }
import random { Rng }
import ../helpers/links { arrives_as, heard_packet, qam16_8, qpsk_4, silence, with_gap }
import ../helpers/packet_model

test "the check covers the format, the size and the number" {
  // Each of these has a body that's laid out just as the first's is.
  zeros = List.filled(12, u8(0))
  heard = heard_packet(zeros, qpsk_4)
  other = each(
    heard_packet(zeros, Format { ..qpsk_4, pilot_spacing: 5 }),
    heard_packet(zeros[1..], qpsk_4),
    heard_packet(zeros, qpsk_4, number: 1),
    heard_packet(zeros, qpsk_4, number: 256),
  )
  expect other.size == heard.size
  expect receive_packet(other[..204] + heard[204..]).outcome == :damaged(heard.size)
}

test "a silent body isn't taken for zeros, even if their CRC with its header is 0" {
  (zeros, format) = (List.filled(815, u8(0)), Format { modulation: :qam16, pilot_spacing: 2 })
  expect send_packet(zeros, format, max_power, 13_857)
    == packet_model.send(zeros, format, max_power, 13_857)
  var heard = heard_packet(zeros, format, number: 13_857)
  expect arrives_as(heard, zeros, 13_857)
  heard[204..].fill(silence)
  expect receive_packet(heard).outcome == :damaged(heard.size)
}

test "two packets that are joined give one of their messages, or none" {
  var rng = random.new(6), counts = [0, 0, 0]
  (first, second) = (rng.bytes(200), rng.bytes(200))
  (early, late) = (heard_packet(first, qpsk_4), heard_packet(second, qpsk_4))
  for t in 0..=early.size {
    match receive_packet(early[..t] + late[t..]).outcome {
      :arrived(message, _) => {
        expect message == first or message == second
        counts[Int(message == second)] += 1
      }
      else => counts[2] += 1
    }
  }

  expect counts.all(count => count > 0)
}

test "two packets that are joined give a message under its own number, or none" {
  var rng = random.new(4), counts = [0, 0, 0]
  (first, second) = (rng.bytes(200), rng.bytes(200))
  (early, late) = (heard_packet(first, qpsk_4, number: 7), heard_packet(second, qpsk_4, number: 8))
  for t in 0..=early.size {
    joined = early[..t] + late[t..]
    if receive_packet(joined).outcome is :arrived(message, _) {
      expect arrives_as(joined, first, 7) or arrives_as(joined, second, 8)
      counts[Int(message == second)] += 1
    } else {
      counts[2] += 1
    }
  }

  expect counts.all(count => count > 0)
}

// A bare CRC starts at 0 and isn't inverted, so a record of zeros is a valid one.
type Checksum = bare_crc32c | crc32c | crc32

fn Checksum.of(self, text: [u8]) -> [u8; 4] {
  match self {
    :bare_crc32c => (~crc.crc32c(0xffff_ffff, text)).le_bytes()
    :crc32c => crc.crc32c(0, text).le_bytes()
    :crc32 => crc.crc32(0, text).le_bytes()
  }
}

fn log_of(state: Str, checksum: Checksum) -> List<u8> {
  var log = List<u8>()
  for row in 0..12 {
    line = "row {row.zero_pad(3)} {state}\n"
    log.extend(concat([line, checksum.of(line)]))
  }

  log
}

expect log_of("dry", :bare_crc32c)[12..16] == [0x11, 0x7e, 0xd9, 0xae]
expect log_of("dry", :crc32c)[12..16] == [0x4c, 0xcb, 0xb9, 0x85]

test "a log whose records end in their own CRC arrives whole through a gap, at any instant" {
  log = log_of("dry", :bare_crc32c)
  clean = heard_packet(log, qam16_8, number: 42)
  for t in 0..clean.size { expect arrives_as(with_gap(clean, t, 20), log, 42) }
}

test "two joined logs whose records end in their own CRC give one of them, or no message" {
  checksum = each(Checksum.crc32c, :crc32)
  (dry, wet) = (log_of("dry", checksum), log_of("wet", checksum))
  (early, late) = (heard_packet(dry, qam16_8, number: 7), heard_packet(wet, qam16_8, number: 7))
  for t in 0..=early.size {
    if receive_packet(early[..t] + late[t..]).outcome is :arrived(message, _) {
      expect message == dry or message == wet
    }
  }
}

test "a log whose records end in their own CRC doesn't arrive with another's header and check" {
  checksum = each(Checksum.crc32c, :crc32)
  var heard = heard_packet(log_of("dry", checksum), qam16_8, number: 7)
  heard[204..684].copy_from(heard_packet(log_of("wet", checksum), qam16_8, number: 8)[204..684])
  reception = receive_packet(heard)
  expect reception.outcome == :damaged(heard.size) and reception.header?.number == 7
}

// The records are all of one size, and each ends in a CRC of its drawn bytes.
fn drawn_log(count: Size, size: Size, table: Crc, mask: u32, edit rng: Rng) -> List<u8> {
  var log = List<u8>()
  for _ in 0..count {
    text = rng.bytes(size - 4)
    log.extend(concat([text, (table.update_raw(mask, text) ^ mask).le_bytes()]))
  }

  log
}

test "whatever CRC its records end in, a message arrives as it was sent or not at all" (
  format: Format,
  seed: u32,
) {
  set_time_limit(120s)
  var rng = random.new(seed)
  table = Crc.of(each(u32(0x82f6_3b78), 0xedb8_8320, 0xeb31_d82e))
  (count, size, mask) = (1 + rng.below(12), 4 * (2 + rng.below(5)), each(u32(0), 0xffff_ffff))
  logs = List.filled_by(2, _ => drawn_log(count, size, table, mask, edit rng))
  numbers = [7, 7 + rng.below(2)]
  packets = [0, 1].map(k => heard_packet(logs[k], format, number: numbers[k]))
  sources = [packets[1], List.filled(packets[0].size, silence)]

  // A stretch of the first packet is replaced by the second's, or by silence.
  for _ in 0..50 {
    var heard = copy packets[0]
    start = rng.below(heard.size)
    end = start + rng.below(heard.size - start)
    heard[start..end].copy_from(sources[rng.below(2)][start..end])
    reception = receive_packet(heard)
    if reception.outcome is :arrived(message, _) {
      expect [0, 1].any(k => message == logs[k] and reception.header?.number == numbers[k])
    }
  }
}

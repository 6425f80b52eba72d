// A packet's parts and its check, in the words of the laws.

import crc { crc32c }
import xxh { xxh64 }
import ../../alamouti { Format, PacketReception, Reception, receive }
import ../body { Plan }
import ../erasure { Level }
import ../header { Header, bytes_of, header_size }
import ../pair { Sample }

pub fn length_of(header: Header) -> Int { Plan.of(header).packet_length() }

pub fn sealed_body(message: [u8], header: Header) -> List<u8> {
  require message.size == header.message_size

  Plan.of(header).seal.close(message, bytes_of(header))
}

pub fn head_in(samples: [Sample], level: Level) -> Reception {
  require samples.size >= 204

  receive(samples[..204], Format {}, header_size, level)
}

pub fn body_in(samples: [Sample], header: Header, level: Level) -> Reception {
  require samples.size >= length_of(header)

  receive(
    samples[204..length_of(header)],
    Plan.of(header).format,
    Plan.of(header).seal.size(),
    level,
  )
}

pub spec fn has_arrived(reception: PacketReception, message: [u8], length: Int) -> Bool {
  reception.outcome is :arrived(bytes, told) and bytes == message and told == length
}

// The message is followed by the CRC-32C of the hash of all of it, and then of its format, its size
// and its number. A CRC of 0 is sent as 1.
pub fn is_checked(bytes: [u8], header: Header) -> Bool {
  (format, size, number) = (header.format, header.message_size, header.number)
  format_byte = u8(32 * format.modulation.bits + format.pilot_spacing - 1)
  label = [format_byte, u8(size / 256), u8(size % 256), u8(number / 256), u8(number % 256)]
  if bytes.size < size { return false }
  sum = crc32c(crc32c(0, xxh64(bytes[..size]).be_bytes()), label)
  bytes.be32(size) == if sum == 0 { 1 } else { sum }
}

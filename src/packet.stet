// Sends and receives packets, each of which is a header's frame and then a body's.

import ./constellation { Modulation, PowerLimit, unit_within }
import ./header { Header, MessageSize, header_format, header_seal, max_message_size }
import ./layout { Format }
import ./pair { Instant }
import ./sender

// The message is more than a packet can carry.
pub data TooLong { size: Int }

TooLong is Shown {
  fn text(self) -> Text {
    "a packet can carry {max_message_size} bytes, but the message has {@size}"
  }
}

pub fn header_for(format: Format, size: Size) -> Header fails TooLong {
  Header { format, message_size: MessageSize.of(size) else fail TooLong { size } }
}

pub fn send(message: [u8], header: Header, power_limit: PowerLimit) -> List<Instant> {
  require message.size == header.message_size

  head = header_seal.close(header.bytes(), [])
  body = header.body_seal().close(message, header.bytes())
  sender.send(head, header_format, header_power(power_limit, header.format.modulation))
    + sender.send(body, header.body_format(), power_limit)
}

// Levels are whole numbers, so BPSK's pilots can be a little louder than the body's. This makes
// them the same, so that a path is usable for all of a packet or for none of it.
pub fn header_power(power_limit: PowerLimit, modulation: Modulation) -> PowerLimit {
  peak = Int(unit_within(power_limit, modulation) * modulation.top_level)
  max(4 * peak * peak, constellation.min_power)
}

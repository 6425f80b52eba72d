// Sends and receives packets, each of which is a header's frame and then a body's.

import ./advice { advise, joined, sturdiest }
import ./constellation { PowerLimit }
import ./erasure { Level }
import ./header {
  Header, MessageSize, PacketNumber, body_format, body_seal, bytes_of, length_of, read_header,
  word_of, header_format, header_length, header_size, max_message_size,
}
import ./layout { Format }
import ./pair { Instant, Sample }
import ./receiver { Reception }
import ./sender

// The message is more than a packet can carry.
pub data TooLong { size: Int }

TooLong is Shown {
  fn text(self) -> Text {
    "a packet can carry {max_message_size} bytes, but the message has {@size}"
  }
}

pub fn header_for(format: Format, size: Size, number: PacketNumber = 0) -> Header fails TooLong {
  Header { format, message_size: MessageSize.of(size) else fail TooLong { size }, number }
}

pub fn send(message: [u8], header: Header, power_limit: PowerLimit) -> List<Instant> {
  require message.size == header.message_size

  body = body_seal(header).close(message, bytes_of(header))
  sender.send(word_of(header), header_format, power_limit)
    + sender.send(body, body_format(header), power_limit)
}

// Lengths are in instants, and count from the packet's first.
pub type Outcome =
  | arrived(message: List<u8>, length: Int)  // The message passed its check.
  | cut_short(needed: Int)  // Come back with this many samples in all.
  | damaged(length: Int)  // The header was read, but the message is beyond repair.
  | no_packet  // No header could be read.

pub data PacketReception {
  outcome: Outcome,

  // The format, size and number that the packet was sent with, once they've been read.
  header: Header? = none,

  // The format that the sender should use next. It's the sturdiest unless the packet arrived.
  advice: Format = sturdiest,
}

pub fn receive(samples: [Sample], usable_level: Level) -> PacketReception {
  if samples.size < header_length {
    return PacketReception { outcome: :cut_short(header_length) }
  }

  head = read_frame(samples[..header_length], header_format, header_size, usable_level)
  header = read_header(head.best_guess) else return PacketReception { outcome: :no_packet }

  length = length_of(header)
  if samples.size < length {
    return PacketReception { outcome: :cut_short(length), header }
  }

  seal = body_seal(header)
  body = read_frame(samples[header_length..length], body_format(header), seal.size(), usable_level)

  // The check decides, so this doesn't ask about erasures or a loss of track.
  message = seal.open(body.best_guess, bytes_of(header))
    else return PacketReception { outcome: :damaged(length), header }

  quality = joined(head.quality, header_length, body.quality, length - header_length)
  PacketReception { outcome: :arrived(message, length), header, advice: advise(quality) }
}

fn read_frame(samples: [Sample], format: Format, size: Size, usable_level: Level) -> Reception {
  require samples.size == format.frame_size(size)

  receiver.receive(samples, format, size, usable_level, none) catch _ { never }
}

// Sends and receives packets.
//
// A packet is two plain frames, back to back. The first carries the header in the sturdiest format,
// and the second is the body, which carries the message, sealed with the header as its label.

import ./advice { advise, joined, sturdiest }
import ./body { Plan }
import ./constellation { PowerLimit }
import ./erasure { Level }
import ./header {
  Header, MessageSize, bytes_of, header_format, header_length, header_size, max_message_size,
  read_header, word_of,
}
import ./layout { Format }
import ./pair { Instant, Sample }
import ./receiver { Reception }
import ./sender

// The message is more than a packet can carry.
pub data TooLong { size: Int }

TooLong is Shown {
  fn text(self) -> Text {
    "a packet can carry {max_message_size} bytes, but the message has {@size}"
  }
}

pub fn to_message_size(size: Size) -> MessageSize fails TooLong {
  MessageSize.of(size) else fail TooLong { size }
}

pub fn send(message: [u8], header: Header, power_limit: PowerLimit) -> List<Instant> {
  require message.size == header.message_size

  plan = Plan.of(header)
  sealed = plan.seal.close(message, bytes_of(header))
  sender.send(word_of(header), header_format, power_limit)
    + sender.send(sealed, plan.format, power_limit)
}

// Lengths are in instants, and count from the packet's first.
pub type Outcome =
  | arrived(message: List<u8>, length: Int)  // The message passed its check.
  | cut_short(needed: Int)  // Come back with this many samples in all.
  | damaged(length: Int)  // The header was read, but the message is beyond repair.
  | no_packet  // No header could be read.

pub data PacketReception {
  outcome: Outcome,

  // The format, size and number that the packet was sent with, once they've been read.
  header: Header? = none,

  // The format that the sender should use next. It's the sturdiest unless the packet arrived.
  advice: Format = sturdiest,
}

pub fn receive(samples: [Sample], usable_level: Level) -> PacketReception {
  if samples.size < header_length {
    return PacketReception { outcome: :cut_short(header_length) }
  }

  head = receive_part(samples[..header_length], header_format, header_size, usable_level)
  header = read_header(head.best_guess) else return PacketReception { outcome: :no_packet }

  plan = Plan.of(header)
  length = plan.packet_length()
  if samples.size < length {
    return PacketReception { outcome: :cut_short(length), header }
  }

  body = receive_part(samples[header_length..length], plan.format, plan.seal.size(), usable_level)

  // The check decides, so this doesn't ask about erasures or a loss of track.
  message = plan.seal.open(body.best_guess, bytes_of(header))
    else return PacketReception { outcome: :damaged(length), header }

  quality = joined(head.quality, header_length, body.quality, length - header_length)
  PacketReception { outcome: :arrived(message, length), header, advice: advise(quality) }
}

// Receives the header's frame or the body's, whose length is already known to be right.
fn receive_part(samples: [Sample], format: Format, size: Size, usable_level: Level) -> Reception {
  require samples.size == format.frame_size(size)

  receiver.receive(samples, format, size, usable_level, none) catch _ { never }
}

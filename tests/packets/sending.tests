// Sends packets, and compares their samples with the model's.

import alamouti {
  Format, Modulation, PacketNumber, PowerLimit, TooLong, max_power, packet_length, send_packet,
}
import random
import ../helpers/packet_model

test "a packet agrees with the model" (
  message: List<u8>,
  format: Format,
  limit: PowerLimit,
  number: PacketNumber,
) {
  packet = send_packet(message, format, limit, number)
  expect packet == packet_model.send(message, format, limit, number)
  expect packet.size == packet_length(format, message.size)
}

test "longer packets agree with the model, at the sizes where their spacing grows" {
  format = Format { modulation: each(Modulation.all), pilot_spacing: each(1, 2, 32) }
  var rng = random.new(1)
  for blocks in [63, 143, 400] {
    for past_the_edge in [0, 1] {
      message = rng.bytes(2 * format.modulation.bits * blocks - 4 + past_the_edge)
      packet = send_packet(message, format, max_power)
      expect packet == packet_model.send(message, format, max_power)
      expect packet.size == packet_length(format, message.size)
    }
  }
}

test "the longest packet agrees with the model" {
  var rng = random.new(2)
  (message, format) = (rng.bytes(65_535), Format { modulation: :qam64, pilot_spacing: 32 })
  expect send_packet(message, format, max_power) == packet_model.send(message, format, max_power)
}

test "no instant of a packet is over the power limit" (message: List<u8>, format: Format) {
  for limit in [196, 255, 256, 323, 324, 70_000, max_power] {
    for sent in send_packet(message, format, limit) {
      parts = [sent.first.re, sent.first.im, sent.second.re, sent.second.im]
      expect parts.sum(part => Int(part) * part) <= limit
    }
  }
}

test "a packet is at most 1.6 times as long as the plain frame, plus 500" (
  format: Format,
  size: u16,
) {
  for each_size in [Int(size), size % 100, size % 2000] {
    expect 10 * packet_length(format, each_size) <= 16 * format.frame_size(each_size) + 5000
  }
}

test "a message of 65,536 bytes is refused" {
  expect send_packet(List.filled(65_536, u8(0)), Format {}, max_power) fails TooLong {
    size: 65_536,
  }

  expect packet_length(Format {}, 65_536) fails TooLong { size: 65_536 }
  expect "{TooLong { size: 65_536 }}" == "a packet can carry 65535 bytes, but the message has 65536"
}

// Which outcome the samples get, and where their packet starts and ends.

import alamouti {
  Format, Header, PacketReception, Sample, max_power, packet_length, receive_packet, send,
}
import random
import ../../air { Gain, Gains }
import ../helpers/links {
  arrives, both_clear, drawn_extreme, heard_frame, heard_packet, one_path, qam16_32, qpsk_4,
  reading, silence, sturdiest,
}
import ../helpers/packet_model

test "a packet survives either antenna being blocked" (message: List<u8>, format: Format) {
  open = Gain.polar(0.3, 2.0)
  gains =
    each(Gains { first: open, second: air.blocked }, Gains { first: air.blocked, second: open })
  expect arrives(heard_packet(message, format, gains), message)
}

test "four packets that go back to back arrive in order" {
  packets: List<(List<u8>, Format)> = [
    (copy reading.bytes, sturdiest),
    ([], Format { modulation: :qpsk, pilot_spacing: 32 }),
    (copy reading.bytes, Format { modulation: :qam64, pilot_spacing: 8 }),
    (List.filled(1500, u8(0)), Format { modulation: :qam16, pilot_spacing: 8 }),
  ]

  heard = packets.flat_map(((message, format)) => heard_packet(message, format))
  var rest = heard[..], lengths = List<Int>()
  for (sent, format) in packets {
    :arrived(message, length) = receive_packet(rest).outcome else panic("it should arrive")
    expect message == sent and length == packet_length(format, sent.size)
    lengths.push(length)
    rest = rest[length..]
  }

  expect rest.is_empty() and lengths[0] <= 698 and lengths[3] <= 5472
  expect receive_packet(heard).advice.modulation == :qam64
}

test "the first 300 instants give the format, size and number" (
  format: Format,
  size: u16,
  number: u16,
) {
  message_size = size % 3000
  heard = heard_packet(List.filled(message_size, u8(7)), format, number: number)
  reception = receive_packet(heard[..300])
  expect reception.header == Header { format, message_size, number }
  expect reception.outcome == :cut_short(heard.size) and reception.advice == sturdiest
}

test "every start of a packet is cut short, and coming back with more ends with the message" {
  heard = heard_packet(reading, qpsk_4)
  for start in 0..heard.size {
    var given = start
    while given < heard.size {
      :cut_short(needed) = receive_packet(heard[..given]).outcome else panic("it should be short")
      expect given < needed <= heard.size
      given = needed
    }

    expect arrives(heard[..given], reading)
  }
}

test "samples after a packet's end change nothing, even if it's damaged" (after: List<Sample>) {
  var heard = heard_packet(reading, qpsk_4)
  heard[each(0, 300, heard.size)..].fill(silence)
  expect receive_packet(heard + after) == receive_packet(heard)
}

fn not_packets() -> List<List<Sample>> {
  quiet = List.filled(2000, silence)
  var noise = copy quiet, rng = random.new(1)
  air.add_noise(edit noise, 1000, edit rng)
  weak = Gain.polar(0.01, 0.0)
  [
    copy quiet,
    List.filled(2000, Sample { re: 300, im: 0 }),
    noise,
    heard_frame(reading, Format {}) + quiet,
    heard_packet([], Format {}, Gains { first: weak, second: weak }),
  ]
}

test "silence, a constant, noise, a plain frame and unusable paths are no packet" {
  for heard in not_packets() {
    reception = receive_packet(heard)
    expect reception.outcome == :no_packet and reception.header is none
    expect reception.advice == sturdiest
  }
}

test "the level decides whether a packet arrives, even an empty one" (format: Format) {
  message = each("", reading)
  heard = heard_packet(message, format)
  expect arrives(heard, message, 2046)
  expect receive_packet(heard, 2050).outcome == :no_packet
}

test "a header that passes its check but names no format is no packet" {
  bytes = [u8(32 * each(0, 3, 5, 7) + each(0, 31)), 0, 0, 0, 0]
  frame = send(packet_model.header_word(bytes), Format {}, max_power)
  expect receive_packet(air.carry(frame, _ => one_path)).outcome == :no_packet
}

test "any samples at all can follow a header" (format: Format, size: u8, seed: u32) {
  var rng = random.new(seed), heard = heard_packet(rng.bytes(size), format)
  for edit sample in heard[204..] { sample = drawn_extreme(edit rng) }
  expect receive_packet(heard).outcome == :damaged(heard.size)
  expect receive_packet(heard[204..] + heard[204..]).outcome == :no_packet
}

test "a packet needs 204 samples for its header, and all of them for its message and advice" {
  heard = heard_packet(reading, qam16_32, number: 42)
  header = Header { format: qam16_32, message_size: 12, number: 42 }
  expect receive_packet(heard[..203])
    == PacketReception { outcome: :cut_short(204), header: none, advice: sturdiest }
  expect receive_packet(heard[..each(204, 427)])
    == PacketReception { outcome: :cut_short(428), header, advice: sturdiest }

  advice = Format { modulation: :qam64, pilot_spacing: 2 }
  expect receive_packet(heard)
    == PacketReception { outcome: :arrived(copy reading.bytes, 428), header, advice }
}

test "a packet that's one sample late or early is no packet" {
  (heard, quiet) = (heard_packet(reading, qam16_32, number: 42), List.filled(1, silence))
  reception = receive_packet(each(quiet + heard, heard[1..] + quiet))
  expect reception.outcome == :no_packet and reception.header is none
}

test "at the highest level, there's no packet even on two clear paths" {
  heard = heard_packet(reading, qam16_32, both_clear, 42)
  expect receive_packet(heard, 32_767).outcome == :no_packet
}

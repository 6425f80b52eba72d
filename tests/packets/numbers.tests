// A packet carries its sender's number, which doesn't affect its length or its advice.

import alamouti {
  Format, Header, Outcome, PacketNumber, PacketReception, Sample, max_power, packet_length,
  receive_packet, send_packet,
}
import random
import ../helpers/links { arrives_as, heard_packet, qam16_8, qpsk_4, reading, silence }

test "a packet arrives with its number, and its length doesn't depend on that" {
  number = each(0, 1, 255, 256, 65_535)
  heard = heard_packet(reading, qpsk_4, number: number)
  expect arrives_as(heard, reading, number)
  expect heard.size == packet_length(qpsk_4, reading.size)
}

test "a packet that's sent with no number has 0" {
  expect send_packet(reading, qpsk_4, max_power) == send_packet(reading, qpsk_4, max_power, 0)
}

test "a packet that's cut short has a number once its header is read, and silence has none" {
  format = Format { modulation: :qam64, pilot_spacing: 32 }
  heard = heard_packet(List.filled(1500, u8(7)), format, number: 513)
  start = receive_packet(heard[..300])
  expect start.outcome == :cut_short(heard.size)
  expect start.header == Header { format, message_size: 1500, number: 513 }

  (nothing, quiet) = (receive_packet([]), receive_packet(List.filled(2000, silence)))
  expect nothing.outcome is :cut_short(_) and nothing.header is none
  expect quiet.outcome == :no_packet and quiet.header is none
}

// Receives packets that go back to back, until no samples are left.
fn receive_all(heard: [Sample]) -> List<PacketReception> {
  var rest = heard, receptions = List<PacketReception>()
  while not rest.is_empty() {
    reception = receive_packet(rest)
    match reception.outcome {
      :arrived(_, length) | :damaged(length) => rest = rest[length..]
      :cut_short(_) | :no_packet => panic("a whole packet should start here")
    }

    receptions.push(reception)
  }

  receptions
}

test "a damaged packet between two that arrive gives its number" {
  var rng = random.new(2)
  messages = List.filled_by(3, _ => rng.bytes(200))
  var heard = [41, 42, 43].flat_map(n => heard_packet(messages[n - 41], qam16_8, number: n))
  length = packet_length(qam16_8, 200)
  heard[length + 300..2 * length].fill(silence)

  receptions = receive_all(heard)
  expect receptions.map(reception => reception.header?.number) == [41, 42, 43]
  expect receptions.map(reception => reception.outcome)
    == [Outcome.arrived(messages[0], length), :damaged(length), :arrived(messages[2], length)]
}

test "packets' numbers may repeat or go down" {
  format = Format { modulation: :qam64, pilot_spacing: 8 }
  receptions = receive_all([9, 9, 3].flat_map(n => heard_packet(reading, format, number: n)))
  expect receptions.map(reception => reception.header?.number) == [9, 9, 3]
  for reception in receptions {
    expect reception.outcome == :arrived(copy reading.bytes, packet_length(format, reading.size))
    expect reception.advice.modulation == :qam64
  }
}

test "the number doesn't change the advice" (
  message: List<u8>,
  format: Format,
  number: PacketNumber,
) {
  numbered = heard_packet(message, format, number: number)
  expect arrives_as(numbered, message, number)
  expect receive_packet(numbered).advice == receive_packet(heard_packet(message, format)).advice
}

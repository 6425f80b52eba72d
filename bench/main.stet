// Times sending and receiving in each modulation, on plain frames and on packets.

import alamouti {
  Format, Modulation, Sample, max_power, receive, receive_packet, send, send_packet,
}
import random
import ../air { Gain, Gains }

fn main() {
  Console.print("Plain frames, in millions of instants a second:")
  for (size, rounds) in [(1500, 5000), (4_000_000, 2)] {
    for modulation in Modulation.all {
      for pilot_spacing in [1, 32] { time(Format { modulation, pilot_spacing }, size, rounds) }
    }
  }

  Console.print("Packets, whole and with a tenth to repair:")
  for (size, rounds) in [(12, 20_000), (1500, 2000), (65_535, 50)] {
    for modulation in Modulation.all {
      time_packets(Format { modulation, pilot_spacing: 32 }, size, rounds)
    }
  }
}

const gains = Gains { first: Gain.polar(0.3, 1.0), second: Gain.polar(0.4, -2.0) }

fn time(format: Format, size: Size, rounds: Int) {
  var rng = random.new(1)
  message = rng.bytes(size)
  var heard = air.carry(send(message, format, max_power), _ => gains)
  air.add_noise(edit heard, 20, edit rng)

  start = Clock.monotonic()
  var instants = 0
  for _ in 0..rounds { instants += send(message, format, max_power).size }

  middle = Clock.monotonic()
  for _ in 0..rounds {
    if receive(heard, format, size).message() != message { panic("the message was damaged") }
  }

  sending = instants / (middle - start).micros()
  receiving = instants / (Clock.monotonic() - middle).micros()
  name = "{size} bytes of {format.modulation}, spacing {format.pilot_spacing}"
  Console.print("{name.pad_end(36)} send {sending}, receive {receiving}")
}

fn time_packets(format: Format, size: Size, rounds: Int) {
  var rng = random.new(1)
  message = rng.bytes(size)
  var heard = air.carry(send_packet(message, format, max_power), _ => gains)
  air.add_noise(edit heard, 20, edit rng)

  start = Clock.monotonic()
  var instants = 0
  for _ in 0..rounds { instants += send_packet(message, format, max_power).size }

  sending = instants / (Clock.monotonic() - start).micros()
  receiving = packet_speed(heard, message, rounds)
  heard[300..300 + heard.size / 10].fill(Sample { re: 0, im: 0 })
  repairing = packet_speed(heard, message, rounds)
  name = "{size} bytes of {format.modulation}, spacing {format.pilot_spacing}"
  Console.print("{name.pad_end(36)} send {sending}, receive {receiving}, repair {repairing}")
}

fn packet_speed(heard: [Sample], message: [u8], rounds: Int) -> Int {
  start = Clock.monotonic()
  for _ in 0..rounds {
    :arrived(bytes, _) = receive_packet(heard).outcome else panic("the packet was lost")
    if bytes != message { panic("the message was damaged") }
  }

  rounds * heard.size / (Clock.monotonic() - start).micros()
}

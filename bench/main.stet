// Times sending and receiving in each modulation, on packets and on one very long frame.

import alamouti { Format, Modulation, max_power, receive, send }
import random
import ../air { Gain, Gains }

fn main() {
  Console.print("Millions of instants a second:")
  for (size, rounds) in [(1500, 5000), (4_000_000, 2)] {
    for modulation in Modulation.all {
      for pilot_spacing in [1, 32] { time(Format { modulation, pilot_spacing }, size, rounds) }
    }
  }
}

fn time(format: Format, size: Size, rounds: Int) {
  var rng = random.new(1)
  message = rng.bytes(size)
  gains = Gains { first: Gain.polar(0.3, 1.0), second: Gain.polar(0.4, -2.0) }
  var heard = air.carry(send(message, format, max_power), _ => gains)
  air.add_noise(edit heard, 20, edit rng)

  start = Clock.monotonic()
  var instants = 0
  for _ in 0..rounds { instants += send(message, format, max_power).size }

  middle = Clock.monotonic()
  for _ in 0..rounds {
    if receive(heard, format, size).message() != message { panic("the message was damaged") }
  }

  sending = instants / (middle - start).micros()
  receiving = instants / (Clock.monotonic() - middle).micros()
  name = "{size} bytes of {format.modulation}, spacing {format.pilot_spacing}"
  Console.print("{name.pad_end(36)} send {sending}, receive {receiving}")
}

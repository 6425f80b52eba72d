import alamouti { Format, Modulation, WrongLength, max_power, receive, send }
import random
import ../air { Gain, Gains }

test "a message survives either antenna being blocked" (message: List<u8>, format: Format) {
  open = Gain.polar(0.3, 2.0)
  gains =
    each(Gains { first: open, second: air.blocked }, Gains { first: air.blocked, second: open })
  heard = air.carry(send(message, format, max_power), _ => gains)
  known_paths = gains.paths(format.modulation, max_power)
  expect receive(heard, format, message.size, known_paths: known_paths).message() == message
  expect receive(heard, format, message.size).message() == message
}

test "a message survives paths that would cancel each other, at any size" {
  format = Format { modulation: each(Modulation.all), pilot_spacing: each(1, 3, 32) }
  gains = Gains { first: Gain.polar(1.0, 0.0), second: Gain.polar(-1.0, 0.0) }
  block = 2 * format.modulation.bits
  var rng = random.new(2)
  for edge in [1, block, block * format.pilot_spacing, 2 * block * format.pilot_spacing] {
    for size in edge - 1..=edge + 1 {
      message = rng.bytes(size)
      heard = air.carry(send(message, format, max_power), _ => gains)
      expect receive(heard, format, size).message() == message
    }
  }
}

test "paths that turn through several circles in a frame are followed" {
  format = Format { modulation: :qam64, pilot_spacing: 2 }
  var rng = random.new(3)
  message = rng.bytes(1500)
  heard = air.carry(send(message, format, max_power), at => {
    Gains { first: Gain.polar(0.5, 0.008 * F64(at)), second: Gain.polar(0.2, -0.005 * F64(at)) }
  })

  expect receive(heard, format, message.size).message() == message
}

test "a frame of the wrong length is refused" {
  heard =
    air.carry(send("hi", Format {}, max_power), _ => Gains { first: air.clear, second: air.clear })
  expect receive(heard[1..], Format {}, 2) fails WrongLength { expected: 24, found: 23 }
  expect receive(heard, Format {}, 3) fails WrongLength { expected: 44, found: 24 }
  expect receive([], Format {}, 0) fails WrongLength { expected: 4, found: 0 }
  expect receive(heard, Format {}, 1 << 56) fails WrongLength { .. }
}

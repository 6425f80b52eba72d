// Symbols are erased where both paths are unusable, or can't be told from the noise.

import alamouti { Format, Level, Modulation, PowerLimit, Sample, max_power, receive, send }
import random
import ../../air { Gain, Gains }
import ../helpers/frame_model
import ../helpers/links { both_blocked, both_clear, heard_frame, reading, silence, sturdiest }

test "symbols are erased just when both paths are below the level" {
  format = Format { modulation: each(Modulation.all) }
  gains = Gains { first: Gain { re: 600, im: 800 }, second: Gain { re: -1000, im: 0 } }
  swapped = Gains { first: gains.second, second: Gain { re: 0, im: 998 } }
  for steady in [gains, swapped, Gains { first: swapped.second, second: swapped.first }] {
    // The stronger path's magnitude is exactly 500.
    heard = heard_frame("maize", format, steady)
    paths = steady.paths(format.modulation, max_power)
    expect receive(heard, format, 5, 500, paths).message() == "maize".bytes

    erased = receive(heard, format, 5, 501, paths)
    expect erased.message() is none and erased.best_guess == [0, 0, 0, 0, 0]
    expect erased.erased_symbol_count() == erased.symbol_count()
  }
}

fn is_usable(path: Sample, level: Int) -> Bool {
  Int(path.re).pow(2) + Int(path.im).pow(2) >= level * level
}

test "steady, known paths give either the whole message or none of it" (
  message: List<u8>,
  format: Format,
  limit: PowerLimit,
  gains: Gains,
  level: Level,
) {
  heard = air.carry(send(message, format, limit), _ => gains)
  paths = gains.paths(format.modulation, limit)
  reception = receive(heard, format, message.size, level, paths)
  if is_usable(paths.first, level) or is_usable(paths.second, level) {
    expect reception.message() == message
  } else {
    expect reception.erased_symbol_count()
      == frame_model.symbol_count(format.modulation, message.size)
  }
}

test "a message survives on one barely usable path, at any angle" {
  format = Format { modulation: each(Modulation.all), pilot_spacing: 4 }
  var rng = random.new(4)
  message = rng.bytes(96)
  frame = send(message, format, max_power)
  for degrees in 0..360 by 7 {
    gains = Gains {
      first: air.blocked,
      second: Gain.polar(130.0 / 8190.0, F64(degrees).to_radians()),
    }

    expect receive(air.carry(frame, _ => gains), format, message.size).message() == message
  }
}

test "noise alone isn't taken for a message" {
  format = Format { modulation: each(Modulation.all), pilot_spacing: 4 }
  var heard = heard_frame("barley and oats", format, both_blocked)
  var rng = random.new(5)
  air.add_noise(edit heard, 40, edit rng)
  reception = receive(heard, format, 15)
  expect reception.erased_symbol_count() == reception.symbol_count()
}

// A frame of one block and two groups of pilots is the easiest for noise to imitate. Noise that
// clips does best, since its parts are nearly all at one of two values, as BPSK's and QPSK's are.
test "noise of any loudness is seldom taken for a message, even a short one" {
  format = Format { modulation: each(Modulation.all), pilot_spacing: 8 }
  size = each(2, 12)
  (deviation, most) = each((u16(200), 3), (400, 3), (4000, 3), (65_535, 10))
  var rng = random.new(deviation), taken = 0
  for _ in 0..1000 {
    var heard = List.filled(format.frame_size(size), silence)
    air.add_noise(edit heard, deviation, edit rng)
    taken += Int(receive(heard, format, size).erased_symbol_count() == 0)
  }

  expect taken <= if size == 12 and deviation <= 400 { 0 } else { most }
}

test "at a level of twice its deviation, noise alone is always erased" {
  (format, deviation) = (Format { modulation: each(Modulation.all) }, u16(each(64, 400, 4000)))
  var rng = random.new(deviation)
  for _ in 0..1000 {
    var heard = List.filled(format.frame_size(2), silence)
    air.add_noise(edit heard, deviation, edit rng)
    expect receive(heard, format, 2, 2 * Int(deviation)).erased_symbol_count() == 16
  }
}

// This is why a receiver with a DC offset needs a higher level, or a checksum.
test "a constant is exactly the samples of a message of ones, unless the level rules it out" {
  format = Format { modulation: :qpsk }
  constant = List.filled(format.frame_size(8), Sample { re: 300, im: 300 })
  gains = Gains { first: Gain { re: 300, im: -300 }, second: Gain { re: 300, im: 300 } }
  expect heard_frame(List.filled(8, u8(0xff)), format, gains) == constant
  expect receive(constant, format, 8, 213).erased_symbol_count() == 32
}

test "a signal that's lost to loud noise is erased from there on, and is read until then" {
  format = Format { modulation: each(Modulation.all), pilot_spacing: 2 }
  var rng = random.new(16)
  message = rng.bytes(400 * format.modulation.bits)

  // The first 50 of the 100 runs are heard, but the last of those loses its closing pilots.
  var heard = air.carry(send(message, format, max_power), at => {
    if at < 50 * 36 { both_clear } else { both_blocked }
  })

  air.add_noise(edit heard, 300, edit rng)
  reception = receive(heard, format, message.size)
  expect reception.best_guess[..message.size * 49 / 100] == message[..message.size * 49 / 100]
  for symbol in 0..49 * 32 { expect not reception.is_symbol_erased(symbol) }
  for symbol in 50 * 32..100 * 32 { expect reception.is_symbol_erased(symbol) }
}

test "noise doesn't erase paths that the caller knows to be usable" {
  gains = Gains { first: Gain.polar(0.1, 1.0), second: air.blocked }
  var heard = heard_frame("rye", Format {}, gains), rng = random.new(17)
  air.add_noise(edit heard, 700, edit rng)
  expect receive(heard, Format {}, 3).erased_symbol_count() > 0
  expect receive(heard, Format {}, 3, known_paths: gains.paths(:bpsk, max_power)).message()
    is not none
}

test "a fade between two groups of pilots erases its own symbols and bits, and no others" {
  format = Format { modulation: each(Modulation.all), pilot_spacing: 32 }

  // This fills whole blocks in every modulation, so that no symbol is padding.
  message = List.filled(72, u8(0xff))
  heard = air.carry(send(message, format, max_power), at => {
    if 10 <= at - 4 < 36 { both_blocked } else { both_clear }
  })

  reception = receive(heard, format, message.size)
  expect reception.message() is none and reception.erased_symbol_count() == 26
  for symbol in 0..reception.symbol_count() {
    is_lost = 10 <= symbol < 36
    expect reception.is_symbol_erased(symbol) == is_lost
    for bit in 0..format.modulation.bits {
      at = frame_model.bit_position(format.modulation, symbol, bit)
      expect reception.is_bit_erased(at) == is_lost
      expect (reception.confidences[at] == 0) == is_lost
      expect frame_model.bit_of(reception.best_guess, at) == not is_lost
    }
  }
}

test "a sudden fade is erased though noise fills it, along with any run whose pilots it reaches" {
  format = Format { modulation: each(Modulation.all), pilot_spacing: 2 }
  var rng = random.new(9)
  message = rng.bytes(20 * format.modulation.bits)

  // Run k has symbols 32k to 32k + 32, and its pilots start at instant 36k.
  (instants, symbols) = each(((50, 60), (42, 52)), ((60, 90), (32, 96)), ((130, 999), (96, 160)))
  var heard = air.carry(send(message, format, max_power), at => {
    if instants.0 <= at < instants.1 { both_blocked } else { both_clear }
  })

  air.add_noise(edit heard, 100, edit rng)
  reception = receive(heard, format, message.size, usable_level: 200)
  for symbol in 0..reception.symbol_count() {
    expect reception.is_symbol_erased(symbol) == (symbols.0 <= symbol < symbols.1)
  }
}

test "at the highest level, a frame is erased even on two clear paths" {
  format = Format { modulation: :qam64 }
  heard = heard_frame(reading, format, both_clear)
  reception = receive(heard, format, reading.size, 32_767)
  expect reception.erased_symbol_count() == 16 and reception.symbol_count() == 16
  expect reception.best_guess == List.filled(12, u8(0)) and not reception.has_lost_track
  expect reception.message() is none and reception.advice() == sturdiest
}

// Receives plain frames, and compares the answers with the model's.

import alamouti { Format, Modulation, Paths, Sample, WrongLength, max_power, receive, send }
import codec
import random
import ../../air { Gain, Gains }
import ../helpers/frame_model
import ../helpers/links { both_clear, drawn_extreme, heard_frame, one_path, reading, silence }

test "a message survives either antenna being blocked" (message: List<u8>, format: Format) {
  open = Gain.polar(0.3, 2.0)
  gains =
    each(Gains { first: open, second: air.blocked }, Gains { first: air.blocked, second: open })
  heard = heard_frame(message, format, gains)
  known_paths = gains.paths(format.modulation, max_power)
  expect receive(heard, format, message.size, known_paths: known_paths).message() == message
  expect receive(heard, format, message.size).message() == message
}

test "a message survives paths that would cancel each other, at any size" {
  format = Format { modulation: each(Modulation.all), pilot_spacing: each(1, 3, 32) }
  gains = Gains { first: Gain.polar(1.0, 0.0), second: Gain.polar(-1.0, 0.0) }
  block = 2 * format.modulation.bits
  var rng = random.new(2)
  for edge in [1, block, block * format.pilot_spacing, 2 * block * format.pilot_spacing] {
    for size in edge - 1..=edge + 1 {
      message = rng.bytes(size)
      heard = heard_frame(message, format, gains)
      expect receive(heard, format, size).message() == message
    }
  }
}

test "paths that turn through several circles in a frame are followed" {
  format = Format { modulation: :qam64, pilot_spacing: 2 }
  var rng = random.new(3)
  message = rng.bytes(1500)
  heard = air.carry(send(message, format, max_power), at => {
    Gains { first: Gain.polar(0.5, 0.008 * F64(at)), second: Gain.polar(0.2, -0.005 * F64(at)) }
  })

  expect receive(heard, format, message.size).message() == message
}

test "paths that the caller gives are believed, even when the pilots contradict them" {
  format = Format { modulation: :qpsk, pilot_spacing: 2 }
  inverted = Gains { ..one_path, second: Gain.polar(-0.25, 0.0) }
  heard = heard_frame(reading, format, inverted)
  expect receive(heard, format, reading.size).message() == reading.bytes

  wrong_paths = Paths { first: silence, second: Sample { re: 2048, im: 0 } }
  reception = receive(heard, format, reading.size, known_paths: wrong_paths)
  expect reception.erased_symbol_count() == 0 and not reception.has_lost_track
  expect reception.message() == codec.from_hex("8d9088dfc8df968cdf9b8d86")
  expect reception.best_guess == reading.bytes.map(byte => ~byte)
}

test "a frame of the wrong length is refused" {
  heard = heard_frame("hi", Format {}, both_clear)
  expect receive(heard[1..], Format {}, 2) fails WrongLength { expected: 24, found: 23 }
  expect receive(heard, Format {}, 3) fails WrongLength { expected: 44, found: 24 }
  expect receive([], Format {}, 0) fails WrongLength { expected: 4, found: 0 }
  expect receive(heard, Format {}, 1 << 56) fails WrongLength { .. }
  expect "{WrongLength { expected: 4, found: 0 }}"
    == "the frame should have 4 samples, but it has 0"
}

// The shares of symbols whose bits were compared, and whose erasures were. Close calls may go
// either way, and one of those can decide the erasures of a whole run.
data Compared { bits: F64, erasures: F64 }

fn compare_with_model(heard: [Sample], format: Format, size: Size, level: Int) -> Compared {
  reception = receive(heard, format, size, level)
  expected = frame_model.receive(heard, format, size, level)
  verdicts = expected.verdicts
  expect expected.has_lost_track is none or expected.has_lost_track == reception.has_lost_track
  expect reception.symbol_count() == verdicts.size
  expect reception.best_guess.size == size and reception.confidences.size == 8 * size
  var compared = 0
  for symbol, verdict in verdicts {
    is_erased = reception.is_symbol_erased(symbol)
    expect verdict.is_erased is none or verdict.is_erased == is_erased
    digits = if is_erased { "0".repeat(format.modulation.bits) } else { verdict.bits else continue }
    compared += 1
    for bit, digit in digits.bytes {
      at = frame_model.bit_position(format.modulation, symbol, bit)
      if at >= 8 * size { continue }
      expect frame_model.bit_of(reception.best_guess, at) == (digit == '1')
    }
  }

  Compared {
    bits: F64(compared) / F64(verdicts.size),
    erasures: F64(verdicts.count(verdict => verdict.is_erased is not none)) / F64(verdicts.size),
  }
}

test "receive agrees with the model in noise and fading" (format: Format, seed: u32, size: u8) {
  _ = compare_in_fading(format, seed, size)
}

test "receive agrees with the model where a group of pilots is barely usable" {
  expect compare_in_fading(Format { modulation: :qam16, pilot_spacing: 27 }, 49, 233) > 0.5
}

test "receive agrees with the model where a run is barely astray" {
  _ = compare_in_fading(Format { modulation: :qam64, pilot_spacing: 17 }, 1, 5)
}

test "the model is sure of nearly all of the erasures" {
  modulation = each(Modulation.all)
  var total = 0.0
  for seed in 1..=16 {
    total += compare_in_fading(Format { modulation, pilot_spacing: 2 * seed }, u32(seed), 0)
  }

  expect total / 16.0 > 0.9
}

// Returns the share of erasures that were compared.
fn compare_in_fading(format: Format, seed: u32, size: u8) -> F64 {
  var rng = random.new(seed)
  message = rng.bytes(Int(size) + 200)
  (phase, speed) = (6.3 * rng.float(), 0.01 * rng.float())
  var heard = air.carry(send(message, format, max_power), at => {
    angle = phase + speed * F64(at)
    Gains { first: Gain.polar(angle.sin(), angle), second: Gain.polar(0.3, -angle) }
  })

  air.add_noise(edit heard, u16(rng.below(1000)), edit rng)
  compared = compare_with_model(heard, format, message.size, 3000)
  expect compared.bits > 0.5
  compared.erasures
}

test "any samples at all can be received" (format: Format, size: u8, seed: u32, known: Paths?) {
  var rng = random.new(seed)
  heard = List.filled_by(format.frame_size(size), _ => drawn_extreme(edit rng))
  _ = compare_with_model(heard, format, size, 128)
  expect receive(heard, format, size, known_paths: known).best_guess.size == size
}

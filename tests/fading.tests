// Fades that come and go between two groups of pilots, so that only the data can show them.

import alamouti { Format, Modulation, Sample, max_power, receive, send }
import math { pi, tau }
import random { Rng }
import ../air { Gain, Gains }
import ./trust { Tally, tally }

// Both paths fall from 300 to 100 for the middle two of the run's four blocks.
fn through_shallow_fade(message: [u8], format: Format) -> List<Sample> {
  air.carry(send(message, format, max_power), at => {
    gain = Gain { re: if 20 <= at < 52 { 200 } else { 600 }, im: 0 }
    Gains { first: gain, second: gain }
  })
}

test "a shallow fade's bits aren't trusted, and those around it still are" {
  format = Format { modulation: each(Modulation.all), pilot_spacing: 4 }
  message = List.filled_by(8 * format.modulation.bits, at => u8(at))
  confidences = receive(through_shallow_fade(message, format), format, message.size).confidences
  block = 16 * format.modulation.bits
  expect confidences[block..3 * block].all(c => c == 0)
  expect confidences[..block].all(c => c == 255) and confidences[3 * block..].all(c => c == 255)
}

// Both paths fall from `high` to `low`, at once or along half of a sine wave.
data Dip { start: Int, width: Int, high: F64, low: F64, is_smooth: Bool }

fn Dip.anywhere(high: F64, lowest_under: F64, is_smooth: Bool, edit rng: Rng) -> Dip {
  width = 2 + rng.below(47)
  Dip { start: 4 + rng.below(65 - width), width, high, low: lowest_under * rng.float(), is_smooth }
}

fn Dip.path_at(self, at: Int) -> F64 {
  if not (@start <= at < @start + @width) { return @high }
  depth = if @is_smooth { (pi * (F64(at - @start) + 0.5) / F64(@width)).sin() } else { 1.0 }
  @high + (@low - @high) * depth
}

// The noise's deviation is this fraction of the way from a level to its boundary.
fn Dip.carry(self, message: [u8], format: Format, noise: F64, edit rng: Rng) -> List<Sample> {
  angle = tau * rng.float()
  var heard = air.carry(send(message, format, max_power), at => {
    fraction = @path_at(at) / 8190.0
    Gains { first: Gain.polar(fraction, 0.0), second: Gain.polar(fraction, angle) }
  })

  deviation = noise * @high * F64(2).sqrt() / F64(format.modulation.top_level)
  air.add_noise(edit heard, u16(deviation.to_int_clamped(0, 9999)), edit rng)
  heard
}

test "in light noise, trusted bits are right through a fade of any depth, length and shape" {
  format = Format { modulation: each(Modulation.all), pilot_spacing: 4 }
  (is_smooth, noise) = (each(false, true), each(0.0, 0.05))
  var rng = random.new(12), counts = Tally {}
  for _ in 0..200 {
    message = rng.bytes(8 * format.modulation.bits)
    dip = Dip.anywhere(2500.0, 2500.0, is_smooth, edit rng)
    counts.add(message, format, dip.carry(message, format, noise, edit rng))
  }

  expect counts.trusted > 4000 and counts.trusted_wrong * 1000 <= counts.trusted
}

test "a block that looks clean isn't trusted between two that don't" {
  format = Format { modulation: :qam16, pilot_spacing: 8 }

  // Zeros are corners, which land exactly on the inner levels at a third of the gain.
  var rng = random.new(13), message = rng.bytes(64)
  message[24..32].fill(0)
  dip = Dip { start: 36, width: 48, high: 3000.0, low: 1000.0, is_smooth: false }
  counts = tally(message, format, dip.carry(message, format, 0.0, edit rng))
  expect counts.wrong > 32 and counts.trusted == 5 * 64 and counts.trusted_wrong == 0
}

test "steady noise that the advice allows is seldom taken for a fade" {
  format = Format { modulation: each(Modulation.all), pilot_spacing: each(1, 8) }
  var rng = random.new(14), zeros = 0
  for _ in 0..100 {
    message = rng.bytes(16 * format.modulation.bits)
    steady = Dip { start: 0, width: 0, high: 2500.0, low: 2500.0, is_smooth: false }
    heard = steady.carry(message, format, 0.25, edit rng)
    zeros += receive(heard, format, message.size).confidences.count(c => c == 0)
  }

  expect zeros * 100 < 100 * 128 * format.modulation.bits
}

// Fades that no group of pilots sees the whole of, so that it takes the data to show them.

import alamouti { Format, Modulation, Sample, Spacing, max_power, receive, send }
import math { pi, tau }
import random { Rng }
import ../../air { Gain, GainPart, Gains }
import ../helpers/frame_model
import ../helpers/links { heard_frame }
import ../helpers/trust { Tally, tally }

// Both paths fall to a third for the middle two of the run's four blocks. A path is half its gain.
fn through_shallow_fade(message: [u8], format: Format, high: GainPart) -> List<Sample> {
  air.carry(send(message, format, max_power), at => {
    gain = Gain { re: if 20 <= at < 52 { high / 3 } else { high }, im: 0 }
    Gains { first: gain, second: gain }
  })
}

test "a shallow fade under the level is erased, and the pairs that are too loud for it aren't" {
  format = Format { modulation: each(Modulation.all), pilot_spacing: 4 }
  message = List.filled_by(8 * format.modulation.bits, at => u8(at))
  heard = through_shallow_fade(message, format, 600)
  reception = receive(heard, format, message.size)
  expect reception.message() is none
  for symbol in 0..64 {
    pair = heard[4 + symbol / 2 * 2..][..2]
    is_quiet = pair.sum(sample => Int(sample.power())) < 9 * 128 * 128
    expect reception.is_symbol_erased(symbol) == (16 <= symbol < 48 or is_quiet)
    for bit in 0..format.modulation.bits {
      at = frame_model.bit_position(format.modulation, symbol, bit)
      is_read = not reception.is_symbol_erased(symbol)
      expect reception.confidences[at] == if is_read { 255 } else { 0 }
      expect frame_model.bit_of(reception.best_guess, at)
        == (is_read and frame_model.bit_of(message, at))
    }
  }
}

test "a shallow fade above the level isn't trusted, and the bits around it still are" {
  format = Format { modulation: each(Modulation.all), pilot_spacing: 4 }
  message = List.filled_by(8 * format.modulation.bits, at => u8(at))
  reception = receive(through_shallow_fade(message, format, 15_000), format, message.size)
  (confidences, block) = (reception.confidences, 16 * format.modulation.bits)
  expect confidences[block..3 * block].all(c => c == 0)
  expect confidences[..block].all(c => c == 255) and confidences[3 * block..].all(c => c == 255)
}

// Both paths fall from `high` to `low`, at once or along half of a sine wave.
data Dip { start: Int, width: Int, high: F64, low: F64, is_smooth: Bool }

fn Dip.anywhere(high: F64, lowest_under: F64, is_smooth: Bool, edit rng: Rng) -> Dip {
  width = 2 + rng.below(47)
  Dip { start: 4 + rng.below(65 - width), width, high, low: lowest_under * rng.float(), is_smooth }
}

fn Dip.path_at(self, at: Int) -> F64 {
  if not (@start <= at < @start + @width) { return @high }
  depth = if @is_smooth { (pi * (F64(at - @start) + 0.5) / F64(@width)).sin() } else { 1.0 }
  @high + (@low - @high) * depth
}

// Each path starts at its angle, and turns by its speed in each instant. Both are in radians.
data Turning { angles: [F64; 2] = [0.0, 1.0], speeds: [F64; 2] = [0.0, 0.0] }

fn Turning.still(edit rng: Rng) -> Turning { Turning { angles: [0.0, tau * rng.float()] } }

// The noise's deviation is this fraction of the way from a level to its boundary.
fn Dip.carry(
  self,
  message: [u8],
  format: Format,
  turning: Turning,
  noise: F64,
  edit rng: Rng,
) -> List<Sample> {
  var heard = air.carry(send(message, format, max_power), at => {
    fraction = @path_at(at) / 8190.0
    Gains {
      first: Gain.polar(fraction, turning.angles[0] + turning.speeds[0] * F64(at)),
      second: Gain.polar(fraction, turning.angles[1] + turning.speeds[1] * F64(at)),
    }
  })

  deviation = noise * @high * F64(2).sqrt() / F64(format.modulation.top_level)
  air.add_noise(edit heard, u16(deviation.to_int_clamped(0, 9999)), edit rng)
  heard
}

test "in light noise, trusted bits are right through a fade of any depth, length and shape" {
  format = Format { modulation: each(Modulation.all), pilot_spacing: 4 }
  (is_smooth, noise) = (each(false, true), each(0.0, 0.05))
  var rng = random.new(12), counts = Tally {}
  for _ in 0..200 {
    message = rng.bytes(8 * format.modulation.bits)
    dip = Dip.anywhere(2500.0, 2500.0, is_smooth, edit rng)
    heard = dip.carry(message, format, Turning.still(edit rng), noise, edit rng)
    counts.add(message, format, heard)
  }

  expect counts.trusted > 4000 and counts.trusted_wrong * 1000 <= counts.trusted
}

test "in light noise, a fade under the level is erased, unless it's very brief and looks like data" {
  format = Format { modulation: each(Modulation.all), pilot_spacing: 4 }
  (is_smooth, noise) = (each(false, true), each(0.0, 0.03))
  var rng = random.new(15), damaged = 0
  for _ in 0..200 {
    message = rng.bytes(8 * format.modulation.bits)
    dip = Dip.anywhere(160.0 + 600.0 * rng.float(), 120.0, is_smooth, edit rng)
    heard = dip.carry(message, format, Turning.still(edit rng), noise, edit rng)
    reception = receive(heard, format, message.size)
    damaged += Int(reception.erased_symbol_count() == 0 and reception.best_guess != message)
    if dip.width < 8 { continue }
    for symbol in 0..64 by 2 {
      is_faded = max(dip.path_at(4 + symbol), dip.path_at(5 + symbol)) < 120.0
      expect reception.is_symbol_erased(symbol) or not is_faded
    }
  }

  expect damaged <= 1
}

// This is why no receiver can notice every fade, and why the test above has its exception.
test "a fade can give exactly the samples of another message through steady paths" {
  format = Format { modulation: :qam16, pilot_spacing: 4 }
  corners = List.filled(32, u8(0))
  inner = List.filled_by(32, at => if 8 <= at < 24 and at % 2 == 1 { u8(0xff) } else { 0 })
  steady = Gains { first: Gain { re: 600, im: 0 }, second: Gain { re: 600, im: 0 } }
  expect through_shallow_fade(corners, format, 600) == heard_frame(inner, format, steady)
}

test "a block that looks clean isn't trusted between two that don't" {
  format = Format { modulation: :qam16, pilot_spacing: 8 }

  // Zeros are corners, which land exactly on the inner levels at a third of the gain.
  var rng = random.new(13), message = rng.bytes(64)
  message[24..32].fill(0)
  dip = Dip { start: 36, width: 48, high: 3000.0, low: 1000.0, is_smooth: false }
  heard = dip.carry(message, format, Turning.still(edit rng), 0.0, edit rng)
  counts = tally(message, format, heard)
  expect counts.wrong > 32 and counts.trusted == 5 * 64 and counts.trusted_wrong == 0
}

test "two brief fades that are most of a run apart leave none of it trusted" {
  format = Format { modulation: :qam64, pilot_spacing: 4 }
  var rng = random.new(18)
  message = rng.bytes(96)
  heard = air.carry(send(message, format, max_power), at => {
    gain = Gain.polar(if at is 10..=11 | 40..=41 { 0.3 } else { 0.5 }, 1.0)
    Gains { first: gain, second: air.blocked }
  })

  confidences = receive(heard, format, message.size).confidences
  expect confidences == List.filled(384, u8(0)) + List.filled(384, u8(255))
}

test "steady noise that the advice allows is seldom taken for a fade" {
  // With only two groups, the pilots now and then show a quarter of the noise that there is.
  (pilot_spacing, percent) = each((1, 1), (8, 3))
  format = Format { modulation: each(Modulation.all), pilot_spacing }
  var rng = random.new(14), zeros = 0, erased = 0, lost_track = 0
  for _ in 0..100 {
    message = rng.bytes(16 * format.modulation.bits)
    steady = Dip { start: 0, width: 0, high: 2500.0, low: 2500.0, is_smooth: false }
    heard = steady.carry(message, format, Turning.still(edit rng), 0.25, edit rng)
    reception = receive(heard, format, message.size)
    zeros += reception.confidences.count(c => c == 0)
    erased += Int(reception.erased_symbol_count() > 0)
    lost_track += Int(reception.has_lost_track)
  }

  expect zeros < percent * 128 * format.modulation.bits and erased <= 1
  expect lost_track <= 2 * percent
}

const report = "Row 7 is dry. Row 8 is wet. Row 9 has blight at its northern end."

test "a fade under the level is erased while the paths turn as the advice allows" {
  (message, format) = (report.bytes[..32], Format { modulation: :qam16, pilot_spacing: 4 })
  dip = Dip { start: 20, width: 8, high: 300.0, low: 100.0, is_smooth: false }
  var rng = random.new(1)
  heard = dip.carry(message, format, Turning { speeds: [0.004, 0.004] }, 0.0, edit rng)
  reception = receive(heard, format, message.size)
  for symbol in 16..24 { expect reception.is_symbol_erased(symbol) }
  expect tally(message, format, heard).trusted_wrong == 0
}

test "a fade under the level is erased though it reaches one of the pilots" {
  (message, format) = (report.bytes[..32], Format { modulation: :qam16, pilot_spacing: 1 })
  dip = Dip { start: 12, width: 9, high: 300.0, low: 100.0, is_smooth: false }
  var rng = random.new(1)
  reception = receive(dip.carry(message, format, Turning {}, 0.0, edit rng), format, message.size)
  for symbol in 8..16 { expect reception.is_symbol_erased(symbol) }
}

test "a brief fade in a frame of one block isn't trusted, in light noise" {
  (message, format) = (report.bytes[..12], Format { modulation: :qam64, pilot_spacing: 1 })
  dip = Dip { start: 10, width: 2, high: 2500.0, low: 1700.0, is_smooth: false }
  var rng = random.new(1)
  heard = dip.carry(message, format, Turning {}, 0.05, edit rng)
  counts = tally(message, format, heard)
  expect counts.wrong > 0 and counts.trusted_wrong == 0
}

// A kind of link, and of frame, to drop a fade into. The noise is as a share of the way from a
// level to its boundary, and the turn as a share of the most that the advice allows in a run.
data Setting { modulation: Modulation, spacing: Spacing, runs: Int, noise: F64, turn: F64 }

// Each path turns its own way, at its own speed.
fn Setting.turning(self, edit rng: Rng) -> Turning {
  fastest = @turn * (0.25 / F64(@modulation.top_level)).sqrt() / F64(16 * @spacing + 4)
  speeds = [fastest, fastest * (2.0 * rng.float() - 1.0)]
  Turning { angles: [tau * rng.float(), tau * rng.float()], speeds }
}

fn Setting.format(self) -> Format { Format { modulation: @modulation, pilot_spacing: @spacing } }

// A fade gets past if it leaves a wrong bit that's trusted, or if it's eight instants or longer and
// leaves a pair that was under the level but isn't erased.
fn Setting.lets_past(self, dip: Dip, edit rng: Rng) -> Bool {
  message = rng.bytes(2 * @modulation.bits * @spacing * @runs)
  heard = dip.carry(message, @format(), @turning(edit rng), @noise, edit rng)
  if tally(message, @format(), heard).trusted_wrong > 0 { return true }
  reception = receive(heard, @format(), message.size)
  for symbol in 0..reception.symbol_count() by 2 {
    at = symbol + 4 * (symbol / (16 * @spacing) + 1)
    is_faded = max(dip.path_at(at), dip.path_at(at + 1)) < 120.0
    if dip.width >= 8 and is_faded and not reception.is_symbol_erased(symbol) { return true }
  }

  false
}

// Half of these fall from a strong path to any depth, and half from a weak one to under the level.
fn Dip.of_any_depth(start: Int, width: Int, edit rng: Rng) -> Dip {
  (high, ceiling) = if rng.below(2) == 0 {
    (2500.0, 2500.0)
  } else {
    (160.0 + 600.0 * rng.float(), 120.0)
  }

  Dip { start, width, high, low: ceiling * rng.float(), is_smooth: rng.below(2) == 0 }
}

fn Setting.dip_between_pilots(self, edit rng: Rng) -> Dip {
  run = 16 * @spacing
  width = 2 + rng.below(min(run - 1, 47))
  start = rng.below(@runs) * (run + 4) + 4 + rng.below(run + 1 - width)
  Dip.of_any_depth(start, width, edit rng)
}

test "in light noise, few fades between pilots get past, however the advice lets the paths turn" {
  (modulation, noise, turn) = (each(Modulation.all), each(0.0, 0.05), each(0.0, 0.5, 1.0))
  var rng = random.new(19), past = 0
  for _ in 0..300 {
    spacing = 1 + rng.below(8)
    runs = Int(4).ceil_div(spacing) + rng.below(2)
    setting = Setting { modulation, spacing, runs, noise, turn }
    past += Int(setting.lets_past(setting.dip_between_pilots(edit rng), edit rng))
  }

  expect past <= 6
}

test "in light noise, few fades between pilots get past in a frame of under four blocks" {
  (modulation, turn) = (each(Modulation.all), each(0.0, 1.0))
  (spacing, runs) = each((1, 1), (2, 1), (1, 2), (3, 1), (1, 3))
  var rng = random.new(23), past = 0
  setting = Setting { modulation, spacing, runs, noise: 0.05, turn }
  for _ in 0..400 {
    past += Int(setting.lets_past(setting.dip_between_pilots(edit rng), edit rng))
  }

  expect past <= 16
}

// One end of the fade is inside a group of pilots, and the rest is in the run before or after it.
fn Setting.dip_into_pilots(self, edit rng: Rng) -> Dip {
  span = 16 * @spacing + 4
  width = 2 + rng.below(min(span - 5, 47))
  edge = rng.below(@runs) * span + 1 + rng.below(3)
  Dip.of_any_depth(if rng.below(2) == 0 { edge } else { edge + span - width }, width, edit rng)
}

test "in light noise, few fades that reach into a group of pilots get past" {
  modulation = each(Modulation.all)
  (noise, turn, percent) = each((0.0, 0.0, 2), (0.05, 0.0, 5), (0.0, 1.0, 5), (0.05, 1.0, 8))
  var rng = random.new(22), past = 0
  for _ in 0..300 {
    setting = Setting { modulation, spacing: 1 + rng.below(4), runs: 1 + rng.below(4), noise, turn }
    past += Int(setting.lets_past(setting.dip_into_pilots(edit rng), edit rng))
  }

  expect past <= 3 * percent
}

// This keeps the tests above from being met by erasing too much.
test "paths that only turn, at up to twice what the advice allows, aren't taken for a fade" {
  (modulation, turn) = (each(Modulation.all), each(1.0, 2.0))
  var rng = random.new(20)
  for spacing in 1..=32 {
    setting = Setting { modulation, spacing, runs: 1 + spacing % 3, noise: 0.0, turn }
    message = rng.bytes(2 * modulation.bits * spacing * setting.runs)
    steady = Dip { start: 0, width: 0, high: 300.0, low: 300.0, is_smooth: false }
    heard = steady.carry(message, setting.format(), setting.turning(edit rng), 0.0, edit rng)
    reception = receive(heard, setting.format(), message.size)
    expect reception.message() == message and not reception.confidences.has(0)
  }
}

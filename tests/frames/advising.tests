// The first tests close the loop: each frame is sent as the one before it advised. The last ones
// send the same frame through worse and worse links.

import alamouti { Format, Level, Modulation, Paths, Sample, max_power, min_level, receive, send }
import math { tau }
import random { Rng }
import ../../air { Gain, Gains }
import ../helpers/links { both_blocked, heard_frame, reading, silence, sturdiest, through_turning }

data Settled { format: Format, wrong_bits: Int }

const frame_bytes = 800

// Returns the last advice, and the wrong bits in the last four of twelve frames.
fn settle(first_format: Format, deviation: u16, speed: F64) -> Settled {
  var format = first_format, wrong_bits = 0, rng = random.new(deviation)
  for round in 0..12 {
    message = rng.bytes(frame_bytes)
    var heard = through_turning(send(message, format, max_power), speed)
    air.add_noise(edit heard, deviation, edit rng)
    reception = receive(heard, format, frame_bytes)
    if round >= 8 {
      for at, byte in reception.best_guess { wrong_bits += (byte ^ message[at]).count_ones() }
    }

    format = reception.advice()
  }

  Settled { format, wrong_bits }
}

test "on steady paths, the advice settles on the widest spacing, and as many bits as noise allows" {
  (deviation, modulation) = each((u16(50), Modulation.qam64), (200, :qam16), (600, :qpsk))
  settled = settle(Format {}, deviation, 0.0)
  expect settled.format == Format { modulation, pilot_spacing: 32 }
  expect settled.wrong_bits == 0
}

test "on faster paths, the advice settles on closer pilots" {
  (speed, spacing) = each((0.001, 11), (0.003, 3), (0.008, 1))
  expect settle(Format {}, 10, speed).format
    == Format { modulation: :qam64, pilot_spacing: spacing }
}

test "following the advice gets under one bit in a thousand wrong" {
  deviation = u16(each(0, 110, 135, 280, 320, 800, 900, 1400))
  speed = each(0.0, 0.004, 0.03)
  settled = settle(Format { modulation: :qam64, pilot_spacing: 32 }, deviation, speed)
  expect settled.wrong_bits * 1000 < 4 * 8 * frame_bytes
}

test "paths that turn one whole circle in each run don't fool the advice" {
  settled = settle(Format { modulation: :qpsk, pilot_spacing: 25 }, 100, tau / 404.0)
  expect settled.format.pilot_spacing <= 2 and settled.wrong_bits == 0
}

test "at a low power limit, following the advice loses no frame on a barely usable path" {
  gains = Gains { first: air.blocked, second: air.clear }
  var format = Format {}
  for round in 0..8 {
    reception = receive(air.carry(send(reading, format, 70_000), _ => gains), format, reading.size)
    expect reception.message() == reading.bytes
    format = reception.advice()
    expect format.modulation == :qpsk and (round > 0 or format.pilot_spacing == 2)
  }
}

fn advice_at(level: Level, known_paths: Paths?) -> Format {
  heard = heard_frame(reading, Format {})
  reception = receive(heard, Format {}, reading.size, level, known_paths)
  expect reception.message() == reading.bytes
  reception.advice()
}

test "a path under 1.1 times the level gets QPSK" {
  (level, modulation) = each((1850, Modulation.qam64), (1870, :qpsk))
  expect advice_at(level, none) == Format { modulation, pilot_spacing: 2 }
}

test "paths that the caller gives are believed, and exactly 1.1 times the level is enough" {
  (path, level, modulation) = each(
    (i16(2048), 1861, Modulation.qam64),
    (2048, 1862, :qpsk),
    (2057, 1870, :qam64),
    (2056, 1870, :qpsk),
    (2030, 1850, :qpsk),
  )
  known = Paths { first: silence, second: Sample { re: path, im: 0 } }
  expect advice_at(level, known).modulation == modulation
}

test "any one marginal group of pilots gets QPSK, and the two paths don't add up" {
  (format, weak_group) = (Format { modulation: :qpsk, pilot_spacing: 2 }, each(0..5))

  // The groups start at instants 0, 36, 72 and 92, so the frame has no fifth.
  start = [0, 36, 72, 92, 999][weak_group]
  heard = air.carry(send(List.filled(20, u8(0x5a)), format, max_power), at => {
    gain = Gain { re: if start <= at < start + 4 { 2196 } else { 2204 }, im: 0 }
    Gains { first: gain, second: gain }
  })

  expect receive(heard, format, 20, 1000).advice().modulation.bits
    == if weak_group < 4 { 2 } else { 6 }
}

// The limits are low, where the modulations' pilots differ most, and the level is near the stronger
// path. Some of the messages are empty.
test "on steady paths with no noise, once a BPSK frame arrives, so does each that follows the advice" {
  are_known = each(false, true)
  var rng = random.new(32), flights = 0, dense = 0
  for _ in 0..1000 {
    limit = 30_000 + rng.below(300_000)
    gains = Gains { first: any_gain(edit rng), second: any_gain(edit rng) }
    paths = gains.paths(:bpsk, limit)
    stronger = Int(max(paths.first.power(), paths.second.power())).isqrt()
    level = max(stronger * (85 + rng.below(17)) / 100, min_level)
    var format = Format { pilot_spacing: 1 + rng.below(32) }
    for round in 0..5 {
      message = rng.bytes(if round == 0 { 12 } else { 12 * rng.below(4) })
      known: Paths? = if are_known { gains.paths(format.modulation, limit) } else { none }
      heard = air.carry(send(message, format, limit), _ => gains)
      reception = receive(heard, format, message.size, level, known)
      if round == 0 and reception.message() is none { break }
      expect reception.message() == message
      format = reception.advice()
      flights += Int(round == 0)
      dense += Int(round == 0 and format.modulation.bits > 2)
    }
  }

  expect flights > 500 and dense > 100
}

fn any_gain(edit rng: Rng) -> Gain {
  Gain {
    re: rng.below(2 * air.unity + 1) - air.unity,
    im: rng.below(2 * air.unity + 1) - air.unity,
  }
}

test "a lost frame gets the sturdiest format" {
  format = Format { modulation: :qam64, pilot_spacing: 32 }
  heard = heard_frame("wheat", format, both_blocked)
  expect receive(heard, format, 5).advice() == sturdiest
}

test "an empty message gets the sturdiest format just when neither path is usable" {
  (path, pilot_spacing) = each((100, 1), (130, 2), (140, 2), (141, 2))
  gains = Gains { first: Gain { re: 2 * path, im: 0 }, second: air.blocked }
  heard = heard_frame("", Format {}, gains)
  expect receive(heard, Format {}, 0).advice() == Format { modulation: :bpsk, pilot_spacing }
}

fn on_one_path(
  message: [u8],
  format: Format,
  gain: F64,
  deviation: u16,
  edit rng: Rng,
) -> List<Sample> {
  gains = Gains { first: air.blocked, second: Gain.polar(gain, 0.0) }
  var heard = heard_frame(message, format, gains)
  air.add_noise(edit heard, deviation, edit rng)
  heard
}

test "an empty frame in any format is advised BPSK, where one byte is enough for 64-QAM" {
  format = Format { modulation: each(Modulation.all), pilot_spacing: each(1, 2, 32) }
  (gain, pilot_spacing) = each((0.25, 2), (0.01, 1))
  var rng = random.new(1)
  expect receive(on_one_path("", format, gain, 0, edit rng), format, 0).advice()
    == Format { modulation: :bpsk, pilot_spacing }
  expect receive(on_one_path("a", Format {}, 0.25, 0, edit rng), Format {}, 1).advice()
    == Format { modulation: :qam64, pilot_spacing: 2 }
}

test "following an empty frame's advice gives no wrong message in mild noise" {
  var rng = random.new(8)
  for _ in 0..2000 {
    format = receive(on_one_path("", Format {}, 0.25, 100, edit rng), Format {}, 0, 200).advice()
    message = rng.bytes(200)
    reception =
      receive(on_one_path(message, format, 0.25, 100, edit rng), format, message.size, 200)
    expect (reception.message() else message) == message
  }
}

test "the measurements are of the frame's weakest pilots, its largest move and its mean noise" {
  format = Format { modulation: :qpsk, pilot_spacing: 3 }
  var rng = random.new(2)
  message = rng.bytes(1204)

  // The path falls from 4,000 to 2,000 over 20 runs, comes back over 10, and then stays.
  var heard = air.carry(send(message, format, max_power), at => {
    run = F64(at) / 52.0
    path = min(max(4000.0 - 100.0 * run, 200.0 * run - 2000.0), 4000.0)
    Gains { first: air.blocked, second: Gain.polar(path / 8191.0, 1.0) }
  })

  clean = receive(heard, format, message.size).quality
  expect 2000 <= clean.weakest_power.isqrt() < 2010 and 198 <= clean.largest_move.isqrt() <= 202
  expect clean.longest_run == 3 and not clean.has_erasures and not clean.has_unreadable_block

  // The variance is 10,000, and the error in the paths' estimates adds a third to that.
  air.add_noise(edit heard, 100, edit rng)
  noisy = receive(heard, format, message.size).quality
  expect 11_500 < noisy.pilot_noise < 15_000 and 11_500 < noisy.data_noise < 15_000
}

// `turn` is how far the paths turn in each run, `second` scales the second path, and `dip` scales
// both for the first block.
data Conditions {
  gain: F64 = 0.5,
  deviation: u16 = 10,
  turn: F64 = 0.0,
  second: F64 = 1.0,
  dip: F64 = 1.0,
}

// A seed stands for one message and one pattern of noise, which the link only scales.
fn advised_bits(link: Conditions, format: Format, runs: Int, seed: Int) -> Int {
  var rng = random.new(seed)
  message = rng.bytes(2 * format.modulation.bits * format.pilot_spacing * runs)
  (apart, first_turns) = (tau * rng.float(), F64(rng.below(3) - 1))
  var heard = air.carry(send(message, format, max_power), at => {
    angle = link.turn * F64(at) / F64(16 * format.pilot_spacing + 4)
    gain = if 4 <= at < 20 { link.gain * link.dip } else { link.gain }
    Gains {
      first: Gain.polar(0.6 * gain, first_turns * angle),
      second: Gain.polar(0.8 * gain * link.second, apart + angle),
    }
  })

  air.add_noise(edit heard, link.deviation, edit rng)
  receive(heard, format, message.size).advice().modulation.bits
}

// The links go from best to worst, and the advice has to start at the most bits and come down to
// one.
fn expect_no_more_bits(links: [Conditions]) {
  format = Format { modulation: each(Modulation.all), pilot_spacing: each(1, 4, 32) }
  for seed in 0..6 {
    bits = links.map(link => advised_bits(link, format, 1 + seed % 3, seed))
    expect bits.reversed().is_sorted()
    expect bits[0] == 6 and bits[bits.size - 1] == 1
  }
}

test "more noise never gets advice for more bits" {
  expect_no_more_bits(List.filled_by(13, k => Conditions { deviation: u16(15 << k) }))
}

test "weaker paths never get advice for more bits" {
  expect_no_more_bits(List.filled_by(16, k => Conditions { gain: F64(0.7).powi(k), deviation: 40 }))
}

test "hiding an antenna never gets advice for more bits" {
  (format, seed) = (Format { modulation: each(Modulation.all) }, each(0..3))
  links = [1.0, 0.9, 0.3, 0.0].map(second => Conditions { second, deviation: 105 })
  expect links.map(link => advised_bits(link, format, 100, seed)) == [6, 6, 4, 4]
}

test "faster paths never get advice for more bits, even if they turn a whole circle in a run" {
  expect_no_more_bits(List.filled_by(16, k => Conditions { turn: tau * F64(k) / 12.0 }))
}

test "a deeper fade between pilots never gets advice for more bits" {
  expect_no_more_bits([1.0, 0.9, 0.7, 0.5, 0.25, 0.1, 0.0].map(dip => Conditions { dip }))
}

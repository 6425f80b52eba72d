// Sends packets through a jump, a gap or a click, first with no noise and then with some.

import alamouti { Format, Header, Modulation, PacketNumber, PacketReception, receive_packet }
import math { tau }
import random { Rng }
import ../../air { Gain, Gains }
import ../helpers/links {
  arrives, arrives_as, click, drawn_click, faint_path, heard_packet, one_path, qam16_32, qam16_8,
  reading, silence, sturdiest, with_gap,
}

// Tries a jump from one pair of gains to the other, at every instant.
fn survives_jumps(message: [u8], format: Format, before: Gains, after: Gains) -> Bool {
  late = heard_packet(message, format, after)
  var heard = copy late
  for t, sample in heard_packet(message, format, before) {
    heard[t] = sample
    if not arrives(heard, message) { return false }
  }

  arrives(late, message)
}

test "a packet survives an antenna being cut off or coming back, at any instant" {
  (format, first_gain) = each(
    (Format { modulation: :qam16, pilot_spacing: 8 }, 0.25),
    (Format { modulation: :bpsk, pilot_spacing: 8 }, 0.5),
    (sturdiest, 0.5),
  )
  var rng = random.new(1)
  both = Gains { ..one_path, first: Gain.polar(first_gain, 0.0) }
  for message in [copy reading.bytes, rng.bytes(200)] {
    expect survives_jumps(message, format, both, one_path)
    expect survives_jumps(message, format, one_path, both)
  }
}

// One path is from twice the level to full gain, and the other is anything up to that.
fn drawn_gains(edit rng: Rng) -> Gains {
  gain = if rng.below(2) == 0 { 0.0315 } else { 0.0315.pow(rng.float()) }
  (strong, other) =
    (Gain.polar(gain, tau * rng.float()), Gain.polar(gain * rng.float(), tau * rng.float()))
  if rng.below(2) == 0 {
    Gains { first: strong, second: other }
  } else {
    Gains { first: other, second: strong }
  }
}

test "a packet survives any jump of the paths, at any instant" (
  format: Format,
  size: u8,
  seed: u32,
) {
  set_time_limit(120s)
  var rng = random.new(seed)
  expect survives_jumps(rng.bytes(size), format, drawn_gains(edit rng), drawn_gains(edit rng))
}

test "a packet survives a short gap anywhere, or a tenth from instant 300" (
  format: Format,
  size: u8,
  seed: u32,
) {
  set_time_limit(120s)
  var rng = random.new(seed)
  message = rng.bytes(size)
  clean = heard_packet(message, format, drawn_gains(edit rng))
  for t in 0..clean.size {
    longest = if t < 300 { 20 } else { clean.size / 10 }
    expect arrives(with_gap(clean, t, longest), message)
    expect arrives(with_gap(clean, t, rng.below(longest)), message)
  }
}

test "a long packet survives a drawn jump, or a drawn gap of a tenth" (
  format: Format,
  size: u16,
  seed: u32,
) {
  set_time_limit(120s)
  var rng = random.new(seed)
  message = rng.bytes(size)
  clean = heard_packet(message, format, drawn_gains(edit rng))
  t = 300 + rng.below(clean.size - 300)
  expect arrives(with_gap(clean, t, clean.size / 10), message)
  expect arrives(clean[..t] + heard_packet(message, format, drawn_gains(edit rng))[t..], message)
}

const qpsk_32 = Format { modulation: :qpsk, pilot_spacing: 32 }

test "a packet of 1,500 bytes survives a gap of 20 instants, anywhere" {
  set_time_limit(120s)
  var rng = random.new(3)
  message = rng.bytes(1500)
  clean = heard_packet(message, qpsk_32)
  for t in each(0..8)..clean.size by 8 { expect arrives(with_gap(clean, t, 20), message) }
}

test "a packet of 1,500 bytes survives a gap of a tenth, and is damaged by one that doesn't end" {
  var rng = random.new(3)
  message = each(rng.bytes(1500), List.filled(1500, u8(0)))
  clean = heard_packet(message, qpsk_32)
  repaired = with_gap(clean, 300, clean.size / 10)
  expect arrives(repaired, message) and receive_packet(repaired).advice == sturdiest

  lost = receive_packet(with_gap(clean, 300, clean.size))
  expect lost.outcome == :damaged(clean.size) and lost.advice == sturdiest
}

test "a packet's number survives a gap of 20 instants, or an antenna being cut off, at any instant" {
  clean = heard_packet(reading, qam16_8, number: 40_000)
  both = heard_packet(reading, qam16_8, Gains { ..one_path, first: Gain.polar(0.25, 0.0) }, 40_000)
  for t in 0..clean.size {
    expect arrives_as(with_gap(clean, t, 20), reading, 40_000)
    expect arrives_as(both[..t] + clean[t..], reading, 40_000)
  }
}

test "a packet that's silent from any instant on gives its own header, or none" (
  format: Format,
  number: PacketNumber,
) {
  var heard = heard_packet(reading, format, number: number)
  for t in reverse 0..=204 {
    heard[t..].fill(silence)
    header = receive_packet(heard).header
    expect header == Header { format, message_size: reading.size, number }
      or t < 104 and header is none
  }
}

test "a packet whose header is mostly silent is no packet, and the next one still arrives" {
  var heard = [42, 43].flat_map(n => heard_packet(reading, qam16_32, number: n))
  heard[..140].fill(silence)
  expect receive_packet(heard)
    == PacketReception { outcome: :no_packet, header: none, advice: sturdiest }
  expect arrives_as(heard[428..], reading, 43)
}

test "in mild noise, a packet survives the stronger antenna being cut off, at any instant" {
  (size, format, first_gain, deviation, level) = each(
    (200, qam16_8, 1.0, 27, 128),
    (200, Format { ..qam16_8, modulation: :qam64 }, 0.4, 12, 128),
    (12, sturdiest, 1.0, 82, 164),
  )
  var rng = random.new(1)
  message = rng.bytes(size)
  one = Gains { first: air.blocked, second: Gain.polar(0.1, 0.0) }
  before = heard_packet(message, format, Gains { ..one, first: Gain.polar(first_gain, 0.0) }, 42)
  after = heard_packet(message, format, one, 42)
  for t in 0..after.size {
    var heard = before[..t] + after[t..]
    air.add_noise(edit heard, u16(deviation), edit rng)
    expect arrives_as(heard, message, 42, level)
  }
}

test "in mild noise, a packet survives one loud sample, wherever it is" {
  set_time_limit(120s)
  (size, format, deviation) = each((1500, qam16_8, 14), (12, sturdiest, 41))
  var rng = random.new(1)
  message = rng.bytes(size)
  var noisy = heard_packet(message, format, faint_path, 42)
  air.add_noise(edit noisy, u16(deviation), edit rng)
  for t in 0..noisy.size {
    var heard = copy noisy
    heard[t] = click
    expect arrives_as(heard, message, 42)
  }
}

// The weakest link that has to bear an upset: a path of just over twice the level, with or without
// another, in noise of a quarter of the way to a boundary. The level is twice the most noise.
data WeakLink { gains: Gains, deviation: u16 }

fn WeakLink.drawn(modulation: Modulation, edit rng: Rng) -> WeakLink {
  (gain, other) = (257.0 / 8191.0, F64(rng.below(2)) * rng.float())
  magnitude = (257.0 * (1.0 + other * other).sqrt()).to_int_clamped(257, 364)
  WeakLink {
    gains: Gains {
      first: Gain.polar(gain * other, tau * rng.float()),
      second: Gain.polar(gain, tau * rng.float()),
    },
    deviation: u16(min(magnitude / 4 / modulation.top_level, 64)),
  }
}

// These are the header's first and last pilots, the body's first two groups and its last, and an
// instant that's drawn.
fn upset_instant(place: Int, length: Int, stride: Int, edit rng: Rng) -> Int {
  [0, 200, 204, 204 + stride, length - 4, rng.below(length - 4)][place] + rng.below(4)
}

type Upset = jump | click

test "in the noise that the advice allows, 99 packets in 100 survive one upset, wherever it falls" {
  set_time_limit(120s)
  (upset, modulation) = (each(Upset.all), each(Modulation.all))

  // The spacings are the widest that these numbers of blocks can have.
  (blocks, pilot_spacing) = each((0, 1), (30, 1), (64, 2), (256, 4))
  format = Format { modulation, pilot_spacing }
  var rng = random.new(blocks)
  for place in 0..6 {
    var lost = 0
    for _ in 0..100 {
      (message, link) =
        (rng.bytes(2 * modulation.bits * blocks), WeakLink.drawn(modulation, edit rng))
      var heard = heard_packet(message, format, link.gains, 42)
      t = upset_instant(place, heard.size, 16 * pilot_spacing + 4, edit rng)
      if upset is :jump {
        strong = Gain.polar(F64(0.032).pow(rng.float()), tau * rng.float())
        second = [link.gains.second, Gain.polar(rng.float(), tau * rng.float())][rng.below(2)]
        other = heard_packet(message, format, Gains { first: strong, second }, 42)
        heard = if rng.below(2) == 0 { other[..t] + heard[t..] } else { heard[..t] + other[t..] }
      }

      air.add_noise(edit heard, link.deviation, edit rng)
      if upset is :click { heard[t] = drawn_click(edit rng) }
      lost += Int(not arrives_as(heard, message, 42))
    }

    expect lost <= 1
  }
}

// Sends packets through jumps, gaps and noise.

import alamouti { Format, Modulation, receive_packet }
import math { tau }
import random { Rng }
import ../../air { Gain, Gains }
import ../helpers/links { arrives, heard_packet, one_path, reading, sturdiest, with_gap }

// Tries a jump from one pair of gains to the other, at every instant.
fn survives_jumps(message: [u8], format: Format, before: Gains, after: Gains) -> Bool {
  late = heard_packet(message, format, after)
  var heard = copy late
  for t, sample in heard_packet(message, format, before) {
    heard[t] = sample
    if not arrives(heard, message) { return false }
  }

  arrives(late, message)
}

test "a packet survives an antenna being cut off or coming back, at any instant" {
  (format, first_gain) = each(
    (Format { modulation: :qam16, pilot_spacing: 8 }, 0.25),
    (Format { modulation: :bpsk, pilot_spacing: 8 }, 0.5),
    (sturdiest, 0.5),
  )
  var rng = random.new(1)
  both = Gains { ..one_path, first: Gain.polar(first_gain, 0.0) }
  for message in [copy reading.bytes, rng.bytes(200)] {
    expect survives_jumps(message, format, both, one_path)
    expect survives_jumps(message, format, one_path, both)
  }
}

// One path is from twice the level to full gain, and the other is anything up to that.
fn drawn_gains(edit rng: Rng) -> Gains {
  gain = if rng.below(2) == 0 { 0.0315 } else { 0.0315.pow(rng.float()) }
  (strong, other) =
    (Gain.polar(gain, tau * rng.float()), Gain.polar(gain * rng.float(), tau * rng.float()))
  if rng.below(2) == 0 {
    Gains { first: strong, second: other }
  } else {
    Gains { first: other, second: strong }
  }
}

test "a packet survives any jump of the paths, at any instant" (
  format: Format,
  size: u8,
  seed: u32,
) {
  set_time_limit(120s)
  var rng = random.new(seed)
  expect survives_jumps(rng.bytes(size), format, drawn_gains(edit rng), drawn_gains(edit rng))
}

test "a packet survives a short gap anywhere, or a tenth from instant 300" (
  format: Format,
  size: u8,
  seed: u32,
) {
  set_time_limit(120s)
  var rng = random.new(seed)
  message = rng.bytes(size)
  clean = heard_packet(message, format, drawn_gains(edit rng))
  for t in 0..clean.size {
    longest = if t < 300 { 20 } else { clean.size / 10 }
    expect arrives(with_gap(clean, t, longest), message)
    expect arrives(with_gap(clean, t, rng.below(longest)), message)
  }
}

test "long packets survive jumps and gaps too" (format: Format, size: u16, seed: u32) {
  set_time_limit(120s)
  var rng = random.new(seed)
  message = rng.bytes(size)
  clean = heard_packet(message, format, drawn_gains(edit rng))
  t = 300 + rng.below(clean.size - 300)
  expect arrives(with_gap(clean, t, clean.size / 10), message)
  expect arrives(clean[..t] + heard_packet(message, format, drawn_gains(edit rng))[t..], message)
}

const qpsk_32 = Format { modulation: :qpsk, pilot_spacing: 32 }

test "1,500 bytes survive a gap of 20 instants, anywhere" {
  set_time_limit(120s)
  var rng = random.new(3)
  message = rng.bytes(1500)
  clean = heard_packet(message, qpsk_32)
  for t in each(0..8)..clean.size by 8 { expect arrives(with_gap(clean, t, 20), message) }
}

test "1,500 bytes survive a gap of a tenth, and are damaged by one that doesn't end" {
  var rng = random.new(3)
  message = each(rng.bytes(1500), List.filled(1500, u8(0)))
  clean = heard_packet(message, qpsk_32)
  repaired = with_gap(clean, 300, clean.size / 10)
  expect arrives(repaired, message) and receive_packet(repaired).advice == sturdiest

  lost = receive_packet(with_gap(clean, 300, clean.size))
  expect lost.outcome == :damaged(clean.size) and lost.advice == sturdiest
}

// Counts the drawn messages that arrive in noise. None may be wrong.
fn arrivals(count: Int, size: Size, format: Format, gains: Gains, deviation: u16) -> Int {
  var rng = random.new(size), arrived = 0
  for _ in 0..count {
    message = rng.bytes(size)
    var heard = heard_packet(message, format, gains)
    air.add_noise(edit heard, deviation, edit rng)
    if receive_packet(heard).outcome is :arrived(bytes, _) {
      expect bytes == message
      arrived += 1
    }
  }

  arrived
}

test "QPSK packets arrive in the most noise that the advice allows" {
  set_time_limit(120s)
  format = Format { modulation: :qpsk, pilot_spacing: 8 }
  expect arrivals(100, 1500, format, one_path, 512) >= 99
  expect arrivals(1, 65_535, format, one_path, 512) == 1
}

test "so do those of every format and size, on one path or two" {
  set_time_limit(120s)
  format = Format { modulation: each(Modulation.all), pilot_spacing: each(1, 32) }
  (gains, magnitude) = each(
    (one_path, 2048),
    (Gains { first: Gain.polar(0.0442, 1.0), second: Gain.polar(0.0442, 2.5) }, 512),
  )
  deviation = u16(magnitude / 4 / format.modulation.top_level)
  for (count, size) in [(100, 0), (100, 12), (100, 200), (20, 1500), (1, 65_535)] {
    expect 100 * arrivals(count, size, format, gains, deviation) >= 99 * count
  }
}

test "no message is wrong in noise that loses some of them" {
  format = Format { modulation: each(Modulation.all), pilot_spacing: 4 }
  deviation = if format.modulation is :bpsk { 1150 } else { 850 / format.modulation.top_level }
  expect 0 < arrivals(100, 200, format, one_path, u16(deviation)) < 100
}

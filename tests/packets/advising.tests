// A packet's advice takes its header and its body as one frame.

import alamouti { Format, Modulation, Sample, max_power, receive_packet, send_packet }
import math { tau }
import random
import ../../air { Gain, Gains }
import ../helpers/links {
  arrives, heard_packet, one_path, reading, sturdiest, through_turning, with_gap,
}

test "at a low power limit, following the advice loses no packet on a barely usable path" {
  gains = Gains { first: air.blocked, second: air.clear }
  var format = sturdiest
  for _ in 0..8 {
    packet = send_packet(reading, format, 70_000)
    expect packet.all(sent => Int(sent.first.power()) + sent.second.power() <= 70_000)
    heard = air.carry(packet, _ => gains)
    expect arrives(heard, reading)
    format = receive_packet(heard).advice
    expect format.modulation == :qpsk
  }
}

test "following the advice loses no packet on steady paths near the level" (seed: u32) {
  var rng = random.new(seed), format = sturdiest
  limit = 70_000 + rng.below(1_000_000)
  gain = F64(130 + rng.below(20)) / F64((limit / 4).isqrt())
  gains = Gains {
    first: Gain.polar(min(gain, 1.0), tau * rng.float()),
    second: Gain.polar(0.5 * gain * rng.float(), tau * rng.float()),
  }

  for _ in 0..6 {
    message = rng.bytes(rng.below(3) * rng.below(300))
    heard = air.carry(send_packet(message, format, limit), _ => gains)
    expect arrives(heard, message)
    format = receive_packet(heard).advice
  }
}

test "a packet whose advice would be lost doesn't arrive, though its own pilots seem usable" {
  // Rounding puts this first path just over the level in 16-QAM, and just under it in QPSK.
  gains = Gains { first: Gain { re: -1987, im: -2710 }, second: Gain { re: 238, im: -1439 } }
  for modulation in [Modulation.qam16, :qpsk] {
    heard = air.carry(send_packet(reading, Format { modulation }, 1_566_099), _ => gains)
    expect receive_packet(heard).outcome == :no_packet
  }
}

test "a packet is damaged if its paths are only usable for its header, even if it's empty" {
  // At this power limit, the path is 132 in BPSK and 126 in 64-QAM.
  packet = send_packet(each("", reading), Format { modulation: :qam64 }, 70_000)
  reception = receive_packet(air.carry(packet, _ => Gains { ..one_path, second: air.clear }))
  expect reception.outcome == :damaged(packet.size) and reception.advice == sturdiest
}

test "an empty packet can be advised any modulation, unlike an empty plain frame" {
  expect receive_packet(heard_packet("", sturdiest)).advice
    == Format { modulation: :qam64, pilot_spacing: 2 }
}

test "an erased symbol gets the sturdiest format, wherever in the packet it is" {
  clean = heard_packet(reading, Format { modulation: :qpsk })
  for block in 0..20 {
    at = 20 * block + if block < 10 { 4 } else { 8 }
    heard = with_gap(clean, at, 2)
    expect arrives(heard, reading) and receive_packet(heard).advice == sturdiest
  }
}

// The paths change in the instant between the header and the body, so nothing else shows it.
fn heard_in_halves(header_gain: F64, body_gain: F64) -> List<Sample> {
  air.carry(send_packet(reading, sturdiest, max_power), at => {
    Gains { ..one_path, second: Gain.polar(if at < 204 { header_gain } else { body_gain }, 0.0) }
  })
}

test "marginal pilots get QPSK at most, whether they're the header's or the body's" {
  heard = each(heard_in_halves(0.25, 0.3), heard_in_halves(0.3, 0.25))
  expect receive_packet(heard, 1800).advice.modulation == :qam64
  expect receive_packet(heard, 1900).advice.modulation == :qpsk
}

test "the advice goes by the weakest pilots, whether they're the header's or the body's" {
  var heard = each(heard_in_halves(0.25, 1.0), heard_in_halves(1.0, 0.25)), rng = random.new(1)
  air.add_noise(edit heard, 100, edit rng)
  expect receive_packet(heard).advice.modulation == :qam16
}

// Returns the advice after ten packets.
fn settle(size: Size, deviation: u16, speed: F64) -> Format {
  var format = sturdiest, rng = random.new(deviation)
  for _ in 0..10 {
    message = rng.bytes(size)
    var heard = through_turning(send_packet(message, format, max_power), speed)
    air.add_noise(edit heard, deviation, edit rng)
    expect arrives(heard, message)
    format = receive_packet(heard).advice
  }

  format
}

test "packets settle on the same modulation as plain frames do" {
  (deviation, modulation) =
    each((u16(50), Modulation.qam64), (200, :qam16), (600, :qpsk), (1100, :bpsk))
  expect settle(800, deviation, 0.0).modulation == modulation
}

test "packets settle on the same spacing as plain frames do, or on twice what they can use" {
  (speed, spacing) = each((0.0, 10), (0.003, 3), (0.008, 1))
  expect settle(5000, 10, speed) == Format { modulation: :qam64, pilot_spacing: spacing }
}

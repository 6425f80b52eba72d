// One jump or one click should cost only the runs that it touches, even in noise.

import alamouti { Format, Modulation, receive }
import math { tau }
import random { Rng }
import ../../air { Gain, Gains }
import ../helpers/links {
  arrives_as, click, drawn_click, faint_path, heard_frame, heard_packet, qam16_8, sturdiest,
}

test "in mild noise, a packet survives the stronger antenna being cut off, at any instant" {
  (size, format, first_gain, deviation, level) = each(
    (200, qam16_8, 1.0, 27, 128),
    (200, Format { ..qam16_8, modulation: :qam64 }, 0.4, 12, 128),
    (12, sturdiest, 1.0, 82, 164),
  )
  var rng = random.new(1)
  message = rng.bytes(size)
  one = Gains { first: air.blocked, second: Gain.polar(0.1, 0.0) }
  before = heard_packet(message, format, Gains { ..one, first: Gain.polar(first_gain, 0.0) }, 42)
  after = heard_packet(message, format, one, 42)
  for t in 0..after.size {
    var heard = before[..t] + after[t..]
    air.add_noise(edit heard, u16(deviation), edit rng)
    expect arrives_as(heard, message, 42, level)
  }
}

test "in mild noise, a packet survives one loud sample, wherever it is" {
  set_time_limit(120s)
  (size, format, deviation) = each((1500, qam16_8, 14), (12, sturdiest, 41))
  var rng = random.new(1)
  message = rng.bytes(size)
  var noisy = heard_packet(message, format, faint_path, 42)
  air.add_noise(edit noisy, u16(deviation), edit rng)
  for t in 0..noisy.size {
    var heard = copy noisy
    heard[t] = click
    expect arrives_as(heard, message, 42)
  }
}

test "a click in a long plain frame's pilots costs only the runs on either side" {
  var rng = random.new(1)
  message = rng.bytes(1500)
  var heard = heard_frame(message, qam16_8, faint_path)
  air.add_noise(edit heard, 14, edit rng)
  heard[132] = click
  reception = receive(heard, qam16_8, message.size)
  for symbol in 256..3008 { expect not reception.is_symbol_erased(symbol) }
  expect reception.best_guess[128..] == message[128..]
}

// The weakest link that has to bear an upset: a path of just over twice the level, with or without
// another, in noise of a quarter of the way to a boundary. The level is twice the most noise.
data WeakLink { gains: Gains, deviation: u16 }

fn WeakLink.drawn(modulation: Modulation, edit rng: Rng) -> WeakLink {
  (gain, other) = (257.0 / 8191.0, F64(rng.below(2)) * rng.float())
  magnitude = (257.0 * (1.0 + other * other).sqrt()).to_int_clamped(257, 364)
  WeakLink {
    gains: Gains {
      first: Gain.polar(gain * other, tau * rng.float()),
      second: Gain.polar(gain, tau * rng.float()),
    },
    deviation: u16(min(magnitude / 4 / modulation.top_level, 64)),
  }
}

// These are the header's first and last pilots, the body's first two groups and its last, and an
// instant that's drawn.
fn upset_instant(place: Int, length: Int, stride: Int, edit rng: Rng) -> Int {
  [0, 200, 204, 204 + stride, length - 4, rng.below(length - 4)][place] + rng.below(4)
}

type Upset = jump | click

test "in the noise that the advice allows, 99 packets in 100 survive one upset, wherever it falls" {
  set_time_limit(120s)
  (upset, modulation) = (each(Upset.all), each(Modulation.all))

  // The spacings are the widest that these numbers of blocks can have.
  (blocks, pilot_spacing) = each((0, 1), (30, 1), (64, 2), (256, 4))
  format = Format { modulation, pilot_spacing }
  var rng = random.new(blocks)
  for place in 0..6 {
    var lost = 0
    for _ in 0..100 {
      (message, link) =
        (rng.bytes(2 * modulation.bits * blocks), WeakLink.drawn(modulation, edit rng))
      var heard = heard_packet(message, format, link.gains, 42)
      t = upset_instant(place, heard.size, 16 * pilot_spacing + 4, edit rng)
      if upset is :jump {
        strong = Gain.polar(F64(0.032).pow(rng.float()), tau * rng.float())
        second = [link.gains.second, Gain.polar(rng.float(), tau * rng.float())][rng.below(2)]
        other = heard_packet(message, format, Gains { first: strong, second }, 42)
        heard = if rng.below(2) == 0 { other[..t] + heard[t..] } else { heard[..t] + other[t..] }
      }

      air.add_noise(edit heard, link.deviation, edit rng)
      if upset is :click { heard[t] = drawn_click(edit rng) }
      lost += Int(not arrives_as(heard, message, 42))
    }

    expect lost <= 1
  }
}

test "a few clicks of any loudness leave a long frame's other runs their bits and their trust" {
  format = Format { modulation: each(Modulation.all), pilot_spacing: each(1, 2, 8, 32) }
  var rng = random.new(each(0..25))
  (runs, stride) = (40, 16 * format.pilot_spacing + 4)
  run_bytes = 2 * format.modulation.bits * format.pilot_spacing
  message = rng.bytes(runs * run_bytes)
  var heard = heard_frame(message, format, faint_path)
  air.add_noise(edit heard, u16(41 / format.modulation.top_level), edit rng)

  // Most of the clicks are in pilots.
  clicks = List.filled_by(1 + rng.below(3), _ => {
    min(rng.below(runs + 1) * stride + rng.below(6), heard.size - 1)
  })

  for t in clicks { heard[t] = drawn_click(edit rng) }
  reception = receive(heard, format, message.size)
  for run in 0..runs {
    if clicks.any(t => run * stride <= t < (run + 1) * stride + 4) { continue }
    (start, end) = (run * run_bytes, (run + 1) * run_bytes)
    expect reception.best_guess[start..end] == message[start..end]
    expect reception.confidences[8 * start..8 * end].all(confidence => confidence >= 55)
  }
}

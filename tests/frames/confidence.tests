// A bit's confidence should say how likely it is to be right.

import alamouti { Format, Modulation, max_power, receive, send }
import math { pi, tau }
import random
import ../../air { Gain, Gains }
import ../helpers/links { heard_frame, two_paths }
import ../helpers/trust { Tally, tally }

test "a clean frame has full confidence in each bit" (message: List<u8>, format: Format) {
  heard = heard_frame(message, format, two_paths)
  expect receive(heard, format, message.size).confidences == List.filled(8 * message.size, u8(255))
}

test "in steady noise, the confidences foretell the number of wrong bits" {
  format = Format { modulation: each(Modulation.all), pilot_spacing: 2 }
  var rng = random.new(6)
  message = rng.bytes(3000)
  var heard = heard_frame(message, format, two_paths)

  // Each of these gets a few bits in a hundred wrong.
  deviation = if format.modulation is :bpsk { 2800 } else { 2000 / format.modulation.top_level }
  air.add_noise(edit heard, u16(deviation), edit rng)
  counts = tally(message, format, heard)
  expect counts.wrong > 300
  expect 0.8 < counts.foretold / F64(counts.wrong) < 1.25
  expect counts.trusted > 5000 and counts.trusted_wrong * 1000 <= counts.trusted
}

// Two groups of pilots say the least about the noise. Past 0.4 of the way to a boundary, so few
// bits are trusted that the wrong ones are counted against all that were sent.
test "in steady noise, a short frame's trusted bits are seldom wrong" {
  format = Format { modulation: each(Modulation.all), pilot_spacing: each(1, 4) }
  noise = each(0.25, 0.4, 0.7, 1.0, 2.0)
  deviation = (noise * 4095.0 / F64(format.modulation.top_level)).to_int_clamped(0, 9999)
  var rng = random.new(24), counts = Tally {}, sent = 0
  while sent < 100_000 {
    message = rng.bytes(2 * format.modulation.bits * format.pilot_spacing)
    var heard = heard_frame(message, format, two_paths)
    air.add_noise(edit heard, u16(deviation), edit rng)
    counts.add(message, format, heard)
    sent += 8 * message.size
  }

  expect counts.trusted_wrong * 1000 <= if noise <= 0.4 { counts.trusted } else { sent }
}

test "a burst of noise between pilots lowers its own block's confidences" {
  format = Format { modulation: :qam16, pilot_spacing: 32 }
  var rng = random.new(8)
  message = rng.bytes(24)
  var heard = heard_frame(message, format, two_paths)
  air.add_noise(edit heard[20..36], 800, edit rng)
  confidences = receive(heard, format, message.size).confidences
  expect confidences[..64].all(c => c == 255) and confidences[128..].all(c => c == 255)
  expect confidences[64..128].count(c => c < 55) > 20
}

test "bits aren't trusted when the paths turn about a whole circle between pilots" {
  format = Format { modulation: each(Modulation.all), pilot_spacing: 25 }
  turn = each(5.7, tau, 7.0)
  var rng = random.new(10)
  message = rng.bytes(1200)
  var heard = air.carry(send(message, format, max_power), at => {
    angle = turn * F64(at) / 404.0
    Gains { first: Gain.polar(0.3, angle), second: Gain.polar(0.4, angle + 1.0) }
  })

  air.add_noise(edit heard, 50, edit rng)
  counts = tally(message, format, heard)
  expect counts.wrong > 3000 and counts.trusted == 0
}

test "a whole circle isn't trusted where the turn makes the pilots look noisy" {
  format = Format { modulation: :qam64, pilot_spacing: 8 }
  message = List.filled_by(96, at => u8(at))
  heard = air.carry(send(message, format, max_power), at => {
    angle = tau * F64(at) / 132.0
    Gains { first: Gain.polar(0.3, angle), second: Gain.polar(0.4, angle + pi / 2.0) }
  })

  counts = tally(message, format, heard)
  expect counts.wrong > 200 and counts.trusted == 0
}

// The first path turns with the second, or against it, or stands still.
test "a whole circle between pilots gives no trusted wrong bits at any spacing, in light noise" {
  (modulation, first_turns) = (each(Modulation.all), each(1.0, -1.0, 0.0))
  var rng = random.new(12)
  for pilot_spacing in 1..=32 {
    for turn in [5.7, tau, 7.0] {
      format = Format { modulation, pilot_spacing }
      message = rng.bytes(2 * modulation.bits * pilot_spacing * (1 + rng.below(2)))
      apart = tau * rng.float()
      var heard = air.carry(send(message, format, max_power), at => {
        angle = turn * F64(at) / F64(16 * pilot_spacing + 4)
        Gains {
          first: Gain.polar(0.3, first_turns * angle),
          second: Gain.polar(0.4, angle + apart),
        }
      })

      air.add_noise(edit heard, u16(rng.below(2) * 200 / modulation.top_level), edit rng)
      counts = tally(message, format, heard)
      expect counts.wrong > 0 and counts.trusted_wrong == 0
    }
  }
}

test "trusted bits are right however the paths turn, up to half a circle between pilots" {
  format = Format { modulation: each(Modulation.all), pilot_spacing: 8 }
  var rng = random.new(11), trusted = 0, trusted_wrong = 0
  for turn in [0.3, 0.6, 1.0, 2.0, pi] {
    for deviation in [u16(30), 300, 1000] {
      message = rng.bytes(500)
      var heard = air.carry(send(message, format, max_power), at => {
        angle = turn * F64(at) / 132.0
        Gains { first: Gain.polar(0.3, angle), second: Gain.polar(0.4, 1.0 - angle) }
      })

      air.add_noise(edit heard, deviation, edit rng)
      counts = tally(message, format, heard)
      trusted += counts.trusted
      trusted_wrong += counts.trusted_wrong
    }
  }

  expect trusted > 5000 and trusted_wrong * 1000 <= trusted
}

// One antenna fades out slowly enough for the pilots to follow, while the other stays.

import alamouti { Format, Modulation, Reception, max_power, receive, send }
import math { pi, tau }
import random { Rng }
import ../../air { Gain, Gains }
import ../helpers/links { one_path, reading }

test "track is kept while an antenna fades out over three runs" {
  format = Format { modulation: :qpsk }
  heard = air.carry(send(reading, format, max_power), at => {
    Gains { ..one_path, first: Gain.polar(0.25 * max(1.0 - F64(at) / 60.0, 0.0), 0.0) }
  })

  reception = receive(heard, format, reading.size)
  expect reception.message() == reading.bytes and not reception.has_lost_track
}

test "a faint message survives while one antenna fades out over two runs or more" {
  format = Format { modulation: each(Modulation.bpsk, :qpsk), pilot_spacing: each(1, 8) }
  var rng = random.new(21)
  for _ in 0..50 {
    message = rng.bytes(8 * format.modulation.bits * format.pilot_spacing)
    span = 16 * format.pilot_spacing + 4
    (start, width, angle) = (rng.below(span), 2 * span + rng.below(span), tau * rng.float())
    heard = air.carry(send(message, format, max_power), at => {
      hidden = (F64(at - start) / F64(width)).clamp(0.0, 1.0)
      Gains {
        first: Gain.polar(0.04, 0.0),
        second: Gain.polar(0.02 * (1.0 + (pi * hidden).cos()), angle),
      }
    })

    expect receive(heard, format, message.size).message() == message
  }
}

// One path keeps this gain, and the other starts at `ratio` times it and fades out over two to
// three runs, in a straight line or along half of a cosine. The frame may miss part of that.
fn receive_fade_out(
  message: [u8],
  format: Format,
  gain: F64,
  ratio: F64,
  edit rng: Rng,
) -> Reception {
  span = 16 * format.pilot_spacing + 4
  (start, width) = (rng.below(3 * span) - span, 2 * span + rng.below(2) * rng.below(span))
  (is_straight, angle) = (rng.below(2) == 0, tau * rng.float())
  heard = air.carry(send(message, format, max_power), at => {
    hidden = (F64(at - start) / F64(width)).clamp(0.0, 1.0)
    left = if is_straight { 1.0 - hidden } else { (1.0 + (pi * hidden).cos()) / 2.0 }
    Gains { first: Gain.polar(gain * ratio * left, angle), second: Gain.polar(gain, 0.0) }
  })

  receive(heard, format, message.size)
}

test "a message survives while an antenna that's no stronger than the other fades out" {
  format = Format { modulation: each(Modulation.bpsk, :qpsk), pilot_spacing: each(1, 2, 8) }
  (gain, ratio) = (each(0.016, 0.1, 1.0), each(0.5, 1.0))
  var rng = random.new(28)
  for _ in 0..100 {
    message = rng.bytes(1 + rng.below(12 * format.modulation.bits * format.pilot_spacing))
    expect receive_fade_out(message, format, gain, ratio, edit rng).message() == message
  }
}

// A gain of 0.016 is barely usable, and the fade moves its estimate under the level.
test "while an antenna of up to three times the other's strength fades out, no message is wrong" {
  format = Format { modulation: each(Modulation.bpsk, :qpsk), pilot_spacing: each(1, 2, 8) }
  (gain, ratio) = (each(0.016, 0.1, 0.33), each(1.5, 3.0))
  var rng = random.new(29), lost = 0, erased = 0
  for _ in 0..200 {
    message = rng.bytes(1 + rng.below(12 * format.modulation.bits * format.pilot_spacing))
    reception = receive_fade_out(message, format, gain, ratio, edit rng)
    expect reception.best_guess == message or reception.erased_symbol_count() > 0
    lost += Int(reception.has_lost_track)
    erased += Int(reception.erased_symbol_count() > 0)
  }

  expect lost <= 20 and erased <= if gain < 0.02 { 50 } else { 0 }
}

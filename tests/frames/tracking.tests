// The receiver loses track when the data doesn't fit the pilots, and then withholds the message.

import alamouti { Format, Modulation, Sample, max_power, receive, send }
import math { tau }
import random { Rng }
import ../../air { Gain, Gains }
import ../helpers/frame_model
import ../helpers/links { heard_frame, reading, silence, two_paths }

test "an erasure alone isn't a loss of track" {
  format = Format { modulation: each(Modulation.all) }
  heard = List.filled(format.frame_size(reading.size), silence)
  reception = receive(heard, format, reading.size)
  expect reception.message() is none and not reception.has_lost_track
}

test "a bit that noise leaves on a boundary isn't a loss of track" {
  format = Format { modulation: each(Modulation.qpsk, :qam16, :qam64) }
  var rng = random.new(26), found = 0
  for _ in 0..2000 {
    var heard = heard_frame(reading, format)
    air.add_noise(edit heard, u16(700 / format.modulation.top_level), edit rng)
    reception = receive(heard, format, reading.size)
    if reception.erased_symbol_count() == 0 and reception.confidences.count(c => c == 0) == 1 {
      expect reception.message() == reception.best_guess and not reception.has_lost_track
      found += 1
    }
  }

  expect found > 5
}

// For a while, the first path is cut off, or fades or turns, and so may the second. A third of the
// frames end before that starts.
fn through_upset(message: [u8], format: Format, edit rng: Rng) -> List<Sample> {
  frame = send(message, format, max_power)
  (first, second, apart) = (0.1 + 0.4 * rng.float(), 0.1 + 0.4 * rng.float(), tau * rng.float())
  (depth, turn) = (F64(rng.below(2)) * rng.float(), F64(rng.below(2)) * rng.float())
  usual = Gains { first: Gain.polar(first, 0.0), second: Gain.polar(second, apart) }
  upset = Gains {
    first: Gain.polar(first * depth, turn),
    second: if rng.below(2) == 0 { usual.second } else { Gain.polar(second / 2.0, apart + turn) },
  }

  (start, width) = (rng.below(frame.size * 3 / 2), rng.below(frame.size))
  var heard = air.carry(frame, at => if start <= at < start + width { upset } else { usual })
  air.add_noise(edit heard, u16(10 * rng.below(2)), edit rng)
  heard
}

test "a message is withheld just when a symbol is erased or a whole block has no confidence" {
  modulation = each(Modulation.all)
  var rng = random.new(25), given = 0, only_distrusted = 0
  for _ in 0..500 {
    message = rng.bytes(2 * modulation.bits * (1 + rng.below(16)))
    format = Format { modulation, pilot_spacing: 1 + rng.below(8) }
    reception = receive(through_upset(message, format, edit rng), format, message.size)
    is_erased = reception.erased_symbol_count() > 0
    is_distrusted =
      reception.confidences.chunks(16 * modulation.bits).any(block => block.all(c => c == 0))
    expect (reception.message() is none) == (is_erased or is_distrusted)
    expect is_erased or reception.has_lost_track == is_distrusted
    given += Int(reception.message() is not none)
    only_distrusted += Int(is_distrusted and not is_erased)
  }

  expect given > 100 and only_distrusted > 100
}

test "track is lost just where the model loses it, which is seldom a close call" {
  modulation = each(Modulation.all)
  var rng = random.new(27), lost = 0, kept = 0
  for _ in 0..200 {
    message = rng.bytes(1 + rng.below(32 * modulation.bits))
    format = Format { modulation, pilot_spacing: 1 + rng.below(8) }
    heard = through_upset(message, format, edit rng)
    expected = frame_model.receive(heard, format, message.size, 128).has_lost_track else continue
    expect receive(heard, format, message.size).has_lost_track == expected
    if expected { lost += 1 } else { kept += 1 }
  }

  expect lost > 40 and kept > 40 and lost + kept > 180
}

test "steady noise seldom loses track of a long frame, until it nears the most that the advice allows" {
  format = Format { modulation: each(Modulation.all), pilot_spacing: 8 }
  (noise, most) = each((0.15, 1), (0.25, 20))
  deviation = u16((noise * 4095.0 / F64(format.modulation.top_level)).to_int_clamped(0, 9999))
  var rng = random.new(30), lost = 0
  for _ in 0..50 {
    var heard = heard_frame(rng.bytes(1500), format, two_paths)
    air.add_noise(edit heard, deviation, edit rng)
    lost += Int(receive(heard, format, 1500).has_lost_track)
  }

  expect lost <= most
}

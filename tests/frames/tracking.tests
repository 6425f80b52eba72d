// The receiver loses track when the data doesn't fit the pilots, and then withholds the message.

import alamouti { Format, Modulation, Reception, Sample, max_power, receive, send }
import math { pi, tau }
import random { Rng }
import ../../air { Gain, Gains }
import ../helpers/frame_model
import ../helpers/links { click, heard_frame, reading, silence, two_paths }

// The second path keeps a gain of 0.25, and the first has this one at each instant.
fn receive_reading(format: Format, first_at: fn(Int) -> F64) -> Reception {
  heard = air.carry(send(reading, format, max_power), at => {
    Gains { first: Gain.polar(first_at(at), 0.0), second: Gain.polar(0.25, 0.0) }
  })

  receive(heard, format, reading.size)
}

fn receive_cut_off(modulation: Modulation, gain: F64, cut: Int) -> Reception {
  receive_reading(Format { modulation, pilot_spacing: 8 }, at => if at < cut { gain } else { 0.0 })
}

test "a message that an antenna's cut has damaged is withheld, though nothing is erased" {
  reception = receive_cut_off(:qam16, 0.25, 12)
  expect reception.best_guess.starts_with("2ow07") and reception.erased_symbol_count() == 0
  expect reception.message() is none and reception.has_lost_track
}

test "so is one in BPSK, where the antenna that's cut off was the stronger" {
  reception = receive_cut_off(:bpsk, 0.5, 20)
  for at, byte in reception.best_guess { expect (byte != reading[at]) == (2 <= at < 6) }
  expect reception.message() is none and reception.has_lost_track
}

test "a message is withheld after a cut even if the best guess is right" {
  reception = receive_cut_off(:bpsk, 0.25, 12)
  expect reception.best_guess == reading.bytes and reception.erased_symbol_count() == 0
  expect reception.message() is none and reception.has_lost_track
}

test "track is kept while an antenna fades out over three runs" {
  reception =
    receive_reading(Format { modulation: :qpsk }, at => 0.25 * max(1.0 - F64(at) / 60.0, 0.0))
  expect reception.message() == reading.bytes and not reception.has_lost_track
}

test "track is kept if an antenna is blocked throughout" {
  reception = receive_cut_off(each(Modulation.all), 0.0, 0)
  expect reception.message() == reading.bytes and not reception.has_lost_track
}

test "a click in a block's data loses track of that block alone, and erases nothing" {
  var heard = heard_frame(reading, Format {})
  heard[50] = click
  reception = receive(heard, Format {}, reading.size)
  expect reception.has_lost_track and reception.erased_symbol_count() == 0
  expect reception.message() is none
  for bit in 0..96 {
    is_hit = 32 <= bit < 48
    expect reception.confidences[bit] == if is_hit { 0 } else { 255 }
    expect is_hit
      or frame_model.bit_of(reception.best_guess, bit) == frame_model.bit_of(reading, bit)
  }
}

test "an erasure alone isn't a loss of track" {
  format = Format { modulation: each(Modulation.all) }
  heard = List.filled(format.frame_size(reading.size), silence)
  reception = receive(heard, format, reading.size)
  expect reception.message() is none and not reception.has_lost_track
}

test "a bit that noise leaves on a boundary isn't a loss of track" {
  format = Format { modulation: each(Modulation.qpsk, :qam16, :qam64) }
  var rng = random.new(26), found = 0
  for _ in 0..2000 {
    var heard = heard_frame(reading, format)
    air.add_noise(edit heard, u16(700 / format.modulation.top_level), edit rng)
    reception = receive(heard, format, reading.size)
    if reception.erased_symbol_count() == 0 and reception.confidences.count(c => c == 0) == 1 {
      expect reception.message() == reception.best_guess and not reception.has_lost_track
      found += 1
    }
  }

  expect found > 5
}

// For a while, the first path is cut off, or fades or turns, and so may the second. A third of the
// frames end before that starts.
fn through_upset(message: [u8], format: Format, edit rng: Rng) -> List<Sample> {
  frame = send(message, format, max_power)
  (first, second, apart) = (0.1 + 0.4 * rng.float(), 0.1 + 0.4 * rng.float(), tau * rng.float())
  (depth, turn) = (F64(rng.below(2)) * rng.float(), F64(rng.below(2)) * rng.float())
  usual = Gains { first: Gain.polar(first, 0.0), second: Gain.polar(second, apart) }
  upset = Gains {
    first: Gain.polar(first * depth, turn),
    second: if rng.below(2) == 0 { usual.second } else { Gain.polar(second / 2.0, apart + turn) },
  }

  (start, width) = (rng.below(frame.size * 3 / 2), rng.below(frame.size))
  var heard = air.carry(frame, at => if start <= at < start + width { upset } else { usual })
  air.add_noise(edit heard, u16(10 * rng.below(2)), edit rng)
  heard
}

test "a message is withheld just when a symbol is erased or a whole block has no confidence" {
  modulation = each(Modulation.all)
  var rng = random.new(25), given = 0, only_distrusted = 0
  for _ in 0..500 {
    message = rng.bytes(2 * modulation.bits * (1 + rng.below(16)))
    format = Format { modulation, pilot_spacing: 1 + rng.below(8) }
    reception = receive(through_upset(message, format, edit rng), format, message.size)
    is_erased = reception.erased_symbol_count() > 0
    is_distrusted =
      reception.confidences.chunks(16 * modulation.bits).any(block => block.all(c => c == 0))
    expect (reception.message() is none) == (is_erased or is_distrusted)
    expect is_erased or reception.has_lost_track == is_distrusted
    given += Int(reception.message() is not none)
    only_distrusted += Int(is_distrusted and not is_erased)
  }

  expect given > 100 and only_distrusted > 100
}

test "track is lost just where the model loses it, which is seldom a close call" {
  modulation = each(Modulation.all)
  var rng = random.new(27), lost = 0, kept = 0
  for _ in 0..200 {
    message = rng.bytes(1 + rng.below(32 * modulation.bits))
    format = Format { modulation, pilot_spacing: 1 + rng.below(8) }
    heard = through_upset(message, format, edit rng)
    expected = frame_model.receive(heard, format, message.size, 128).has_lost_track else continue
    expect receive(heard, format, message.size).has_lost_track == expected
    if expected { lost += 1 } else { kept += 1 }
  }

  expect lost > 40 and kept > 40 and lost + kept > 180
}

// One path keeps this gain, and the other starts at `ratio` times it and fades out over two to
// three runs, in a straight line or along half of a cosine. The frame may miss part of that.
fn receive_fade_out(
  message: [u8],
  format: Format,
  gain: F64,
  ratio: F64,
  edit rng: Rng,
) -> Reception {
  span = 16 * format.pilot_spacing + 4
  (start, width) = (rng.below(3 * span) - span, 2 * span + rng.below(2) * rng.below(span))
  (is_straight, angle) = (rng.below(2) == 0, tau * rng.float())
  heard = air.carry(send(message, format, max_power), at => {
    hidden = (F64(at - start) / F64(width)).clamp(0.0, 1.0)
    left = if is_straight { 1.0 - hidden } else { (1.0 + (pi * hidden).cos()) / 2.0 }
    Gains { first: Gain.polar(gain * ratio * left, angle), second: Gain.polar(gain, 0.0) }
  })

  receive(heard, format, message.size)
}

test "a message survives while an antenna that's no stronger than the other fades out" {
  format = Format { modulation: each(Modulation.bpsk, :qpsk), pilot_spacing: each(1, 2, 8) }
  (gain, ratio) = (each(0.016, 0.1, 1.0), each(0.5, 1.0))
  var rng = random.new(28)
  for _ in 0..100 {
    message = rng.bytes(1 + rng.below(12 * format.modulation.bits * format.pilot_spacing))
    expect receive_fade_out(message, format, gain, ratio, edit rng).message() == message
  }
}

// A gain of 0.016 is barely usable, and the fade moves its estimate under the level.
test "if it was up to three times as strong, some messages are withheld, and none is wrong" {
  format = Format { modulation: each(Modulation.bpsk, :qpsk), pilot_spacing: each(1, 2, 8) }
  (gain, ratio) = (each(0.016, 0.1, 0.33), each(1.5, 3.0))
  var rng = random.new(29), lost = 0, erased = 0
  for _ in 0..200 {
    message = rng.bytes(1 + rng.below(12 * format.modulation.bits * format.pilot_spacing))
    reception = receive_fade_out(message, format, gain, ratio, edit rng)
    expect reception.best_guess == message or reception.erased_symbol_count() > 0
    lost += Int(reception.has_lost_track)
    erased += Int(reception.erased_symbol_count() > 0)
  }

  expect lost <= 20 and erased <= if gain < 0.02 { 50 } else { 0 }
}

test "no sudden cut between drawn paths leaves a wrong message" {
  format = Format { modulation: each(Modulation.all), pilot_spacing: each(1, 2, 8) }
  var rng = random.new(31), wrong = 0
  for _ in 0..500 {
    message = rng.bytes(1 + rng.below(8 * format.modulation.bits * format.pilot_spacing))
    frame = send(message, format, max_power)
    first = Gain.polar(0.04 + 0.46 * rng.float(), tau * rng.float())
    (second, cut) = (Gain.polar(0.04 + 0.46 * rng.float(), 0.0), rng.below(frame.size))
    heard =
      air.carry(frame, at => Gains { first: if at < cut { first } else { air.blocked }, second })
    wrong += Int(receive(heard, format, message.size).message() is some(bytes) and bytes != message)
  }

  expect wrong == 0
}

test "steady noise seldom loses track of a long frame, until it nears the most that the advice allows" {
  format = Format { modulation: each(Modulation.all), pilot_spacing: 8 }
  (noise, most) = each((0.15, 1), (0.25, 20))
  deviation = u16((noise * 4095.0 / F64(format.modulation.top_level)).to_int_clamped(0, 9999))
  var rng = random.new(30), lost = 0
  for _ in 0..50 {
    var heard = heard_frame(rng.bytes(1500), format, two_paths)
    air.add_noise(edit heard, deviation, edit rng)
    lost += Int(receive(heard, format, 1500).has_lost_track)
  }

  expect lost <= most
}

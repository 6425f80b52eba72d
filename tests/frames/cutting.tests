// When an antenna is cut off or comes back, no message is better than a wrong one.

import alamouti { Format, Modulation, Reception, Sample, max_power, receive, send }
import math { tau }
import random { Rng }
import ../../air { Gain, Gains }
import ../helpers/links { one_path, reading, two_paths }
import ../helpers/trust { tally }

// The first path has this gain until the cut, and the second keeps a gain of 0.25.
fn through_cut(message: [u8], format: Format, first: Gain, cut: Int) -> List<Sample> {
  air.carry(send(message, format, max_power), at => {
    if at < cut { Gains { ..one_path, first } } else { one_path }
  })
}

fn is_wrong(reception: Reception, message: [u8]) -> Bool {
  reception.message() is some(bytes) and bytes != message
}

fn receive_cut_off(modulation: Modulation, gain: F64, cut: Int) -> Reception {
  format = Format { modulation, pilot_spacing: 8 }
  receive(through_cut(reading, format, Gain.polar(gain, 0.0), cut), format, reading.size)
}

test "a message that an antenna's cut has damaged is withheld, though nothing is erased" {
  reception = receive_cut_off(:qam16, 0.25, 12)
  expect reception.best_guess.starts_with("2ow07") and reception.erased_symbol_count() == 0
  expect reception.message() is none and reception.has_lost_track
}

test "a BPSK message is withheld when cutting off the stronger antenna has damaged it" {
  reception = receive_cut_off(:bpsk, 0.5, 20)
  for at, byte in reception.best_guess { expect (byte != reading[at]) == (2 <= at < 6) }
  expect reception.message() is none and reception.has_lost_track
}

test "a message is withheld after a cut even if the best guess is right" {
  reception = receive_cut_off(:bpsk, 0.25, 12)
  expect reception.best_guess == reading.bytes and reception.erased_symbol_count() == 0
  expect reception.message() is none and reception.has_lost_track
}

test "track is kept if an antenna is blocked throughout" {
  reception = receive_cut_off(each(Modulation.all), 0.0, 0)
  expect reception.message() == reading.bytes and not reception.has_lost_track
}

test "cutting off the weaker antenna gives the message or none, and no trusted wrong bit" {
  (modulation, gain, angle) = each((Modulation.qam16, 0.1, 0.8), (:qam64, 0.06, 2.4))
  format = Format { modulation, pilot_spacing: 2 }
  for t in 0..format.frame_size(reading.size) {
    heard = through_cut(reading, format, Gain.polar(gain, angle), t)
    expect not is_wrong(receive(heard, format, reading.size), reading)
    expect tally(reading, format, heard).trusted_wrong == 0
  }
}

test "cutting off the stronger antenna inside the first pilots gives no wrong message" {
  (format, first) = (Format { modulation: :qpsk }, Gain.polar(0.45, 4.33))
  var rng = random.new(5)
  for _ in 0..500 {
    message = rng.bytes(8)
    heard = through_cut(message, format, first, 1 + rng.below(3))
    expect not is_wrong(receive(heard, format, message.size), message)
  }
}

test "no drawn cut gives a wrong message, at the strengths that are hardest to notice" {
  (modulation, gain) = each((Modulation.qpsk, 0.25), (:qam16, 0.1), (:qam64, 0.06))
  format = Format { modulation, pilot_spacing: 2 }
  var rng = random.new(1)
  for _ in 0..1500 {
    (message, first) = (rng.bytes(200), Gain.polar(gain, tau * rng.float()))
    heard = through_cut(message, format, first, rng.below(format.frame_size(200)))
    expect not is_wrong(receive(heard, format, 200), message)
  }
}

test "no sudden cut between drawn paths leaves a wrong message" {
  format = Format { modulation: each(Modulation.all), pilot_spacing: each(1, 2, 8) }
  var rng = random.new(31), wrong = 0
  for _ in 0..500 {
    message = rng.bytes(1 + rng.below(8 * format.modulation.bits * format.pilot_spacing))
    frame = send(message, format, max_power)
    first = Gain.polar(0.04 + 0.46 * rng.float(), tau * rng.float())
    (second, cut) = (Gain.polar(0.04 + 0.46 * rng.float(), 0.0), rng.below(frame.size))
    heard =
      air.carry(frame, at => Gains { first: if at < cut { first } else { air.blocked }, second })
    wrong += Int(receive(heard, format, message.size).message() is some(bytes) and bytes != message)
  }

  expect wrong == 0
}

test "bits aren't trusted wrongly when an antenna is cut off between pilots" {
  format = Format { modulation: each(Modulation.all), pilot_spacing: 8 }
  var rng = random.new(7)
  message = rng.bytes(2000)
  var heard = air.carry(send(message, format, max_power), at => {
    if at / 300 % 2 == 0 { two_paths } else { Gains { ..two_paths, second: air.blocked } }
  })

  air.add_noise(edit heard, 20, edit rng)
  counts = tally(message, format, heard)
  expect counts.trusted > 8000 and counts.trusted_wrong * 1000 <= counts.trusted
}

// The second path keeps a gain of 0.1, and the first is `ratio` times that until it's cut off, or
// once it comes back. The noise is a share of the way to a boundary on the second path alone.
data CutLink { format: Format, blocks: Int, ratio: F64, noise: F64 }

data Harm { wrong_messages: Int = 0, trusted_wrong_bits: Int = 0 }

fn CutLink.harm_in(self, frames: Int, edit rng: Rng) -> Harm {
  deviation = (@noise * 819.0 / F64(@format.modulation.top_level)).to_int_clamped(0, 819)
  var harm = Harm {}
  for _ in 0..frames {
    message = rng.bytes(2 * @format.modulation.bits * @blocks)
    frame = send(message, @format, max_power)
    one = Gains { first: air.blocked, second: Gain.polar(0.1, tau * rng.float()) }
    both = Gains { ..one, first: Gain.polar(0.1 * @ratio, tau * rng.float()) }
    (t, is_cut_off) = (rng.below(frame.size), rng.below(2) == 0)
    var heard = air.carry(frame, at => if (at < t) == is_cut_off { both } else { one })
    air.add_noise(edit heard, u16(deviation), edit rng)
    reception = receive(heard, @format, message.size)
    if reception.best_guess == message { continue }
    harm.wrong_messages += Int(is_wrong(reception, message))
    harm.trusted_wrong_bits += tally(message, @format, heard).trusted_wrong
  }

  harm
}

// These go from a path that's too weak to matter to one that's far stronger than the other. Each is
// judged alone, since an average would hide a narrow band that does harm.
const ratios: List<F64> = List.filled_by(22, step => 0.08 * F64(1.25).powi(step))

test "with no noise, an antenna of any strength can be cut off or come back, and do no harm" {
  set_time_limit(120s)
  (blocks, pilot_spacing) = each((1, 1), (3, 1), (2, 2), (5, 2), (3, 3), (4, 4), (9, 8))
  format = Format { modulation: each(Modulation.all), pilot_spacing }
  var rng = random.new(2)
  for ratio in ratios {
    expect CutLink { format, blocks, ratio, noise: 0.0 }.harm_in(100, edit rng) == Harm {}
  }
}

test "in noise, a cut or a return seldom gives a wrong message at any strength, even in a short frame" {
  set_time_limit(120s)
  (blocks, pilot_spacing) = each((1, 1), (2, 2), (6, 2))
  format = Format { modulation: each(Modulation.all), pilot_spacing }
  (noise, most) = each((0.05, 1), (0.1, 4), (0.15, 12))
  var rng = random.new(3)
  for ratio in ratios {
    expect CutLink { format, blocks, ratio, noise }.harm_in(200, edit rng).wrong_messages <= most
  }
}

// This keeps the tests above from being met by withholding too much.
test "frames that follow the advice on turning paths are delivered" {
  (speed, deviation) = (each(0.001, 0.003, 0.008, 0.02, 0.04), u16(each(0, 20, 60, 200)))
  var rng = random.new(4), format = Format {}
  for _ in 0..30 {
    (message, apart, share) = (rng.bytes(200), tau * rng.float(), 2.0 * rng.float() - 1.0)
    var heard = air.carry(send(message, format, max_power), at => {
      angle = speed * F64(at)
      Gains { first: Gain.polar(0.3, apart + share * angle), second: Gain.polar(0.4, angle) }
    })

    air.add_noise(edit heard, deviation, edit rng)
    reception = receive(heard, format, message.size)
    expect reception.message() == message
    format = reception.advice()
  }
}

// One jump or one click should cost only the runs that it touches, even in noise.

import alamouti { Format, Sample, max_power, receive, receive_packet, send }
import random
import ../air { Gain, Gains }
import ./link { arrives, heard_packet, sturdiest }

const qam16_8 = Format { modulation: :qam16, pilot_spacing: 8 }

fn arrives_as_42(heard: [Sample], message: [u8], level: Int = 128) -> Bool {
  arrives(heard, message, level) and receive_packet(heard, level).header?.number == 42
}

test "in mild noise, a packet survives the stronger antenna being cut off, at any instant" {
  (size, format, first_gain, deviation, level) = each(
    (200, qam16_8, 1.0, 27, 128),
    (200, Format { ..qam16_8, modulation: :qam64 }, 0.4, 12, 128),
    (12, sturdiest, 1.0, 82, 164),
  )
  var rng = random.new(1)
  message = rng.bytes(size)
  one = Gains { first: air.blocked, second: Gain.polar(0.1, 0.0) }
  before = heard_packet(message, format, Gains { ..one, first: Gain.polar(first_gain, 0.0) }, 42)
  after = heard_packet(message, format, one, 42)
  for t in 0..after.size {
    var heard = before[..t] + after[t..]
    air.add_noise(edit heard, u16(deviation), edit rng)
    expect arrives_as_42(heard, message, level)
  }
}

const faint = Gains { first: air.blocked, second: Gain.polar(0.05, 0.0) }
const click = Sample { re: 8000, im: 0 }

test "in mild noise, a packet survives one loud sample, wherever it is" {
  set_time_limit(120s)
  (size, format, deviation) = each((1500, qam16_8, 14), (12, sturdiest, 41))
  var rng = random.new(1)
  message = rng.bytes(size)
  var noisy = heard_packet(message, format, faint, 42)
  air.add_noise(edit noisy, u16(deviation), edit rng)
  for t in 0..noisy.size {
    var heard = copy noisy
    heard[t] = click
    expect arrives_as_42(heard, message)
  }
}

test "a click in a long plain frame's pilots costs only the runs on either side" {
  var rng = random.new(1)
  message = rng.bytes(1500)
  var heard = air.carry(send(message, qam16_8, max_power), _ => faint)
  air.add_noise(edit heard, 14, edit rng)
  heard[132] = click
  reception = receive(heard, qam16_8, message.size)
  for symbol in 256..3008 { expect not reception.is_symbol_erased(symbol) }
  expect reception.best_guess[128..] == message[128..]
}

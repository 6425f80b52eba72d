// A click replaces one sample, and should cost a plain frame only the runs that it touches.

import alamouti { Format, Modulation, receive }
import random
import ../../air
import ../helpers/frame_model
import ../helpers/links { click, drawn_click, faint_path, heard_frame, qam16_8, reading }

test "a click in a block's data loses track of that block alone, and erases nothing" {
  var heard = heard_frame(reading, Format {})
  heard[50] = click
  reception = receive(heard, Format {}, reading.size)
  expect reception.has_lost_track and reception.erased_symbol_count() == 0
  expect reception.message() is none
  for bit in 0..96 {
    is_hit = 32 <= bit < 48
    expect reception.confidences[bit] == if is_hit { 0 } else { 255 }
    expect is_hit
      or frame_model.bit_of(reception.best_guess, bit) == frame_model.bit_of(reading, bit)
  }
}

test "a click in a long plain frame's pilots costs only the runs on either side" {
  var rng = random.new(1)
  message = rng.bytes(1500)
  var heard = heard_frame(message, qam16_8, faint_path)
  air.add_noise(edit heard, 14, edit rng)
  heard[132] = click
  reception = receive(heard, qam16_8, message.size)
  for symbol in 256..3008 { expect not reception.is_symbol_erased(symbol) }
  expect reception.best_guess[128..] == message[128..]
}

test "a few clicks of any loudness leave a long frame's other runs their bits and their trust" {
  format = Format { modulation: each(Modulation.all), pilot_spacing: each(1, 2, 8, 32) }
  var rng = random.new(each(0..25))
  (runs, stride) = (40, 16 * format.pilot_spacing + 4)
  run_bytes = 2 * format.modulation.bits * format.pilot_spacing
  message = rng.bytes(runs * run_bytes)
  var heard = heard_frame(message, format, faint_path)
  air.add_noise(edit heard, u16(41 / format.modulation.top_level), edit rng)

  // Most of the clicks are in pilots.
  clicks = List.filled_by(1 + rng.below(3), _ => {
    min(rng.below(runs + 1) * stride + rng.below(6), heard.size - 1)
  })

  for t in clicks { heard[t] = drawn_click(edit rng) }
  reception = receive(heard, format, message.size)
  for run in 0..runs {
    if clicks.any(t => run * stride <= t < (run + 1) * stride + 4) { continue }
    (start, end) = (run * run_bytes, (run + 1) * run_bytes)
    expect reception.best_guess[start..end] == message[start..end]
    expect reception.confidences[8 * start..8 * end].all(confidence => confidence >= 55)
  }
}

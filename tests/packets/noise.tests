// Sends packets through steady paths, in noise.

import alamouti { Format, Modulation, receive_packet }
import random
import ../../air { Gain, Gains }
import ../helpers/links { heard_packet, one_path }

// Counts the drawn messages that arrive in noise. None may be wrong.
fn arrivals(count: Int, size: Size, format: Format, gains: Gains, deviation: u16) -> Int {
  var rng = random.new(size), arrived = 0
  for _ in 0..count {
    message = rng.bytes(size)
    var heard = heard_packet(message, format, gains)
    air.add_noise(edit heard, deviation, edit rng)
    if receive_packet(heard).outcome is :arrived(bytes, _) {
      expect bytes == message
      arrived += 1
    }
  }

  arrived
}

test "QPSK packets arrive in the most noise that the advice allows" {
  set_time_limit(120s)
  format = Format { modulation: :qpsk, pilot_spacing: 8 }
  expect arrivals(100, 1500, format, one_path, 512) >= 99
  expect arrivals(1, 65_535, format, one_path, 512) == 1
}

test "packets of every format and size arrive in the most noise that the advice allows" {
  set_time_limit(120s)
  format = Format { modulation: each(Modulation.all), pilot_spacing: each(1, 32) }
  (gains, magnitude) = each(
    (one_path, 2048),
    (Gains { first: Gain.polar(0.0442, 1.0), second: Gain.polar(0.0442, 2.5) }, 512),
  )
  deviation = u16(magnitude / 4 / format.modulation.top_level)
  for (count, size) in [(100, 0), (100, 12), (100, 200), (20, 1500), (1, 65_535)] {
    expect 100 * arrivals(count, size, format, gains, deviation) >= 99 * count
  }
}

test "no packet's message is wrong in noise that loses some packets" {
  format = Format { modulation: each(Modulation.all), pilot_spacing: 4 }
  deviation = if format.modulation is :bpsk { 1150 } else { 850 / format.modulation.top_level }
  expect 0 < arrivals(100, 200, format, one_path, u16(deviation)) < 100
}

// When an antenna is cut off or comes back, no message is better than a wrong one.

import alamouti { Format, Modulation, Reception, Sample, max_power, receive, send }
import math { tau }
import random
import ../air { Gain, Gains }
import ./link { one_path, reading }
import ./trust { tally }

// The first path has this gain until the cut, and the second keeps a gain of 0.25.
fn through_cut(message: [u8], format: Format, first: Gain, cut: Int) -> List<Sample> {
  air.carry(send(message, format, max_power), at => {
    if at < cut { Gains { ..one_path, first } } else { one_path }
  })
}

fn is_wrong(reception: Reception, message: [u8]) -> Bool {
  reception.message() is some(bytes) and bytes != message
}

test "cutting off the weaker antenna gives the message or none, and no trusted wrong bit" {
  (modulation, gain, angle) = each((Modulation.qam16, 0.1, 0.8), (:qam64, 0.06, 2.4))
  format = Format { modulation, pilot_spacing: 2 }
  for t in 0..format.frame_size(reading.size) {
    heard = through_cut(reading, format, Gain.polar(gain, angle), t)
    expect not is_wrong(receive(heard, format, reading.size), reading)
    expect tally(reading, format, heard).trusted_wrong == 0
  }
}

test "no drawn cut gives a wrong message, at the strengths that are hardest to notice" {
  (modulation, gain) = each((Modulation.qpsk, 0.25), (:qam16, 0.1), (:qam64, 0.06))
  format = Format { modulation, pilot_spacing: 2 }
  var rng = random.new(1)
  for _ in 0..1500 {
    (message, first) = (rng.bytes(200), Gain.polar(gain, tau * rng.float()))
    heard = through_cut(message, format, first, rng.below(format.frame_size(200)))
    expect not is_wrong(receive(heard, format, 200), message)
  }
}

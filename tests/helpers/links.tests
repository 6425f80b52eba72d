// The link that the tests of packets use, unless they say otherwise.

import alamouti { Format, Outcome, Sample, max_power, receive_packet, send_packet }
import ../../air { Gain, Gains }

pub const reading = "row 7 is dry"
pub const sturdiest = Format { modulation: :bpsk, pilot_spacing: 1 }
pub const silence = Sample { re: 0, im: 0 }

// The first path is blocked, and the second has a magnitude of 2,048.
pub const one_path = Gains { first: air.blocked, second: Gain.polar(0.25, 0.0) }

pub fn heard_packet(
  message: [u8],
  format: Format,
  gains: Gains = one_path,
  number: Int = 0,
) -> List<Sample> {
  air.carry(send_packet(message, format, max_power, number), _ => gains)
}

// Did this message arrive, in a packet that took all of the samples?
pub fn arrives(heard: [Sample], message: [u8], level: Int = 128) -> Bool {
  receive_packet(heard, level).outcome == Outcome.arrived(copy message, heard.size)
}

// The messages, formats and simulated links that the tests of frames and packets share.

import alamouti { Format, Instant, Outcome, Sample, max_power, receive_packet, send, send_packet }
import random { Rng }
import ../../air { Gain, Gains }

pub const reading = "row 7 is dry"

pub const sturdiest = Format { modulation: :bpsk, pilot_spacing: 1 }
pub const qpsk_4 = Format { modulation: :qpsk, pilot_spacing: 4 }
pub const qam16_8 = Format { modulation: :qam16, pilot_spacing: 8 }
pub const qam16_32 = Format { modulation: :qam16, pilot_spacing: 32 }

// The first path is blocked, and the second has a magnitude of 2,048, or of 410 if it's faint.
pub const one_path = Gains { first: air.blocked, second: Gain.polar(0.25, 0.0) }
pub const faint_path = Gains { first: air.blocked, second: Gain.polar(0.05, 0.0) }

// These have a magnitude of 4,095 together.
pub const two_paths = Gains { first: Gain.polar(0.3, 1.0), second: Gain.polar(0.4, -2.0) }

pub const both_clear = Gains { first: air.clear, second: air.clear }
pub const both_blocked = Gains { first: air.blocked, second: air.blocked }

pub const silence = Sample { re: 0, im: 0 }
pub const click = Sample { re: 8000, im: 0 }

pub fn heard_frame(message: [u8], format: Format, gains: Gains = one_path) -> List<Sample> {
  air.carry(send(message, format, max_power), _ => gains)
}

pub fn heard_packet(
  message: [u8],
  format: Format,
  gains: Gains = one_path,
  number: Int = 0,
) -> List<Sample> {
  air.carry(send_packet(message, format, max_power, number), _ => gains)
}

// The paths have a magnitude of 4,095 together, and turn by `speed` radians in each instant.
pub fn through_turning(sent: [Instant], speed: F64) -> List<Sample> {
  air.carry(sent, at => {
    angle = speed * F64(at)
    Gains { first: Gain.polar(0.3, angle), second: Gain.polar(0.4, angle + 1.0) }
  })
}

// The gap may run past the end.
pub fn with_gap(clean: [Sample], start: Int, length: Int) -> List<Sample> {
  var heard = copy clean
  heard[start..min(start + length, heard.size)].fill(silence)
  heard
}

// A sample of any loudness, from silence to the most that there can be.
pub fn drawn_click(edit rng: Rng) -> Sample {
  reach = 1 << (5 + rng.below(11))
  Sample { re: i16(rng.below(2 * reach) - reach), im: i16(rng.below(2 * reach) - reach) }
}

// A sample whose parts are mostly at the edges of their range, or next to 0.
pub fn drawn_extreme(edit rng: Rng) -> Sample {
  parts: [i16; 6] = [-32_768, -32_767, -1, 0, 12_345, 32_767]
  Sample { re: parts[rng.below(6)], im: parts[rng.below(6)] }
}

// Did this message arrive, in a packet that took all of the samples?
pub fn arrives(heard: [Sample], message: [u8], level: Int = 128) -> Bool {
  receive_packet(heard, level).outcome == Outcome.arrived(copy message, heard.size)
}

pub fn arrives_as(heard: [Sample], message: [u8], number: Int, level: Int = 128) -> Bool {
  arrives(heard, message, level) and receive_packet(heard, level).header?.number == number
}

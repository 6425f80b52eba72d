// Simulates the two paths from the antennas to the receiver, and the receiver's noise.

pub module

must only panic explicitly

import random { Rng }
import ./alamouti { Instant, Modulation, Paths, PowerLimit, Sample }
import ./src/constellation { unit_within }

// The gain that leaves a signal as it was.
pub const unity = 1 << gain_bits
const gain_bits = 14

// Neither part of a gain is more than unity, and that keeps a frame from overloading the receiver.
pub type GainPart = Int where -unity <= it <= unity

// The complex number that a path multiplies its antenna's signal by.
pub data Gain { re: GainPart, im: GainPart }
pub data Gains { first: Gain, second: Gain }

pub const clear: Gain = Gain { re: unity, im: 0 }
pub const blocked: Gain = Gain { re: 0, im: 0 }

// Returns the gain that scales a signal's amplitude by a fraction, and turns it by an angle.
pub fn Gain.polar(fraction: F64, radians: F64) -> Gain {
  Gain { re: gain_part(fraction * radians.cos()), im: gain_part(fraction * radians.sin()) }
}

fn gain_part(fraction: F64) -> GainPart {
  (fraction * F64(unity)).round().to_int(-unity, unity) else panic("a gain must be from -1 to 1")
}

// Returns what the receiver hears of a frame, without noise. gains_at is given each instant's
// position in the frame.
pub fn carry(frame: [Instant], gains_at: fn(Int) -> Gains) -> List<Sample> {
  List.filled_by(frame.size, at => gains_at(at).arrival(frame[at]))
}

// Returns what the receiver hears of one instant, to the nearest whole number.
pub fn Gains.arrival(self, sent: Instant) -> Sample {
  (h, x, k, y) = (@first, sent.first, @second, sent.second)
  re = h.re * x.re - h.im * x.im + k.re * y.re - k.im * y.im
  im = h.re * x.im + h.im * x.re + k.re * y.im + k.im * y.re
  Sample { re: clip((re + unity / 2) >> gain_bits), im: clip((im + unity / 2) >> gain_bits) }
}

// Returns the true paths, for a receiver that's to know them without estimating.
pub fn Gains.paths(self, modulation: Modulation, power_limit: PowerLimit) -> Paths {
  peak = Sample { re: i16(unit_within(power_limit, modulation) * modulation.top_level), im: 0 }
  nothing = Sample { re: 0, im: 0 }
  Paths {
    first: @arrival(Instant { first: peak, second: nothing }),
    second: @arrival(Instant { first: nothing, second: peak }),
  }
}

// Adds Gaussian noise, with this standard deviation on each part of each sample.
pub fn add_noise(edit samples: [Sample], deviation: u16, edit rng: Rng) {
  for edit sample in samples {
    (re, im) = rng.normal32_pair()
    sample = Sample { re: disturb(sample.re, re, deviation), im: disturb(sample.im, im, deviation) }
  }
}

fn disturb(part: i16, normal: F32, deviation: u16) -> i16 {
  noisy = F64(part) + F64(normal) * F64(deviation)
  i16(noisy.round().to_int_clamped(i16.min_value(), i16.max_value()))
}

// A signal that's too loud is clipped, as it is by a real receiver's converter.
fn clip(part: Int) -> i16 { i16(part.clamp(i16.min_value(), i16.max_value())) }

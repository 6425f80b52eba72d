// Chooses the format of the next frame from what the receiver measured of the last one.

import ./constellation { Modulation }
import ./layout { Format, Spacing, max_spacing, squared_span }
import ./noise { Energy, Noise }

pub data Quality {
  // The power of both paths together, at the group of pilots where it was least.
  weakest_power: Energy,

  // The noise that the pilots showed, and the noise that the data's own scatter showed.
  pilot_noise: Noise,
  data_noise: Noise,

  // The squared distance that the paths moved in the run where they moved most.
  largest_move: Energy,

  // The spacing that was really used, which is less than the format's if the message was short.
  longest_run: Spacing,
  has_erasures: Bool,

  // Some block's symbols landed all over the place. Their scatter then stops growing, however bad
  // the link is, so data_noise is only the least that there could be.
  has_unreadable_block: Bool = false,

  // Neither path was usable at the first pilots. An empty message has no erasures to show that.
  has_unusable_start: Bool = false,

  // At some group of pilots, neither path reached 1.1 times the usable level.
  has_marginal_pilots: Bool = false,

  // The frame was just one group of pilots, which can show far less noise than there is.
  has_no_data: Bool = false,
}

// Returns the measurements of two frames as if they were one. Noise is a mean, so it's weighted by
// the frames' lengths.
pub fn joined(a: Quality, a_length: Int, b: Quality, b_length: Int) -> Quality {
  require 1 <= a_length <= 1 << 24, 1 <= b_length <= 1 << 24

  length = a_length + b_length
  Quality {
    weakest_power: min(a.weakest_power, b.weakest_power),
    pilot_noise: (a.pilot_noise * a_length + b.pilot_noise * b_length) / length,
    data_noise: (a.data_noise * a_length + b.data_noise * b_length) / length,
    largest_move: max(a.largest_move, b.largest_move),
    longest_run: max(a.longest_run, b.longest_run),
    has_erasures: a.has_erasures or b.has_erasures,
    has_unreadable_block: a.has_unreadable_block or b.has_unreadable_block,
    has_unusable_start: a.has_unusable_start or b.has_unusable_start,
    has_marginal_pilots: a.has_marginal_pilots or b.has_marginal_pilots,
    has_no_data: a.has_no_data and b.has_no_data,
  }
}

// A level has to be four deviations of the noise from its boundary, which noise crosses about three
// times in 100,000. That leaves room for error in the measurements.
const deviations_to_boundary = 4

pub const sturdiest = Format { modulation: :bpsk, pilot_spacing: 1 }

pub fn advise(quality: Quality) -> Format {
  claim if quality.has_erasures or quality.has_unusable_start { result == sturdiest }
  claim if quality.has_unreadable_block or quality.has_no_data { result.modulation == :bpsk }
  claim if quality.has_marginal_pilots { result.modulation.bits <= 2 }
  claim result.pilot_spacing <= 2 * quality.longest_run

  if quality.has_erasures or quality.has_unusable_start { return sturdiest }
  noise = max(quality.pilot_noise, quality.data_noise)
  modulation: Modulation = if quality.has_unreadable_block or quality.has_no_data {
    :bpsk
  } else if quality.has_marginal_pilots {
    // Levels are whole numbers, so a denser modulation's pilots can be weaker, and get it erased.
    if can_carry(quality, noise, :qpsk) { :qpsk } else { :bpsk }
  } else {
    densest_modulation(quality, noise)
  }

  Format { modulation, pilot_spacing: widest_spacing(quality, modulation) }
}

fn densest_modulation(quality: Quality, noise: Noise) -> Modulation {
  if can_carry(quality, noise, :qam64) { return :qam64 }
  if can_carry(quality, noise, :qam16) { return :qam16 }
  if can_carry(quality, noise, :qpsk) { return :qpsk }
  :bpsk
}

// The signal has to be strong enough, and the closest pilots have to be able to follow the paths.
fn can_carry(quality: Quality, noise: Noise, modulation: Modulation) -> Bool {
  reach = deviations_to_boundary * Int(modulation.top_level)
  quality.weakest_power >= reach * reach * noise
    and can_follow(quality, quality.largest_move / 2, modulation, 1)
}

fn widest_spacing(quality: Quality, modulation: Modulation) -> Spacing {
  claim result <= 2 * quality.longest_run

  // Noise alone makes the paths seem to move by one variance on average, and seldom by four.
  real_move = max(quality.largest_move - 4 * quality.pilot_noise, 0)

  // A quiet frame says little about runs that are far longer, so the spacing grows by steps.
  limit = if pilots_missed_something(quality) {
    quality.longest_run / 2
  } else {
    2 * quality.longest_run
  }

  for spacing in reverse 2..=min(limit, max_spacing) {
    if can_follow(quality, real_move, modulation, spacing) { return spacing }
  }

  1
}

// Paths that turn a whole circle in each run look steady to the pilots, but the data shows it.
fn pilots_missed_something(quality: Quality) -> Bool {
  quality.data_noise > 4 * quality.pilot_noise
    and densest_modulation(quality, quality.data_noise)
      != densest_modulation(quality, quality.pilot_noise)
}

// If the paths turn by θ in a run, a straight line strays from them by θ²/8. Keeping θ² under
// 1 / (4 × top_level) holds that to about a twentieth of the way from a corner to its boundary.
fn can_follow(quality: Quality, move: Energy, modulation: Modulation, spacing: Spacing) -> Bool {
  4 * Int(modulation.top_level) * move * squared_span(spacing)
    <= quality.weakest_power * squared_span(quality.longest_run)
}

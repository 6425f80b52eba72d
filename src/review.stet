// Looks again at a run whose data shows that its pilots may have missed something, such as a fade
// or a turn that came and went between them.
//
// A confidence supposes that the paths are right, and that the rest is noise. If they're wrong, a
// symbol can land squarely on another level, so the bits near it mustn't be trusted at all.

import ./background { Background, Clearance }
import ./block
import ./constellation { Modulation }
import ./erasure { Level }
import ./layout { Spacing, block_size, max_spacing }
import ./noise { Noise }
import ./pair { Sample }
import ./pilots { Track }
import ./readings { Readings }
import ./scatter { Scatter }

// The run is the last that was read, and has a Scatter for each of its blocks.
pub fn review(
  edit readings: Readings,
  samples: [Sample],
  scatters: [Scatter],
  track: Track,
  edit background: Background,
  usable_level: Level,
) {
  require samples.size == scatters.size * block_size, scatters.size <= readings.erased_pairs.size
  require 1 <= scatters.size <= max_spacing

  claim readings.only_erases_from(old readings)
  claim readings.has_lost_track == (old readings.has_lost_track or Readings.distrust called)

  blocks = scatters.size
  first = readings.erased_pairs.size - blocks
  excuses = background.excuses(track, blocks)
  (still_noise, shown) = (excuses.for_blur, excuses.for_straying)
  has_erasures = readings.erased_pairs[first..].any(pairs => pairs != 0)

  // Doubt erases nothing, so that a packet keeps the run's best guess.
  if may_hide_a_cut(scatters, readings.modulation, track, excuses.for_doubt) {
    readings.distrust(first, first + blocks)
  }

  // Most runs are only noisy, and the rest of this would change nothing in them.
  is_suspect =
    scatters.any(each => each.is_blurred() or each.has_stray_pair(readings.modulation, shown))
  if not is_suspect and not has_erasures { return }

  run_noise = max(shown, noise.of_straying(track))
  astray = astray_span(scatters, readings.modulation, run_noise, still_noise, excuses.most_hidden)

  // Paths that turn about a whole circle between pilots look steady, but blur most of the run.
  blurred = scatters.count(each => each.is_blurred() and each.noise > 4 * still_noise)
  if 2 * max(astray.end - astray.start, blurred) > blocks {
    readings.distrust(first, first + blocks)
  } else if astray.start < astray.end {
    readings.distrust(first + astray.start, first + astray.end)
  }

  // A faded pair can look just like a good one on lower levels. So once a run shows any sign of a
  // fade, every pair that might have been in it is erased.
  if astray.start < astray.end or has_erasures {
    for at in 0..blocks {
      heard = samples[at * block_size..][..block_size]
      quiet = block.quiet_pairs(heard, usable_level, astray.start <= at < astray.end)
      if quiet != 0 { readings.erase(first + at, quiet) }
    }
  }
}

// Noise alone gives estimates of the paths too, with about half of its own power, and loud noise
// takes those over any fixed level. Are these estimates too close to the noise to tell them from
// it? The pilots may have been lucky, so the noise of the run's data counts as well.
pub inline fn is_drowned(
  track: Track,
  pilot_noise: Noise,
  total_noise: Int,
  blocks: Spacing,
  clearance: Clearance,
) -> Bool {
  require 0 <= total_noise <= blocks * noise.max_noise

  (start, end) = (noise.power_of(track.start), noise.power_of(track.end))
  16 * min(start, end) < clearance * pilot_noise
    or 8 * (start + end) * blocks < clearance * total_noise
}

// The pilots can't say whether a path grew or shrank smoothly or all at once. Once the change is
// over 1/√8 of the way to a boundary, the data has to bear the straight line out. That's half of
// what flips a bit, since a cut inside a group of pilots shows only part of its size.
fn may_hide_a_cut(
  scatters: [Scatter],
  modulation: Modulation,
  track: Track,
  expected: Noise,
) -> Bool {
  if not scatters.any(each => each.has_doubtful_pair(modulation, expected)) { return false }
  top = Int(modulation.top_level)
  weaker_end = min(noise.power_of(track.start), noise.power_of(track.end))
  growth = noise.growth(track)

  // Noise moves the estimates too, and a few groups can show far less of it than there is.
  8 * top * top * growth > weaker_end and growth > 12 * expected
}

// Some of a run's blocks, which is none of them if start isn't below end.
data Span { start: Size, end: Size }

// Returns a run's blocks from the first that's astray to the last. Those between may seem clean and
// still be wrong, since a constellation looks the same after a quarter turn.
fn astray_span(
  scatters: [Scatter],
  modulation: Modulation,
  run_noise: Noise,
  still_noise: Noise,
  most_noise: Noise,
) -> Span {
  claim result.end <= scatters.size

  // If the pilots showed less noise than there is, even the calmest block will have more. In a
  // short run that block may be the one with the fade, which mustn't count as its own excuse.
  calmest = scatters.min_by(each => each.noise) else return Span { start: 0, end: 0 }
  pair_noise = max(run_noise, min(2 * calmest.background_noise(modulation), most_noise))

  var span = Span { start: scatters.size, end: 0 }
  for at, each in scatters {
    // Scatter stops growing as a block becomes unreadable, so the worse it is, the less room it
    // gets. At its worst, the paths' movement is no excuse, since they may have gone the long way
    // round.
    is_astray = each.has_stray_pair(modulation, pair_noise)
      or (each.is_blurred() and each.noise > 8 * run_noise)
      or (each.is_unreadable() and 2 * each.noise > 5 * still_noise)
    if is_astray { span = Span { start: min(span.start, at), end: at + 1 } }
  }

  span
}

// Judges a run whose data shows that its pilots may have missed something, such as a fade, a cut or
// a turn that came and went between them.
//
// A confidence supposes that the paths are right, and that the rest is noise. If they're wrong, a
// symbol can land squarely on another level, so the bits near it mustn't be trusted at all.
//
// Each rule has a function here, under the name that README.md or NOTES.md gives it.

import ./background { Background, Clearance, Excuses }
import ./block
import ./constellation { Modulation }
import ./erasure { Level }
import ./layout { block_size, max_spacing }
import ./noise { Noise }
import ./pair { Sample }
import ./pilots { Track }
import ./readings { Readings }
import ./scatter { Findings, Scatter }

// What's known of a run once it's read. It has a Scatter for each of its blocks.
pub data Evidence {
  samples: [Sample],
  scatters: [Scatter],
  found: Findings,
  track: Track,
  are_paths_known: Bool,
  pilot_noise: Noise,
}

// The run is the last that was read.
pub fn review(
  edit readings: Readings,
  run: Evidence,
  edit background: Background,
  usable_level: Level,
) {
  require run.samples.size == run.scatters.size * block_size
  require 1 <= run.scatters.size <= min(max_spacing, readings.erased_pairs.size)
  require 0 <= run.found.total_noise <= run.scatters.size * noise.max_noise

  claim readings.only_erases_from(old readings)
  claim readings.has_lost_track == (old readings.has_lost_track or Readings.distrust called)

  (scatters, blocks, modulation) = (run.scatters, run.scatters.size, readings.modulation)
  first = readings.erased_pairs.size - blocks
  if is_drowned(run, background.clearance()) {
    readings.erase_blocks(first, first + blocks)
    return
  }

  excuses = background.excuses(run.track, blocks)
  is_suspect = may_be_astray_or_blurred(scatters, modulation, excuses)
  astray = if is_suspect { astray_span(scatters, modulation, run.track, excuses) } else { Span {} }

  // Losing track erases nothing, so that a packet keeps the run's best guess.
  is_all_lost = 2 * (astray.end - astray.start) > blocks
    or (is_suspect and is_mostly_blurred(scatters, excuses))
    or is_in_doubt(scatters, modulation, run.track, excuses)
  if is_all_lost {
    readings.distrust(first, first + blocks)
  } else if not astray.is_empty() {
    readings.distrust(first + astray.start, first + astray.end)
  }

  if run.found.has_erasures or not astray.is_empty() {
    erase_quiet_pairs(edit readings, first, run.samples, astray, usable_level)
  }
}

// Noise alone gives estimates of the paths too, with about half of its own power, and loud noise
// takes those over any fixed level. Are these estimates too close to the noise to tell them from
// it? The pilots may have been lucky, so the noise of the run's data counts as well.
inline fn is_drowned(run: Evidence, clearance: Clearance) -> Bool {
  require run.scatters.size <= max_spacing
  require 0 <= run.found.total_noise <= run.scatters.size * noise.max_noise

  if run.are_paths_known or not run.found.is_off_levels { return false }
  (start, end) = (noise.power_of(run.track.start), noise.power_of(run.track.end))
  16 * min(start, end) < clearance * run.pilot_noise
    or 8 * (start + end) * run.scatters.size < clearance * run.found.total_noise
}

// The pilots can't say whether a path grew or shrank smoothly or all at once. Once the change is
// over 1/√8 of the way to a boundary, the data has to bear the straight line out. That's half of
// what flips a bit, since a cut inside a group of pilots shows only part of its size.
fn is_in_doubt(
  scatters: [Scatter],
  modulation: Modulation,
  track: Track,
  excuses: Excuses,
) -> Bool {
  if not scatters.any(each => has_doubtful_pair(each, modulation, excuses.for_doubt)) {
    return false
  }

  top = Int(modulation.top_level)
  weaker_end = min(noise.power_of(track.start), noise.power_of(track.end))
  growth = noise.growth(track)

  // Noise moves the estimates too, and a few groups can show far less of it than there is.
  8 * top * top * growth > weaker_end and growth > 12 * excuses.for_doubt
}

// The worst miss has to be wide enough that a pair near it may be on the wrong levels. In BPSK and
// QPSK a wrong pair comes with wider misses, and the smooth fades that have to get through cause up
// to about a third of the way to a boundary.
inline fn has_doubtful_pair(scatter: Scatter, modulation: Modulation, excuse: Noise) -> Bool {
  percent = if modulation.top_level == 1 { 35 } else { 25 }
  100 * Int(scatter.worst_miss) > percent * scatter.mean_strength
    and scatter.has_miss_over(modulation, excuse, times: 3)
}

// This only saves time. Most runs are just noisy, and the next two rules would find nothing in
// them.
inline fn may_be_astray_or_blurred(
  scatters: [Scatter],
  modulation: Modulation,
  excuses: Excuses,
) -> Bool {
  scatters.any(each => each.is_blurred() or has_stray_pair(each, modulation, excuses.for_straying))
}

// Paths that turn about a whole circle between pilots look steady, but blur most of the run.
inline fn is_mostly_blurred(scatters: [Scatter], excuses: Excuses) -> Bool {
  2 * scatters.count(each => each.is_blurred() and each.noise > 4 * excuses.for_blur)
    > scatters.size
}

// Some of a run's blocks.
data Span { start: Size = 0, end: Size = 0 }

inline fn Span.is_empty(self) -> Bool { @start >= @end }

// Returns a run's blocks from the first that's astray to the last. Those between may seem clean and
// still be wrong, since a constellation looks the same after a quarter turn.
fn astray_span(
  scatters: [Scatter],
  modulation: Modulation,
  track: Track,
  excuses: Excuses,
) -> Span {
  claim result.end <= scatters.size

  block_excuse = max(excuses.for_straying, noise.of_straying(track))

  // If the pilots showed less noise than there is, even the calmest block will have more. In a
  // short run that block may be the one with the fade, which mustn't count as its own excuse.
  calmest = scatters.min_by(each => each.noise) else return Span {}
  pair_excuse =
    max(block_excuse, min(2 * calmest.background_noise(modulation), excuses.most_hidden))

  var span = Span { start: scatters.size, end: 0 }
  for at, each in scatters {
    // Scatter stops growing as a block becomes unreadable, so the worse it is, the less room it
    // gets. At its worst, the paths' movement is no excuse, since they may have gone the long way
    // round.
    is_astray = has_stray_pair(each, modulation, pair_excuse)
      or (each.is_blurred() and each.noise > 8 * block_excuse)
      or (each.is_unreadable() and 2 * each.noise > 5 * excuses.for_blur)
    if is_astray { span = Span { start: min(span.start, at), end: at + 1 } }
  }

  span
}

// Noise causes four times its average miss in under one pair in a million.
inline fn has_stray_pair(scatter: Scatter, modulation: Modulation, excuse: Noise) -> Bool {
  scatter.has_miss_over(modulation, excuse, times: 4)
}

// A faded pair can look just like a good one on lower levels. So once a run shows any sign of a
// fade, every pair that might have been in it is erased. The run starts at block `first`.
inline fn erase_quiet_pairs(
  edit readings: Readings,
  first: Size,
  samples: [Sample],
  astray: Span,
  usable_level: Level,
) {
  require first + samples.size / block_size <= readings.erased_pairs.size

  claim readings.only_erases_from(old readings)

  for at in 0..samples.size / block_size {
    heard = samples[at * block_size..][..block_size]
    quiet = block.quiet_pairs(heard, usable_level, astray.start <= at < astray.end)
    if quiet != 0 { readings.erase(first + at, quiet) }
  }
}

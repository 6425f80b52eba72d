// Measures the noise over all of a frame's pilots, since one group is too few samples to tell.

import ./constellation { Modulation }
import ./layout { Spacing, block_size, group_size, squared_span }
import ./noise { Energy, Noise }
import ./pair { Sample }
import ./pilots { Solved, Track }

type Clearance = Int where 16 <= it <= 80 * 7

pub type Background {
  samples: [Sample],
  modulation: Modulation,
  stride: Size,
  groups: Size,
  pub readonly noise: Noise,
  outliers: Outliers?,

  // In sixteenths, how many times the noise an estimate's power has to be, to be believed.
  clearance: Clearance,

  // A clean frame doesn't need this, so it's only measured when it's asked for.
  known_calm: Calm? = none,
} where samples.size >= group_size and stride >= group_size and groups >= 1

pub fn Background.new(samples: [Sample], modulation: Modulation, spacing: Spacing) -> Background {
  require samples.size >= group_size

  (last, stride) = (samples.size - group_size, group_size + spacing * block_size)
  groups = last.ceil_div(stride) + 1
  mismatches: List<Energy> =
    List.filled_by(groups, k => noise.mismatch_of(samples[min(k * stride, last)..][..group_size]))
  Background {
    samples,
    modulation,
    stride,
    groups,
    noise: mean_noise(modulation, mismatches),
    outliers: outliers_among(modulation, mismatches),
    clearance: (16 + 64 / groups) * modulation.top_level,
  }
}

fn mean_noise(modulation: Modulation, mismatches: [Energy]) -> Noise {
  if mismatches.is_empty() { return 1 }
  var total = i128(0)
  for mismatch in mismatches { total += mismatch }
  noise.of_pilots(modulation, Int(total / mismatches.size))
}

// A click or a jump inside one group can outweigh the noise of all the rest. A group is an outlier
// if its mismatch is over the limit, and other_noise is what the rest show.
data Outliers { limit: Int, other_noise: Noise }

// The limit goes by the median, which a few outliers can't move however loud they are. Going by a
// group's neighbors, as `calm` does, would miss some that are loud enough to drown a short frame.
fn outliers_among(modulation: Modulation, mismatches: [Energy]) -> Outliers? {
  // Most frames have none, which can be told without sorting.
  loudest = try mismatches.max()
  if 2 * mismatches.count(each => far_over(each) >= loudest) > mismatches.size { return none }

  // This is the lower of the middle two, so that one of just two groups can be an outlier.
  limit = far_over(mismatches.sorted()[(mismatches.size - 1) / 2])
  Outliers { limit, other_noise: mean_noise(modulation, mismatches.filter(each => each <= limit)) }
}

// The 8 is for rounding.
inline fn far_over(mismatch: Energy) -> Int { 16 * (mismatch + 8) }

pub fn Background.noise_without_outliers(self) -> Noise { @outliers?.other_noise else @noise }

// Returns the pilots' noise for the run whose first pilots start here. Outliers count only against
// the runs that they touch.
pub inline fn Background.noise_of_run(self, at: Size) -> Noise {
  outliers = @outliers else return @noise
  is_touched = [at, at + @stride].any(group => noise.mismatch_of(@group_at(group)) > outliers.limit)
  if is_touched { @noise } else { outliers.other_noise }
}

// Noise alone gives estimates of the paths too, with about half of its own power, and loud noise
// takes those over any fixed level. Are these estimates too close to the noise to tell them from
// it? The pilots may have been lucky, so the noise of the run's data counts as well.
pub inline fn Background.drowns(
  self,
  track: Track,
  pilot_noise: Noise,
  total_noise: Int,
  blocks: Spacing,
) -> Bool {
  require 0 <= total_noise <= blocks * noise.max_noise

  (start, end) = (noise.power_of(track.start), noise.power_of(track.end))
  16 * min(start, end) < @clearance * pilot_noise
    or 8 * (start + end) * blocks < @clearance * total_noise
}

// A few groups can show far less noise than there is. This is about the most that they could hide.
pub fn Background.most_noise(self, shown: Noise) -> Noise {
  noise.saturated(shown * (1 + 32 / @groups / @groups))
}

// The noise that the pilots show, leaving out any group that a fade has disturbed.
pub data Calm {
  noise: Noise,

  // Paths that turn quickly make a group's two pairs differ, just as noise does. This leaves out
  // what a steady turn explains, so that it can't excuse the scatter that the same turn causes.
  still_noise: Noise,
}

// Returns the noise, less what one run's move adds to it. With few groups, still_noise can take
// much of the real noise for a turn, but the move shows whether there was one.
pub fn Calm.noise_beside(self, modulation: Modulation, track: Track, blocks: Spacing) -> Noise {
  mismatch = noise.movement(track) / squared_span(blocks) * 4
  max(min(@still_noise, @noise), @noise - noise.of_pilots(modulation, mismatch))
}

pub fn Background.calm(edit self) -> Calm {
  if @known_calm is some(known) { return known }
  var first = Turn {}, second = Turn {}, total = i128(0)
  var earlier: Energy? = none, mismatch = noise.mismatch_of(@group_at(0))
  last = @samples.size - group_size
  for at in 0..last + @stride by @stride {
    invariant first.groups == second.groups and 4 * first.groups <= at
    invariant 0 <= total <= first.groups << 34

    later: Energy? = if at < last { noise.mismatch_of(@group_at(at + @stride)) } else { none }
    if not is_disturbed(earlier, mismatch, later) {
      group = @group_at(at)
      (before, after) = (pilots.solve(group[0], group[1]), pilots.solve(group[2], group[3]))
      first.add(before.0, after.0)
      second.add(before.1, after.1)
      total += mismatch
    }

    (earlier, mismatch) = (mismatch, later else break)
  }

  // The calmest group is never left out, though the prover can't see that.
  groups = max(first.groups, 1)
  shown = noise.of_pilots(@modulation, Int(total / groups))

  // Fitting the turns also takes out half of one group's worth of the noise.
  rest = max(shown - first.noise(@modulation) - second.noise(@modulation), 0)
  calm = Calm { noise: shown, still_noise: noise.saturated(rest + rest / (2 * groups - 1)) }
  @known_calm = calm
  calm
}

// The last run may be short, so the last group may come before its stride.
inline fn Background.group_at(self, at: Int) -> [Sample] {
  require at >= 0

  @samples[min(at, @samples.size - group_size)..][..group_size]
}

// A fade that starts or ends inside a group gives it a far greater mismatch than its neighbors
// have. Steady noise does that to under one group in a thousand.
inline fn is_disturbed(earlier: Energy?, mismatch: Energy, later: Energy?) -> Bool {
  match (earlier, later) {
    (some(a), some(b)) => mismatch > far_over(max(a, b))
    (some(only), none) | (none, some(only)) => mismatch > 4 * far_over(only)
    (none, none) => false
  }
}

// A least-squares fit of how fast one path turns from a group's first pair to its second.
type Turn { groups: Size = 0, sideways: i128 = 0, power: i128 = 0 }
  claim -(@groups << 35) <= @sideways <= @groups << 35 and 0 <= @power <= @groups << 37

inline fn Turn.add(edit self, before: Solved, after: Solved) {
  require @groups < 1 << 56

  claim @groups == old @groups + 1

  (re, im) = (before.re + after.re, before.im + after.im)
  @groups += 1
  @sideways += before.re * after.im - before.im * after.re
  @power += re * re + im * im
}

// Returns how much of the pilots' noise the turn explains.
fn Turn.noise(self, modulation: Modulation) -> Noise {
  if @groups == 0 { return 1 }
  (sideways, power) = (@sideways / @groups, @power / @groups)
  prove -(1 << 35) <= sideways <= 1 << 35
  noise.of_pilots(modulation, Int(min(sideways * sideways / (power + 1), 1 << 34)))
}

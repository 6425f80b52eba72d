// Measures the noise over all of a frame's pilots, since one group is too few samples to tell.
//
// A group's mismatch shows the noise, but a click, a jump or a fade inside the group raises it too.
// So each decision has its own noise, which leaves out what would mislead it:
//
//   decision                  noise              leaves out
//   the advice                frame_noise        nothing, so that the advice is cautious
//   confidences and drowning  run_noise          outliers, unless one touches the run
//   losing track              the run's Excuses  disturbed groups, and the paths' turning
//
// A loud group is an outlier if it stands out from the whole frame, and then it mustn't condemn the
// runs that it doesn't touch. It's disturbed if it stands out from its neighbors, and then it
// mustn't excuse the data that the same fade spoiled. Each of those has a part to itself.

part background_outliers, background_disturbed

import ./constellation { Modulation }
import ./layout { Spacing, block_size, group_size, squared_span }
import ./noise { Energy, Noise }
import ./pair { Sample }
import ./pilots { Solved, Track }

pub type Background {
  groups: Groups,
  modulation: Modulation,
  pub readonly frame_noise: Noise,

  // Each group's, in order.
  mismatches: List<Energy>,
  outliers: Outliers?,

  // A clean frame doesn't need this, so it's only measured when it's asked for.
  known_calm: Calm? = none,
} where mismatches.size == groups.count

pub fn Background.new(samples: [Sample], modulation: Modulation, spacing: Spacing) -> Background {
  require samples.size >= group_size

  stride = group_size + spacing * block_size
  groups = Groups { samples, stride, count: (samples.size - group_size).ceil_div(stride) + 1 }
  mismatches: List<Energy> = List.filled_by(groups.count, k => noise.mismatch_of(groups.at(k)))
  Background {
    groups,
    modulation,
    frame_noise: mean_noise(modulation, mismatches),
    outliers: outliers_among(modulation, mismatches),
    mismatches,
  }
}

// Returns the noise for the run whose first pilots start at this instant.
pub inline fn Background.run_noise(self, at: Size) -> Noise {
  outliers = @outliers else return @frame_noise
  group = at / @groups.stride
  is_touched =
    [group, group + 1].any(k => @mismatches.get(k) is some(each) and each > outliers.limit)
  if is_touched { @frame_noise } else { outliers.other_noise }
}

// How much noise can be blamed for a run's misses, under each of the rules for losing track.
pub data Excuses {
  // The noise of the undisturbed groups, less what this run's own move adds to it.
  for_straying: Noise,

  // The most that there could really be, if those groups were lucky.
  most_hidden: Noise,

  // A cut inside a group of pilots looks like noise there, so this leaves out the outliers too.
  for_doubt: Noise,

  // A whole circle between pilots shows no move, so this leaves out any steady turn instead.
  for_blur: Noise,
}

pub inline fn Background.excuses(edit self, track: Track, blocks: Spacing) -> Excuses {
  calm = @calm()
  shown = calm.less_move(@modulation, track, blocks)
  Excuses {
    for_straying: shown,
    most_hidden: noise.saturated(shown * calm.most_shortfall),
    for_doubt: min(shown, @outliers?.other_noise else @frame_noise),
    for_blur: calm.less_turn,
  }
}

inline fn Background.calm(edit self) -> Calm {
  if @known_calm is some(known) { return known }
  calm = Calm.of(@groups, @mismatches, @modulation)
  @known_calm = calm
  calm
}

// In sixteenths, how many times the noise an estimate's power has to be, not to be drowned.
pub type Clearance = Int where 16 <= it <= 80 * 7

// This is 1 + 4 / groups, and more for a modulation whose levels are closer. The fewer the groups,
// the likelier they are to show too little noise. In BPSK, noise alone would clear a factor of 1 at
// one group in 9 if there are two, but at one in 33 in a long frame. The 4 / groups holds that to
// under one in 100 for up to eight groups, and costs a long frame next to nothing.
pub inline fn Background.clearance(self) -> Clearance {
  (16 + 64 / @groups.count) * @modulation.top_level
}

// Returns about how many times the noise that a few groups show there could really be. It's a fit
// to their luck: two groups show under a ninth of the noise once in 900 times, and three under a
// quarter, or four under a third, about once in 200. From six on it's 1, since they seldom show
// under half, and the rule for a stray pair has room for that.
fn most_shortfall(groups: Count) -> Shortfall { 1 + 32 / groups / groups }

type Shortfall = Int where 1 <= it <= 33

// A frame's groups of pilots, which start every `stride` instants.
data Groups { samples: [Sample], stride: Size, count: Count }
  where samples.size >= group_size
    and stride >= group_size
    and (count - 1) * stride <= samples.size + stride

type Count = Size where it >= 1

// The last run may be short, so the last group may come before its stride.
inline fn Groups.at(self, index: Size) -> [Sample] {
  require index < @count

  @samples[min(index * @stride, @samples.size - group_size)..][..group_size]
}

fn mean_noise(modulation: Modulation, mismatches: [Energy]) -> Noise {
  if mismatches.is_empty() { return 1 }
  var total = i128(0)
  for mismatch in mismatches { total += mismatch }
  noise.of_pilots(modulation, Int(total / mismatches.size))
}

// A mismatch over this stands out from the one that's given. The 8 is for rounding.
inline fn far_over(mismatch: Energy) -> Int { 16 * (mismatch + 8) }

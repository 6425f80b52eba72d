// A disturbed group of pilots is one that's far louder than its neighbors.
//
// A fade that starts or ends inside a group does that, and its mismatch mustn't then excuse the
// data that the same fade spoiled. A burst of noise over several groups is a real excuse, and still
// counts, where the rule for outliers would leave it out.

part of background

// Steady noise does this to under one group in a thousand.
inline fn is_disturbed(mismatches: [Energy], index: Size) -> Bool {
  require index < mismatches.size

  mismatch = mismatches[index]
  match (mismatches.get(index - 1), mismatches.get(index + 1)) {
    (some(a), some(b)) => mismatch > far_over(max(a, b))
    (some(only), none) | (none, some(only)) => mismatch > 4 * far_over(only)
    (none, none) => false
  }
}

// What the groups that aren't disturbed show.
data Calm {
  noise: Noise,

  // Paths that turn quickly make a group's two pairs differ, just as noise does. This leaves out
  // what a steady turn explains, so that it can't excuse the scatter that the same turn causes.
  less_turn: Noise,
  most_shortfall: Shortfall,
}

fn Calm.of(groups: Groups, mismatches: [Energy], modulation: Modulation) -> Calm {
  require mismatches.size == groups.count

  var first = Turn {}, second = Turn {}, total = i128(0)
  for index, mismatch in mismatches {
    invariant 0 <= total <= first.groups << 34

    if is_disturbed(mismatches, index) { continue }
    group = groups.at(index)
    (before, after) = (pilots.solve(group[0], group[1]), pilots.solve(group[2], group[3]))
    first.add(before.0, after.0)
    second.add(before.1, after.1)
    total += mismatch
  }

  // The calmest group is never left out, though the prover can't see that.
  count = max(first.groups, 1)
  shown = noise.of_pilots(modulation, Int(total / count))

  // Fitting the turns also takes out half of one group's worth of the noise.
  rest = max(shown - first.noise(modulation) - second.noise(modulation), 0)
  Calm {
    noise: shown,
    less_turn: noise.saturated(rest + rest / (2 * count - 1)),
    most_shortfall: most_shortfall(groups.count),
  }
}

// Returns the noise, less what one run's move adds to it. With few groups, less_turn can take much
// of the real noise for a turn, but the move shows whether there was one.
fn Calm.less_move(self, modulation: Modulation, track: Track, blocks: Spacing) -> Noise {
  mismatch = noise.movement(track) / squared_span(blocks) * 4
  max(min(@less_turn, @noise), @noise - noise.of_pilots(modulation, mismatch))
}

// A least-squares fit of how fast one path turns from a group's first pair to its second.
type Turn { groups: Size = 0, sideways: i128 = 0, power: i128 = 0 }
  claim -(@groups << 35) <= @sideways <= @groups << 35 and 0 <= @power <= @groups << 37

inline fn Turn.add(edit self, before: Solved, after: Solved) {
  require @groups < 1 << 56

  claim @groups == old @groups + 1

  (re, im) = (before.re + after.re, before.im + after.im)
  @groups += 1
  @sideways += before.re * after.im - before.im * after.re
  @power += re * re + im * im
}

// Returns how much of the pilots' noise the turn explains.
fn Turn.noise(self, modulation: Modulation) -> Noise {
  if @groups == 0 { return 1 }
  (sideways, power) = (@sideways / @groups, @power / @groups)
  prove -(1 << 35) <= sideways <= 1 << 35
  noise.of_pilots(modulation, Int(min(sideways * sideways / (power + 1), 1 << 34)))
}

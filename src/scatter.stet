// Judges from the data's own scatter whether the pilots missed something, such as a fade or a turn
// that came and went between two groups of them.
//
// A confidence supposes that the paths are right, and that the rest is noise. If they're wrong, a
// symbol can land squarely on another level, so the bits near it mustn't be trusted at all.

import ./background { Background }
import ./constellation { Modulation }
import ./noise { Noise }
import ./pair { Strength }

// A pair is on its levels if it misses them by at most an eighth of the way to a boundary. The rest
// of this allows for rounding, so that steady paths with no noise never take a pair off them.
pub inline fn is_on_levels(miss: u32, strength: Strength) -> Bool {
  miss <= u32(strength) / 8 + 192
}

// How far a block's pairs landed from their levels, in the margins' scale.
pub data Scatter {
  // The largest miss of any pair that's off its levels and isn't erased, or 0 if there's none.
  worst_miss: u32 = 0,
  mean_miss: u32 = 0,
  mean_strength: Strength = 0,
}

pub inline fn Scatter.noise(self, modulation: Modulation) -> Noise {
  noise.of_data(modulation, @mean_miss, @mean_strength)
}

// Symbols that land anywhere at all miss by half of the way to a boundary, on average. At the most
// noise that the advice allows, they miss by a fifth.
pub inline fn Scatter.is_unreadable(self) -> Bool {
  @worst_miss > 0 and 8 * Int(@mean_miss) > 3 * Int(@mean_strength)
}

inline fn Scatter.is_blurred(self) -> Bool { 4 * Int(@mean_miss) > @mean_strength }

// Some of a run's blocks, which is none of them if start isn't below end.
pub data Span { start: Size, end: Size }

// Returns a run's blocks from the first that's astray to the last. Those between may seem clean and
// still be wrong, since a constellation looks the same after a quarter turn.
pub inline fn astray_span(
  blocks: [Scatter],
  modulation: Modulation,
  measured: Background,
  run_noise: Noise,
) -> Span {
  claim result.end <= blocks.size

  // A few groups of pilots can show far less noise than there is, and the calmest block tells us.
  var calmest = noise.max_noise
  for block in blocks { calmest = min(calmest, block.noise(modulation)) }
  most_hidden = measured.noise * (1 + 32 / measured.groups / measured.groups)
  pair_noise = max(run_noise, min(2 * calmest, most_hidden))

  var span = Span { start: blocks.size, end: 0 }
  for at, block in blocks {
    if block.worst_miss == 0 { continue }

    // Noise alone takes under one pair in a million this far.
    worst_noise = noise.of_data(modulation, block.worst_miss, block.mean_strength)
    has_stray_pair = worst_noise > 16 * pair_noise

    // Scatter stops growing as a block becomes unreadable, so the worse it is, the less room it
    // gets. At its worst, the paths' movement is no excuse, since they may have gone the long way
    // round.
    is_unexplained = (block.is_blurred() and block.noise(modulation) > 8 * run_noise)
      or (block.is_unreadable() and 2 * block.noise(modulation) > 5 * measured.noise)
    if has_stray_pair or is_unexplained { span = Span { start: min(span.start, at), end: at + 1 } }
  }

  span
}

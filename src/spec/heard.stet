// What a frame's samples say about each of its pairs, in the words of the receiver's claims.

import ../constellation { Margins, Modulation, to_margins, to_miss }
import ../erasure { Level, Thresholds, is_marginal, thresholds }
import ../layout { Format, Spacing, block_count, block_pairs }
import ../pair { Paths, Sample, combine, strength }
import ../pilots { Track, weight_of }
import ../scatter { is_on_levels }
import ./places { block_start, group_after, group_before, run_length }

// What one pair says, before the rest of its run is taken into account.
pub spec data Verdict { is_lost: Bool, is_on_levels: Bool, margins: Margins }

pub spec fn Verdict.is_clean(self) -> Bool { not @is_lost and @is_on_levels }

pub spec fn judge(
  modulation: Modulation,
  limits: Thresholds,
  paths: Paths,
  early: Sample,
  late: Sample,
) -> Verdict {
  opaque

  axes = combine(paths, early, late)
  Verdict {
    is_lost: limits.erases(modulation, paths, early, late),
    is_on_levels: is_on_levels(to_miss(modulation, axes, strength(paths)), strength(paths)),
    margins: to_margins(modulation, axes, strength(paths)),
  }
}

// The receiver's arguments.
pub spec data Heard {
  samples: List<Sample>,
  modulation: Modulation,
  spacing: Spacing,
  blocks: Int,
  level: Level,
  known_paths: Paths?,
}

pub spec fn Heard.of(
  samples: [Sample],
  format: Format,
  message_size: Size,
  level: Level,
  known_paths: Paths?,
) -> Heard {
  Heard {
    samples,
    modulation: format.modulation,
    spacing: format.pilot_spacing,
    blocks: block_count(format.modulation, message_size),
    level,
    known_paths,
  }
}

pub spec fn Heard.sample(self, at: Int) -> Sample { @samples.get(at) else Sample { re: 0, im: 0 } }

// The paths at the group of pilots that starts here.
pub spec fn Heard.paths_at(self, at: Int) -> Paths {
  @known_paths
    else pilots.estimate([@sample(at), @sample(at + 1), @sample(at + 2), @sample(at + 3)])
}

// The paths at the two ends of a block's run.
pub spec fn Heard.track(self, block: Int) -> Track {
  Track {
    start: @paths_at(group_before(@spacing, block)),
    end: @paths_at(group_after(@spacing, @blocks, block)),
  }
}

// The paths are marginal at the first pilots, or at those after one of the first `blocks` blocks.
pub spec fn Heard.has_marginal_pilots(self, blocks: Int) -> Bool {
  is_marginal(@level, @paths_at(0))
    or any block in 0..blocks { is_marginal(@level, @track(block).end) }
}

// The paths at one of a block's pairs.
pub spec fn Heard.paths(self, block: Int, lane: Int) -> Paths {
  paths_along(
    @track(block),
    block % @spacing * block_pairs + lane,
    run_length(@spacing, @blocks, block) * block_pairs,
  )
}

pub spec fn paths_along(track: Track, position: Int, pairs: Int) -> Paths {
  if 0 <= position < pairs <= 256 {
    track.at(weight_of(i32(position), i32(pairs)))
  } else {
    track.start
  }
}

pub spec fn Heard.verdict(self, block: Int, lane: Int) -> Verdict {
  at = block_start(@spacing, block) + 2 * lane
  limits = thresholds(@level, @modulation, @track(block))
  judge(@modulation, limits, @paths(block, lane), @sample(at), @sample(at + 1))
}

// No pair of the frame is lost or off its levels.
pub spec fn Heard.is_clean(self) -> Bool {
  every block in 0..@blocks {
    every lane in 0..block_pairs { @verdict(block, lane).is_clean() }
  }
}

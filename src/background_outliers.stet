// An outlier is a group of pilots that's far louder than the frame's median group.
//
// A click or a jump inside one group can outweigh the noise of all the rest, and would drown every
// run. A few outliers can't move the median, however loud they are. Going by a group's neighbors,
// as the rule for disturbed groups does, would miss some that are loud enough to drown a short
// frame.

part of background

// A group is an outlier if its mismatch is over the limit, and other_noise is what the rest show.
data Outliers { limit: Int, other_noise: Noise }

fn outliers_among(modulation: Modulation, mismatches: [Energy]) -> Outliers? {
  // Most frames have none, which can be told without sorting.
  loudest = try mismatches.max()
  if 2 * mismatches.count(each => far_over(each) >= loudest) > mismatches.size { return none }

  // This is the lower of the middle two, so that one of just two groups can be an outlier.
  limit = far_over(mismatches.sorted()[(mismatches.size - 1) / 2])
  Outliers { limit, other_noise: mean_noise(modulation, mismatches.filter(each => each <= limit)) }
}

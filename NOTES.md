# Notes

## Open questions
- **What kind of limit is the power limit?** We take the strictest reading: it holds at every instant, for both antennas together, and not just on average.
- **Is the usable level for each path, or for their sum?** SPEC.md says "both paths", so it's for each. Two paths that are just under it are erased, though together they might have been readable.
- **What counts as a fade that the receiver must notice?** It only hears the paths at its pilots. A fade that reaches a group of them is erased in full, but a brief and shallow one between two groups can be missed (see below).
- **How do the two ends agree?** SPEC.md has no header or return channel. So the caller tells the receiver a frame's format and size, and carries the advice back to the sender.

## Rules that always hold
1. With steady, known paths and no noise, I get back every bit that I sent, even if one antenna is completely blocked, as long as the other's path is usable.
2. My two antennas together never transmit more than my power limit.
3. When both paths are below the usable level, my symbols are marked as erased, and I'm never given a guess at them as if it were data.
4. Nothing that arrives over the air can crash my receiver.
5. A bit that I'm told to trust is seldom wrong.
6. A worse signal never gets me advice to send more bits in a symbol.

## Other rules
- A path is judged by the receiver's estimate, unless the caller gives the true one. So noise or rounding can put a path that's very near the usable level on either side of it.
- When in doubt, erase. If both paths are unusable at a group of pilots, the runs on both sides are erased whole. A pair is also erased if it's 9 dB quieter than the faintest that its paths could deliver, which heavy noise occasionally causes too.
- Both symbols of a pair are erased together, and padding counts among the symbols.
- A fade that starts and ends between two groups of pilots is only erased if it makes the pairs that quiet, or quieter than any usable path could. Otherwise it lowers their block's confidences.
- If most of a run's symbols are scattered far more than its pilots explain, all of its bits get a confidence of 0, but aren't erased. That catches paths that turn about a whole circle between pilots, except in heavy noise, where such bits can be wrong and still trusted.
- The advice looks at one frame, and goes by its weakest pilots. It picks the most bits that leave each level four deviations of noise from its boundary, and that the closest pilots could follow.
- A message that's shorter than the spacing counts as having been sent at the spacing that it filled, so short messages don't get advice for a wide one.
- An empty message is a frame of four pilots.
- Samples that are sent keep to 14 bits, so that two paths at full gain can't clip the receiver. That sets `max_power`.

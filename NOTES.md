# Notes

## Open questions
- **What kind of limit is the power limit?** We take the strictest reading: it holds at every instant, for both antennas together, and not just on average.
- **Is the usable level for each path, or for their sum?** SPEC.md says "both paths", so it's for each. Two paths that are just under it are erased, though together they might have been readable.
- **What counts as a fade that the receiver must notice?** No receiver can notice them all: 16-QAM's corners at a third of the gain are exactly the samples of another message through steady paths, which rule 1 says must be delivered. So rules 3 and 5 can't be absolute between two groups of pilots. We erase when the pilots show a fade or the data shows a sign of one. Noise can hide that sign, and README.md says how much it takes. A DC offset or a steady tone is likewise exactly a message, even with both paths blocked. Closing these would take a checksum in the frame.
- **Should data survive an antenna that's cut off suddenly?** SPEC.md guarantees it for steady paths, and we follow a fade that takes two runs or more. A sudden cut can get good pairs erased: with the other path at 2.5 times the level, that's 4% of BPSK frames at spacing 1, and 25% at spacing 8. Doing better would take estimating the paths from the data.
- **Should anything be trusted in heavy noise?** Past twice the noise that the advice allows, rule 5 fails among the few bits that are still trusted. Trusting none would throw away confidences that are mostly still right, so we keep them.
- **How do the two ends agree?** SPEC.md has no header or return channel. So the caller tells the receiver a frame's format and size, and carries the advice back to the sender.

## Rules that always hold
1. With steady paths and no noise, I get my whole message, even if one antenna is completely blocked, as long as the other's path is usable.
2. My two antennas together never transmit more than my power limit.
3. When both paths are below the usable level, my symbols are marked as erased, and I'm never given a guess at them as if it were data.
4. Nothing that arrives over the air can crash my receiver.
5. A bit that I'm told to trust is seldom wrong.
6. A worse signal never gets me advice to send more bits in a symbol.
7. I'm never given a message from a frame in which the receiver lost track.
8. On steady simulated paths with no noise, if my first BPSK frame arrives and I follow the advice, every later frame arrives. That first frame can't be empty, since an empty message arrives over any paths.

## Other rules
- A path is judged by the receiver's estimate, unless the caller gives the true one. So noise or rounding can put a path that's very near the usable level on either side of it.
- When in doubt, erase. If both paths are unusable at a group of pilots, the runs on both sides are erased whole. A pair is also erased if it's 9 dB quieter than the faintest that its paths could deliver, which heavy noise occasionally causes too.
- Both symbols of a pair are erased together, and padding counts among the symbols.
- A run is erased whole if its estimated paths can't be told from the noise. Their power at each end has to be above the pilots' noise, and on average above the data's, by a factor of 1 + 4 / the number of groups, times 3 for 16-QAM or 7 for 64-QAM. Paths that the caller gives are believed.
- A pair is off its levels if it misses them by over an eighth of the way to a boundary, after allowing for rounding. A run with no such pair and no erasure is taken as it is, so a fade that's shallower than that isn't noticed.
- A block is astray if one of its pairs, or the whole block, is further off its levels than noise explains. That noise leaves out the paths' turning, and any group of pilots that shows 16 times as much as both its neighbors, or 64 times its only one. Paths that turn excuse far less than paths that grow or shrink. Every bit from a run's first such block to its last gets a confidence of 0. If that's most of the run, or most of its blocks are blurred, as when the paths turn a whole circle between pilots, all of the run's bits do. Either way, the receiver has lost track. That doesn't change the advice.
- If a run has an erased pair or a block that's astray, every pair in it that's quiet enough to have come by unusable paths is erased too, even if it was good. That's a pair with a power under 9 × level², or among the blocks that are astray, one with such a sample. Louder pairs stay in the best guess.
- The advice looks at one frame, and goes by its weakest pilots. It picks the most bits that leave each level four deviations of noise from its boundary, and that the closest pilots could follow. If any block was unreadable, missing its levels by over 3/8 of the way to a boundary on average, it picks BPSK.
- If at any group of pilots neither path reaches 1.1 times the usable level, the advice is QPSK at most, even for an empty message. Exactly 1.1 times is enough. The spacing is then the one that suits the advised modulation. Levels are whole numbers, so at a low power limit a denser modulation's pilots can be weaker than BPSK's, and this covers the difference.
- A message that's shorter than the spacing counts as having been sent at the spacing that it filled, so short messages don't get advice for a wide one.
- An empty message is a frame of four pilots. It's never erased, so only its advice shows that the paths were unusable.
- Samples that are sent keep to 14 bits, so that two paths at full gain can't clip the receiver. That sets `max_power`.

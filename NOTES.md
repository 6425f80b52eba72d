# Notes

## Open questions
None.

## Rules that always hold
1. On steady paths with no noise, I get my whole message, in a plain frame or a packet, as long as one path is usable. The other may be completely blocked. Once a packet has arrived on such a link, following the advice loses no later packet. The same goes for plain frames, once a BPSK one that isn't empty has arrived.
2. At every instant, my two antennas together transmit no more than my power limit.
3. When both paths are below the usable level, I'm never given a guess as if it were data. A plain frame's symbols are marked as erased, and if that lasts throughout a packet, it doesn't arrive, even if it's empty. The level is for each path, and not for their sum. README.md gives the limits of noticing this.
4. Nothing that arrives over the air can crash or hang my receiver.
5. A bit that I'm told to trust is seldom wrong, within the limits that README.md gives, and I'm never given a message from a plain frame in which the receiver lost track.
6. A worse signal never gets me advice to send more bits in a symbol, and an empty plain frame never gets me advice for more than BPSK.
7. I'm given a packet's message only if it passes its check, and erasures or a loss of track don't withhold one that passes. The check covers the format, the size, the number and the whole message, even one that contains checksums, so a message never arrives under another packet's number. That number is from 0 to 65,535, and is read whenever the format and size are. Otherwise there's no number, which isn't the same as 0.
8. A packet survives any one jump of the paths or one gap when there's no noise. At least 99 in 100 survive the noise that the advice allows, even with one jump or click. README.md gives the terms.
9. A packet is at most 1.6 times as long as the plain frame, plus 500 instants, and its length doesn't depend on its number. Its first 300 instants give its header, and samples after its end change nothing.

## Other rules
### Erasing and losing track
- If both paths are unusable at a group of pilots, the runs on both sides are erased whole. A pair is also erased if it's 9 dB quieter than the faintest that its paths could deliver, which heavy noise occasionally causes too.
- Both symbols of a pair are erased together, and padding counts among the symbols.
- A pair is **off its levels** if it misses them by over an eighth of the way to a boundary, after allowing for rounding. A run with no such pair and no erasure is taken as it is, so a fade that's shallower than that isn't noticed.
- A group of pilots is an **outlier** if it shows over 16 times the noise of the frame's median group. For the confidences and for drowning, it counts only against the runs on either side of it.
- A group is **disturbed** if it shows over 16 times as much noise as both its neighbors, or 64 times its only one. Its noise never excuses a block that's astray or blurred, and neither does what the paths' turning adds to the pilots' noise.
- A run is **drowned,** and is erased whole, if its estimated paths can't be told from the noise. Their power at each end has to be above the pilots' noise, and on average above the data's, by a factor of 1 + 4 / the number of groups, times 3 for 16-QAM or 7 for 64-QAM.
- A block is **astray** if one of its pairs, or the whole block, is further off its levels than noise explains. Paths that turn excuse far less than paths that grow or shrink. Every bit from a run's first such block to its last gets a confidence of 0. If that's most of the run, or most of its blocks are **blurred,** as when the paths turn a whole circle between pilots, all of the run's bits do. Either way, the receiver has lost track.
- For a run to be **in doubt,** which README.md describes, the paths' change has to be over 3.5 deviations of the noise, and the pair has to be off its levels, by three times the noise's average miss. That noise leaves out outliers, as well as disturbed groups and the paths' turning. Doubt erases nothing.
- If a run has an erased pair or a block that's astray, every **quiet** pair in it is erased too, since it could have come by unusable paths. That's a pair with a power under 9 × level², or among the blocks that are astray, one with such a sample. So a sudden cut may get good pairs erased. Louder pairs stay in the best guess.

### The advice
- The advice goes by a frame's weakest pilots, and by the noise of all its groups. It picks the most bits that leave each level four deviations of noise from its boundary, and that the closest pilots could follow. If any block was unreadable, missing its levels by over 3/8 of the way to a boundary on average, it picks BPSK. A loss of track doesn't count.
- Exactly 1.1 times the usable level is enough to be advised more than QPSK. Under that, the spacing is the one that suits the advised modulation. The margin is there because levels are whole numbers, so at a low power limit a denser modulation's pilots can be weaker than BPSK's.
- A packet that arrived is advised as if its header and body were one frame, by the spacing that it really had, and whatever its number is.
- A message that's shorter than the spacing counts as having been sent at the spacing that it filled, so short messages don't get advice for a wide one.

### Edge cases
- A packet's header has BPSK's pilots. At a low power limit a denser body's can be weaker, and if they're unusable, the packet is damaged.
- An empty message is a frame of four pilots. It's never erased, so it arrives over any paths, and only its advice shows that they were unusable. That's spacing 1 if they were, and otherwise the spacing that suits BPSK.
- Samples that are sent keep to 14 bits, so that two paths at full gain can't clip the receiver. That sets `max_power`.

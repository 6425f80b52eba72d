# Notes

## Open questions
None.

## Rules that always hold
1. With steady paths and no noise, I get my whole message, even if one antenna is completely blocked, as long as the other's path is usable.
2. At every instant, my two antennas together transmit no more than my power limit, in a plain frame or a packet.
3. When both paths are below the usable level, a plain frame's symbols are marked as erased, and I'm never given a guess at them as if it were data. The level is for each path, and not for their sum.
4. Nothing that arrives over the air can crash or hang my receiver, of plain frames or of packets.
5. A bit that I'm told to trust is seldom wrong, up to the noise that README.md names.
6. A worse signal never gets me advice to send more bits in a symbol.
7. I'm never given a message from a plain frame in which the receiver lost track.
8. On steady simulated paths with no noise, if my first BPSK frame arrives and I follow the advice, every later frame arrives. That first frame can't be empty, since an empty message arrives over any paths.
9. I'm never given a packet's message unless it passes its check, which covers its whole message, size, format and number. So a message never arrives under another packet's number. Erasures and a loss of track don't withhold one that passes.
10. With steady paths, no noise and one usable path, every packet arrives whole. Once any packet has arrived, following the advice loses no other.
11. No packet arrives over paths that are both unusable throughout, even an empty one.
12. With no noise, and some path at twice the usable level except in a gap, a packet survives any one of these: a jump of the paths, a gap of up to 20 instants, or a gap of up to a tenth of its length from instant 300 on.
13. On steady paths well above the level, with noise of a quarter of the way to a boundary, at least 99 packets in 100 arrive, at any size.
14. A packet is at most 1.6 times as long as the plain frame, plus 500 instants, and its first 300 instants give its format and size. Samples after its end change nothing.
15. Whenever a packet's format and size can be read, so can its number. Otherwise there's no number, which isn't the same as 0.
16. A packet's number is from 0 to 65,535, and its length doesn't depend on it.
17. A packet's check protects a message that contains checksums as well as any other.
18. In the noise that the advice allows, one jump or one click seldom costs me a packet. README.md gives the terms.
19. An empty plain frame never gets me advice for more than BPSK.

## Other rules
- The caller of `receive` supplies the frame's format and size, and carries the advice back to the sender.
- A fade that looks like data or that noise hides, a DC offset and a steady tone are limits of `receive`, and so of rules 3 and 5. README.md gives them. The guesses at them aren't to be sharpened.
- An antenna that's cut off suddenly may get good pairs erased.
- Confidences are still given in heavy noise.
- A path is judged by the receiver's estimate, unless the caller gives the true one. So noise or rounding can put a path that's very near the usable level on either side of it.
- When in doubt, erase. If both paths are unusable at a group of pilots, the runs on both sides are erased whole. A pair is also erased if it's 9 dB quieter than the faintest that its paths could deliver, which heavy noise occasionally causes too.
- Both symbols of a pair are erased together, and padding counts among the symbols.
- A run is erased whole if its estimated paths can't be told from the noise. Their power at each end has to be above the pilots' noise, and on average above the data's, by a factor of 1 + 4 / the number of groups, times 3 for 16-QAM or 7 for 64-QAM. Paths that the caller gives are believed.
- A group of pilots that shows over 16 times the noise of the frame's median group counts only against the runs on either side of it, for that rule and for the confidences. It still counts for the advice.
- A pair is off its levels if it misses them by over an eighth of the way to a boundary, after allowing for rounding. A run with no such pair and no erasure is taken as it is, so a fade that's shallower than that isn't noticed.
- A block is astray if one of its pairs, or the whole block, is further off its levels than noise explains. That noise leaves out the paths' turning, and any group of pilots that shows 16 times as much as both its neighbors, or 64 times its only one. Paths that turn excuse far less than paths that grow or shrink. Every bit from a run's first such block to its last gets a confidence of 0. If that's most of the run, or most of its blocks are blurred, as when the paths turn a whole circle between pilots, all of the run's bits do. Either way, the receiver has lost track. That doesn't change the advice.
- A run that's in doubt, as README.md describes, loses track without erasing anything or changing the advice. For that, the paths' change has to be over 3.5 deviations of the noise, and the pair has to be off its levels, by three times the noise's average miss. That noise also leaves out any group that shows over 16 times the median's.
- If a run has an erased pair or a block that's astray, every pair in it that's quiet enough to have come by unusable paths is erased too, even if it was good. That's a pair with a power under 9 × level², or among the blocks that are astray, one with such a sample. Louder pairs stay in the best guess.
- The advice looks at one frame, and goes by its weakest pilots. It picks the most bits that leave each level four deviations of noise from its boundary, and that the closest pilots could follow. If any block was unreadable, missing its levels by over 3/8 of the way to a boundary on average, it picks BPSK.
- If at any group of pilots neither path reaches 1.1 times the usable level, the advice is QPSK at most. Exactly 1.1 times is enough. The spacing is then the one that suits the advised modulation. Levels are whole numbers, so at a low power limit a denser modulation's pilots can be weaker than BPSK's, and this covers the difference.
- The advice doesn't allow for losing track in steady noise. Long messages belong in packets.
- A packet needs a path that's usable both at its header's pilots, which are BPSK's, and at its body's. At a low power limit a denser body's can be weaker, and the packet is then damaged.
- A packet's advice is the sturdiest format unless it arrived. Then the rules above apply to all of it, header included, as if it were one frame. They go by the spacing that it really had, and take no notice of its number.
- A message that's shorter than the spacing counts as having been sent at the spacing that it filled, so short messages don't get advice for a wide one.
- An empty message is a frame of four pilots. It's never erased, so only its advice shows that the paths were unusable. That's BPSK at spacing 1 if they were, and otherwise at the spacing that suits BPSK. An empty packet is advised like any other.
- Samples that are sent keep to 14 bits, so that two paths at full gain can't clip the receiver. That sets `max_power`.

# Notes

## Open questions
- **What kind of limit is the power limit?** We take the strictest reading: it holds at every instant, for both antennas together, and not just on average.
- **Is the usable level for each path, or for their sum?** SPEC.md says "both paths", so it's for each. Two paths that are just under it are erased, though together they might have been readable.
- **How do the two ends agree?** SPEC.md has no header or return channel. So the caller tells the receiver a frame's format and size, and carries the advice back to the sender.

## Rules that always hold
1. With steady, known paths and no noise, I get back every bit that I sent, even if one antenna is completely blocked.
2. My two antennas together never transmit more than my power limit.
3. When both paths are below the usable level, my symbols are marked as erased, and I'm never given a guess at them as if it were data.
4. Nothing that arrives over the air can crash my receiver.
5. A bit that I'm told to trust is seldom wrong.
6. A worse signal never gets me advice to send more bits in a symbol.

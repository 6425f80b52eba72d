# Reviews

## 2027-01-09, at 49f857f

Two bugs. Unless a case says otherwise, the power limit is `max_power`, the level is 128, the first path is blocked, the second has a gain of 0.25, angles are 0 and there's no noise.

### Bug 1: a wrong message arrives if it's made of records that end in their own CRC-32C

**Through one short gap.** Each record here is 12 bytes of text and their CRC-32C, lowest byte first, started at 0 and not inverted, as the processor's instruction gives it. The first ends in `11 7e d9 ae`.

```stet
var message = List<u8>()
for n in 0..12 {
  line = "row {n.zero_pad(3)} dry\n"
  message.extend(line)
  message.put_le32(~crc.crc32c(0xffff_ffff, line))
}

packet = send_packet(message, Format { modulation: :qam16, pilot_spacing: 8 }, max_power, 42)
var heard = air.carry(packet, _ => Gains { first: air.blocked, second: Gain.polar(0.25, 0.0) })
heard[208..228].fill(Sample { re: 0, im: 0 })
reception = receive_packet(heard)
```

- Right answer: the message, whole. README.md and rule 12 say that a packet survives a gap of 20 instants anywhere, and README.md says that even damage beyond repair passes only once in two billion times.
- What it did: `:arrived`, numbered 42, **with its first 16 bytes all 0**.
- How often: 204 of this packet's 1,008 starts for the gap give a wrong message. With 96 records in QPSK at spacing 8, it's 1,632 of 8,796, or 5,557 of 8,496 for a gap of a tenth from instant 300 on. Each modulation gave wrong messages at one of those two sizes.

**Through joined packets.** With the usual CRC-32C, `crc.crc32c(0, line)`, no gap gave a wrong message, but joins do. Send those twelve records as packet A, numbered 7, and the same with "wet" for "dry" as packet B, in the same format.

- Number B 7 too, and join A's samples before instant 243 to B's from there on. The right answer is one of the two messages, or none. A message arrived that's neither. That happens at 286 of the 1,009 places to join them. With B numbered 8, it never did.
- Number B 8, and put its samples 204..684 in place of A's. The ticket and rule 9 say that a message never arrives under another packet's number. **B's message arrived, numbered 7.** This is narrow: the stretch has to end from 683 to 689.

### Bug 2: in mild noise, cutting off the stronger antenna can lose a whole packet

Send 200 drawn bytes in 16-QAM at spacing 8. The second path has a gain of 0.1 throughout, which is over six times the level. The first has a gain of 1 before instant 225, and is blocked from then on. Call `air.add_noise` with a deviation of 27 and `random.new(1)`. That's a tenth of the way to a boundary on the second path alone, where the advice allows a quarter.

- Right answer: the message. Surviving a hidden antenna is SPEC.md's purpose. README.md promises a jump only with no noise, but the only noise that it warns of with one jump is "heavy". The second path alone, in this much noise, delivered 1,028 packets of 1,028 and is advised 16-QAM. With no noise, the packet survives this cut at every instant.
- What it did: `:damaged`. That happens for 79 of the 1,028 instants of the cut: 205 to 207, 225 to 227, 245 to 247 and so on.
- In 64-QAM, with a first gain of only 0.4 and a deviation of 12, it's 54 of 788.
- The sturdiest format can lose its number too. For 12 bytes in `Format {}`, with a deviation of 82 and a level of 164, 24 of 608 cuts gave `:damaged`, and 15 gave `:no_packet`, such as those at 21 to 23.
- No cut lost a packet in noise of a twentieth or less, or when the two paths were equally strong.

### For the owner to decide

README.md or NOTES.md names each of these. They could still hurt.

- **A plain frame's `message()` can be wrong after a brief fade, with nothing erased,** though SPEC.md says that such symbols are erased. With the one path falling from about 245 to 82 for two instants, in noise of 0.15 of the way to a boundary, 200 bytes of 16-QAM at spacing 8 were wrong for 359 of the fade's 420 places. In BPSK it was 3 of 1,656.
- **A plain frame can come from nothing.** A constant 300 gives a BPSK message of `ff` bytes. Noise alone, with a deviation of 1,000, gave a two-byte message 25 times in 100,000.
- **A gap in the header loses the number and the length,** so you can't ask for that packet again, or skip to the next. Gaps of up to 42 instants lost no header that I tried. One of 45 did from 10 of the header's 204 instants, and one of 60 from 85.
- **A worse signal can get more bits,** against rule 6. The same pattern of noise at a deviation of 66, and not 60, raised a 12-byte frame's advice 76 times in 2,000.

### What else I tried

I used a separate project that added this one with `stet add`. None of these showed a fault.

- Both of README.md's examples, a message of 65,536 bytes, and the numbers -1 and 65,536.
- 1.8 million jumps and gaps with no noise, at drawn formats, numbers, levels and power limits, with paths down to twice the level and up to 65,535 bytes. The messages were drawn bytes, zeros, `ff` bytes, text and patterns.
- The same kinds of message in noise of a quarter of the way to a boundary, on a path of 2 to 16 times the level. No packet was lost. In plain frames, at up to 0.4, trusted bits were wrong at most 0.14 times in a thousand.
- Flights that follow the advice on turning paths, in noise, with and without gaps. No message was wrong. Packets were lost only at the heaviest noise, nearly all of them with a gap too.
- The largest packet, with a clipped, constant or random body. Each took under 4 ms and kept its number.

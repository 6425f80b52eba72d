# Reviews

Bugs 1 to 4 below have since been fixed, and so has the advice from an empty plain frame. README.md says what holds today.

## 2027-01-09, at 49f857f

Two bugs. Unless a case says otherwise, the power limit is `max_power`, the level is 128, the first path is blocked, the second has a gain of 0.25, angles are 0 and there's no noise.

### Bug 1: a wrong message arrives if it's made of records that end in their own CRC-32C

**Through one short gap.** Each record here is 12 bytes of text and their CRC-32C, lowest byte first, started at 0 and not inverted, as the processor's instruction gives it. The first ends in `11 7e d9 ae`.

```stet
var message = List<u8>()
for n in 0..12 {
  line = "row {n.zero_pad(3)} dry\n"
  message.extend(line)
  message.put_le32(~crc.crc32c(0xffff_ffff, line))
}

packet = send_packet(message, Format { modulation: :qam16, pilot_spacing: 8 }, max_power, 42)
var heard = air.carry(packet, _ => Gains { first: air.blocked, second: Gain.polar(0.25, 0.0) })
heard[208..228].fill(Sample { re: 0, im: 0 })
reception = receive_packet(heard)
```

- Right answer: the message, whole. README.md and rule 12 say that a packet survives a gap of 20 instants anywhere, and README.md says that even damage beyond repair passes only once in two billion times.
- What it did: `:arrived`, numbered 42, **with its first 16 bytes all 0**.
- How often: 204 of this packet's 1,008 starts for the gap give a wrong message. With 96 records in QPSK at spacing 8, it's 1,632 of 8,796, or 5,557 of 8,496 for a gap of a tenth from instant 300 on. Each modulation gave wrong messages at one of those two sizes.

**Through joined packets.** With the usual CRC-32C, `crc.crc32c(0, line)`, no gap gave a wrong message, but joins do. Send those twelve records as packet A, numbered 7, and the same with "wet" for "dry" as packet B, in the same format.

- Number B 7 too, and join A's samples before instant 243 to B's from there on. The right answer is one of the two messages, or none. A message arrived that's neither. That happens at 286 of the 1,009 places to join them. With B numbered 8, it never did.
- Number B 8, and put its samples 204..684 in place of A's. The ticket and rule 9 say that a message never arrives under another packet's number. **B's message arrived, numbered 7.** This is narrow: the stretch has to end from 683 to 689.

### Bug 2: in mild noise, cutting off the stronger antenna can lose a whole packet

Send 200 drawn bytes in 16-QAM at spacing 8. The second path has a gain of 0.1 throughout, which is over six times the level. The first has a gain of 1 before instant 225, and is blocked from then on. Call `air.add_noise` with a deviation of 27 and `random.new(1)`. That's a tenth of the way to a boundary on the second path alone, where the advice allows a quarter.

- Right answer: the message. Surviving a hidden antenna is SPEC.md's purpose. README.md promises a jump only with no noise, but the only noise that it warns of with one jump is "heavy". The second path alone, in this much noise, delivered 1,028 packets of 1,028 and is advised 16-QAM. With no noise, the packet survives this cut at every instant.
- What it did: `:damaged`. That happens for 79 of the 1,028 instants of the cut: 205 to 207, 225 to 227, 245 to 247 and so on.
- In 64-QAM, with a first gain of only 0.4 and a deviation of 12, it's 54 of 788.
- The sturdiest format can lose its number too. For 12 bytes in `Format {}`, with a deviation of 82 and a level of 164, 24 of 608 cuts gave `:damaged`, and 15 gave `:no_packet`, such as those at 21 to 23.
- No cut lost a packet in noise of a twentieth or less, or when the two paths were equally strong.

### For the owner to decide

README.md or NOTES.md names each of these. They could still hurt.

- **A plain frame's `message()` can be wrong after a brief fade, with nothing erased,** though SPEC.md says that such symbols are erased. With the one path falling from about 245 to 82 for two instants, in noise of 0.15 of the way to a boundary, 200 bytes of 16-QAM at spacing 8 were wrong for 359 of the fade's 420 places. In BPSK it was 3 of 1,656.
- **A plain frame can come from nothing.** A constant 300 gives a BPSK message of `ff` bytes. Noise alone, with a deviation of 1,000, gave a two-byte message 25 times in 100,000.
- **A gap in the header loses the number and the length,** so you can't ask for that packet again, or skip to the next. Gaps of up to 42 instants lost no header that I tried. One of 45 did from 10 of the header's 204 instants, and one of 60 from 85.
- **A worse signal can get more bits,** against rule 6. The same pattern of noise at a deviation of 66, and not 60, raised a 12-byte frame's advice 76 times in 2,000.

### What else I tried

I used a separate project that added this one with `stet add`. None of these showed a fault.

- Both of README.md's examples, a message of 65,536 bytes, and the numbers -1 and 65,536.
- 1.8 million jumps and gaps with no noise, at drawn formats, numbers, levels and power limits, with paths down to twice the level and up to 65,535 bytes. The messages were drawn bytes, zeros, `ff` bytes, text and patterns.
- The same kinds of message in noise of a quarter of the way to a boundary, on a path of 2 to 16 times the level. No packet was lost. In plain frames, at up to 0.4, trusted bits were wrong at most 0.14 times in a thousand.
- Flights that follow the advice on turning paths, in noise, with and without gaps. No message was wrong. Packets were lost only at the heaviest noise, nearly all of them with a gap too.
- The largest packet, with a clipped, constant or random body. Each took under 4 ms and kept its number.

## 2027-01-09, a second review, at 4f3bb53

Two more bugs, with the same defaults as above. The code hasn't changed, so bugs 1 and 2 are still open.

### Bug 3: cutting off the weaker antenna gives a wrong plain message far more often than README.md says

There's no noise here, and the stronger path never changes.

```stet
format = Format { modulation: :qam16, pilot_spacing: 2 }
heard = air.carry(send("row 7 is dry", format, max_power), at => Gains {
  first: if at < 8 { Gain.polar(0.1, 0.8) } else { air.blocked },
  second: Gain.polar(0.25, 0.0),
})
reception = receive(heard, format, 12)
```

- Right answer: the message, or none. README.md allows a wrong one "in up to 3% of such frames", and "nearly always in bits with low confidences". Neither holds on the links below.
- What it did: `message()` is **"row,7 ic dry"**, with nothing erased and no loss of track. It's wrong for 12 of the 40 instants of the cut.
- The wrong bits can be trusted ones. Use 64-QAM and `Gain.polar(0.06, 2.4)`, a link that's advised just that format. It gives "ro{ 7 is dry", and a wrong bit has **a confidence of 113**, or over a million to one.

Each row is 5,000 frames at spacing 2, with the first path's angle and the instant of the cut drawn.

| Message | Modulation | First gain | Wrong messages | Those with a trusted wrong bit |
|-|-|-:|-:|-:|
| 200 drawn bytes | QPSK | 0.25 | 255 (5%) | 0 |
| 200 drawn bytes | 16-QAM | 0.1 | 832 (17%) | 4 |
| 200 drawn bytes | 64-QAM | 0.06 | 741 (15%) | 87 |
| "row 7 is dry" | 64-QAM | 0.06 | 191 (4%) | 98 |

Each modulation has a narrow band of first gains that does this, so an average over drawn gains is much lower. With both angles at 0, "row 7 is dry" was never wrong. With 200 drawn bytes, spacings 1 and 8 stayed under 2%. BPSK was never wrong.

### Bug 4: in mild noise, one loud sample can lose a whole packet

A click of interference does this on steady paths. The noise is a tenth of the way to a boundary, and the link is advised 16-QAM.

```stet
var rng = random.new(1)
message = rng.bytes(1500)
packet = send_packet(message, Format { modulation: :qam16, pilot_spacing: 8 }, max_power, 42)
var heard = air.carry(packet, _ => Gains { first: air.blocked, second: Gain.polar(0.05, 0.0) })
air.add_noise(edit heard, 14, edit rng)
heard[2024] = Sample { re: 8000, im: 0 }
reception = receive_packet(heard)
```

- Right answer: the message. README.md promises nothing about clicks, but this is one sample of 4,612, in a packet that repairs itself. Silence the 461 samples from 1,800 on, the click among them, and it arrives.
- What it did: `:damaged`. That happens for 344 of the 4,612 places for the click, such as 204 to 207 and 256 to 259.
- A packet of 65,535 bytes in 64-QAM, with a deviation of 6, is lost to a sample of 16,000 at instant 204.
- 12 bytes in BPSK, with a deviation of 41 and a sample of 4,000, give `:no_packet` at 44 of 608 places, so the number is lost too.
- The same 1,500 bytes as a plain frame, with the click at instant 132, have all 3,008 symbols erased. Without it, none is.
- No click lost a packet in noise of a twentieth or less. This resembles bug 2, so try a fix for either on both.

### More for the owner to decide

README.md or NOTES.md names each of these, but not how large it is.

- **Paths that are well under the level can give a wrong plain message,** though SPEC.md says that they're erased, and NOTES.md excuses only paths "very near" it. With both at 110 and drawn angles, in noise of 64, which README.md says suits the default level, 12 bytes of QPSK at spacing 8 were given 754 times in 10,000, and 572 of those were wrong. With both at 90, 12 were given, all wrong. No packet arrived.
- **The advice from an empty plain frame is often too bold.** In noise of 100, with a level of 200, following it gave a wrong 200-byte message 1,680 times in 10,000. After a frame of 12 bytes it was 0 in 2,000, and after an empty packet, every next packet arrived.
- **Paths that you give are believed even when every pilot contradicts them.** If the true path has turned a quarter or a half of a circle, `message()` is wrong in every modulation, with no erasure or loss of track. At a half, every wrong bit is trusted.

### What else I tried

I used a separate project that added this one with `stet add`.

- Packets while an antenna of up to 25 times the other's strength fades out over 10 to 1,000 instants, with no noise. All arrived. In noise of up to a fifth, so did those at 10 times.
- Gaps in short packets, in noise of up to 0.15. Only 64-QAM packets of 0 and 12 bytes were lost, at most about once in a hundred.
- 9,600 packets and as many plain frames that follow the advice on rippling and turning paths. Every packet arrived, and no message was wrong.
- Plain frames on paths that turn by up to 0.49 of a circle between pilots. No trusted bit was wrong, though at 0.4 up to 1% of the messages of `ff` bytes were.
- Searching streams for a packet's start, at 3.7 million offsets. Only the true starts gave a header.
- Noisy plain frames of 1 MB and 8 MB. The time grows in proportion, and was under a second.
- 3,000 frames and 3,000 packets in an optimized build and a `--dev` one. The answers were the same.

# Two Antennas One Message

`alamouti` sends a message from two antennas, so that it survives when the signal from either one fades. Symbols go out in Alamouti pairs. The receiver estimates both paths from pilot symbols and combines them in fixed point. It returns bits with confidences, marks what it couldn't hear as erased, and advises the sender on pilot spacing and bits per symbol. `air` simulates the two paths.

A message goes as a plain frame, or as a [packet](#packets), which describes, repairs and checks itself. Long messages belong in packets.

Add it to a project with `stet add PATH_TO_THIS_FOLDER radio/alamouti`, and then:

```stet
import radio/alamouti { Format, max_power, receive, send }
import radio/alamouti/air { Gain, Gains }
import random

fn main() {
  message = "row 7 is dry"
  format = Format { modulation: :qpsk, pilot_spacing: 4 }
  frame = send(message, format, max_power)

  // The first antenna is hidden, and the second is faint.
  gains = Gains { first: air.blocked, second: Gain.polar(0.1, 2.0) }
  var heard = air.carry(frame, _ => gains), rng = random.new(1)
  air.add_noise(edit heard, 40, edit rng)

  reception = receive(heard, format, message.size)
  match reception.message() {
    some(bytes) => Console.print(bytes.utf8_lossy())
    none if reception.has_lost_track => Console.print("the receiver lost track")
    none => Console.print("{reception.erased_symbol_count()} symbols were erased")
  }

  Console.print("next time, send {reception.advice().modulation.bits} bits in each symbol")
}
```

The demo flies a drone over a field, with two antennas and then with one, and compares packets with plain frames through sudden cuts. The benchmark times both ends of each.

    stet build demo/main.stet -o tmp/demo && tmp/demo
    stet build bench/main.stet -o tmp/bench && tmp/bench

On one core with AVX2, it sends 300 to 1,100 million instants a second, and receives 140 to 450 million. Packets take up to four times as long for each instant to send, and about as long to receive, or up to five times as long if they need repair.

## Calls

| Call | What it gives |
|-|-|
| `send(message, format, power_limit)` | An `Instant` for each symbol, with a sample for each antenna. Power is re² + im², summed over both antennas. The limit can be from 196 to `max_power`. |
| `receive(samples, format, message_size, usable_level, known_paths)` | A `Reception`, or the failure `WrongLength`. The last two arguments can be left out. The level is a path's magnitude in the receiver's units, and is `min_level` (128) or more. A simulated path with a gain of 1 has about 8,190 at `max_power`. |
| `format.frame_size(message_size)` | The number of instants in a frame. |
| `reception.message()` | The bytes, or none if any symbol was erased or the receiver lost track. They can be wrong even so, as noise can flip a bit. |
| `reception.has_lost_track` | Whether some block's confidences were set to 0 because its data doesn't fit the pilots, as when an antenna is cut off. That erases nothing by itself, and the best guess may still be right. A bit that noise leaves on a boundary doesn't count. |
| `reception.best_guess`, `.confidences` | The likeliest bytes, and for each bit, 8 × ln of the odds that it's right. 0 is a coin toss, 55 is about 1,000 to 1, and 255 is the most. |
| `reception.is_symbol_erased(n)`, `.is_bit_erased(n)` | Where the erasures are. An erased bit reads as 0, with a confidence of 0. |
| `reception.advice()`, `.quality` | The format for the next frame, and the measurements behind it. |

A `Format` is a modulation (`:bpsk`, `:qpsk`, `:qam16` or `:qam64`, for 1, 2, 4 or 6 bits in a symbol) and a pilot spacing (1 to 32 blocks of 16 symbols). `Format {}` is the sturdiest, so start with that.

The caller lines the samples up with the frame, one for each instant, and tells the receiver the format and size. A plain frame has no checksum or error correction: the confidences are there to feed one. They hold while the paths change smoothly and turn by under half a circle between pilots, and following the advice keeps them well inside that. The last section says what else can fool them.

## Noise and the usable level

Noise alone looks like a path with a magnitude of about half its deviation. So **set the level to at least twice the deviation of your receiver's noise,** on each part of a sample. The default suits a deviation of up to 64. A DC offset or a steady tone is exactly the samples of a message, so remove it, or keep the level well over half of its magnitude.

If the noise is louder than that, the receiver still erases paths that it can't tell from the noise that it measures. But a short frame says little about its noise. Noise alone then passes for a message in up to about one short frame in a thousand, or a few in a thousand if it's loud enough to clip. And good BPSK or QPSK frames with only two groups of pilots start to be erased when the deviation is about a third of the paths' magnitude, so keep the pilots close on such a link.

A click isn't taken for noise over a whole long frame. It costs only the run that it's in, or the two on either side if it's in the pilots, though it can lower the advice.

## When an antenna is cut off or comes back

The pilots can't say whether a path changed smoothly or all at once, so **the receiver loses track when it's in doubt.** A run is in doubt if both of these hold:

- From the pilots before it to those after, the paths grew or shrank by over 0.35 of the way from a level to its boundary, at the run's weaker end. Turning doesn't count.
- One of its pairs missed its levels by over a quarter of that way, on average over its four axes, or by over 0.35 in BPSK and QPSK.

Each also has to be more than the pilots' noise explains. All of the run's bits then get a confidence of 0, and the message is withheld even if it was right. So in 16-QAM and 64-QAM, an antenna that fades out over just a few runs often costs the message too. Packets aren't affected. The last section gives the worst that still gets past.

## The frame

A frame starts and ends with four pilots, and has four more after each run of `pilot_spacing` blocks. A pilot is the constellation's top right corner. A block is eight pairs of symbols, and carries two bytes for each bit of a symbol, padded with zeros at the message's end. Pair k takes bit k of each of those bytes, counting from the lowest. They fill its first symbol and then its second, the real axis before the imaginary. Axes are Gray coded, and BPSK repeats its bit on both. For a pair (a, b), the first antenna sends a and then -conj(b), and the second sends b and then conj(a).

## Packets

```stet
import radio/alamouti { Format, max_power, receive_packet, send_packet }
import radio/alamouti/air { Gain, Gains }

fn main() {
  format = Format { modulation: :qam16, pilot_spacing: 8 }
  packet = send_packet("row 7 is dry", format, max_power, number: 42)

  // A bank cuts the first antenna off in the middle of the packet.
  open = Gain.polar(0.25, 0.0)
  heard = air.carry(packet, at => {
    Gains { first: if at < 250 { open } else { air.blocked }, second: open }
  })

  reception = receive_packet(heard)

  // A damaged packet has its number too, so you can ask for it again.
  if reception.header is some(header) { Console.print("packet {header.number}") }
  match reception.outcome {
    :arrived(message, length) => Console.print("{message.utf8_lossy()}, in {length} instants")
    :cut_short(needed) => Console.print("come back with {needed} samples")
    :damaged(length) => Console.print("skip {length} samples")
    :no_packet => Console.print("no packet starts here")
  }

  Console.print("next time, send {reception.advice.modulation.bits} bits in each symbol")
}
```

| Call | What it gives |
|-|-|
| `send_packet(message, format, power_limit, number)` | The packet's instants, or the failure `TooLong` for over 65,535 bytes. The number is a `PacketNumber`, from 0 to 65,535, and is 0 if you leave it out. Like the power limit's, its range is part of its type, so any other is a compile error or a panic. |
| `packet_length(format, message_size)` | The number of instants in a packet, whichever number it has, or `TooLong`. |
| `receive_packet(samples, usable_level)` | A `PacketReception`. The samples start at the packet's first instant, and any after its end change nothing. The level can be left out. |
| `reception.outcome` | One of the four above. `needed` counts the samples that you already gave. It's 204 until the header is there, and then the packet's length. |
| `reception.header` | The `format`, `message_size` and `number` that the packet was sent with, or none if they haven't been read. They're read together, even if the packet is damaged or cut short after its header. |
| `reception.advice` | The format to send next, which is the sturdiest unless the packet arrived. |

The number is yours to choose. The package doesn't count packets, put them in order or drop repeats.

With no noise, and some path at twice the usable level except in a gap, a packet survives any one of these:

- The paths jump from one steady pair of gains to another, at any instant.
- Steady paths are both blocked for up to 20 instants, anywhere.
- They're blocked for up to a tenth of the packet, from instant 300 or later.

On steady paths well above the level, with noise of a quarter of the way to a boundary, at least 99 packets in 100 arrive, at any size.

As many survive one of these, at whichever instant it falls, in noise of up to a quarter on its weaker side. Some path has to be at twice the level throughout, and the level at least twice the noise's deviation.

- The paths jump from one steady pair of gains to another.
- On steady paths, a click replaces one sample by any value.

### Layout

A packet is two plain frames, back to back, at the same power limit.

| Frame | Instants | Format | Bytes |
|-|-|-|-|
| Header | 204 | BPSK at spacing 1 | A byte of format, two of size, two of number, three of check, and one word's parity |
| Body | The rest | Your modulation, at spacing S | The message, four bytes of check, and W words' parity |

The format's byte is 32 × the bits in a symbol + the spacing that you asked for − 1. The size, the number and the checks have their highest byte first. The header's check is the last three bytes of the CRC-32C of its first five. The receiver also checks the first two bytes of the header's parity, which makes 40 bits. The body's check is the CRC-32C of thirteen bytes: the message's XXH64, with a seed of 0 and its highest byte first, and then those same five. It's sent as 1 if it's 0, since erased bytes read as 0. Both CRCs are the usual one, which starts at all ones and is inverted at the end.

A frame's bytes are dealt out in turn to its Reed-Solomon words, so the body's byte n belongs to word n mod W. A word's last twelve bytes are its parity, which repairs any six of its bytes. With its first byte as the highest coefficient, a word is a polynomial that's 0 at each of 2⁰ to 2¹¹, in GF(256) modulo 0x11d.

If the message and its check take B blocks, then:

- S is the widest spacing, up to the one that you asked for, with 16 × S² ≤ B. It's 1 if there's none. A jump spoils whole runs, so short packets keep their runs short.
- R = ⌈(⌈(B + 4) / S⌉ + 22) / 8⌉ runs in a row can be repaired.
- W = ⌈R × S × the bits in a symbol / 3⌉.

### Cost and limits

A packet is at most 1.6 times as long as the plain frame, plus 500 instants. Here are some lengths at spacing 32, with the plain frame's in parentheses.

| Bytes | BPSK | QPSK | 16-QAM | 64-QAM |
|-:|-:|-:|-:|-:|
| 0 | 488 (4) | 408 (4) | 408 (4) | 388 (4) |
| 12 | 608 (104) | 468 (56) | 428 (40) | 408 (24) |
| 200 | 2,800 (1,620) | 1,648 (812) | 1,028 (408) | 788 (280) |
| 1,500 | 16,544 (12,100) | 8,640 (6,052) | 4,612 (3,036) | 3,268 (2,020) |
| 65,535 | 663,884 (528,388) | 333,596 (264,196) | 168,388 (132,100) | 112,760 (88,080) |

- Damage that's beyond repair passes the check at most about once in two billion times. That's 2 in 2³², as the check is tried before repair and after it. The odds are the same if the message contains checksums of its own, since it's hashed before the CRC. The check is no defense against someone who forges a packet.
- A packet that's damaged or cut short has only its header's check to vouch for its number. Random bytes pass that under once in a trillion times.
- Two jumps or gaps, or one in heavy noise, may be more than a packet can repair. A gap of over 20 instants in the header can leave no packet, and then there's no number, and no length to skip.
- Paths are judged by their estimates, as for plain frames. So noise now and then lets a packet arrive over paths that are a little under the level. It has still passed its check.
- The receiver doesn't search for a packet's start.
- The advice for spacing is at most twice S, so short packets aren't advised a wide one.

## What's proved

These hold for every message, format and power limit, on the functions as you call them. Three limits apply to them all:

- **Getting a message through is proved only on a steady link.** That means two paths, simulated by `air`, that never change and have no noise. Getting it through noise, fades, jumps and gaps is only tested.
- **The paths are as the receiver sees them.** It estimates them from the pilots, unless you give them to `receive`. A path is usable if its magnitude reaches the usable level. On a steady link, the estimate can be wrong about that only if the true path is within 2 of the level. How well it follows paths that change is only tested.
- **The advice is proved to be cautious, and not to be good.** That a good link gets more than BPSK is only tested, and so is choosing the spacing.

### Plain frames

The laws are in proved.stet and alamouti.stet.

On a steady link:

- If either path is usable, `message()` gives back the whole message, even if the other is blocked. If neither is, every symbol is erased.
- Once a BPSK message that isn't empty has arrived, following the advice loses no frame. You have to keep the same power limit and level, and give the paths always or never.

On any link, whatever the samples are:

- No instant is sent over the power limit, pilots included.
- `send` and `receive` never overflow or panic, short of running out of memory, and `receive` always ends. It refuses a frame exactly when its length isn't `frame_size`.
- A symbol is erased if neither path is usable at the pilots before it, at the pilots after it, or at its place on the straight line between those. It's also erased if both samples of its pair are exactly 0. Noticing any other fade is only tested.
- An erased symbol's bits read as 0, and have a confidence of 0. The other confidences are only tested.
- `message()` is none exactly when a symbol is erased or `has_lost_track` is true. Noticing that track is lost is only tested.
- The advice is the sturdiest format if any symbol is erased, or if neither path is usable at the first pilots, even for an empty message.
- An empty message is always advised BPSK, since four pilots say too little about the noise. To probe a link for more, send some bytes, or an empty packet.
- If at some group of pilots neither path reaches 1.1 times the level, advice for 16-QAM or 64-QAM is lowered to QPSK.
- At the same spacing, worse measurements (`reception.quality`) never get advice for more bits in a symbol. Having no data to measure counts as worse. The advised spacing is at most twice the one that was measured. Taking the measurements is only tested.

### Packets

The laws are in proved_packets.stet, src/seal.stet and alamouti.stet.

On a steady link:

- If a path is usable at the header's pilots and at the body's, the whole message arrives, with its format, size and number. If neither is usable at the header's, there's no packet, even for an empty message.
- Once any packet has arrived, following the advice loses no other. You have to keep the same power limit and level.

On any link, whatever the samples are:

- A message is refused exactly when it's over 65,535 bytes. Otherwise its packet has the length that `packet_length` gives, whatever its number. That's at most 1.6 times the plain frame's, plus 500.
- No instant is sent over the power limit.
- `send_packet`, `packet_length` and `receive_packet` never overflow or panic, short of running out of memory, and `receive_packet` always ends.
- A message arrives exactly when a header is read, all of its packet is there, and the body passes its check, as it was heard or after repair. That's checked on every call. A body that's wholly erased never passes.
- The check covers the number that you're told: the same body can't pass under two numbers, in the same format and size.
- Samples after a packet's end change nothing, even if it's damaged. Given only a start of those samples, the receiver says that it's cut short, and asks for more, but never for more than the packet has. The first 300 give the same format, size and number as the whole.
- The advice is the sturdiest format unless the packet arrived with no symbol erased. It's QPSK at most if neither path reached 1.1 times the level at some group of pilots, in the header or the body.
- The body has enough parity for all of the runs that one gap touches, if that's up to 20 instants or a tenth of the packet. That the other runs are unharmed, and that repair succeeds, is only tested.

**Passing the check doesn't prove that a message is the one that was sent,** or that it's under its own number. That's only tested. Nor is it proved that a packet which is damaged or cut short gives you the number that was sent.

## What's only tested

Here, light noise has a deviation of up to a twentieth of the way from a level to its boundary, which is the paths' magnitude divided by 1 for BPSK and QPSK, 3 for 16-QAM or 7 for 64-QAM. The advice allows up to a quarter.

- Whole frames agree with a plain floating-point version of both ends, in noise and fading. That's what checks the frame against its description above, and the bits, erasures and losses of track in noise.
- The confidences foretell the number of wrong bits in steady noise. Trusted bits, which are those with 55 or more, are wrong under once in a thousand times in noise of up to 0.4 of the way to a boundary. They were also tried with turning paths and with an antenna that's cut off.
- In light noise, few fades get past, of any depth, sudden or smooth, with paths that turn as fast as the advice allows. A fade gets past if it leaves a trusted wrong bit, or if it lasts eight instants or more and leaves a pair that's clearly under the level unerased. Of those between two groups of pilots, up to 2% do, or 4% in a frame of under four blocks. Of those that reach into a group, up to 8% do, and somewhat more in a frame of one or two blocks.
- Still paths do better, in a frame of four blocks. Through a fade between pilots in light noise, trusted bits are wrong under once in a thousand times. At up to 0.03 of the way to a boundary, a fade from 160 or more to under 120 is erased if it lasts eight instants or more, and a briefer one damages `message()` in at most one frame in 200.
- With no noise, a BPSK or QPSK message survives while one antenna fades out over two runs or more, if that antenna was no stronger than the other. If it was up to three times as strong, the best guess is right unless something is erased, but up to one message in ten is withheld for a loss of track. Up to a quarter are erased if the other path is barely usable.
- Cuts and returns are tried at 22 strengths, from a twelfth of the other path's to nine times it, in each modulation. With no noise, none gave a wrong message or a trusted wrong bit. Frames that follow the advice on turning paths are still delivered.
- Steady noise of up to 0.15 of the way to a boundary seldom loses track. At the most that the advice allows, it does in a few short frames in a hundred, and in up to four in ten frames of 1,500 bytes. One block withholds a whole message and the advice doesn't allow for that, so send long messages as packets on such a link.
- In light noise, paths that turn about one whole circle between pilots gave no trusted wrong bits in the tests' frames, which have every spacing.
- Noise alone is erased, as described above.
- The same frame gets no more bits from the advice as the noise grows, as the paths weaken or turn faster, as one antenna is hidden, or as a fade deepens. That's tried in coarse steps, with fixed patterns of noise.
- On the simulated links that were tried, following the advice gets under one bit in a thousand wrong.
- Packets agree with a plain version of their layout, and six wrong bytes in a word are repaired.
- Packets survive the jumps and gaps above. That's tried at every instant for messages of up to 255 bytes, in drawn formats and paths, and at drawn instants for longer ones.
- Packets survive the noise above, in every modulation, at sizes from 0 to 65,535 bytes, on paths of about 3 and 16 times the level.
- They survive one jump or click in noise, on the weakest links above, at each end of the header and the body and at drawn instants. Up to three clicks in a plain frame of 40 runs leave the other runs' bits right and trusted.
- A packet that's repaired, or whose body is damaged, keeps its number. Two packets that are joined at any instant give no message under the other's number.
- Messages whose records end in their own CRCs, of three polynomials, arrive as they were sent or not at all, when any stretch is silenced or comes from another packet.
- The rest of a packet's advice, which takes its header and body as one frame, and that the number doesn't change it on a clean link.

## What can get past it

These are about plain frames. A packet's check stops the wrong messages, but its advice has the same limits.

- A fade between pilots that's hidden by noise, or that looks like data, gives wrong bits that are trusted and not erased. For 16-QAM and 64-QAM, that's common for a fade of a few instants once the noise is over about a tenth of the way to a boundary. Use a packet if a wrong message would do harm.
- So can a whole circle between pilots in more than light noise. In BPSK and QPSK at close spacings, one circle does it in up to 1 frame in 250 in light noise, and two circles in up to 1 in 40 with no noise.
- So can steady noise of over half of the way to a boundary, most of all in a frame with few pilots. Few bits are trusted then, but far more than one in a thousand of those can be wrong. They stay under one in a thousand of all the bits that were sent.
- An antenna that's cut off or comes back can still give a wrong `message()`, mostly in a short frame, when that happens inside a group of pilots and passes for noise. The table below gives the worst.
- So can an antenna that fades out over two runs, if it was many times as strong as the other. At ten times, about half of the messages can be withheld, and several in a hundred can be wrong.
- The advice comes from one frame's measurements. So of two links that are nearly alike, the worse one now and then gets more bits, as does one whose fade got past the receiver. Noise can do that by lifting the estimates of a path that's just under the level, or just under 1.1 times it.

These are the shares of wrong messages after one cut or return, on the worst links that a search of formats, sizes, strengths and angles found, rounded up. The messages are drawn bytes, and the noise is a share of the way to a boundary on the path that stays. More noise than this flips bits with no cut at all.

| Noise | At a drawn instant | At the worst instant |
|-|-:|-:|
| None | 1 in 2,000 | 1 in 100 |
| 0.05 | 1 in 1,000 | 1 in 100 |
| 0.1 | 1 in 100 | 1 in 4 |
| 0.15 | 1 in 20 | 2 in 3 |

At a drawn instant, a wrong bit is trusted in up to one frame in 5,000 with no noise, or one in 200 at 0.15.

A message that repeats the same two symbols throughout a run, as zeros do, is worse off, since none of its pairs may miss widely. Even with no noise, a cut inside the pilots can get it wrong every time, at just the wrong strength and angle. In 64-QAM on a path of under 160, where the allowance for rounding hides the misses, so can a cut at up to seven instants in ten, and the wrong bits can be trusted ones.

`is_symbol_erased`, `is_bit_erased` and `Gain.polar` check the range of their arguments as they run, and panic outside it.

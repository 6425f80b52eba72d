# Two Antennas One Message

`alamouti` sends a message from two antennas, so that it survives when the signal from either one fades. A survey drone that banks at every row, for example, keeps hiding one antenna or the other from the ground.

The package turns bytes into samples for the two antennas, and turns the samples that one receiver hears back into bytes. It has no radio of its own, but its module `air` simulates the *path* from each antenna to the receiver.

**Send your messages as packets.** A packet describes, repairs and checks itself, and it's the only form that reliably survives an antenna being cut off suddenly.

## Sending and receiving a packet

Add the package to your project with `stet add PATH_TO_THIS_FOLDER radio/alamouti`. This program sends a packet, and loses an antenna halfway through it:

```stet
import radio/alamouti { Format, max_power, receive_packet, send_packet }
import radio/alamouti/air { Gain, Gains }

fn main() {
  packet = send_packet("row 7 is dry", Format {}, max_power, number: 42)

  // A bank cuts the first antenna off at instant 300.
  open = Gain.polar(0.25, 0.0)
  heard = air.carry(packet, at => {
    Gains { first: if at < 300 { open } else { air.blocked }, second: open }
  })

  reception = receive_packet(heard)

  // A damaged packet has its number too, so you can ask for it again.
  if reception.header is some(header) { Console.print("packet {header.number}") }
  match reception.outcome {
    :arrived(message, length) => Console.print("{message.utf8_lossy()}, in {length} instants")
    :cut_short(needed) => Console.print("come back with {needed} samples in all")
    :damaged(length) => Console.print("skip {length} samples")
    :no_packet => Console.print("no packet starts here")
  }

  Console.print("send the next one in {reception.advice.modulation}")
}
```
```text
packet 42
row 7 is dry, in 608 instants
send the next one in bpsk
```

At each *instant,* both antennas send a sample and the receiver hears one. Most instants carry a *symbol* of data. The rest carry known symbols, called *pilots,* from which the receiver estimates the two paths. Symbols go in pairs, a *block* is 16 symbols, and a *run* is the blocks between two groups of pilots.

You have four things to do:

- **Choose a `Format`.** Its `modulation` is `:bpsk`, `:qpsk`, `:qam16` or `:qam64`, for 1, 2, 4 or 6 bits in a symbol. Its `pilot_spacing` is the number of blocks in a run, from 1 to 32. Start with `Format {}`, which is the sturdiest.
- **Carry the advice back to the sender.** `reception.advice` is the format to send next.
- **Line the samples up.** They have to start at the packet's first instant, since the receiver doesn't search for it.
- **Set the usable level,** if your receiver is noisy. A path is *usable* if its magnitude reaches that level, which should be at least twice the noise's deviation on each part of a sample. The default is 128, which is also the least. A simulated path with a gain of 1 has a magnitude of about 8,190 at `max_power`.

## What is proved

These rules hold for every message, format and power limit. The laws are in proved.stet, proved_packets.stet, alamouti.stet and src/seal.stet.

**Getting a message through is proved only on a steady link,** which is two simulated paths that never change and have no noise. The rules speak of the paths as the receiver sees them. On a steady link, it can misjudge whether a path is usable only if that's within 2 of the level.

On a steady link:

- A packet arrives whole, with its format, size and number, if a path is usable at its header's pilots and at its body's. The other path may be blocked. If neither is usable at the header's, there's no packet.
- A [plain frame](#plain-frames) gives its whole message if either path is usable. Otherwise every symbol is erased.
- Once a packet has arrived, following the advice loses no later one. The same goes for plain frames, once a BPSK one that isn't empty has arrived. You have to keep the same power limit and level, and give `receive` the paths always or never.

On any link, whatever the samples are:

- No instant is sent over the power limit.
- Sending and receiving never overflow or panic, short of running out of memory, and receiving always ends. A packet is refused exactly when its message is over 65,535 bytes, and a plain frame exactly when it has the wrong length.
- A packet has the length that `packet_length` gives, whatever its number. That's at most 1.6 times the plain frame's, plus 500.
- A packet arrives exactly when its header is read, all of it is there, and its body passes its check, as it was heard or after repair. That's checked on every call. A body that's wholly erased never passes, and no body passes under two numbers in the same format and size.
- Samples after a packet's end change nothing. Too few are cut short, and the receiver asks for more, but never for more than the packet has. The first 300 give the same header as the whole.
- A packet's body has enough parity for all the runs that one gap touches, if that's up to 20 instants or a tenth of the packet.
- A plain frame's symbol is erased if neither path is usable at the pilots before it, at those after it, or at its place on the straight line between them, or if both samples of its pair are 0. Its bits then read as 0, with a confidence of 0. `message()` is none exactly when a symbol is erased or `has_lost_track` is true.
- The advice is the sturdiest format after an erased symbol, a packet that didn't arrive, or a plain frame with no usable path at its first pilots. It's QPSK at most if at some group of pilots neither path reaches 1.1 times the level, and BPSK after an empty plain frame.
- At the same spacing, worse measurements never get advice for more bits, and the advised spacing is at most twice the measured one.

## What is only tested

Everything else is only tested. That includes getting through noise, fades, jumps and gaps, the confidences, noticing that track is lost, taking the measurements, and whether the advice is good as well as cautious. **Passing the check doesn't prove that a message or its number is the one that was sent.**

Each axis of a symbol is sent at one of a few levels, and is misread if noise takes it over a *boundary,* which is halfway to the next. So noise is given here by its deviation, as a share of the way to a boundary. That way is the paths' magnitude in BPSK and QPSK, a third of it in 16-QAM, and a seventh in 64-QAM. The advice allows noise of up to 0.25, and *light* noise is up to 0.05.

The tests show these things of packets:

- With no noise, a packet survives any one sudden jump of the paths to other gains, or one gap in which both are blocked. The gap can be up to 20 instants anywhere, or up to a tenth of the packet from instant 300 on. Outside it, some path has to be at twice the usable level.
- On steady paths well above the level, at least 99 packets in 100 arrive in noise of 0.25, at any size.
- As many survive one jump, or one click that replaces a sample, in noise of up to 0.25 on the weaker side. Some path has to be at twice the level throughout, and the level at twice the noise's deviation.
- Damaged or joined packets give no wrong message and no wrong number, even if the message contains checksums of its own.

They show these of plain frames:

- In steady noise, the confidences foretell the number of wrong bits. A *trusted* bit, which has a confidence of 55 or more, is wrong under once in a thousand times in noise of up to 0.4.
- In a frame of four blocks, trusted bits are as safe in light noise when still paths fade between pilots. In noise of up to 0.03, a fade from 160 or more to under 120 is erased if it lasts eight instants, and a briefer one damages at most one message in 200.
- With no noise, no cut or return of an antenna gave a wrong message or a trusted wrong bit, at 22 strengths from a twelfth of the other's to nine times it.
- With no noise, a BPSK or QPSK message survives while an antenna that's no stronger than the other fades out over two runs or more.
- Up to three clicks in a frame of 40 runs leave the other runs' bits right and trusted.
- Following the advice gets under one bit in a thousand wrong on evenly turning paths, and a frame gets no more bits from it as its link worsens in coarse steps.

Both ends of a plain frame, and the sender of packets, also agree with slow models that were written from the layouts below and the rules in NOTES.md.

## Plain frames

A plain frame is shorter than a packet, and gives each bit a confidence, which can feed an error correction of your own. It has no check, so **its message can be wrong.** You have to tell the receiver its format and size.

```stet
import radio/alamouti { Format, max_power, receive, send }
import radio/alamouti/air { Gain, Gains }
import random

fn main() {
  message = "row 7 is dry"
  format = Format { modulation: :qpsk, pilot_spacing: 4 }
  frame = send(message, format, max_power)

  // The first antenna is hidden, and the second is faint.
  gains = Gains { first: air.blocked, second: Gain.polar(0.1, 2.0) }
  var heard = air.carry(frame, _ => gains), rng = random.new(1)
  air.add_noise(edit heard, 40, edit rng)

  reception = receive(heard, format, message.size)
  match reception.message() {
    some(bytes) => Console.print("{bytes.utf8_lossy()}, in {frame.size} instants")
    none if reception.has_lost_track => Console.print("the receiver lost track")
    none => Console.print("{reception.erased_symbol_count()} symbols were erased")
  }

  Console.print("send the next one in {reception.advice().modulation}")
}
```
```text
row 7 is dry, in 56 instants
send the next one in qam16
```

The receiver *erases* symbols that it couldn't hear. It *loses track* when the data doesn't fit the pilots, and then gives the affected bits a confidence of 0. Either one withholds the message, even if the best guess is right.

The pilots can't say whether a path changed smoothly or all at once, so the receiver also loses track of a whole run that's **in doubt.** That takes both of these, each by more than the pilots' noise explains:

- Across the run, the paths grew or shrank by over 0.35 of the way to a boundary, at the run's weaker end. Turning doesn't count.
- One of its pairs missed its levels by over 0.25 of that way, on average over its four axes, or by over 0.35 in BPSK and QPSK.

## Calls

| Call | What it gives |
|-|-|
| `send_packet(message, format, power_limit, number)` | The packet's instants, or the failure `TooLong`. Power is re² + im², summed over both antennas, and its limit is from 196 to `max_power`. The number is yours to choose, from 0 to 65,535, and is 0 if you leave it out. |
| `packet_length(format, message_size)` | The number of instants in a packet, or `TooLong`. |
| `receive_packet(samples, usable_level)` | The `outcome`, `header` and `advice`. You can leave out the level. The header has the `format`, `message_size` and `number`, or is none if it wasn't read. A packet that's cut short needs 204 samples until its header is there, and then its whole length. |
| `send(message, format, power_limit)` | A plain frame's instants. |
| `format.frame_size(message_size)` | The number of instants in a plain frame. |
| `receive(samples, format, message_size, usable_level, known_paths)` | A `Reception`, or the failure `WrongLength`. You can leave out the last two arguments. |
| `reception.message()`, `.has_lost_track` | The bytes, or none, and whether track was lost. A single bit with a confidence of 0 isn't a loss of track. |
| `reception.best_guess`, `.confidences` | The likeliest bytes, and for each bit, 8 × ln of the odds that it's right. 0 is a coin toss, 55 is about 1,000 to 1, and 255 is the most. |
| `reception.is_symbol_erased(n)`, `.is_bit_erased(n)` | Where the erasures are. |
| `reception.advice()`, `.quality` | The format for the next frame, and the measurements behind it. |

A power limit, level or number that's out of range is a compile error or a panic. `is_symbol_erased`, `is_bit_erased` and `Gain.polar` also panic outside their ranges.

On one core with AVX2, the package sends 300 to 1,100 million instants of plain frames a second, and receives 140 to 450 million. A packet's instants take up to four times as long to send, and about as long to receive, or up to five times as long if they need repair.

## Limits

The figures here come from simulations, and none is proved.

### Packets

- Damage that's beyond repair passes the check about once in two billion times, and random bytes pass the header's under once in a trillion. Only the header's check vouches for the number of a packet that didn't arrive. Neither check stops a forger.
- Two jumps or gaps, or one in heavy noise, may be beyond repair. A gap of over 20 instants in the header can leave no packet, and so no number and no length to skip.
- Noise now and then lets a packet arrive over paths that are a little under the level. It has still passed its check.
- The package doesn't count packets, put them in order or drop repeats.

### Wrong messages from plain frames

A packet's check stops all of these.

- **Noise can lift paths that are well under the level.** In noise with a deviation of 64, at the default level, with both paths at 110 and drawn angles, 12 bytes in QPSK at spacing 8 give a message about 8 times in 100, mostly a wrong one. With both at 80, they gave none in 10,000.
- **Noise alone** that's too loud for the level passes for a message in up to one short frame in a thousand, or a few if it clips. A DC offset or a steady tone is exactly the samples of a message, so remove it, or keep the level well over half of its magnitude.
- **Paths that you give are believed,** even when the pilots contradict them. If you give them the wrong sign in QPSK, you get a message with every bit inverted, and nothing is erased.
- **On quickly fading paths in noise,** several messages in a hundred can be wrong, even when the sender follows the advice.
- **A fade gets past if noise hides it or it looks like data.** It then leaves a trusted wrong bit, or an unerased pair that was clearly under the level for eight instants. In light noise, with paths that turn as the advice allows, up to 2% of those between pilots do, or 4% in a frame of under four blocks. Up to 8% of those that reach into pilots do, and more in a frame of one or two blocks. In 16-QAM and 64-QAM, brief fades often do in noise of over 0.1.
- **Paths that turn by over half a circle between pilots** can give trusted wrong bits in more than light noise. In BPSK and QPSK at close spacings, one circle does so in up to 1 frame in 250 in light noise, and two circles in up to 1 in 40 with none. The advice stays well clear of that.
- **In steady noise of over 0.5,** few bits are trusted, but far more than one in a thousand of those can be wrong. They stay under one in a thousand of all the bits.
- **An antenna that fades out over two runs** can make several messages in a hundred wrong, and get half withheld, if it was ten times as strong as the other.
- **An antenna that's cut off or comes back** inside a group of pilots can pass for noise, mostly in a short frame.

These are the shares of wrong messages after one cut or return, for drawn bytes on the worst links that a search found. The noise is measured on the path that stays.

| Noise | At a drawn instant | At the worst instant |
|-|-:|-:|
| None | 1 in 2,000 | 1 in 100 |
| 0.05 | 1 in 1,000 | 1 in 100 |
| 0.1 | 1 in 100 | 1 in 4 |
| 0.15 | 1 in 20 | 2 in 3 |

At a drawn instant, a wrong bit is trusted in up to one frame in 5,000 with no noise, or one in 200 at 0.15. A message that repeats two symbols throughout a run, as zeros do, is worse off. Even with no noise, a cut inside the pilots can get it wrong every time. In 64-QAM on a path of under 160, so can a cut at seven instants in ten, with trusted wrong bits.

### Right messages that plain frames withhold

- Steady noise of up to 0.15 seldom loses track. At 0.25, it does in a few short frames in a hundred, and in up to four in ten frames of 1,500 bytes. The advice doesn't allow for that.
- BPSK and QPSK frames with only two groups of pilots start to be erased in noise of about a third, so keep the pilots close on such a link.
- An antenna that fades out over a few runs often costs the message in 16-QAM and 64-QAM. In BPSK and QPSK, one of up to three times the other's strength loses track of up to one message in ten, and erases up to a quarter if the other is barely usable.

### The advice

- It comes from one frame or packet, so of two links that are nearly alike, the worse one now and then gets more bits. So can one whose fade got past the receiver. A click can lower it.
- An empty plain frame says too little about the noise, so probe a link with some bytes or an empty packet.
- Short packets keep their pilots close, and so aren't advised a wide spacing.

## Layouts

### A plain frame

A frame starts with four pilots, and has four more after each run. A pilot is the constellation's top right corner. A block carries two bytes for each bit of a symbol, padded with zeros at the message's end. Its pair k takes bit k of each of those bytes, counting from the lowest. They fill the first symbol and then the second, the real axis before the imaginary. Axes are Gray coded, and BPSK repeats its bit on both. For a pair (a, b), the first antenna sends a and then -conj(b), and the second sends b and then conj(a). That's the Alamouti code.

### A packet

A packet is two plain frames, back to back, at the same power limit.

| Frame | Instants | Format | Bytes |
|-|-|-|-|
| Header | 204 | BPSK at spacing 1 | A byte of format, two of size, two of number, three of check, and one word's parity |
| Body | The rest | Your modulation, at spacing S | The message, four bytes of check, and W words' parity |

The format's byte is 32 × the bits in a symbol + the spacing that you asked for − 1. The size, the number and the checks have their highest byte first. The header's check is the last three bytes of the CRC-32C of its first five, and the receiver also checks the first two bytes of its parity. The body's check is the CRC-32C of thirteen bytes: the message's XXH64, with a seed of 0 and its highest byte first, and then those same five. It's sent as 1 if it's 0. Both CRCs start at all ones, and are inverted at the end.

A frame's bytes are dealt out in turn to its Reed-Solomon words, so the body's byte n belongs to word n mod W. A word's last twelve bytes are its parity, which repairs any six of its bytes. With its first byte as the highest coefficient, a word is a polynomial that's 0 at each of 2⁰ to 2¹¹, in GF(256) modulo 0x11d.

If the message and its check take B blocks, then:

- S is the widest spacing, up to the one that you asked for, with 16 × S² ≤ B. It's 1 if there's none.
- R = ⌈(⌈(B + 4) / S⌉ + 22) / 8⌉ runs in a row can be repaired.
- W = ⌈R × S × the bits in a symbol / 3⌉.

Here are some packets' lengths at spacing 32, with the plain frame's in parentheses.

| Bytes | BPSK | QPSK | 16-QAM | 64-QAM |
|-:|-:|-:|-:|-:|
| 0 | 488 (4) | 408 (4) | 408 (4) | 388 (4) |
| 12 | 608 (104) | 468 (56) | 428 (40) | 408 (24) |
| 200 | 2,800 (1,620) | 1,648 (812) | 1,028 (408) | 788 (280) |
| 1,500 | 16,544 (12,100) | 8,640 (6,052) | 4,612 (3,036) | 3,268 (2,020) |
| 65,535 | 663,884 (528,388) | 333,596 (264,196) | 168,388 (132,100) | 112,760 (88,080) |

## Working on the package

The running code is in src. The claims' terms are in src/spec and their lemmas are in src/lemmas, and neither folder is compiled. The tests are filed by topic in tests/frames and tests/packets, and their models are in tests/helpers. NOTES.md has the rules that this page doesn't give.

`stet run demo/main.stet` flies a drone over a field, and compares packets with plain frames through sudden cuts. To time both ends, build bench/main.stet with `stet build`, and run that.

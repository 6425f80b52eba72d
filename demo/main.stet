// A drone flies up and down a field, sending readings to the ground. At the end of each row it
// banks, which hides one antenna or the other. Each frame is sent as the one before it advised. The
// same flight is then flown with a single antenna, which gets all of the power.
//
// Last, banks cut an antenna off suddenly, and plain frames are compared with packets.

import alamouti {
  Format, Instant, Modulation, Sample, max_power, packet_length, receive, receive_packet, send,
  send_packet,
}
import math { pi, tau }
import random { Rng }
import ../air { Gain, Gains }

const frame_bytes = 200
const leg_instants = 60_000
const noise_deviation = 30

// `hidden` says how far each antenna is hidden at the middle of the leg, from 0 to 1.
data Leg { name: Str, gain: F64, radians_per_instant: F64, hidden: (F64, F64) = (0.0, 0.0) }

const flight = [
  Leg { name: "row 1, close by", gain: 0.3, radians_per_instant: 0.0002 },
  Leg { name: "banking left", gain: 0.2, radians_per_instant: 0.002, hidden: (1.0, 0.0) },
  Leg { name: "row 2", gain: 0.12, radians_per_instant: 0.0002 },
  Leg { name: "banking right", gain: 0.08, radians_per_instant: 0.002, hidden: (0.0, 1.0) },
  Leg { name: "row 3, far away", gain: 0.05, radians_per_instant: 0.0002 },
  Leg { name: "banking left", gain: 0.04, radians_per_instant: 0.002, hidden: (1.0, 0.0) },
  Leg { name: "behind a barn", gain: 0.04, radians_per_instant: 0.0002, hidden: (1.0, 1.0) },
]

// The gain and the speed change smoothly, from the leg before's to this one's.
fn gains_at(before: Leg, leg: Leg, instant: Int, has_two_antennas: Bool) -> Gains {
  progress = min(F64(instant) / F64(leg_instants), 1.0)
  gain = before.gain + (leg.gain - before.gain) * progress
  bank = min(1.5 * (pi * progress).sin(), 1.0)
  (first, second) = (gain * (1.0 - bank * leg.hidden.0), gain * (1.0 - bank * leg.hidden.1))
  angle = leg.radians_per_instant * F64(instant)
  if has_two_antennas {
    Gains { first: Gain.polar(first, angle), second: Gain.polar(second, 2.0 - angle) }
  } else {
    Gains { first: Gain.polar(first * F64(2).sqrt(), angle), second: air.blocked }
  }
}

// `lost` counts the frames that were withheld only because the receiver lost track.
data Tally {
  whole: Int = 0,
  damaged: Int = 0,
  erased: Int = 0,
  lost: Int = 0,
  midway: Format = Format {},
}

fn fly(has_two_antennas: Bool) -> List<Tally> {
  var format = Format {}, rng = random.new(1), tallies = List<Tally>()
  for at, leg in flight {
    var tally = Tally {}, now = 0
    while now < leg_instants {
      if now <= leg_instants / 2 { tally.midway = format }
      message = rng.bytes(frame_bytes)
      frame = send(message, format, max_power)

      before = flight[max(at - 1, 0)]
      var heard = air.carry(frame, i => gains_at(before, leg, now + i, has_two_antennas))
      air.add_noise(edit heard, noise_deviation, edit rng)

      reception = receive(heard, format, frame_bytes)
      match reception.message() {
        none => if reception.erased_symbol_count() > 0 {
          tally.erased += 1
        } else {
          tally.lost += 1
        }
        some(bytes) => if bytes == message { tally.whole += 1 } else { tally.damaged += 1 }
      }

      format = reception.advice()
      now += frame.size
    }

    tallies.push(tally)
  }

  tallies
}

const cuts = 200
const cut_spacing = 8

// One antenna is cut off at a drawn instant of the transmission.
fn through_a_cut(sent: [Instant], edit rng: Rng) -> List<Sample> {
  both = Gains {
    first: Gain.polar(0.3, tau * rng.float()),
    second: Gain.polar(0.3, tau * rng.float()),
  }

  one = if rng.below(2) == 0 {
    Gains { ..both, first: air.blocked }
  } else {
    Gains { ..both, second: air.blocked }
  }

  cut = rng.below(sent.size)
  var heard = air.carry(sent, at => if at < cut { both } else { one })
  air.add_noise(edit heard, noise_deviation, edit rng)
  heard
}

data Score { whole: Int = 0, wrong: Int = 0, missed: Int = 0 }

fn Score.add(edit self, sent: [u8], given: [u8]?) {
  match given {
    some(bytes) => if bytes == sent { @whole += 1 } else { @wrong += 1 }
    none => @missed += 1
  }
}

// Returns the scores of plain frames and of packets.
fn compare_in_cuts(format: Format) -> (Score, Score) {
  var frames = Score {}, packets = Score {}, rng = random.new(1)
  for _ in 0..cuts {
    message = rng.bytes(frame_bytes)
    heard = through_a_cut(send(message, format, max_power), edit rng)
    frames.add(message, receive(heard, format, frame_bytes).message())
    match receive_packet(through_a_cut(send_packet(message, format, max_power), edit rng)).outcome {
      :arrived(bytes, _) => packets.add(message, bytes)
      :cut_short(_) | :damaged(_) | :no_packet => packets.add(message, none)
    }
  }

  (frames, packets)
}

fn main() {
  print_flight()
  Console.print("")
  print_cuts()
}

fn print_cuts() {
  Console.print("a sudden cut{"plain frames".pad_start(38)}{"packets".pad_start(32)}")
  Console.print("bits  spacing     {"  length   whole   wrong  missed".repeat(2)}")
  for modulation in Modulation.all {
    format = Format { modulation, pilot_spacing: cut_spacing }
    (frames, packets) = compare_in_cuts(format)
    numbers = [
      format.frame_size(frame_bytes),
      frames.whole,
      frames.wrong,
      frames.missed,
      packet_length(format, frame_bytes),
      packets.whole,
      packets.wrong,
      packets.missed,
    ]
    name = "{column(modulation.bits, 4)}{column(cut_spacing, 9)}"
    Console.print("{name.pad_end(18)}{numbers.map(number => column(number, 8)).join("")}")
  }
}

fn print_flight() {
  (two, one) = (fly(true), fly(false))
  headings = "   whole damaged  erased    lost"
  Console.print(
    "                  advice midway              two antennas                    one antenna"
  )
  Console.print("                  bits  spacing{headings}{headings}")
  for at, leg in flight {
    advice = "{column(two[at].midway.modulation.bits, 4)}{column(two[at].midway.pilot_spacing, 9)}"
    Console.print("{leg.name.pad_end(18)}{advice}{counts(two[at])}{counts(one[at])}")
  }
}

fn counts(tally: Tally) -> Text {
  [tally.whole, tally.damaged, tally.erased, tally.lost].map(count => column(count, 8)).join("")
}

fn column(number: Int, width: Size) -> Text { "{number}".pad_start(width) }

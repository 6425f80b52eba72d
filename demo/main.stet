// A drone flies up and down a field, sending readings to the ground. At the end of each row it
// banks, which hides one antenna or the other. Each frame is sent as the one before it advised. The
// same flight is then flown with a single antenna, which gets all of the power.

import alamouti { Format, max_power, receive, send }
import math { pi }
import random
import ../air { Gain, Gains }

const frame_bytes = 200
const leg_instants = 60_000
const noise_deviation = 30

// `hidden` says how far each antenna is hidden at the middle of the leg, from 0 to 1.
data Leg { name: Str, gain: F64, radians_per_instant: F64, hidden: (F64, F64) = (0.0, 0.0) }

const flight = [
  Leg { name: "row 1, close by", gain: 0.3, radians_per_instant: 0.0002 },
  Leg { name: "banking left", gain: 0.2, radians_per_instant: 0.002, hidden: (1.0, 0.0) },
  Leg { name: "row 2", gain: 0.12, radians_per_instant: 0.0002 },
  Leg { name: "banking right", gain: 0.08, radians_per_instant: 0.002, hidden: (0.0, 1.0) },
  Leg { name: "row 3, far away", gain: 0.05, radians_per_instant: 0.0002 },
  Leg { name: "banking left", gain: 0.04, radians_per_instant: 0.002, hidden: (1.0, 0.0) },
  Leg { name: "behind a barn", gain: 0.04, radians_per_instant: 0.0002, hidden: (1.0, 1.0) },
]

// The gain and the speed change smoothly, from the leg before's to this one's.
fn gains_at(before: Leg, leg: Leg, instant: Int, has_two_antennas: Bool) -> Gains {
  progress = min(F64(instant) / F64(leg_instants), 1.0)
  gain = before.gain + (leg.gain - before.gain) * progress
  bank = min(1.5 * (pi * progress).sin(), 1.0)
  (first, second) = (gain * (1.0 - bank * leg.hidden.0), gain * (1.0 - bank * leg.hidden.1))
  angle = leg.radians_per_instant * F64(instant)
  if has_two_antennas {
    Gains { first: Gain.polar(first, angle), second: Gain.polar(second, 2.0 - angle) }
  } else {
    Gains { first: Gain.polar(first * F64(2).sqrt(), angle), second: air.blocked }
  }
}

// `lost` counts the frames that were withheld only because the receiver lost track.
data Tally {
  whole: Int = 0,
  damaged: Int = 0,
  erased: Int = 0,
  lost: Int = 0,
  midway: Format = Format {},
}

fn fly(has_two_antennas: Bool) -> List<Tally> {
  var format = Format {}, rng = random.new(1), tallies = List<Tally>()
  for at, leg in flight {
    var tally = Tally {}, now = 0
    while now < leg_instants {
      if now <= leg_instants / 2 { tally.midway = format }
      message = rng.bytes(frame_bytes)
      frame = send(message, format, max_power)

      before = flight[max(at - 1, 0)]
      var heard = air.carry(frame, i => gains_at(before, leg, now + i, has_two_antennas))
      air.add_noise(edit heard, noise_deviation, edit rng)

      reception = receive(heard, format, frame_bytes)
      match reception.message() {
        none => if reception.erased_symbol_count() > 0 {
          tally.erased += 1
        } else {
          tally.lost += 1
        }
        some(bytes) => if bytes == message { tally.whole += 1 } else { tally.damaged += 1 }
      }

      format = reception.advice()
      now += frame.size
    }

    tallies.push(tally)
  }

  tallies
}

fn main() {
  (two, one) = (fly(true), fly(false))
  headings = "   whole damaged  erased    lost"
  Console.print(
    "                  advice midway              two antennas                    one antenna"
  )
  Console.print("                  bits  spacing{headings}{headings}")
  for at, leg in flight {
    advice = "{column(two[at].midway.modulation.bits, 4)}{column(two[at].midway.pilot_spacing, 9)}"
    Console.print("{leg.name.pad_end(18)}{advice}{counts(two[at])}{counts(one[at])}")
  }
}

fn counts(tally: Tally) -> Text {
  [tally.whole, tally.damaged, tally.erased, tally.lost].map(count => column(count, 8)).join("")
}

fn column(number: Int, width: Size) -> Text { "{number}".pad_start(width) }

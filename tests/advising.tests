// These tests close the loop: each frame is sent as the one before it advised.

import alamouti { Format, Modulation, max_power, receive, send }
import math { tau }
import random
import ../air { Gain, Gains }

data Outcome { format: Format, wrong_bits: Int }

const frame_bytes = 800

// Returns the last advice, and the wrong bits in the last four of twelve frames. The paths have a
// magnitude of 4095 together, and turn by `speed` radians in each instant.
fn settle(first_format: Format, deviation: u16, speed: F64) -> Outcome {
  var format = first_format, wrong_bits = 0, rng = random.new(deviation)
  for round in 0..12 {
    message = rng.bytes(frame_bytes)
    var heard = air.carry(send(message, format, max_power), at => {
      angle = speed * F64(at)
      Gains { first: Gain.polar(0.3, angle), second: Gain.polar(0.4, angle + 1.0) }
    })

    air.add_noise(edit heard, deviation, edit rng)
    reception = receive(heard, format, frame_bytes)
    if round >= 8 {
      for at, byte in reception.best_guess { wrong_bits += (byte ^ message[at]).count_ones() }
    }

    format = reception.advice()
  }

  Outcome { format, wrong_bits }
}

test "steady paths settle on the widest spacing, and on as many bits as the noise allows" {
  (deviation, modulation) = each((u16(50), Modulation.qam64), (200, :qam16), (600, :qpsk))
  outcome = settle(Format {}, deviation, 0.0)
  expect outcome.format == Format { modulation, pilot_spacing: 32 }
  expect outcome.wrong_bits == 0
}

test "faster paths settle on closer pilots" {
  (speed, spacing) = each((0.001, 11), (0.003, 3), (0.008, 1))
  expect settle(Format {}, 10, speed).format
    == Format { modulation: :qam64, pilot_spacing: spacing }
}

test "following the advice gets under one bit in a thousand wrong" {
  deviation = u16(each(0, 110, 135, 280, 320, 800, 900, 1400))
  speed = each(0.0, 0.004, 0.03)
  outcome = settle(Format { modulation: :qam64, pilot_spacing: 32 }, deviation, speed)
  expect outcome.wrong_bits * 1000 < 4 * 8 * frame_bytes
}

test "paths that turn one whole circle in each run don't fool it" {
  outcome = settle(Format { modulation: :qpsk, pilot_spacing: 25 }, 100, tau / 404.0)
  expect outcome.format.pilot_spacing <= 2 and outcome.wrong_bits == 0
}

test "a lost frame gets the sturdiest format" {
  format = Format { modulation: :qam64, pilot_spacing: 32 }
  silence = Gains { first: air.blocked, second: air.blocked }
  heard = air.carry(send("wheat", format, max_power), _ => silence)
  expect receive(heard, format, 5).advice() == Format { modulation: :bpsk, pilot_spacing: 1 }
}

// Sends plain frames, and compares their samples with the model's.

import alamouti { Format, Instant, Modulation, PowerLimit, Sample, max_power, send }
import random
import ../helpers/frame_model

fn instant(a: i16, b: i16, c: i16, d: i16) -> Instant {
  Instant { first: Sample { re: a, im: b }, second: Sample { re: c, im: d } }
}

test "a QPSK frame has the samples that were worked out by hand" {
  frame = send([0b01, 0b11, 0b10, 0b00], Format { modulation: :qpsk }, 400)
  pilots = [instant(10, 10, 10, 10), instant(-10, 10, 10, -10)]
  expect frame.size == 24
  for at in [0, 2, 20, 22] { expect frame[at..at + 2] == pilots }

  // The first pair has the lowest bit of each byte, and the second has the next.
  expect frame[4..6] == [instant(10, 10, -10, -10), instant(10, -10, 10, -10)]
  expect frame[6..8] == [instant(-10, 10, 10, -10), instant(-10, -10, -10, -10)]
}

test "an empty message is one group of pilots" { expect send([], Format {}, max_power).size == 4 }

test "send agrees with the model" (message: List<u8>, format: Format, limit: PowerLimit) {
  frame = send(message, format, limit)
  expect frame == frame_model.send(message, format, limit)
  expect frame.size == format.frame_size(message.size)
}

test "send agrees with the model for sizes at the edges of a block and of a run" {
  format = Format { modulation: each(Modulation.all), pilot_spacing: each(1, 3, 32) }
  block = 2 * format.modulation.bits
  var rng = random.new(1)
  for edge in [block, block * format.pilot_spacing, 2 * block * format.pilot_spacing] {
    for size in edge - 1..=edge + 1 {
      message = rng.bytes(size)
      frame = send(message, format, max_power)
      expect frame == frame_model.send(message, format, max_power)
      expect frame.size == format.frame_size(size)
    }
  }
}

test "no instant is over the power limit" (message: List<u8>, format: Format, limit: PowerLimit) {
  for sent in send(message, format, limit) {
    parts = [sent.first.re, sent.first.im, sent.second.re, sent.second.im]
    expect parts.sum(part => Int(part) * part) <= limit
  }
}

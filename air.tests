import math { pi }
import ./alamouti { max_power }

const sent = Instant { first: Sample { re: 100, im: 20 }, second: Sample { re: 3, im: -7 } }

test "each path scales and turns its own antenna's signal, and the two add up" {
  expect Gains { first: clear, second: blocked }.arrival(sent) == sent.first
  expect Gains { first: blocked, second: clear }.arrival(sent) == sent.second

  turned = Gains { first: Gain.polar(0.5, pi / 2.0), second: Gain.polar(1.0, pi) }
  expect turned.arrival(sent) == Sample { re: -10 - 3, im: 50 + 7 }
}

test "the gains can change at each instant" {
  heard = carry([sent, sent], at => Gains { first: Gain.polar(F64(at), 0.0), second: blocked })
  expect heard == [Sample { re: 0, im: 0 }, sent.first]
}

test "a signal that's too loud is clipped" {
  loud = Sample { re: 30_000, im: -30_000 }
  heard = Gains { first: clear, second: clear }.arrival(Instant { first: loud, second: loud })
  expect heard == Sample { re: 32_767, im: -32_768 }
}

test "the true paths are in the receiver's units" {
  paths = Gains { first: clear, second: Gain.polar(0.5, pi / 2.0) }.paths(:qam64, max_power)
  expect paths == Paths { first: Sample { re: 8190, im: 0 }, second: Sample { re: 0, im: 4095 } }
}

test "noise has the deviation that was asked for" {
  var samples = List.filled(5000, Sample { re: 0, im: 0 }), rng = random.new(1)
  add_noise(edit samples, 100, edit rng)
  variance = samples.sum(sample => Int(sample.power())) / (2 * samples.size)
  expect 9500 < variance < 10_500
}

import random
import ../air { Gain, Gains }
import ./constellation { max_power }
import ./layout { Format }
import ./sender { send }

// The paths turn in opposite ways, by `speed` radians in each instant.
fn pilots_heard(speed: F64, deviation: u16) -> List<Sample> {
  var heard = air.carry(send(List.filled(800, u8(0)), Format {}, max_power), at => {
    Gains { first: Gain.polar(0.3, speed * F64(at)), second: Gain.polar(0.4, -speed * F64(at)) }
  })

  var rng = random.new(1)
  air.add_noise(edit heard, deviation, edit rng)
  heard
}

// For BPSK, the error in the paths' estimates adds a third to the variance of 90,000.
test "with steady paths, the frame's noise is right, and taking out the turn doesn't change it" {
  heard = pilots_heard(0.0, 300)
  var measured = Background(heard, :bpsk, 1)
  expect 110_000 < measured.frame_noise < 130_000
  expect 110_000 < measured.calm().less_turn < 130_000
}

test "a steady turn adds to the pilots' noise, but not to the noise less the turn" {
  heard = pilots_heard(0.1, 300)
  var measured = Background(heard, :bpsk, 1)
  expect measured.frame_noise > 500_000
  for _ in 0..2 { expect 110_000 < measured.calm().less_turn < 135_000 }
}

test "a fade inside any one group adds to the pilots' noise, but not to the calm groups'" {
  var heard = pilots_heard(0.0, 30)
  heard[each(0, 201, heard.size - 1)] = Sample { re: 0, im: 0 }
  var measured = Background(heard, :bpsk, 1)
  expect measured.frame_noise > 1500 and 1100 < measured.calm().noise < 1300
}

test "noise that covers several groups is counted in full" {
  var heard = pilots_heard(0.0, 30), rng = random.new(2)
  air.add_noise(edit heard[200..264], 1000, edit rng)
  var measured = Background(heard, :bpsk, 1)
  expect measured.calm().noise == measured.frame_noise
}

test "a click in the pilots counts against the runs on either side, and no others" {
  var heard = pilots_heard(0.0, 30)
  for at in [41, 62] { heard[at] = Sample { re: 30_000, im: 0 } }
  measured = Background(heard, :bpsk, 1)
  expect measured.frame_noise > 500_000
  for at in [20, 40, 60] { expect measured.run_noise(at) == measured.frame_noise }
  for at in [0, 80, 7980] { expect 1100 < measured.run_noise(at) < 1300 }
}

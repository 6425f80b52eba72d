// The receiver loses track when the data doesn't fit the pilots, and then withholds the message.

import alamouti { Format, Modulation, Reception, max_power, receive, send }
import ../air { Gain, Gains }

const reading = "row 7 is dry"

// The second path keeps a gain of 0.25, and the first has this one at each instant.
fn receive_reading(format: Format, first_at: fn(Int) -> F64) -> Reception {
  heard = air.carry(send(reading, format, max_power), at => {
    Gains { first: Gain.polar(first_at(at), 0.0), second: Gain.polar(0.25, 0.0) }
  })

  receive(heard, format, reading.size)
}

fn receive_cut_off(modulation: Modulation, gain: F64, cut: Int) -> Reception {
  receive_reading(Format { modulation, pilot_spacing: 8 }, at => if at < cut { gain } else { 0.0 })
}

test "a message that an antenna's cut has damaged is withheld, though nothing is erased" {
  reception = receive_cut_off(:qam16, 0.25, 12)
  expect reception.best_guess.starts_with("2ow07") and reception.erased_symbol_count() == 0
  expect reception.message() is none
}

test "so is one in BPSK, where the antenna that's cut off was the stronger" {
  reception = receive_cut_off(:bpsk, 0.5, 20)
  for at, byte in reception.best_guess { expect (byte != reading[at]) == (2 <= at < 6) }
  expect reception.message() is none
}

// A slow and obvious version of the frame format, in floating point. It's written from the
// description in README.md, and calls none of the package's code.

import alamouti { Format, Instant, Modulation, Sample }

pub data Complex { re: F64, im: F64 }

pub fn Complex.conj(self) -> Complex { Complex { re: @re, im: -@im } }
pub fn Complex.scaled(self, by: F64) -> Complex { Complex { re: @re * by, im: @im * by } }

fn to_sample(value: Complex) -> Sample {
  Sample {
    re: i16(value.re.to_int() else panic("a whole number")),
    im: i16(value.im.to_int() else panic("a whole number")),
  }
}

// The bits of each level of an axis, from the lowest level to the highest.
pub fn gray_codes(modulation: Modulation) -> List<Text> {
  match modulation {
    :bpsk | :qpsk => ["0", "1"]
    :qam16 => ["00", "01", "11", "10"]
    :qam64 => ["000", "001", "011", "010", "110", "111", "101", "100"]
  }
}

// Which bit of the message is this bit of this symbol?
pub fn bit_position(modulation: Modulation, symbol: Int, bit: Int) -> Int {
  byte = (symbol / 16 * 2 + symbol % 2) * modulation.bits + bit
  byte * 8 + symbol % 16 / 2
}

pub fn symbol_count(modulation: Modulation, size: Int) -> Int {
  (size * 8).ceil_div(16 * modulation.bits) * 16
}

pub fn bit_of(bytes: [u8], at: Int) -> Bool {
  at / 8 < bytes.size and (bytes[at / 8] >> (at % 8)) & 1 == 1
}

fn symbol_at(message: [u8], modulation: Modulation, symbol: Int, unit: F64) -> Complex {
  var bits = ""
  for bit in 0..modulation.bits {
    bits.add(if bit_of(message, bit_position(modulation, symbol, bit)) { "1" } else { "0" })
  }

  if modulation is :bpsk { bits = bits.repeat(2) }
  codes = gray_codes(modulation)
  levels = [bits[..bits.size / 2], bits[bits.size / 2..]].map(code => {
    F64(2 * (codes.find_where(each => each == code) else panic("a code")) - codes.size + 1)
  })

  Complex { re: levels[0], im: levels[1] }.scaled(unit)
}

pub fn send(message: [u8], format: Format, power_limit: Int) -> List<Instant> {
  top = F64(gray_codes(format.modulation).size - 1)
  unit = ((F64(power_limit) / 4.0).sqrt() / top).floor()
  pilots = List.filled(4, Complex { re: unit * top, im: unit * top })

  var symbols = List<Complex>()
  for symbol in 0..symbol_count(format.modulation, message.size) {
    if symbol % (16 * format.pilot_spacing) == 0 { symbols.extend(pilots) }
    symbols.push(symbol_at(message, format.modulation, symbol, unit))
  }

  symbols.extend(pilots)
  var frame = List<Instant>()
  for at in 0..symbols.size by 2 {
    (a, b) = (symbols[at], symbols[at + 1])
    frame.push(Instant { first: to_sample(a), second: to_sample(b) })
    frame.push(Instant { first: to_sample(b.conj().scaled(-1.0)), second: to_sample(a.conj()) })
  }

  frame
}

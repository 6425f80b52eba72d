// A slow and obvious version of the frame format, in floating point. It's written from the
// description in README.md, and calls none of the package's code.

import alamouti { Format, Instant, Modulation, Sample }

pub data Complex { re: F64, im: F64 }

pub fn Complex.conj(self) -> Complex { Complex { re: @re, im: -@im } }
pub fn Complex.scaled(self, by: F64) -> Complex { Complex { re: @re * by, im: @im * by } }

fn to_sample(value: Complex) -> Sample {
  Sample {
    re: i16(value.re.to_int() else panic("a whole number")),
    im: i16(value.im.to_int() else panic("a whole number")),
  }
}

// The bits of each level of an axis, from the lowest level to the highest.
pub fn gray_codes(modulation: Modulation) -> List<Text> {
  match modulation {
    :bpsk | :qpsk => ["0", "1"]
    :qam16 => ["00", "01", "11", "10"]
    :qam64 => ["000", "001", "011", "010", "110", "111", "101", "100"]
  }
}

// Which bit of the message is this bit of this symbol?
pub fn bit_position(modulation: Modulation, symbol: Int, bit: Int) -> Int {
  byte = (symbol / 16 * 2 + symbol % 2) * modulation.bits + bit
  byte * 8 + symbol % 16 / 2
}

pub fn symbol_count(modulation: Modulation, size: Int) -> Int {
  (size * 8).ceil_div(16 * modulation.bits) * 16
}

pub fn bit_of(bytes: [u8], at: Int) -> Bool {
  at / 8 < bytes.size and (bytes[at / 8] >> (at % 8)) & 1 == 1
}

fn symbol_at(message: [u8], modulation: Modulation, symbol: Int, unit: F64) -> Complex {
  var bits = ""
  for bit in 0..modulation.bits {
    bits.add(if bit_of(message, bit_position(modulation, symbol, bit)) { "1" } else { "0" })
  }

  if modulation is :bpsk { bits = bits.repeat(2) }
  codes = gray_codes(modulation)
  levels = [bits[..bits.size / 2], bits[bits.size / 2..]].map(code => {
    F64(2 * (codes.find_where(each => each == code) else panic("a code")) - codes.size + 1)
  })

  Complex { re: levels[0], im: levels[1] }.scaled(unit)
}

pub fn send(message: [u8], format: Format, power_limit: Int) -> List<Instant> {
  top = F64(gray_codes(format.modulation).size - 1)
  unit = ((F64(power_limit) / 4.0).sqrt() / top).floor()
  pilots = List.filled(4, Complex { re: unit * top, im: unit * top })

  var symbols = List<Complex>()
  for symbol in 0..symbol_count(format.modulation, message.size) {
    if symbol % (16 * format.pilot_spacing) == 0 { symbols.extend(pilots) }
    symbols.push(symbol_at(message, format.modulation, symbol, unit))
  }

  symbols.extend(pilots)
  var frame = List<Instant>()
  for at in 0..symbols.size by 2 {
    (a, b) = (symbols[at], symbols[at + 1])
    frame.push(Instant { first: to_sample(a), second: to_sample(b) })
    frame.push(Instant { first: to_sample(b.conj().scaled(-1.0)), second: to_sample(a.conj()) })
  }

  frame
}

fn Complex.plus(self, other: Complex) -> Complex {
  Complex { re: @re + other.re, im: @im + other.im }
}

fn Complex.minus(self, other: Complex) -> Complex { @plus(other.scaled(-1.0)) }
fn Complex.power(self) -> F64 { @re * @re + @im * @im }

fn Complex.times(self, other: Complex) -> Complex {
  Complex { re: @re * other.re - @im * other.im, im: @re * other.im + @im * other.re }
}

// A symbol as it was read. It's a close call if rounding could change its bits or its erasure.
pub data Verdict { bits: Text, is_erased: Bool, is_close_call: Bool }

// Returns a verdict for each data symbol.
pub fn receive(samples: [Sample], format: Format, size: Int, usable_level: Int) -> List<Verdict> {
  heard = samples.map(sample => Complex { re: F64(sample.re), im: F64(sample.im) })
  symbols = symbol_count(format.modulation, size)
  run = 16 * format.pilot_spacing
  var verdicts = List<Verdict>()
  for symbol in 0..symbols by 2 {
    before = symbol / run * (run + 4)
    after = before + 4 + min(run, symbols - symbol / run * run)
    at = before + 4 + symbol % run
    along = (F64(at - before) - 1.0) / F64(after - before)
    (start, end) = (paths_from(heard[before..before + 4]), paths_from(heard[after..after + 4]))
    paths = [0, 1].map(k => start[k].scaled(1.0 - along).plus(end[k].scaled(along)))
    level = F64(usable_level)
    if stronger_of(start) < level or stronger_of(end) < level {
      verdicts.grow_by(2, Verdict {
        bits: "0".repeat(format.modulation.bits),
        is_erased: true,
        is_close_call: false,
      })
    } else {
      verdicts.extend(read_pair(format.modulation, level, paths, heard[at], heard[at + 1]))
    }
  }

  verdicts
}

// Pilots are a known pair, so combining them with the roles swapped gives the paths.
fn paths_from(group: [Complex]) -> [Complex; 2] {
  pilot = Complex { re: 1.0, im: 1.0 }
  early = group[0].plus(group[2]).times(pilot.conj()).scaled(1.0 / 8.0)
  late = group[1].plus(group[3]).times(pilot).scaled(1.0 / 8.0)
  [to_whole(early.minus(late)), to_whole(early.plus(late))]
}

// An estimate is kept as a sample, so whether it's usable is never a close call.
fn to_whole(path: Complex) -> Complex {
  Complex { re: min((path.re + 0.5).floor(), 32_767.0), im: min((path.im + 0.5).floor(), 32_767.0) }
}

fn stronger_of(paths: [Complex]) -> F64 { max(paths[0].power(), paths[1].power()).sqrt() }

fn read_pair(
  modulation: Modulation,
  level: F64,
  paths: [Complex],
  early: Complex,
  late: Complex,
) -> List<Verdict> {
  headroom = stronger_of(paths) - level
  top = F64(gray_codes(modulation).size - 1)
  power = max(paths[0].power() + paths[1].power(), 1.0)
  loudness = ((early.power() + late.power()) / 2.0).sqrt()
  silence = max(level, power.sqrt() / 2.0) / top
  is_erased = headroom < 0.0 or loudness < silence

  // Fixed point moves a path by 2, and by a part in 10,000 of how far it goes in a run.
  slack = 12.0
  is_nearly_erased = headroom.abs() < slack or (loudness - silence).abs() < slack / top

  a = paths[0].conj().times(early).plus(paths[1].times(late.conj()))
  b = paths[1].conj().times(early).minus(paths[0].times(late.conj()))
  [a, b].map(combined => {
    point = combined.scaled(top / power)
    wobble = slack * top * (2.0 + 2.0 * loudness / power.sqrt()) / power.sqrt()
    readings =
      [-wobble, 0.0, wobble].map(shift => nearest(modulation, point.re + shift, point.im + shift))
    is_close_call = is_nearly_erased or (not is_erased and readings[0] != readings[2])
    Verdict { bits: readings[1], is_erased, is_close_call }
  })
}

fn nearest(modulation: Modulation, re: F64, im: F64) -> Text {
  codes = gray_codes(modulation)
  axes: List<F64> = if modulation is :bpsk { [(re + im) / 2.0] } else { [re, im] }
  var bits = ""
  for axis in axes {
    distances = List.filled_by(codes.size, k => (axis - F64(2 * k - codes.size + 1)).abs())
    bits.add(codes[distances.find_min_by(distance => distance) else panic("a level")])
  }

  bits
}

// Arithmetic in GF(256), whose elements are bytes. Adding and subtracting are both `^`.

// Every element but 0 is a power of 2, and the powers repeat after this many.
pub const period = 255

// x⁸ + x⁴ + x³ + x² + 1.
const modulus = 0x11d

// This goes round twice, so that any two logarithms can be added without reducing their sum.
const powers: [u8; 512] = all_powers()
const logarithms: [u8; 256] = all_logarithms()

pub inline fn power_of_two(exponent: Int) -> u8 {
  require exponent >= 0

  powers[exponent % period]
}

pub inline fn times(a: u8, b: u8) -> u8 {
  if a == 0 or b == 0 { 0 } else { powers[Int(logarithms[a]) + logarithms[b]] }
}

pub inline fn divide(a: u8, b: u8) -> u8 {
  require b != 0

  if a == 0 { 0 } else { powers[Int(logarithms[a]) + period - logarithms[b]] }
}

// The polynomial's coefficients start with the constant.
pub inline fn evaluate(polynomial: [u8], x: u8) -> u8 {
  var value = u8(0)
  for coefficient in reverse polynomial { value = times(value, x) ^ coefficient }
  value
}

fn all_powers() -> [u8; 512] {
  var all = [u8(1); 512]
  for exponent in 1..all.size {
    doubled = 2 * Int(all[exponent - 1])
    all[exponent] = u8(if doubled < 256 { doubled } else { doubled ^ modulus })
  }

  all
}

fn all_logarithms() -> [u8; 256] {
  var all = [u8(0); 256]
  for exponent in 0..period { all[powers[exponent]] = u8(exponent) }
  all
}

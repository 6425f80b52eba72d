// A slow and obvious model of a packet's layout. It's written from the description in README.md,
// and calls none of the package's code.

import alamouti { Format, Instant }
import xxh
import ./frame_model

pub fn send(message: [u8], format: Format, power_limit: Int, number: Int = 0) -> List<Instant> {
  bits = format.modulation.bits
  var header: List<u8> = [u8(32 * bits + format.pilot_spacing - 1)]
  header.put_be16(u16(message.size))
  header.put_be16(u16(number))

  blocks = (message.size + 4).ceil_div(2 * bits)
  var spacing = format.pilot_spacing
  while spacing > 1 and 16 * spacing * spacing > blocks { spacing -= 1 }
  runs = ((blocks + 4).ceil_div(spacing) + 22).ceil_div(8)
  words = (runs * spacing * bits).ceil_div(3)

  body = frame_model.send(
    sealed(message, header, words),
    Format { ..format, pilot_spacing: spacing },
    power_limit,
  )
  frame_model.send(header_word(header), Format {}, power_limit) + body
}

pub fn header_word(header: [u8]) -> List<u8> {
  with_parity(concat([header, crc32c(header).be_bytes()[1..]]), 1)
}

fn sealed(content: [u8], label: [u8], words: Int) -> List<u8> {
  check = crc32c(concat([xxh.xxh64(content, 0).be_bytes(), label]))
  with_parity(concat([content, (if check == 0 { u32(1) } else { check }).be_bytes()]), words)
}

fn with_parity(data: [u8], words: Int) -> List<u8> {
  // Long division leaves the remainder in each word's last twelve bytes.
  var rest = copy data
  rest.grow_by(12 * words, 0)
  for at in 0..data.size {
    quotient = rest[at]
    for k, coefficient in generator { rest[at + k * words] ^= times(quotient, coefficient) }
  }

  concat([data, rest[data.size..]])
}

// The highest coefficient comes first.
const generator: List<u8> = product_of_roots()

fn product_of_roots() -> List<u8> {
  var product: List<u8> = [1], root = u8(1)
  for _ in 0..12 {
    var next = copy product
    next.push(0)
    for at, coefficient in product { next[at + 1] ^= times(coefficient, root) }
    (product, root) = (next, times(root, 2))
  }

  product
}

fn times(a: u8, b: u8) -> u8 {
  var product = 0
  for bit in reverse 0..8 {
    product = if product >= 128 { (2 * product) ^ 0x11d } else { 2 * product }
    if (b >> bit) & 1 == 1 { product ^= Int(a) }
  }

  u8(product)
}

fn crc32c(bytes: [u8]) -> u32 {
  var register = u32.max_value()
  for at in 0..8 * bytes.size {
    is_odd = (register & 1 == 1) != frame_model.bit_of(bytes, at)
    register = (register >> 1) ^ (if is_odd { 0x82f6_3b78 } else { 0 })
  }

  ~register
}

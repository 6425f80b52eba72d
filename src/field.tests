fn long_multiply(a: Int, b: Int) -> Int {
  var product = 0
  for bit in reverse 0..8 {
    product *= 2
    if product >= 256 { product ^= 0b1_0001_1101 }
    if (b >> bit) & 1 == 1 { product ^= a }
  }

  product
}

test "every product agrees with long multiplication, and dividing undoes it" {
  for a in 0..256 {
    for b in 0..256 {
      product = times(u8(a), u8(b))
      expect product == long_multiply(a, b)
      expect b == 0 or divide(product, u8(b)) == a
    }
  }
}

expect power_of_two(8) == 0x1d and power_of_two(period) == 1
expect evaluate([1, 0, 3], 2) == 1 ^ 12

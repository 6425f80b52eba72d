fn bits_of(number: Int) -> PairBits {
  var bits = [false; max_pair_bits]
  for at in 0..max_pair_bits { bits[at] = (number >> at) & 1 == 1 }
  bits
}

test "each modulation's bits give the levels that were worked out by hand" {
  expect [0, 1].map(n => level(:qpsk, bits_of(n), 0)) == [-1, 1]
  expect [0b00, 0b10, 0b11, 0b01].map(n => level(:qam16, bits_of(n), 0)) == [-3, -1, 1, 3]

  // Neighbors in this list differ in one bit.
  gray = [0b000, 0b100, 0b110, 0b010, 0b011, 0b111, 0b101, 0b001]
  expect gray.map(n => level(:qam64, bits_of(n), 0)) == [-7, -5, -3, -1, 1, 3, 5, 7]
}

test "BPSK repeats each bit on both axes" {
  (a, b) = to_symbols(:bpsk, 100, bits_of(0b01))
  expect a == Symbol { re: 100, im: 100 } and b == Symbol { re: -100, im: -100 }
}

test "every pair of symbols gives its own bits back, by at least one strength" {
  modulation = each(Modulation.all)
  strength = 10 * modulation.top_level
  for number in 0..1 << (2 * modulation.bits) {
    bits = bits_of(number)
    (a, b) = to_symbols(modulation, 10, bits)
    margins = to_margins(modulation, [a.re, a.im, b.re, b.im], strength)
    for at in 0..2 * modulation.bits {
      expect if bits[at] { margins[at] >= strength } else { margins[at] <= -strength }
    }
  }
}

test "the unit is the largest that fits the limit" (limit: PowerLimit, modulation: Modulation) {
  unit = Int(unit_within(limit, modulation))
  expect 4 * (unit * modulation.top_level).pow(2) <= limit
  expect 4 * ((unit + 1) * modulation.top_level).pow(2) > limit
}

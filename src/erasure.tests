import ../air { Gain, Gains }
import ./constellation { PairBits, max_power, to_symbols, unit_within }
import ./pair { spread }

// Corners through two paths that are both just under the level are the loudest that a fade can be.
test "whatever two unusable paths deliver counts as quiet" (
  modulation: Modulation,
  bits: PairBits,
  level: u8,
  first_angle: u8,
  second_angle: u8,
) {
  usable_level = min_level + Int(level) * level / 9
  fraction = (F64(usable_level) - 0.5) / 8191.0
  gains = Gains {
    first: Gain.polar(fraction, F64(first_angle)),
    second: Gain.polar(fraction, F64(second_angle)),
  }

  for sent in [bits, [false; 12]] {
    (a, b) = to_symbols(modulation, unit_within(max_power, modulation), sent)
    (early, late) = spread(a, b)
    power = Int(gains.arrival(early).power()) + gains.arrival(late).power()
    expect is_quiet(usable_level, power)
  }
}

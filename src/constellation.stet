// Turns bits into symbols, and a combined pair back into bits.
//
// Each axis of a symbol takes an odd level, such as -3, -1, 1 or 3. The levels are Gray coded, so
// mistaking one for its neighbor costs a single bit. An axis's first bit is 1 on the positive side.
// Each later bit folds the axis in half, and is 1 on the half that's nearer the last boundary.

import ./pair { Combined, Part, Strength, Symbol }

pub type SymbolBits = Int where 1 <= it <= 6
pub type AxisBits = Int where 1 <= it <= 3
pub type TopLevel = i32 where 1 <= it <= 7

// BPSK sends the same bit on both axes, so that it's as loud as the others' corners.
pub table Modulation | bits: SymbolBits | axis_bits: AxisBits | top_level: TopLevel {
  bpsk               | 1                | 1                   | 1
  qpsk               | 2                | 1                   | 1
  qam16              | 4                | 2                   | 3
  qam64              | 6                | 3                   | 7
}

pub const max_pair_bits = 12

// The bits of both symbols, axis by axis. Only the first 2 × Modulation.bits of them are used.
pub type PairBits = [Bool; max_pair_bits]

// How far a pair landed from where one of its bits changes. It's positive for a 1.
pub type Margin = i32 where -(7 << 28) <= it <= 7 << 28
pub type Margins = [Margin; max_pair_bits]

// The most power that both antennas together may send at one instant. The least that's accepted
// gives 64-QAM a whole number for each level, and the most fills a Part.
pub type PowerLimit = Int where 4 * 7 * 7 <= it <= max_power
pub const max_power = (1 << 28) - 1

// Returns the size of level 1, which is as large as it can be with both antennas at a corner.
pub fn unit_within(power_limit: PowerLimit, modulation: Modulation) -> Part {
  claim result >= 1 and result * modulation.top_level <= pair.max_part
  claim 4 * (result * modulation.top_level) * (result * modulation.top_level) <= power_limit

  i32((power_limit / 4).isqrt()) / modulation.top_level
}

pub inline fn to_symbols(modulation: Modulation, unit: Part, bits: PairBits) -> (Symbol, Symbol) {
  require 0 <= unit * modulation.top_level <= pair.max_part

  spec peak = unit * modulation.top_level

  claim -peak <= result.0.re <= peak and -peak <= result.0.im <= peak
  claim -peak <= result.1.re <= peak and -peak <= result.1.im <= peak

  a = Symbol { re: unit * level(modulation, bits, 0), im: unit * level(modulation, bits, 1) }
  b = Symbol { re: unit * level(modulation, bits, 2), im: unit * level(modulation, bits, 3) }
  (a, b)
}

pub type Axis = Int where 0 <= it < 4

pub inline fn level(modulation: Modulation, bits: PairBits, axis: Axis) -> i32 {
  claim -modulation.top_level <= result <= modulation.top_level

  match modulation {
    :bpsk => signed(bits[axis / 2], 1)
    :qpsk => signed(bits[axis], 1)
    :qam16 => signed(bits[2 * axis], 2 - signed(bits[2 * axis + 1], 1))
    :qam64 => {
      signed(bits[3 * axis], 4 - signed(bits[3 * axis + 1], 2 - signed(bits[3 * axis + 2], 1)))
    }
  }
}

// Neighboring levels are 2 × strength apart in these margins, so no division is needed.
pub inline fn to_margins(
  modulation: Modulation,
  axes: [Combined; 4],
  strength: Strength,
) -> Margins {
  (a, b) = (to_folds(modulation, axes[0], strength), to_folds(modulation, axes[1], strength))
  (c, d) = (to_folds(modulation, axes[2], strength), to_folds(modulation, axes[3], strength))
  match modulation {
    :bpsk => [axes[0] + axes[1], axes[2] + axes[3], 0, 0, 0, 0, 0, 0, 0, 0, 0, 0]
    :qpsk => [a.0, b.0, c.0, d.0, 0, 0, 0, 0, 0, 0, 0, 0]
    :qam16 => [a.0, a.1, b.0, b.1, c.0, c.1, d.0, d.1, 0, 0, 0, 0]
    :qam64 => [a.0, a.1, a.2, b.0, b.1, b.2, c.0, c.1, c.2, d.0, d.1, d.2]
  }
}

// Returns the mean distance of the four axes from their nearest levels, in the margins' scale.
pub inline fn to_miss(modulation: Modulation, axes: [Combined; 4], strength: Strength) -> u32 {
  miss(modulation, axes[0], strength) / 4
    + miss(modulation, axes[1], strength) / 4
    + miss(modulation, axes[2], strength) / 4
    + miss(modulation, axes[3], strength) / 4
}

pub inline fn miss(modulation: Modulation, axis: Combined, strength: Strength) -> u32 {
  folds = to_folds(modulation, axis, strength)
  last = match modulation {
    :bpsk | :qpsk => folds.0
    :qam16 => folds.1
    :qam64 => folds.2
  }

  magnitude(fold(last, strength))
}

// Returns the margins of one axis's bits, and 0 for those that it doesn't have.
inline fn to_folds(
  modulation: Modulation,
  axis: Combined,
  strength: Strength,
) -> (Margin, Margin, Margin) {
  side = axis * modulation.top_level
  match modulation {
    :bpsk | :qpsk => (side, 0, 0)
    :qam16 => (side, fold(side, 2 * strength), 0)
    :qam64 => (side, fold(side, 4 * strength), fold(fold(side, 4 * strength), 2 * strength))
  }
}

inline fn signed(is_positive: Bool, size: i32) -> i32 {
  if is_positive { size } else { -size }
}

inline fn fold(margin: Margin, boundary: i32) -> Margin { boundary - i32(magnitude(margin)) }

// In a vector this is one instruction, where abs would widen each lane to 64 bits.
pub inline fn magnitude(margin: Margin) -> u32 { u32(max(margin, -margin)) }

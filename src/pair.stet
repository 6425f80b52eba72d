// The Alamouti code, which sends two symbols from two antennas in two instants:
//
//                     early    late
//   first antenna     a        -conj(b)
//   second antenna    b        conj(a)
//
// The two rows are orthogonal, so a receiver that knows the paths can separate a from b with a few
// products, and each of them arrives with the strength of both paths together.

// A complex baseband sample. Its power is re² + im².
pub data Sample { re: i16, im: i16 }

// What the two antennas send at one instant.
pub data Instant { first: Sample, second: Sample }

// The paths from the two antennas, in the receiver's units. Each is the sample that would arrive if
// its antenna alone sent the constellation's largest real part.
pub data Paths { first: Sample, second: Sample }

// Symbols keep to 14 bits. The other two are headroom for the sum of two paths.
pub const max_part = 8191

pub type Part = i32 where -max_part <= it <= max_part
pub data Symbol { re: Part, im: Part }

// A product of two samples' parts can take 31 bits. Dropping the lowest four leaves room in an i32
// to add four of them, and to multiply that by the largest level of a constellation.
const dropped_bits = 4

// One axis of a symbol after combining. It's the paths' Strength, times the part that was sent as a
// fraction of the largest.
pub type Combined = i32 where -(1 << 28) <= it <= 1 << 28

// The power of both paths together, in the same scale as a Combined.
pub type Strength = i32 where 0 <= it <= 1 << 28

// The range spares strength a guard, which would keep the receiver's loop from being vectorized.
pub type Power = u32 where it <= 1 << 31

pub inline fn Sample.power(self) -> Power {
  claim result == @re * @re + @im * @im

  u32(i32(@re) * i32(@re)) + u32(i32(@im) * i32(@im))
}

// Returns what the antennas send at the early instant and at the late one.
pub inline fn spread(a: Symbol, b: Symbol) -> (Instant, Instant) {
  early = Instant { first: sample(a.re, a.im), second: sample(b.re, b.im) }
  late = Instant { first: sample(-b.re, b.im), second: sample(a.re, -a.im) }
  (early, late)
}

// Separates a pair again. Returns the real and imaginary axes of a, and then those of b.
pub inline fn combine(paths: Paths, early: Sample, late: Sample) -> [Combined; 4] {
  a_re: Combined = dot(paths.first, early) + dot(late, paths.second)
  a_im: Combined = cross(paths.first, early) + cross(late, paths.second)
  b_re: Combined = dot(paths.second, early) - dot(late, paths.first)
  b_im: Combined = cross(paths.second, early) - cross(late, paths.first)
  [a_re, a_im, b_re, b_im]
}

pub inline fn strength(paths: Paths) -> Strength {
  i32(paths.first.power() >> dropped_bits) + i32(paths.second.power() >> dropped_bits)
}

inline fn sample(re: Part, im: Part) -> Sample { Sample { re: i16(re), im: i16(im) } }

// These are the real and imaginary parts of conj(a) × b.
inline fn dot(a: Sample, b: Sample) -> i32 { product(a.re, b.re) + product(a.im, b.im) }
inline fn cross(a: Sample, b: Sample) -> i32 { product(a.re, b.im) - product(a.im, b.re) }

type Product = i32 where -(1 << 26) <= it <= 1 << 26

inline fn product(a: i16, b: i16) -> Product { (i32(a) * i32(b)) >> dropped_bits }

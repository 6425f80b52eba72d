// The lemmas behind a_pair_survives, in pairs.stet.
//
// Alamouti's algebra is exact, so the work is in bounding the roundings. They move each sample by a
// few units, and a usable path is long enough that this can't carry a level across its boundary.

import ../../air { Gains, unity }
import ../constellation { Axis, Modulation, PairBits, level, miss, to_margins, to_miss, to_symbols }
import ../erasure { Level, min_level, thresholds }
import ../pair { Combined, Part, Paths, Sample, Strength, combine, max_part, spread, strength }
import ../pilots { Track }
import ../scatter { is_on_levels }

// Four numbers that go together: a pair's levels, or the parts of two samples or of two paths.
pub spec data Four { a: Int, b: Int, c: Int, d: Int }

pub spec fn levels_of(modulation: Modulation, bits: PairBits) -> Four {
  Four {
    a: level(modulation, bits, 0),
    b: level(modulation, bits, 1),
    c: level(modulation, bits, 2),
    d: level(modulation, bits, 3),
  }
}

pub spec fn are_valid(k: Four, top: Int) -> Bool {
  1 <= k.a.abs() <= top
    and 1 <= k.b.abs() <= top
    and 1 <= k.c.abs() <= top
    and 1 <= k.d.abs() <= top
}

spec fn is_within(a: Int, b: Int, most: Int) -> Bool { -most <= a - b <= most }

// Each part of the paths is within 1 of the truth.
pub spec fn is_close(paths: Paths, gains: Gains, peak: Int) -> Bool {
  is_within(unity * paths.first.re, gains.first.re * peak, unity)
    and is_within(unity * paths.first.im, gains.first.im * peak, unity)
    and is_within(unity * paths.second.re, gains.second.re * peak, unity)
    and is_within(unity * paths.second.im, gains.second.im * peak, unity)
}

// The four parts that a pair of levels would arrive as, with no rounding.
spec fn ideal(p: Int, q: Int, r: Int, s: Int, k: Four) -> Four {
  Four {
    a: p * k.a - q * k.b + r * k.c - s * k.d,
    b: p * k.b + q * k.a + r * k.d + s * k.c,
    c: -p * k.c - q * k.d + r * k.a + s * k.b,
    d: p * k.d - q * k.c - r * k.b + s * k.a,
  }
}

spec fn expected(paths: Paths, k: Four) -> Four {
  ideal(paths.first.re, paths.first.im, paths.second.re, paths.second.im, k)
}

// Each part of a sample is rounded by 1/2 and has four paths' errors in it, and top is at most 7.
const slack = 32

pub spec fn fits(top: Int, k: Four, paths: Paths, early: Sample, late: Sample) -> Bool {
  y = expected(paths, k)
  are_valid(k, top)
    and is_within(top * early.re, y.a, slack)
    and is_within(top * early.im, y.b, slack)
    and is_within(top * late.re, y.c, slack)
    and is_within(top * late.im, y.d, slack)
}

spec fn power_of(paths: Paths) -> Int {
  (h, k) = (paths.first, paths.second)
  h.re * h.re + h.im * h.im + k.re * k.re + k.im * k.im
}

pub proof fn samples_fit(
  modulation: Modulation,
  unit: Part,
  bits: PairBits,
  gains: Gains,
  paths: Paths,
  early: Sample,
  late: Sample,
) {
  spec top = modulation.top_level

  require 0 <= unit * top <= max_part, is_close(paths, gains, unit * top)

  spec symbols = to_symbols(modulation, unit, bits)

  require early == gains.arrival(spread(symbols.0, symbols.1).0)
  require late == gains.arrival(spread(symbols.0, symbols.1).1)

  claim fits(top, levels_of(modulation, bits), paths, early, late)

  k = levels_of(modulation, bits)
  (g, j) = (gains.first, gains.second)
  arrival_is_rounded(gains, spread(symbols.0, symbols.1).0)
  arrival_is_rounded(gains, spread(symbols.0, symbols.1).1)
  (p, q, r, s) = (paths.first.re, paths.first.im, paths.second.re, paths.second.im)
  gain = Four { a: g.re, b: g.im, c: j.re, d: j.im }
  path = Four { a: p, b: q, c: r, d: s }
  part_fits(top, unit, gain, path, Four { a: k.a, b: -k.b, c: k.c, d: -k.d }, early.re)
  part_fits(top, unit, gain, path, Four { a: k.b, b: k.a, c: k.d, d: k.c }, early.im)
  part_fits(top, unit, gain, path, Four { a: -k.c, b: -k.d, c: k.a, d: k.b }, late.re)
  part_fits(top, unit, gain, path, Four { a: k.d, b: -k.c, c: -k.b, d: k.a }, late.im)
}

spec fn dot(x: Four, y: Four) -> Int { x.a * y.a + x.b * y.b + x.c * y.c + x.d * y.d }

proof fn arrival_is_rounded(gains: Gains, sent: pair.Instant) {
  spec (h, x, k, y) = (gains.first, sent.first, gains.second, sent.second)

  require Int(x.re).abs() <= max_part,
    Int(x.im).abs() <= max_part,
    Int(y.re).abs() <= max_part,
    Int(y.im).abs() <= max_part

  claim is_within(
    unity * gains.arrival(sent).re,
    h.re * x.re - h.im * x.im + k.re * y.re - k.im * y.im,
    unity / 2,
  )
  claim is_within(
    unity * gains.arrival(sent).im,
    h.re * x.im + h.im * x.re + k.re * y.im + k.im * y.re,
    unity / 2,
  )
}

proof fn part_fits(top: Int, unit: Int, gain: Four, path: Four, k: Four, part: Int) {
  require 1 <= top <= 7, are_valid(k, top), is_within(unity * part, unit * dot(gain, k), unity / 2)
  require is_within(unity * path.a, gain.a * (unit * top), unity)
  require is_within(unity * path.b, gain.b * (unit * top), unity)
  require is_within(unity * path.c, gain.c * (unit * top), unity)
  require is_within(unity * path.d, gain.d * (unit * top), unity)

  claim is_within(top * part, dot(path, k), slack)

  scale(unity * part, unit * dot(gain, k), unity / 2, top)
}

proof fn scale(a: Int, b: Int, most: Int, factor: Int) {
  require is_within(a, b, most), -7 <= factor <= 7

  claim is_within(a * factor, b * factor, 7 * most)
}

pub proof fn usable_is_heard(
  modulation: Modulation,
  usable: Level,
  k: Four,
  paths: Paths,
  early: Sample,
  late: Sample,
) {
  spec top = modulation.top_level

  require fits(top, k, paths, early, late)
  require max(paths.first.power(), paths.second.power()) >= usable * usable

  spec steady = Track { start: paths, end: paths }

  claim not thresholds(usable, modulation, steady).erases(modulation, paths, early, late)

  y = expected(paths, k)

  // The code is orthogonal, so the two paths can't cancel each other over a whole pair.
  prove dot(y, y) == power_of(paths) * dot(k, k)
  prove dot(k, k) >= 4
  prove dot(y, y) >= 4 * power_of(paths)
  square_stays_large(top * early.re, y.a)
  square_stays_large(top * early.im, y.b)
  square_stays_large(top * late.re, y.c)
  square_stays_large(top * late.im, y.d)
  prove usable * usable >= min_level * min_level
}

proof fn square_stays_large(heard: Int, sent: Int) {
  require is_within(heard, sent, slack)

  claim 4 * heard * heard >= 3 * sent * sent - 12 * slack * slack

  prove (4 * heard - 3 * sent) * (4 * heard - 3 * sent) >= 0
}

// The axis is nearer to its own level than to a boundary.
pub spec fn is_near(top: Int, axis: Int, level: Int, strength: Int) -> Bool {
  is_within(top * axis, level * strength, strength - 1)
}

pub proof fn axes_land_near(
  modulation: Modulation,
  k: Four,
  paths: Paths,
  early: Sample,
  late: Sample,
) {
  spec top = modulation.top_level
  spec axes = combine(paths, early, late)

  require fits(top, k, paths, early, late), power_of(paths) >= min_level * min_level

  claim is_near(top, axes[0], k.a, strength(paths)) and is_near(top, axes[1], k.b, strength(paths))
  claim is_near(top, axes[2], k.c, strength(paths)) and is_near(top, axes[3], k.d, strength(paths))

  (p, q, r, s) =
    (Int(paths.first.re), Int(paths.first.im), Int(paths.second.re), Int(paths.second.im))
  heard = Four { a: early.re, b: early.im, c: late.re, d: late.im }
  y = expected(paths, k)
  axis_lands_near(top, Four { a: p, b: q, c: r, d: s }, heard, y, k.a, axes[0], strength(paths))
  axis_lands_near(top, Four { a: -q, b: p, c: s, d: -r }, heard, y, k.b, axes[1], strength(paths))
  axis_lands_near(top, Four { a: r, b: s, c: -p, d: -q }, heard, y, k.c, axes[2], strength(paths))
  axis_lands_near(top, Four { a: -s, b: r, c: -q, d: p }, heard, y, k.d, axes[3], strength(paths))
}

proof fn axis_lands_near(
  top: Int,
  w: Four,
  heard: Four,
  y: Four,
  level: Int,
  axis: Int,
  strength: Int,
) {
  require 1 <= top <= 7, -7 <= level <= 7, dot(w, w) >= min_level * min_level
  require is_within(top * heard.a, y.a, slack), is_within(top * heard.b, y.b, slack)
  require is_within(top * heard.c, y.c, slack), is_within(top * heard.d, y.d, slack)
  require dot(w, y) == level * dot(w, w)
  require is_within(16 * axis, dot(w, heard), 64), is_within(16 * strength, dot(w, w), 32)

  claim is_near(top, axis, level, strength)

  error_is_small(w.a, top * heard.a - y.a)
  error_is_small(w.b, top * heard.b - y.b)
  error_is_small(w.c, top * heard.c - y.c)
  error_is_small(w.d, top * heard.d - y.d)
}

proof fn error_is_small(weight: Int, error: Int) {
  require -slack <= error <= slack

  claim is_within(4 * weight * error, 0, weight * weight + 4 * slack * slack)
}

pub proof fn near_gives_bits(
  modulation: Modulation,
  bits: PairBits,
  axes: [Combined; 4],
  strength: Strength,
) {
  spec top = modulation.top_level
  spec k = levels_of(modulation, bits)

  require is_near(top, axes[0], k.a, strength), is_near(top, axes[1], k.b, strength)
  require is_near(top, axes[2], k.c, strength), is_near(top, axes[3], k.d, strength)

  claim every at in 0..2 * modulation.bits {
    (to_margins(modulation, axes, strength)[at] > 0) == bits[at]
  }
}

// The code is orthogonal, so the samples' errors are shared among the four axes. Their mean miss is
// then far less than the worst that one of them could be.
pub proof fn pair_is_on_levels(
  modulation: Modulation,
  bits: PairBits,
  paths: Paths,
  early: Sample,
  late: Sample,
) {
  spec top = modulation.top_level
  spec k = levels_of(modulation, bits)
  spec axes = combine(paths, early, late)

  require fits(top, k, paths, early, late)

  claim is_on_levels(to_miss(modulation, axes, strength(paths)), strength(paths))

  (p, q, r, s) =
    (Int(paths.first.re), Int(paths.first.im), Int(paths.second.re), Int(paths.second.im))
  heard = Four { a: early.re, b: early.im, c: late.re, d: late.im }
  y = expected(paths, k)
  error = Four {
    a: top * heard.a - y.a,
    b: top * heard.b - y.b,
    c: top * heard.c - y.c,
    d: top * heard.d - y.d,
  }

  (a, b) = (Four { a: p, b: q, c: r, d: s }, Four { a: -q, b: p, c: s, d: -r })
  (c, d) = (Four { a: r, b: s, c: -p, d: -q }, Four { a: -s, b: r, c: -q, d: p })
  shares = Four { a: dot(a, error), b: dot(b, error), c: dot(c, error), d: dot(d, error) }

  // Combining only turns the errors and scales them by the paths.
  prove dot(shares, shares) == power_of(paths) * dot(error, error)
  shares_are_small(shares, error, power_of(paths))
  axis_misses_by_its_share(top, a, heard, y, k.a, axes[0], strength(paths), shares.a)
  axis_misses_by_its_share(top, b, heard, y, k.b, axes[1], strength(paths), shares.b)
  axis_misses_by_its_share(top, c, heard, y, k.c, axes[2], strength(paths), shares.c)
  axis_misses_by_its_share(top, d, heard, y, k.d, axes[3], strength(paths), shares.d)
  miss_is_at_most_the_distance(modulation, bits, 0, axes[0], strength(paths))
  miss_is_at_most_the_distance(modulation, bits, 1, axes[1], strength(paths))
  miss_is_at_most_the_distance(modulation, bits, 2, axes[2], strength(paths))
  miss_is_at_most_the_distance(modulation, bits, 3, axes[3], strength(paths))
}

proof fn shares_are_small(shares: Four, error: Four, power: Int) {
  require power >= 0, dot(shares, shares) == power * dot(error, error)
  require is_within(error.a, 0, slack),
    is_within(error.b, 0, slack),
    is_within(error.c, 0, slack),
    is_within(error.d, 0, slack)

  spec total = shares.a.abs() + shares.b.abs() + shares.c.abs() + shares.d.abs()

  claim 2 * total <= power + 16 * slack * slack

  prove dot(error, error) <= 4 * slack * slack
  root_is_under_mean(total, power, 16 * slack * slack)
}

proof fn root_is_under_mean(root: Int, a: Int, b: Int) {
  require a >= 0, b >= 0, root * root <= a * b

  claim 2 * root <= a + b
}

// The products' dropped bits add up to 7 × 64 for the axis, and 7 × 32 for the strength.
proof fn axis_misses_by_its_share(
  top: Int,
  w: Four,
  heard: Four,
  y: Four,
  level: Int,
  axis: Int,
  strength: Int,
  share: Int,
) {
  require 1 <= top <= 7,
    -7 <= level <= 7,
    dot(w, y) == level * dot(w, w),
    share == top * dot(w, heard) - dot(w, y)
  require is_within(16 * axis, dot(w, heard), 64), is_within(16 * strength, dot(w, w), 32)

  claim is_within(16 * (top * axis - level * strength), share, 7 * (64 + 32))
}

proof fn miss_is_at_most_the_distance(
  modulation: Modulation,
  bits: PairBits,
  at: Axis,
  axis: Combined,
  strength: Strength,
) {
  spec distance = Int(modulation.top_level) * axis - Int(level(modulation, bits, at)) * strength

  claim miss(modulation, axis, strength) <= max(distance, -distance)
}

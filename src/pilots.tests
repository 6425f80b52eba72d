import ../air { Gains }
import ./constellation { Modulation, PowerLimit, unit_within }
import ./sender { pilot_pair }

test "clean pilots give the true paths" (gains: Gains, modulation: Modulation, limit: PowerLimit) {
  (early, late) = pilot_pair(unit_within(limit, modulation) * modulation.top_level)
  found = estimate(air.carry([early, late, early, late], _ => gains))
  truth = gains.paths(modulation, limit)
  for (a, b) in [(found.first, truth.first), (found.second, truth.second)] {
    expect (Int(a.re) - b.re).abs() <= 1 and (Int(a.im) - b.im).abs() <= 1
  }
}

test "the loudest pilots saturate" {
  early = Sample { re: -32_768, im: 32_767 }
  late = Sample { re: -32_768, im: -32_768 }
  expect estimate([early, late, early, late]).first.im == 32_767
}

test "a path that moves in a straight line is followed" {
  pairs = i32(each(8, 24, 256))

  // The first path grows by 100 in each pair, and the second shrinks as fast.
  length = i16(100 * (pairs + 2))
  zero = Sample { re: 0, im: 0 }
  track = Track {
    start: Paths { first: zero, second: zero },
    end: Paths { first: Sample { re: length, im: 0 }, second: Sample { re: 0, im: -length } },
  }

  for pair in 0..pairs {
    paths = track.at(weight_of(i32(pair), pairs))
    expect (Int(paths.first.re) - (100 * pair + 150)).abs() <= 3 and paths.first.im == 0
    expect (Int(paths.second.im) + (100 * pair + 150)).abs() <= 3 and paths.second.re == 0
  }
}

const nothing = Sample { re: 0, im: 0 }

test "the late instant swaps the symbols and changes their signs" {
  (early, late) = spread(Symbol { re: 1, im: 2 }, Symbol { re: 3, im: 4 })
  expect early == Instant { first: Sample { re: 1, im: 2 }, second: Sample { re: 3, im: 4 } }
  expect late == Instant { first: Sample { re: -3, im: 4 }, second: Sample { re: 1, im: -2 } }
}

type Small = i16 where -20 <= it <= 20

fn through(paths: Paths, sent: Instant) -> Sample {
  (h, x, k, y) = (paths.first, sent.first, paths.second, sent.second)
  Sample {
    re: h.re * x.re - h.im * x.im + k.re * y.re - k.im * y.im,
    im: h.re * x.im + h.im * x.re + k.re * y.im + k.im * y.re,
  }
}

// The paths are multiples of 4, so that the dropped bits are all zeros and the answer is exact.
test "combining separates the symbols, whatever the paths" (h: [Small; 4], parts: [Small; 4]) {
  paths = Paths {
    first: Sample { re: 4 * h[0], im: 4 * h[1] },
    second: Sample { re: 4 * h[2], im: 4 * h[3] },
  }

  a = Symbol { re: parts[0], im: parts[1] }
  b = Symbol { re: parts[2], im: parts[3] }
  (early, late) = spread(a, b)
  combined = combine(paths, through(paths, early), through(paths, late))
  for axis in 0..4 { expect combined[axis] == strength(paths) * parts[axis] }
}

test "the loudest samples don't overflow" {
  loudest = Sample { re: -32_768, im: -32_768 }
  paths = Paths { first: loudest, second: loudest }
  expect strength(paths) == 1 << 28
  expect combine(paths, loudest, loudest) == [1 << 28, 0, 0, 0]
  expect combine(paths, nothing, nothing) == [0, 0, 0, 0]
}

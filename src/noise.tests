test "a Scale stays within 1 of the exact quotient" (
  modulation: Modulation,
  noise: Noise,
  margin: Margin,
) {
  exact = min(256 * Int(margin.abs()) / (noise * Int(modulation.top_level).pow(2)), 255)
  expect (Int(Scale(modulation, noise).confidence(margin)) - exact).abs() <= 1
}

test "a small move of the paths counts for little, and losing one counts for much" {
  (path, nothing) = (Sample { re: 1000, im: 0 }, Sample { re: 0, im: 0 })
  start = Paths { first: path, second: path }
  expect of_movement(Track { start, end: start }) == 1
  expect of_movement(Track { start, end: Paths { ..start, first: Sample { re: 1000, im: 100 } } })
    < 30
  expect of_movement(Track { start, end: Paths { ..start, first: nothing } }) > 300_000
}

test "a turn excuses a 32nd of what losing a path does" {
  (path, nothing) = (Sample { re: 1000, im: 0 }, Sample { re: 0, im: 0 })
  start = Paths { first: path, second: path }
  turned = Track { start, end: Paths { ..start, second: Sample { re: 600, im: 800 } } }
  lost = Track { start, end: Paths { ..start, second: nothing } }
  expect of_straying(turned) == of_movement(turned) / 32
  expect of_straying(lost) == of_movement(lost)
}

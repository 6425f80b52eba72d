test "two antennas lose nothing until the barn, where one loses frames each time that it's hidden" {
  set_time_limit(120s)
  (two, one) = (fly(true), fly(false))
  for at, leg in flight {
    expect two[at].whole > 0 and two[at].damaged == 0 and two[at].lost == 0
    expect (two[at].erased > 0) == (leg.hidden == (1.0, 1.0))
    expect (one[at].erased > 0) == (leg.hidden.0 == 1.0)
  }
}

test "sudden cuts lose many plain frames, and no packets" {
  (frames, packets) =
    compare_in_cuts(Format { modulation: each(Modulation.all), pilot_spacing: cut_spacing })
  expect 4 * frames.missed > cuts and packets == Score { whole: cuts }
}

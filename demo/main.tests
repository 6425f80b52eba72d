test "two antennas lose nothing until the barn, where one loses frames each time that it's hidden" {
  set_time_limit(120s)
  (two, one) = (fly(true), fly(false))
  for at, leg in flight {
    expect two[at].whole > 0 and two[at].damaged == 0 and two[at].lost == 0
    expect (two[at].erased > 0) == (leg.hidden == (1.0, 1.0))
    expect (one[at].erased > 0) == (leg.hidden.0 == 1.0)
  }
}

const calm = Quality {
  weakest_power: 784_000,
  pilot_noise: 1000,
  data_noise: 1000,
  largest_move: 1000,
  longest_run: 8,
  has_erasures: false,
}

fn modulation_at(weakest_power: Energy) -> Modulation {
  advise(Quality { ..calm, weakest_power }).modulation
}

test modulation_at {
  784_000 => :qam64
  783_999 => :qam16
  144_000 => :qam16
  143_999 => :qpsk
  16_000  => :qpsk
  15_999  => :bpsk
  0       => :bpsk
}

test "the advice goes by the worse of the pilots' noise and the data's" {
  expect advise(Quality { ..calm, pilot_noise: 2000 }).modulation == :qam16
  expect advise(Quality { ..calm, data_noise: 2000 }).modulation == :qam16
}

test "steady paths double the spacing, up to the widest" {
  expect advise(calm).pilot_spacing == 16
  expect advise(Quality { ..calm, longest_run: 20 }).pilot_spacing == 32
}

test "faster paths get closer pilots, and then fewer bits" {
  expect advise(Quality { ..calm, largest_move: 32_000 })
    == Format { modulation: :qam64, pilot_spacing: 8 }
  expect advise(Quality { ..calm, largest_move: 300_000 })
    == Format { modulation: :qam64, pilot_spacing: 2 }
  expect advise(Quality { ..calm, largest_move: 3_000_000 })
    == Format { modulation: :qam16, pilot_spacing: 1 }
}

test "scatter that the pilots didn't show halves the spacing" {
  expect advise(Quality { ..calm, data_noise: 5000 })
    == Format { modulation: :qam16, pilot_spacing: 4 }
}

test "marginal pilots get QPSK at most, at the spacing that suits it" {
  marginal = Quality { ..calm, has_marginal_pilots: true }
  expect advise(marginal) == Format { modulation: :qpsk, pilot_spacing: 16 }
  expect advise(Quality { ..marginal, weakest_power: 15_999 }).modulation == :bpsk

  // 64-QAM would need a spacing of 2 here.
  expect advise(Quality { ..marginal, largest_move: 300_000 })
    == Format { modulation: :qpsk, pilot_spacing: 6 }

  // Scatter that the pilots didn't show still counts, though QPSK could bear it.
  expect advise(Quality { ..marginal, data_noise: 5000 })
    == Format { modulation: :qpsk, pilot_spacing: 4 }
}

test "an erasure gets the sturdiest format" {
  expect advise(Quality { ..calm, has_erasures: true }) == Format {}
}

test "an unreadable block gets one bit in a symbol, however calm the rest was" {
  expect advise(Quality { ..calm, has_unreadable_block: true }).modulation == :bpsk
}

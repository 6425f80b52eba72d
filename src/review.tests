import ./pair { Paths }

// With this strength, a miss of 1,000 is a hundredth of the way to a boundary.
fn scatter_of(mean_miss: u32, worst_miss: u32) -> Scatter {
  Scatter {
    misses: [mean_miss; 8],
    worst_miss,
    mean_miss,
    mean_strength: 100_000,
    noise: noise.of_data(:qpsk, mean_miss, 100_000),
  }
}

// The block is its run's only one, so as much as this can be put down to noise that the pilots hid.
const most_hidden = 50_000

const path = Sample { re: 900, im: 0 }

const steady = Track {
  start: Paths { first: path, second: path },
  end: Paths { first: path, second: path },
}

fn span_of(scatter: Scatter, for_straying: Noise, for_blur: Noise) -> Span {
  excuses = Excuses { for_straying, most_hidden, for_doubt: for_straying, for_blur }
  astray_span([scatter], :qpsk, steady, excuses)
}

fn is_astray(mean_miss: u32, worst_miss: u32, for_straying: Noise, for_blur: Noise) -> Bool {
  span_of(scatter_of(mean_miss, worst_miss), for_straying, for_blur).end > 0
}

test is_astray {
  // One pair stands out, unless the pilots' noise or the paths' movement explains it.
  5000, 40_000, 1000, 1000         => true
  5000, 40_000, 30_000, 1000       => false

  // A little scatter everywhere may be noise that the pilots hid, but not a blurred block.
  20_000, 30_000, 6000, 6000       => false
  30_000, 40_000, 6000, 6000       => true
  30_000, 40_000, 30_000, 6000     => false

  // Only noise excuses an unreadable block.
  50_000, 70_000, 900_000, 6000    => true
  50_000, 70_000, 300_000, 300_000 => false
}

test "a block's one stray pair doesn't count toward the noise that would excuse it" {
  misses: [u32; 8] = [4000, 4000, 50_000, 4000, 4000, 4000, 4000, 4000]
  scatter = Scatter { ..scatter_of(9750, 50_000), misses }
  expect span_of(scatter, 4000, 4000).end == 1
  expect not is_astray(9750, 50_000, 4000, 4000)
}

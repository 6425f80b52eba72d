import crc

test "a header reads back as it was written" (header: Header) {
  expect parse(bytes_of(header)) == header
}

// A body that's erased reads as zeros, and zeros are valid words, so only the check can stop it.
test "a body of nothing but zeros fails its check, in every format and size" {
  set_time_limit(120s)
  modulation = each(Modulation.all)
  var of_message = u32(0), passes = 0
  for message_size in 0..=max_message_size {
    for pilot_spacing in 1..=32 {
      header = Header { format: Format { modulation, pilot_spacing }, message_size }
      passes += Int(crc.crc32c(of_message, bytes_of(header)) == 0)
    }

    of_message = crc.crc32c(of_message, [0])
  }

  expect passes == 0
}

import crc
import xxh { Xxh64 }
import ./header { bytes_of, max_message_size }

// A body that's erased reads as zeros, and zeros are valid words, so only the check can stop it.
test "a body of nothing but zeros fails its check, in every format, size and number" {
  set_time_limit(120s)
  modulation = each(Modulation.all)

  // A number flips the same bits of any CRC, so at most one can make it 0. Any other CRC fails.
  var number_by_flips = Map<u32, Int>()
  for number in 0..=65_535 {
    number_by_flips[crc.crc32c(0, u16(number).be_bytes()) ^ crc.crc32c(0, [0, 0])] = number
  }

  var hash = Xxh64.new(), tried = 0
  for message_size in 0..=max_message_size {
    of_message = crc.crc32c(0, hash.digest().be_bytes())
    for pilot_spacing in 1..=32 {
      unnumbered = Header { format: Format { modulation, pilot_spacing }, message_size }
      number = number_by_flips.get(crc.crc32c(of_message, bytes_of(unnumbered))) else continue
      (label, seal) = (bytes_of(Header { ..unnumbered, number }), Plan.of(unnumbered).seal)
      expect crc.crc32c(of_message, label) == 0
      expect seal.open(List.filled(seal.size(), u8(0)), label) is none
      tried += 1
    }

    hash.add([0])
  }

  expect tried > 0
}

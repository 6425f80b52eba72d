import random

test "a header reads back as it was written" (header: Header) {
  expect read_header(word_of(header)) == header
}

test "any six wrong bytes of a header are repaired" (header: Header, seed: u32) {
  var rng = random.new(seed), heard = word_of(header)
  for _ in 0..6 { heard[rng.below(header_size)] = u8(rng.below(256)) }
  expect read_header(heard) == header
}

test "a header's first half is enough, and every byte of that is checked" (header: Header) {
  var heard = word_of(header)
  for edit byte in heard[10..] { byte = ~byte }
  expect read_header(heard) == header

  heard[each(0..10)] ^= 1
  expect read_header(heard) is none
}

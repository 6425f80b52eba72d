import random

// The XXH64 of "abc" is 44bc2cf5ad770999.
test "the check is the CRC-32C of the content's XXH64 and the label, and follows the content" {
  expect Seal { content_size: 3, words: 1 }.close("abc", "label")[..7]
    == concat(["abc", [0x55, 0x6b, 0x8e, 0xdd]])
}

test "a stretch of six wrong bytes for each word is repaired, wherever it is" {
  (content_size, words) = each((0, 1), (4, 1), (0, 3), (13, 2), (50, 7), (239, 1), (482, 2))
  var rng = random.new(1)
  (seal, content) = (Seal { content_size, words }, rng.bytes(content_size))
  sent = seal.close(content, "label")
  expect seal.open(sent, "label") == content
  for start in 0..=sent.size - 6 * words {
    var heard = copy sent
    for at in start..start + 6 * words { heard[at] ^= u8(1 + rng.below(255)) }
    expect seal.open(heard, "label") == content
  }
}

test "a seal with any damage at all gives its content or nothing" (content: List<u8>, seed: u32) {
  var rng = random.new(seed)
  seal = Seal { content_size: content.size, words: 1 + content.size / 20 }
  var heard = seal.close(content, [])
  for _ in 0..heard.size {
    heard[rng.below(heard.size)] = u8(rng.below(256))
    expect (seal.open(heard, []) else content) == content
  }
}

test "a seal whose words are whole doesn't open if it fails its check" {
  seal = Seal { content_size: 12, words: 2 }
  (dry, wet) = (seal.close("row 7 is dry", "a"), seal.close("row 7 is wet", "a"))
  mixed = List.filled_by(dry.size, at => if at % 2 == 0 { dry[at] } else { wet[at] })
  expect seal.repaired(mixed) == mixed and seal.open(mixed, "a") is none
  expect seal.open(dry, "b") is none
}

test "zeros don't pass, even with a label that makes their CRC 0" {
  (seal, zeros) = (Seal { content_size: 12, words: 2 }, List.filled(12, u8(0)))
  label: [u8; 4] = [0x59, 0x8a, 0xf9, 0xc3]
  expect crc32c(0, concat([xxh64(zeros).be_bytes(), label])) == 0
  expect seal.open(List.filled(seal.size(), u8(0)), label) is none
  expect seal.open(seal.close(zeros, label), label) == zeros
}

// Any CRC of the content itself would fail this. Some patterns of damage would then pass in every
// message, and a checksum inside the content can make those patterns the likely ones.
test "damage that turns one sealed content into another doesn't pass in a third" (seed: u32) {
  var rng = random.new(seed)
  seal = Seal { content_size: 8 + rng.below(200), words: 1 }
  sealed = List.filled_by(3, _ => seal.close(rng.bytes(seal.content_size), "label"))
  damaged = List.filled_by(seal.size(), at => sealed[0][at] ^ sealed[1][at] ^ sealed[2][at])
  expect seal.open(damaged, "label") is none
}

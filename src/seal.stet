// Seals some bytes, so that damage to them can be repaired, or else noticed:
//
//   content  check  parity
//
// The check covers the content and a label, which both ends know and which isn't sent here. All
// three parts are dealt out in turn to a number of Reed-Solomon words, so byte n belongs to word
// n % words. That shares a stretch of damage evenly among them.
//
// A packet's body is sealed. Its header isn't, and read_header says why.

import crc { crc32c }
import xxh { xxh64 }
import ./reed_solomon { add_to_parity, max_word_size, parity_size }

pub const check_size = 4

pub type Words = Int where 1 <= it <= 1 << 16

// The sizes of what's sealed. The words have to be able to hold it.
pub data Seal { content_size: Size, words: Words }
  where content_size + check_size <= words * (max_word_size - parity_size)

pub fn Seal.size(self) -> Size { @content_size + check_size + @words * parity_size }

pub fn Seal.close(self, content: [u8], label: [u8]) -> List<u8> {
  require content.size == @content_size

  claim result.size == @size() and result[..content.size] == content
  claim @passes_check(result, label)

  var bytes = copy content
  bytes.put_be32(check_of(content, label))
  bytes.append(parity_of(bytes, @words))
  bytes
}

// Returns the content, if it passes its check as it is or once it's repaired.
pub fn Seal.open(self, heard: [u8], label: [u8]) -> List<u8>? {
  require heard.size == @size()

  claim if every byte in heard { byte == 0 } { result is none }

  if @passes_check(heard, label) { return copy heard[..@content_size] }
  bytes = try @repaired(heard)
  if @passes_check(bytes, label) { copy bytes[..@content_size] } else { none }
}

fn Seal.passes_check(self, bytes: [u8], label: [u8]) -> Bool {
  require bytes.size == @size()

  bytes.load_be32(@content_size) == check_of(bytes[..@content_size], label)
}

// Any damage is repaired if it's all within max_errors × words bytes in a row.
pub fn Seal.repaired(self, heard: [u8]) -> List<u8>? {
  require heard.size == @size()

  claim if result is some(bytes) { bytes.size == heard.size }

  // Erased bytes read as 0, and repair can't make anything out of nothing but those.
  claim if result is some(bytes) and every byte in heard { byte == 0 } {
    every byte in bytes { byte == 0 }
  }

  var bytes = copy heard, word = [u8(0); max_word_size]
  for first in 0..@words {
    size = (bytes.size - first).ceil_div(@words)
    for at in 0..size { word[at] = bytes[first + at * @words] }
    if not reed_solomon.repair(edit word[..size]) { return none }
    for at in 0..size { bytes[first + at * @words] = word[at] }
  }

  bytes
}

// The content is hashed first, because a CRC is blind to any record that ends in the same CRC. The
// label goes straight into the CRC, which never misses a change to just two of its bytes.
//
// Erased bytes read as 0, and zeros are valid words. So a check is never 0, or with some labels,
// silence would pass for content that's all zeros.
fn check_of(content: [u8], label: [u8]) -> u32 {
  max(crc32c(crc32c(0, xxh64(content).be_bytes()), label), 1)
}

// Returns the bytes that complete each word, in the order that they follow the data.
fn parity_of(data: [u8], words: Words) -> List<u8> {
  claim result.size == words * parity_size

  var parities = List.filled(words, [u8(0); parity_size])
  for row in data.chunks(words) {
    for word, byte in row { add_to_parity(edit parities[word], byte) }
  }

  List.filled_by(words * parity_size, at => parities[(data.size + at) % words][at / words])
}

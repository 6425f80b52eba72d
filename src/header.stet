// A packet's header, and the one Reed-Solomon word that carries it:
//
//   fields  check  parity

import crc
import ./constellation { Modulation }
import ./layout { Format }
import ./reed_solomon { add_to_parity, parity_size }

pub const max_message_size = 65_535
pub type MessageSize = Int where 0 <= it <= max_message_size
pub type PacketNumber = Int where 0 <= it <= 65_535

// What a packet says about itself. The format is the one that the sender asked for. Users get this
// type, so the functions below aren't its methods.
pub data Header { format: Format, message_size: MessageSize, number: PacketNumber = 0 }

// The header is one word, which repairs three runs of this format, and that's the most that a gap
// of 20 instants touches. One more block would put an empty BPSK packet over its bound on length.
pub const header_format = Format { modulation: :bpsk, pilot_spacing: 1 }
pub const header_size = parity_start + parity_size
pub const header_length = 204

const fields_size = 5
const check_size = 3
const parity_start = fields_size + check_size

// Three bytes of a CRC are a weak check, so the first two of the parity are checked too.
const checked_size = parity_start + 2

pub fn bytes_of(header: Header) -> [u8; fields_size] {
  Header { format, message_size, number } = header
  [
    u8(32 * format.modulation.bits + format.pilot_spacing - 1),
    u8(message_size / 256),
    u8(message_size % 256),
    u8(number / 256),
    u8(number % 256),
  ]
}

fn parse(bytes: [u8]) -> Header? {
  [format, size_high, size_low, number_high, number_low, ..] = bytes else return none
  modulation = try Modulation.all.first_where(each => each.bits == format / 32)
  Header {
    format: Format { modulation, pilot_spacing: format % 32 + 1 },
    message_size: 256 * Int(size_high) + size_low,
    number: 256 * Int(number_high) + number_low,
  }
}

// Returns what the header's frame carries: its fields, the end of their CRC, and the parity.
pub fn word_of(header: Header) -> [u8; header_size] {
  claim parse(result) == header

  var word = [u8(0); header_size], parity = [u8(0); parity_size]
  sum = crc.crc32c(0, bytes_of(header)).be_bytes()
  word[..fields_size].copy_from(bytes_of(header))
  word[fields_size..parity_start].copy_from(sum[sum.size - check_size..])
  for byte in word[..parity_start] { add_to_parity(edit parity, byte) }
  word[parity_start..].copy_from(parity)
  word
}

// Returns the header, if it passes its check as it is or once it's repaired.
//
// Seal.open takes the same steps for the body, but the header can't be a Seal. A Seal's check has
// four bytes, which would take one more block. So the header has a shorter check, and makes up for
// that by checking some of its parity, which a Seal never does.
pub fn read_header(heard: [u8]) -> Header? {
  require heard.size == header_size

  claim if every byte in heard { byte == 0 } { result is none }

  if checked_header(heard) is some(header) { return header }
  var word = copy heard
  if reed_solomon.repair(edit word) { checked_header(word) } else { none }
}

fn checked_header(word: [u8]) -> Header? {
  require word.size == header_size

  header = try parse(word)
  if word[..checked_size] == word_of(header)[..checked_size] { header } else { none }
}

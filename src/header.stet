// Where things are in a packet, all of which follows from its header.
//
// A packet is two plain frames, back to back. The first carries the header in the sturdiest format,
// and the second is the body, which carries the message, sealed with the header as its label.
//
// A jump or a gap spoils only the runs whose data or pilots it touches. So each frame has enough
// parity to repair all of those, whatever was read from them.

import crc
import ./constellation { Modulation }
import ./layout { Format, Spacing, block_bytes, block_count }
import ./reed_solomon { add_to_parity, max_errors, parity_size }
import ./seal { Seal, check_size }

pub const max_message_size = 65_535
pub type MessageSize = Int where 0 <= it <= max_message_size
pub type PacketNumber = Int where 0 <= it <= 65_535

// What a packet says about itself. The format is the one that the sender asked for. Users get this
// type, so the functions below aren't its methods.
pub data Header { format: Format, message_size: MessageSize, number: PacketNumber = 0 }

// The header is one word, which repairs three runs of this format, and that's the most that a gap
// of 20 instants touches. One more block would put an empty BPSK packet over its bound on length.
pub const header_format = Format { modulation: :bpsk, pilot_spacing: 1 }
pub const header_size = 20
pub const header_length = 204

// That leaves three bytes for the header's CRC, so the first two of its parity are checked too.
const checked_size = 10

pub fn bytes_of(header: Header) -> [u8; 5] {
  Header { format, message_size, number } = header
  [
    u8(32 * format.modulation.bits + format.pilot_spacing - 1),
    u8(message_size / 256),
    u8(message_size % 256),
    u8(number / 256),
    u8(number % 256),
  ]
}

fn parse(bytes: [u8]) -> Header? {
  [format, size_high, size_low, number_high, number_low, ..] = bytes else return none
  modulation = try Modulation.all.first_where(each => each.bits == format / 32)
  Header {
    format: Format { modulation, pilot_spacing: format % 32 + 1 },
    message_size: 256 * Int(size_high) + size_low,
    number: 256 * Int(number_high) + number_low,
  }
}

// Returns what the header's frame carries: its bytes, the end of their CRC, and the parity.
pub fn word_of(header: Header) -> [u8; header_size] {
  claim parse(result) == header

  var word = [u8(0); header_size], parity = [u8(0); parity_size]
  word[..5].copy_from(bytes_of(header))
  word[5..8].copy_from(crc.crc32c(0, bytes_of(header)).be_bytes()[1..])
  for byte in word[..8] { add_to_parity(edit parity, byte) }
  word[8..].copy_from(parity)
  word
}

// Returns the header, if it passes its check as it is or once it's repaired.
pub fn read_header(heard: [u8]) -> Header? {
  require heard.size == header_size

  claim if every byte in heard { byte == 0 } { result is none }

  if checked_header(heard) is some(header) { return header }
  var word = copy heard
  if reed_solomon.repair(edit word) { checked_header(word) } else { none }
}

fn checked_header(word: [u8]) -> Header? {
  require word.size == header_size

  header = try parse(word)
  if word[..checked_size] == word_of(header)[..checked_size] { header } else { none }
}

// The length of the whole packet, in instants.
pub fn length_of(header: Header) -> Int {
  header_length + body_format(header).frame_size(body_seal(header).size())
}

// Longer runs take more parity. Beyond about this spacing, that costs more than the pilots do.
pub fn body_format(header: Header) -> Format {
  widest = max((checked_blocks(header) / 16).isqrt(), 1)
  Format { ..header.format, pilot_spacing: min(header.format.pilot_spacing, widest) }
}

pub fn body_seal(header: Header) -> Seal {
  run_bytes = body_format(header).pilot_spacing * block_bytes(header.format.modulation)
  words = (repairable_runs(header) * run_bytes).ceil_div(max_errors)
  Seal { content_size: header.message_size, words }
}

// A gap of a tenth of the packet has to be repaired, and each run of repair adds two of parity, so
// this is an eighth of the other runs. The 4 blocks are for rounding up to whole words. The 22 is
// for the header's share of the tenth, and the runs that the gap's ends reach into.
pub fn repairable_runs(header: Header) -> Int {
  ((checked_blocks(header) + 4).ceil_div(body_format(header).pilot_spacing) + 22).ceil_div(8)
}

pub fn checked_blocks(header: Header) -> Size {
  block_count(header.format.modulation, header.message_size + check_size)
}

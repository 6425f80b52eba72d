// Where things are in a packet, all of which follows from its header.
//
// A packet is two plain frames, back to back. The first carries the header in the sturdiest format,
// and the second is the body, which carries the message. Each one's bytes are sealed.
//
// A jump or a gap spoils only the runs whose data or pilots it touches. So each frame has enough
// parity to repair all of those, whatever was read from them.

import ./constellation { Modulation }
import ./layout { Format, Spacing, block_bytes, block_count }
import ./reed_solomon { max_errors }
import ./seal { Seal, check_size }

pub const max_message_size = 65_535
pub type MessageSize = Int where 0 <= it <= max_message_size

// What a packet says about itself. The format is the one that the sender asked for. Users get this
// type, so the functions below aren't its methods.
pub data Header { format: Format, message_size: MessageSize }

// One word repairs three runs of this format, and that's the most that a gap of 20 instants
// touches.
pub const header_format = Format { modulation: :bpsk, pilot_spacing: 1 }
pub const header_seal = Seal { content_size: 4, words: 1 }
pub const header_length = 204

pub fn bytes_of(header: Header) -> [u8; 4] {
  (format, size) = (header.format, header.message_size)
  [u8(format.modulation.bits), u8(format.pilot_spacing), u8(size / 256), u8(size % 256)]
}

pub fn parse(bytes: [u8]) -> Header? {
  [bits, spacing, high, low] = bytes else return none
  modulation = try Modulation.all.first_where(each => each.bits == bits)
  Header {
    format: Format { modulation, pilot_spacing: try Spacing.of(spacing) },
    message_size: 256 * Int(high) + low,
  }
}

// The length of the whole packet, in instants.
pub fn length_of(header: Header) -> Int {
  header_length + body_format(header).frame_size(body_seal(header).size())
}

// Longer runs take more parity. Beyond about this spacing, that costs more than the pilots do.
pub fn body_format(header: Header) -> Format {
  widest = max((checked_blocks(header) / 16).isqrt(), 1)
  Format { ..header.format, pilot_spacing: min(header.format.pilot_spacing, widest) }
}

pub fn body_seal(header: Header) -> Seal {
  run_bytes = body_format(header).pilot_spacing * block_bytes(header.format.modulation)
  words = (repairable_runs(header) * run_bytes).ceil_div(max_errors)
  Seal { content_size: header.message_size, words }
}

// A gap of a tenth of the packet has to be repaired, and each run of repair adds two of parity, so
// this is an eighth of the other runs. The 4 blocks are for rounding up to whole words. The 22 is
// for the header's share of the tenth, and the runs that the gap's ends reach into.
pub fn repairable_runs(header: Header) -> Int {
  ((checked_blocks(header) + 4).ceil_div(body_format(header).pilot_spacing) + 22).ceil_div(8)
}

pub fn checked_blocks(header: Header) -> Size {
  block_count(header.format.modulation, header.message_size + check_size)
}

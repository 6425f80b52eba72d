// Plans a packet's body: how close its pilots are, and how much parity it has.
//
// A jump or a gap spoils only the runs whose data or pilots it touches. So the body has enough
// parity to repair all of those, whatever was read from them.

import ./constellation { Modulation }
import ./header { Header, MessageSize, header_length }
import ./layout { Format, Spacing, block_bytes, block_count }
import ./reed_solomon { max_errors }
import ./seal { Seal, check_size }

// The body is a plain frame in this format, which carries the sealed message.
pub data Plan { format: Format, seal: Seal }

// The plan follows from the format that the sender asked for and the message's size, and so is the
// same for any number.
pub fn Plan.new(asked: Format, message_size: MessageSize) -> Plan {
  blocks = checked_blocks(asked.modulation, message_size)
  spacing = spacing_for(asked.pilot_spacing, blocks)
  repairable_bytes = repairable_runs(blocks, spacing) * spacing * block_bytes(asked.modulation)
  Plan {
    format: Format { ..asked, pilot_spacing: spacing },
    seal: Seal { content_size: message_size, words: repairable_bytes.ceil_div(max_errors) },
  }
}

pub fn Plan.of(header: Header) -> Plan { Plan(header.format, header.message_size) }

// The length of the whole packet, in instants.
pub fn Plan.packet_length(self) -> Int { header_length + @format.frame_size(@seal.size()) }

// The blocks that the message and its check take.
pub fn checked_blocks(modulation: Modulation, message_size: MessageSize) -> Size {
  block_count(modulation, message_size + check_size)
}

// Longer runs take more parity. Beyond about this spacing, that costs more than the pilots do.
fn spacing_for(asked: Spacing, blocks: Size) -> Spacing {
  min(asked, max((blocks / 16).isqrt(), 1))
}

// A gap of a tenth of the packet has to be repaired, and each run of repair adds two of parity, so
// this is an eighth of the other runs. The 4 blocks are for rounding up to whole words. The 22 is
// for the header's share of the tenth, and the runs that the gap's ends reach into.
pub fn repairable_runs(blocks: Size, spacing: Spacing) -> Int {
  ((blocks + 4).ceil_div(spacing) + 22).ceil_div(8)
}

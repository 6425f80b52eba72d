// The lemmas that take the laws about one frame to a packet, or to a flight that follows the
// advice.

import ../../alamouti { Format, receive_packet, send }
import ../../proved
import ../body { Plan }
import ../constellation { Modulation, unit_within }
import ../header { Header, PacketNumber, word_of }
import ../spec/heard { Heard }
import ../spec/packets { length_of, sealed_body }
import ../spec/steady { SteadyLink, are_both_marginal, are_both_weak, carry_steadily }
import ./delivery
import ./pairs

pub proof fn only_usable_paths_deliver(link: SteadyLink, message: [u8], format: Format) {
  require not message.is_empty(), are_both_weak(link.paths(format.modulation), link.level)

  claim link.deliver(message, format).message() is none

  proved.a_message_on_weak_paths_is_erased(
    message,
    format,
    link.power_limit,
    link.gains,
    link.level,
    link.known_paths(format.modulation),
  )
}

pub proof fn usable_paths_deliver(link: SteadyLink, message: [u8], format: Format) {
  require not are_both_weak(link.paths(format.modulation), link.level)

  claim link.deliver(message, format).message() == message

  proved.a_message_survives(
    message,
    format,
    link.power_limit,
    link.gains,
    link.level,
    link.known_paths(format.modulation),
  )
}

// BPSK and QPSK have the same pilots, and the others are only advised with room to spare.
pub proof fn advised_paths_are_usable(link: SteadyLink, message: [u8], format: Format) {
  require not are_both_weak(link.paths(:bpsk), link.level)

  spec next = link.deliver(message, format).advice().modulation

  claim not are_both_weak(link.paths(next), link.level)

  frame = send(message, format, link.power_limit)
  heard = Heard.of(
    carry_steadily(frame, link.gains),
    format,
    message.size,
    link.level,
    link.known_paths(format.modulation),
  )
  delivery.start_is_heard(frame, message, format, link.power_limit, link.gains, heard)
  if next.bits > 2 {
    the_margin_covers_any_modulation(link, format.modulation, next)
  }
}

pub proof fn paths_are_usable_as_a_packet_advises(
  message: [u8],
  format: Format,
  number: PacketNumber,
  link: SteadyLink,
) {
  require message.size <= 65_535, not link.are_paths_known
  require not are_both_weak(link.paths(:bpsk), link.level)

  spec samples = link.carry_packet(message, format, number)
  spec next = receive_packet(samples, link.level).advice.modulation

  claim not are_both_weak(link.paths(next), link.level)

  header = Header { format, message_size: message.size, number }
  head = word_of(header)
  both_frames_are_delivered(message, header, link)
  frame = send(head, Format {}, link.power_limit)
  heard = Heard.of(carry_steadily(frame, link.gains), Format {}, head.size, link.level, none)
  delivery.start_is_heard(frame, head, Format {}, link.power_limit, link.gains, heard)
  proved.a_packets_advice_is_cautious(samples, link.level)
  if next.bits > 2 { the_margin_covers_any_modulation(link, :bpsk, next) }
}

// A packet's header and its body are each heard just as they would be alone.
pub proof fn both_frames_are_delivered(message: [u8], header: Header, link: SteadyLink) {
  require message.size == header.message_size

  spec samples = link.carry_packet(message, header.format, header.number)
  spec head = send(word_of(header), Format {}, link.power_limit)
  spec body = send(sealed_body(message, header), Plan.of(header).format, link.power_limit)

  claim samples.size == length_of(header)
  claim samples[..204] == carry_steadily(head, link.gains)
  claim samples[204..length_of(header)] == carry_steadily(body, link.gains)
}

proof fn the_margin_covers_any_modulation(link: SteadyLink, shown: Modulation, next: Modulation) {
  require not are_both_marginal(link.paths(shown), link.level)

  claim not are_both_weak(link.paths(next), link.level)

  (before, after) = (link.paths(shown), link.paths(next))
  peaks = (
    unit_within(link.power_limit, shown) * shown.top_level,
    unit_within(link.power_limit, next) * next.top_level,
  )
  pairs.estimated_paths_are_close(peaks.0, link.gains, 0)
  pairs.estimated_paths_are_close(peaks.1, link.gains, 0)
  prove -6 <= peaks.0 - peaks.1 <= 6
  delivery.close_paths_are_near(before, after, link.gains, peaks.0, peaks.1)
  delivery.near_path_stays_usable(before.first, after.first, link.level)
  delivery.near_path_stays_usable(before.second, after.second, link.level)
}

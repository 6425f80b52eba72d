// The laws that users rely on, about packets.

part of proved

// Takes any samples at all. Once a header is read and the whole packet is there, a message arrives
// exactly if the body passes its check, as it was heard or once it's repaired.
pub proof fn a_message_arrives_just_if_it_is_checked(
  samples: [Sample],
  level: Level,
  header: Header,
) {
  spec reception = receive_packet(samples, level)

  require reception.header == header, samples.size >= length_of(header)

  spec heard = body_in(samples, header, level).best_guess
  spec repaired = Plan.of(header).seal.repaired(heard) else heard

  claim if is_checked(heard, header) {
    has_arrived(reception, heard[..header.message_size], length_of(header))
  } else if is_checked(repaired, header) {
    has_arrived(reception, repaired[..header.message_size], length_of(header))
  } else {
    reception.outcome == :damaged(length_of(header))
  }
}

// Takes any samples at all. Until a header is read and its whole packet is there, the outcome is
// cut short or no packet.
pub proof fn nothing_arrives_without_a_whole_packet(samples: [Sample], level: Level) {
  spec reception = receive_packet(samples, level)

  claim match reception.header {
    some(header) => {
      samples.size >= length_of(header) or reception.outcome == :cut_short(length_of(header))
    }
    none => reception.outcome == if samples.size < 204 { :cut_short(204) } else { :no_packet }
  }
}

// Takes any bytes at all. A body that passes its check under one number fails it under every other.
pub proof fn a_body_passes_under_one_number(bytes: [u8], header: Header, other: PacketNumber) {
  require is_checked(bytes, header), other != header.number

  claim not is_checked(bytes, Header { ..header, number: other })

  of_message = crc32c(0, xxh64(bytes[..header.message_size]).be_bytes())
  (own, others) = (bytes_of(header), bytes_of(Header { ..header, number: other }))
  numbering.last_two_bytes_show(of_message, own, others)
}

// Takes any samples that hold a whole packet, even a damaged one, and any others that start alike.
// Too few are cut short, and ask for more, but not too many. The first 300 give the header. What
// comes after the packet changes nothing.
pub proof fn only_a_packets_own_samples_count(
  samples: [Sample],
  others: [Sample],
  level: Level,
  header: Header,
) {
  spec length = length_of(header)
  spec common = min(others.size, length)

  require receive_packet(samples, level).header == header, samples.size >= length
  require others[..common] == samples[..common]

  spec reception = receive_packet(others, level)

  claim if others.size < length {
    reception.outcome is :cut_short(needed) and others.size < needed <= length
  } else {
    reception == receive_packet(samples, level)
  }

  claim others.size < 300 or reception.header == header

  prove others.size < 204 or others[..204] == samples[..204]
  prove others.size < length or others[204..length] == samples[204..length]
}

// Takes any samples at all. The advice is the sturdiest format unless a packet arrived with no
// symbol erased, and it's QPSK at most if the header or the body had marginal pilots.
pub proof fn a_packets_advice_is_cautious(samples: [Sample], level: Level) {
  spec reception = receive_packet(samples, level)
  spec sturdiest = Format { modulation: :bpsk, pilot_spacing: 1 }

  claim if reception.outcome is :arrived(_, _) and reception.header is some(header) {
    (head, body) = (head_in(samples, level), body_in(samples, header, level))
    (reception.advice == sturdiest or not (head.has_erased_symbol() or body.has_erased_symbol()))
      and (reception.advice.modulation.bits <= 2
        or not (head.quality.has_marginal_pilots or body.quality.has_marginal_pilots))
  } else {
    reception.advice == sturdiest
  }
}

// Sends any packet through steady paths with no noise. If either path is usable, as the receiver
// estimates it from the header's pilots and from the body's, the whole message arrives, with
// its number.
pub proof fn a_packet_survives(
  message: [u8],
  format: Format,
  number: PacketNumber,
  link: SteadyLink,
) {
  require message.size <= 65_535, not link.are_paths_known
  require not are_both_weak(link.paths(:bpsk), link.level)
  require not are_both_weak(link.paths(format.modulation), link.level)

  spec samples = link.carry_packet(message, format, number)

  claim has_arrived(receive_packet(samples, link.level), message, samples.size)
  claim receive_packet(samples, link.level).header
    == Header { format, message_size: message.size, number }

  header = Header { format, message_size: message.size, number }
  (head, body) = (word_of(header), sealed_body(message, header))
  flights.both_frames_are_delivered(message, header, link)
  flights.usable_paths_deliver(link, head, Format {})
  flights.usable_paths_deliver(link, body, Plan.of(header).format)
  prove head_in(samples, link.level).best_guess == head
  prove receive_packet(samples, link.level).header == header
  prove body_in(samples, header, link.level).best_guess == body
}

// Sends any packet through steady paths with no noise. If neither is usable at the header's pilots,
// which are the loudest, there's no packet, even if it's empty.
pub proof fn a_packet_on_weak_paths_is_not_heard(
  message: [u8],
  format: Format,
  number: PacketNumber,
  link: SteadyLink,
) {
  require message.size <= 65_535, not link.are_paths_known
  require are_both_weak(link.paths(:bpsk), link.level)

  spec samples = link.carry_packet(message, format, number)

  claim receive_packet(samples, link.level).outcome == :no_packet

  header = Header { format, message_size: message.size, number }
  head = word_of(header)
  flights.both_frames_are_delivered(message, header, link)
  a_message_on_weak_paths_is_erased(head, Format {}, link.power_limit, link.gains, link.level, none)
  heard = link.deliver(head, Format {})
  prove every at in 0..head.size { heard.best_guess[at] == 0 } by {
    prove every lane in 0..block_pairs { heard.is_bit_erased(8 * at + lane) }
    placing.some_lane_is_set(heard.best_guess[at])
  }
}

// Sends three packets through steady paths with no noise: the first two in any formats, and the
// third as the second's reception advises. If the first arrives, so does the third. The second may
// be any packet of a flight, so no packet that follows the advice is ever lost.
pub proof fn following_the_advice_loses_no_packet(
  first: [u8],
  first_format: Format,
  first_number: PacketNumber,
  second: [u8],
  format: Format,
  number: PacketNumber,
  third: [u8],
  third_number: PacketNumber,
  link: SteadyLink,
) {
  require first.size <= 65_535, second.size <= 65_535, third.size <= 65_535
  require not link.are_paths_known
  require receive_packet(link.carry_packet(first, first_format, first_number), link.level).outcome
    is :arrived(_, _)

  spec advice = receive_packet(link.carry_packet(second, format, number), link.level).advice
  spec samples = link.carry_packet(third, advice, third_number)

  claim has_arrived(receive_packet(samples, link.level), third, samples.size)

  if are_both_weak(link.paths(:bpsk), link.level) {
    a_packet_on_weak_paths_is_not_heard(first, first_format, first_number, link)
  }

  flights.paths_are_usable_as_a_packet_advises(second, format, number, link)
  a_packet_survives(third, advice, third_number, link)
}

// A run is touched if any of its data is, or of the pilots at either end. This takes any two of the
// body's runs that one gap touches, and says that all from one to the other can be repaired. A jump
// touches no more than a short gap does.
pub proof fn parity_covers_any_gap(header: Header, start: Int, gap: Int, first: Int, last: Int) {
  spec plan = Plan.of(header)
  spec spacing = plan.format.pilot_spacing
  spec stride = spacing * block_size + group_size

  require gap <= 20 or 10 * gap <= plan.packet_length()
  require start < (first + 1) * stride + group_size, last * stride < start + gap

  claim (last - first + 1) * spacing * block_bytes(header.format.modulation)
    <= max_errors * plan.seal.words

  blocks = checked_blocks(header.format.modulation, header.message_size)
  all = block_count(header.format.modulation, plan.seal.size())
  budget.runs_are_enough(
    blocks,
    spacing,
    repairable_runs(blocks, spacing),
    all,
    gap,
    last - first + 1,
  )
}

// The laws about packets.

part of proved

// Takes any samples at all. Once a header is read and the whole packet is there, a message arrives
// exactly if the body passes its check, as it was heard or once it's repaired.
pub proof fn a_message_arrives_just_if_it_is_checked(
  samples: [Sample],
  level: Level,
  header: Header,
) {
  spec reception = receive_packet(samples, level)

  require reception.header == header, samples.size >= length_of(header)

  spec heard = body_in(samples, header, level).best_guess
  spec repaired = body_seal(header).repaired(heard) else heard

  claim if is_checked(heard, header) {
    has_arrived(reception, heard[..header.message_size], length_of(header))
  } else if is_checked(repaired, header) {
    has_arrived(reception, repaired[..header.message_size], length_of(header))
  } else {
    reception.outcome == :damaged(length_of(header))
  }
}

// Takes any samples at all, and covers the cases that the law above leaves out.
pub proof fn nothing_arrives_without_a_whole_packet(samples: [Sample], level: Level) {
  spec reception = receive_packet(samples, level)

  claim match reception.header {
    some(header) => {
      samples.size >= length_of(header) or reception.outcome == :cut_short(length_of(header))
    }
    none => reception.outcome == if samples.size < 204 { :cut_short(204) } else { :no_packet }
  }
}

// Takes any samples that hold a whole packet, even a damaged one, and any others that start alike.
// Too few are cut short, and ask for more, but not too many. The first 300 give the header. What
// comes after the packet changes nothing.
pub proof fn only_a_packets_own_samples_count(
  samples: [Sample],
  others: [Sample],
  level: Level,
  header: Header,
) {
  spec length = length_of(header)
  spec common = min(others.size, length)

  require receive_packet(samples, level).header == header, samples.size >= length
  require others[..common] == samples[..common]

  spec reception = receive_packet(others, level)

  claim if others.size < length {
    reception.outcome is :cut_short(needed) and others.size < needed <= length
  } else {
    reception == receive_packet(samples, level)
  }

  claim others.size < 300 or reception.header == header

  prove others.size < 204 or others[..204] == samples[..204]
  prove others.size < length or others[204..length] == samples[204..length]
}

// Takes any samples at all. The advice is the sturdiest format unless a packet arrived with no
// symbol erased, and it's QPSK at most if the header or the body had marginal pilots.
pub proof fn a_packets_advice_is_cautious(samples: [Sample], level: Level) {
  spec reception = receive_packet(samples, level)
  spec sturdiest = Format { modulation: :bpsk, pilot_spacing: 1 }

  claim if reception.outcome is :arrived(_, _) and reception.header is some(header) {
    (head, body) = (head_in(samples, level), body_in(samples, header, level))
    (reception.advice == sturdiest or not (head.has_erased_symbol() or body.has_erased_symbol()))
      and (reception.advice.modulation.bits <= 2
        or not (head.quality.has_marginal_pilots or body.quality.has_marginal_pilots))
  } else {
    reception.advice == sturdiest
  }
}

fn head_in(samples: [Sample], level: Level) -> Reception {
  require samples.size >= 204

  receive(samples[..204], Format {}, header_seal.size(), level)
}

fn body_in(samples: [Sample], header: Header, level: Level) -> Reception {
  require samples.size >= length_of(header)

  receive(samples[204..length_of(header)], body_format(header), body_seal(header).size(), level)
}

spec fn has_arrived(reception: PacketReception, message: [u8], length: Int) -> Bool {
  reception.outcome is :arrived(bytes, told) and bytes == message and told == length
}

// The message is followed by the CRC-32C of all of it, and then of its format and its size.
fn is_checked(bytes: [u8], header: Header) -> Bool {
  (format, size) = (header.format, header.message_size)
  label = [u8(format.modulation.bits), u8(format.pilot_spacing), u8(size / 256), u8(size % 256)]
  bytes.size >= size and bytes.be32(size) == crc32c(crc32c(0, bytes[..size]), label)
}

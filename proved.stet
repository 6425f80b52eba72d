// The laws that users rely on, each stated on the functions that they really call. This file has
// those about plain frames, and its part has those about packets. Users can't import it.
//
// The terms that the laws use are in src/spec, and the lemmas that serve them are in src/lemmas.

part proved_packets

import crc { crc32c }
import xxh { xxh64 }
import ./air { Gains }
import ./alamouti { Format, Spacing, receive, receive_packet, send }
import ./src/advice { Quality, advise }
import ./src/body { Plan, checked_blocks, repairable_runs }
import ./src/constellation { Modulation, PowerLimit, unit_within }
import ./src/erasure { Level }
import ./src/header { Header, PacketNumber, bytes_of, word_of }
import ./src/layout { block_bytes, block_count, block_pairs, block_size, group_size }
import ./src/lemmas/budget
import ./src/lemmas/delivery
import ./src/lemmas/flights
import ./src/lemmas/numbering
import ./src/lemmas/pairs
import ./src/lemmas/placing
import ./src/pair { Paths, Sample }
import ./src/reed_solomon { max_errors }
import ./src/spec/heard { Heard }
import ./src/spec/packets { body_in, has_arrived, head_in, is_checked, length_of, sealed_body }
import ./src/spec/places { block_start, has_lane }
import ./src/spec/sent
import ./src/spec/steady {
  SteadyLink, are_both_marginal, are_both_weak, carry_steadily, paths_seen,
}

// Sends any message through steady paths with no noise. If either path is usable, as the receiver
// is told it or estimates it, the whole message comes back, whatever the other path is.
pub proof fn a_message_survives(
  message: [u8],
  format: Format,
  power_limit: PowerLimit,
  gains: Gains,
  level: Level,
  known_paths: Paths?,
) {
  spec paths = paths_seen(gains, format.modulation, power_limit, known_paths is not none)

  require known_paths is none or known_paths == gains.paths(format.modulation, power_limit)
  require not are_both_weak(paths, level)

  spec frame = send(message, format, power_limit)
  spec samples = carry_steadily(frame, gains)

  claim receive(samples, format, message.size, level, known_paths).message() == message

  modulation = format.modulation
  size = block_bytes(modulation)
  heard = Heard.of(samples, format, message.size, level, known_paths)
  pairs.estimated_paths_are_close(
    unit_within(power_limit, modulation) * modulation.top_level,
    gains,
    0,
  )
  prove every block in 0..heard.blocks {
    every lane in 0..block_pairs {
      heard.verdict(block, lane).is_clean() and every at in 0..size {
        (heard.verdict(block, lane).margins[at] > 0)
          == sent.bits_of(message, block * size, modulation, lane)[at]
      }
    }
  } by {
    delivery.pair_is_heard(frame, message, format, power_limit, gains, heard, block, lane)
    pairs.a_pair_survives(
      sent.bits_of(message, block * size, modulation, lane),
      modulation,
      power_limit,
      gains,
      paths,
      level,
    )
  }

  reception = receive(samples, format, message.size, level, known_paths)
  prove heard.is_clean()
  prove every byte in 0..message.size { reception.best_guess[byte] == message[byte] } by {
    prove every lane in 0..block_pairs {
      has_lane(reception.best_guess[byte], lane)
        == (heard.verdict(byte / size, lane).margins[byte % size] > 0)
    }

    placing.same_lanes_are_equal(reception.best_guess[byte], message[byte])
  }
}

// Sends any message through steady paths with no noise. If neither is usable, it's all erased.
pub proof fn a_message_on_weak_paths_is_erased(
  message: [u8],
  format: Format,
  power_limit: PowerLimit,
  gains: Gains,
  level: Level,
  known_paths: Paths?,
) {
  require known_paths is none or known_paths == gains.paths(format.modulation, power_limit)
  require are_both_weak(
    paths_seen(gains, format.modulation, power_limit, known_paths is not none),
    level,
  )

  spec frame = send(message, format, power_limit)
  spec samples = carry_steadily(frame, gains)
  spec reception = receive(samples, format, message.size, level, known_paths)

  claim every symbol in 0..reception.symbol_count() { reception.is_symbol_erased(symbol) }
  claim message.is_empty() or reception.message() is none

  heard = Heard.of(samples, format, message.size, level, known_paths)
  prove every symbol in 0..heard.blocks * block_size { reception.is_symbol_erased(symbol) } by {
    delivery.pair_is_heard(
      frame,
      message,
      format,
      power_limit,
      gains,
      heard,
      symbol / block_size,
      0,
    )
    a_faded_symbol_is_erased(samples, format, message.size, level, known_paths, symbol)
  }

  prove message.is_empty() or reception.is_symbol_erased(0)
}

// With no noise, estimating the paths only changes whether one is usable if it's within 2 of the
// level.
pub proof fn estimates_agree_on_what_is_usable(
  modulation: Modulation,
  power_limit: PowerLimit,
  gains: Gains,
  level: Level,
) {
  spec truth = gains.paths(modulation, power_limit)
  spec estimated = paths_seen(gains, modulation, power_limit, false)

  claim if not are_both_weak(truth, level + 2) { not are_both_weak(estimated, level) }
  claim if are_both_weak(truth, level - 2) { are_both_weak(estimated, level) }

  peak = unit_within(power_limit, modulation) * modulation.top_level
  pairs.estimated_paths_are_close(peak, gains, 0)
  delivery.neighbor_is_nearly_as_long(truth.first, estimated.first, level)
  delivery.neighbor_is_nearly_as_long(truth.second, estimated.second, level)
  delivery.neighbor_is_nearly_as_long(estimated.first, truth.first, level - 2)
  delivery.neighbor_is_nearly_as_long(estimated.second, truth.second, level - 2)
}

// Takes any samples at all. A symbol is erased, and the message is withheld, if both paths are weak
// at the pilots before or after its run, or on the line between them, or if its pair is silent.
pub proof fn a_faded_symbol_is_erased(
  samples: [Sample],
  format: Format,
  message_size: Size,
  level: Level,
  known_paths: Paths?,
  symbol: Int,
) {
  spec heard = Heard.of(samples, format, message_size, level, known_paths)
  spec (block, lane) = (symbol / block_size, symbol % block_size / 2)
  spec (track, at) = (heard.track(block), block_start(format.pilot_spacing, block) + 2 * lane)
  spec nothing = Sample { re: 0, im: 0 }

  require samples.size == format.frame_size(message_size), 0 <= symbol < heard.blocks * block_size
  require are_both_weak(track.start, level)
    or are_both_weak(track.end, level)
    or are_both_weak(heard.paths(block, lane), level)
    or (heard.sample(at) == nothing and heard.sample(at + 1) == nothing)

  spec reception = receive(samples, format, message_size, level, known_paths)

  claim reception.is_symbol_erased(symbol) and reception.message() is none

  // The pair has one bit of each of its block's bytes.
  spec size = block_bytes(format.modulation)

  claim every byte in block * size..min((block + 1) * size, message_size) {
    reception.is_bit_erased(8 * byte + lane)
      and reception.confidences[8 * byte + lane] == 0
      and not has_lane(reception.best_guess[byte], lane)
  }

  // The pair's own verdict is that it's lost, and receive erases every such pair.
  pairs.weak_paths_erase(
    format.modulation,
    level,
    track,
    heard.paths(block, lane),
    heard.sample(at),
    heard.sample(at + 1),
  )
  prove heard.verdict(block, lane).is_lost
}

// Takes any samples at all, even those of an empty message. If both paths are weak at the first
// pilots, or any symbol is erased, the advice is the sturdiest format.
pub proof fn a_lost_link_gets_the_sturdiest_format(
  samples: [Sample],
  format: Format,
  message_size: Size,
  level: Level,
  known_paths: Paths?,
) {
  require samples.size == format.frame_size(message_size)

  spec heard = Heard.of(samples, format, message_size, level, known_paths)
  spec reception = receive(samples, format, message_size, level, known_paths)

  claim if are_both_weak(heard.paths_at(0), level) or reception.has_erased_symbol() {
    reception.advice() == Format { modulation: :bpsk, pilot_spacing: 1 }
  }
}

// Takes any samples at all, in any format. An empty message is never advised more than BPSK.
pub proof fn an_empty_frame_gets_bpsk(
  samples: [Sample],
  format: Format,
  level: Level,
  known_paths: Paths?,
) {
  require samples.size == format.frame_size(0)

  claim receive(samples, format, 0, level, known_paths).advice().modulation == :bpsk
}

// Takes any samples at all, even those of an empty message. If neither path reaches 1.1 times the
// level at some group of pilots, the advice is QPSK at most. If one does at each, nothing's capped.
pub proof fn a_marginal_link_gets_qpsk_at_most(
  samples: [Sample],
  format: Format,
  message_size: Size,
  level: Level,
  known_paths: Paths?,
) {
  require samples.size == format.frame_size(message_size)

  spec heard = Heard.of(samples, format, message_size, level, known_paths)
  spec reception = receive(samples, format, message_size, level, known_paths)
  spec uncapped = advise(Quality { ..reception.quality, has_marginal_pilots: false })
  spec is_marginal = are_both_marginal(heard.paths_at(0), level)
    or any block in 0..heard.blocks { are_both_marginal(heard.track(block).end, level) }

  claim if is_marginal and uncapped.modulation.bits > 2 {
    reception.advice().modulation == :qpsk
  } else {
    reception.advice() == uncapped
  }
}

// Sends three messages through steady paths with no noise: the first in BPSK, the second in any
// format, and the third as the second's reception advises. If the first arrives, so does the third.
// The second may be any frame of a flight, so no frame that follows the advice is ever lost.
pub proof fn following_the_advice_loses_no_frame(
  first: [u8],
  first_spacing: Spacing,
  second: [u8],
  format: Format,
  third: [u8],
  link: SteadyLink,
) {
  spec bpsk = Format { modulation: :bpsk, pilot_spacing: first_spacing }

  // An empty message arrives even if both paths are blocked.
  require not first.is_empty(), link.deliver(first, bpsk).message() is not none

  claim link.deliver(third, link.deliver(second, format).advice()).message() == third

  if are_both_weak(link.paths(:bpsk), link.level) {
    flights.only_usable_paths_deliver(link, first, bpsk)
  }

  flights.advised_paths_are_usable(link, second, format)
  flights.usable_paths_deliver(link, third, link.deliver(second, format).advice())
}

// This starts from the measurements. That a worse link gives worse ones is only tested.
pub proof fn a_worse_signal_never_gets_more_bits(better: Quality, worse: Quality) {
  require worse.weakest_power <= better.weakest_power, worse.largest_move >= better.largest_move
  require worse.pilot_noise >= better.pilot_noise, worse.data_noise >= better.data_noise
  require worse.has_erasures or not better.has_erasures, worse.longest_run == better.longest_run
  require worse.has_unreadable_block or not better.has_unreadable_block
  require worse.has_unusable_start or not better.has_unusable_start
  require worse.has_marginal_pilots or not better.has_marginal_pilots
  require worse.has_no_data or not better.has_no_data

  claim advise(worse).modulation.bits <= advise(better).modulation.bits
}

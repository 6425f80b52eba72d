// The package's laws, each stated on the functions that the sender and the receiver really call.
// This file is only here for its proofs, so users can't import it.

part proved_packets

import crc { crc32c }
import xxh { xxh64 }
import ./air { Gains }
import ./alamouti {
  Format, PacketReception, Reception, Spacing, receive, receive_packet, send, send_packet,
}
import ./src/advice { Quality, advise }
import ./src/body { Plan }
import ./src/constellation {
  Modulation, PairBits, PowerLimit, to_margins, to_miss, to_symbols, unit_within,
}
import ./src/erasure { Level, thresholds }
import ./src/header { Header, PacketNumber, bytes_of, header_size, word_of }
import ./src/layout { block_bytes, block_pairs, block_size }
import ./src/lemmas/delivery { paths_seen }
import ./src/lemmas/numbering
import ./src/lemmas/placing
import ./src/lemmas/recovery { is_close }
import ./src/pair { Instant, Part, Paths, Sample, combine, spread, strength }
import ./src/pilots { Track, Weight }
import ./src/scatter { is_on_levels }
import ./src/sender { pilot_pair }
import ./src/spec/heard { Heard }
import ./src/spec/places { block_start, has_lane }
import ./src/spec/sent

// Sends any message through steady paths with no noise. If either path is usable, as the receiver
// is told it or estimates it, the whole message comes back, whatever the other path is.
pub proof fn a_message_survives(
  message: [u8],
  format: Format,
  power_limit: PowerLimit,
  gains: Gains,
  level: Level,
  known_paths: Paths?,
) {
  spec paths = paths_seen(gains, format.modulation, power_limit, known_paths is not none)

  require known_paths is none or known_paths == gains.paths(format.modulation, power_limit)
  require not are_both_weak(paths, level)

  spec frame = send(message, format, power_limit)
  spec samples = carry_steadily(frame, gains)

  claim receive(samples, format, message.size, level, known_paths).message() == message

  modulation = format.modulation
  size = block_bytes(modulation)
  heard = Heard.of(samples, format, message.size, level, known_paths)
  estimated_paths_are_close(unit_within(power_limit, modulation) * modulation.top_level, gains, 0)
  prove every block in 0..heard.blocks {
    every lane in 0..block_pairs {
      heard.verdict(block, lane).is_clean() and every at in 0..size {
        (heard.verdict(block, lane).margins[at] > 0)
          == sent.bits_of(message, block * size, modulation, lane)[at]
      }
    }
  } by {
    delivery.pair_is_heard(frame, message, format, power_limit, gains, heard, block, lane)
    a_pair_survives(
      sent.bits_of(message, block * size, modulation, lane),
      modulation,
      power_limit,
      gains,
      paths,
      level,
    )
  }

  reception = receive(samples, format, message.size, level, known_paths)
  prove heard.is_clean()
  prove every byte in 0..message.size { reception.best_guess[byte] == message[byte] } by {
    prove every lane in 0..block_pairs {
      has_lane(reception.best_guess[byte], lane)
        == (heard.verdict(byte / size, lane).margins[byte % size] > 0)
    }

    placing.same_lanes_are_equal(reception.best_guess[byte], message[byte])
  }
}

// Sends any message through steady paths with no noise. If neither is usable, it's all erased.
pub proof fn a_message_on_weak_paths_is_erased(
  message: [u8],
  format: Format,
  power_limit: PowerLimit,
  gains: Gains,
  level: Level,
  known_paths: Paths?,
) {
  require known_paths is none or known_paths == gains.paths(format.modulation, power_limit)
  require are_both_weak(
    paths_seen(gains, format.modulation, power_limit, known_paths is not none),
    level,
  )

  spec frame = send(message, format, power_limit)
  spec samples = carry_steadily(frame, gains)
  spec reception = receive(samples, format, message.size, level, known_paths)

  claim every symbol in 0..reception.symbol_count() { reception.is_symbol_erased(symbol) }
  claim message.is_empty() or reception.message() is none

  heard = Heard.of(samples, format, message.size, level, known_paths)
  prove every symbol in 0..heard.blocks * block_size { reception.is_symbol_erased(symbol) } by {
    delivery.pair_is_heard(
      frame,
      message,
      format,
      power_limit,
      gains,
      heard,
      symbol / block_size,
      0,
    )
    a_faded_symbol_is_erased(samples, format, message.size, level, known_paths, symbol)
  }

  prove message.is_empty() or reception.is_symbol_erased(0)
}

// With no noise, estimating the paths only matters to the laws above if one is within 2 of the
// level.
pub proof fn estimates_agree_on_what_is_usable(
  modulation: Modulation,
  power_limit: PowerLimit,
  gains: Gains,
  level: Level,
) {
  spec truth = gains.paths(modulation, power_limit)
  spec estimated = paths_seen(gains, modulation, power_limit, false)

  claim if not are_both_weak(truth, level + 2) { not are_both_weak(estimated, level) }
  claim if are_both_weak(truth, level - 2) { are_both_weak(estimated, level) }

  peak = unit_within(power_limit, modulation) * modulation.top_level
  estimated_paths_are_close(peak, gains, 0)
  delivery.neighbor_is_nearly_as_long(truth.first, estimated.first, level)
  delivery.neighbor_is_nearly_as_long(truth.second, estimated.second, level)
  delivery.neighbor_is_nearly_as_long(estimated.first, truth.first, level - 2)
  delivery.neighbor_is_nearly_as_long(estimated.second, truth.second, level - 2)
}

// Takes any samples at all. A symbol is erased, and the message is withheld, if both paths are weak
// at the pilots before or after its run, or on the line between them, or if its pair is silent.
pub proof fn a_faded_symbol_is_erased(
  samples: [Sample],
  format: Format,
  message_size: Size,
  level: Level,
  known_paths: Paths?,
  symbol: Int,
) {
  spec heard = Heard.of(samples, format, message_size, level, known_paths)
  spec (block, lane) = (symbol / block_size, symbol % block_size / 2)
  spec (track, at) = (heard.track(block), block_start(format.pilot_spacing, block) + 2 * lane)
  spec nothing = Sample { re: 0, im: 0 }

  require samples.size == format.frame_size(message_size), 0 <= symbol < heard.blocks * block_size
  require are_both_weak(track.start, level)
    or are_both_weak(track.end, level)
    or are_both_weak(heard.paths(block, lane), level)
    or (heard.sample(at) == nothing and heard.sample(at + 1) == nothing)

  spec reception = receive(samples, format, message_size, level, known_paths)

  claim reception.is_symbol_erased(symbol) and reception.message() is none

  // The pair has one bit of each of its block's bytes.
  spec size = block_bytes(format.modulation)

  claim every byte in block * size..min((block + 1) * size, message_size) {
    reception.is_bit_erased(8 * byte + lane)
      and reception.confidences[8 * byte + lane] == 0
      and not has_lane(reception.best_guess[byte], lane)
  }

  // The pair's own verdict is that it's lost, and receive erases every such pair.
  weak_paths_erase(
    format.modulation,
    level,
    track,
    heard.paths(block, lane),
    heard.sample(at),
    heard.sample(at + 1),
  )
  prove heard.verdict(block, lane).is_lost
}

// Takes any samples at all, even those of an empty message. If both paths are weak at the first
// pilots, or any symbol is erased, the advice is the sturdiest format.
pub proof fn a_lost_link_gets_the_sturdiest_format(
  samples: [Sample],
  format: Format,
  message_size: Size,
  level: Level,
  known_paths: Paths?,
) {
  require samples.size == format.frame_size(message_size)

  spec heard = Heard.of(samples, format, message_size, level, known_paths)
  spec reception = receive(samples, format, message_size, level, known_paths)

  claim if are_both_weak(heard.paths_at(0), level) or reception.has_erased_symbol() {
    reception.advice() == Format { modulation: :bpsk, pilot_spacing: 1 }
  }
}

// Takes any samples at all, in any format. An empty message is never advised more than BPSK.
pub proof fn an_empty_frame_gets_bpsk(
  samples: [Sample],
  format: Format,
  level: Level,
  known_paths: Paths?,
) {
  require samples.size == format.frame_size(0)

  claim receive(samples, format, 0, level, known_paths).advice().modulation == :bpsk
}

// Takes any samples at all, even those of an empty message. If neither path reaches 1.1 times the
// level at some group of pilots, the advice is QPSK at most. If one does at each, nothing's capped.
pub proof fn a_marginal_link_gets_qpsk_at_most(
  samples: [Sample],
  format: Format,
  message_size: Size,
  level: Level,
  known_paths: Paths?,
) {
  require samples.size == format.frame_size(message_size)

  spec heard = Heard.of(samples, format, message_size, level, known_paths)
  spec reception = receive(samples, format, message_size, level, known_paths)
  spec uncapped = advise(Quality { ..reception.quality, has_marginal_pilots: false })
  spec is_marginal = are_both_marginal(heard.paths_at(0), level)
    or any block in 0..heard.blocks { are_both_marginal(heard.track(block).end, level) }

  claim if is_marginal and uncapped.modulation.bits > 2 {
    reception.advice().modulation == :qpsk
  } else {
    reception.advice() == uncapped
  }
}

// Sends three messages through steady paths with no noise: the first in BPSK, the second in any
// format, and the third as the second's reception advises. If the first arrives, so does the third.
// The second may be any frame of a flight, so no frame that follows the advice is ever lost.
pub proof fn following_the_advice_loses_no_frame(
  first: [u8],
  first_spacing: Spacing,
  second: [u8],
  format: Format,
  third: [u8],
  link: Link,
) {
  spec bpsk = Format { modulation: :bpsk, pilot_spacing: first_spacing }

  // An empty message arrives even if both paths are blocked.
  require not first.is_empty(), link.deliver(first, bpsk).message() is not none

  claim link.deliver(third, link.deliver(second, format).advice()).message() == third

  if are_both_weak(link.paths(:bpsk), link.level) { only_usable_paths_deliver(link, first, bpsk) }
  advised_paths_are_usable(link, second, format)
  usable_paths_deliver(link, third, link.deliver(second, format).advice())
}

proof fn only_usable_paths_deliver(link: Link, message: [u8], format: Format) {
  require not message.is_empty(), are_both_weak(link.paths(format.modulation), link.level)

  claim link.deliver(message, format).message() is none

  a_message_on_weak_paths_is_erased(
    message,
    format,
    link.power_limit,
    link.gains,
    link.level,
    link.known_paths(format.modulation),
  )
}

proof fn usable_paths_deliver(link: Link, message: [u8], format: Format) {
  require not are_both_weak(link.paths(format.modulation), link.level)

  claim link.deliver(message, format).message() == message

  a_message_survives(
    message,
    format,
    link.power_limit,
    link.gains,
    link.level,
    link.known_paths(format.modulation),
  )
}

// BPSK and QPSK have the same pilots, and the others are only advised with room to spare.
proof fn advised_paths_are_usable(link: Link, message: [u8], format: Format) {
  require not are_both_weak(link.paths(:bpsk), link.level)

  spec next = link.deliver(message, format).advice().modulation

  claim not are_both_weak(link.paths(next), link.level)

  frame = send(message, format, link.power_limit)
  heard = Heard.of(
    carry_steadily(frame, link.gains),
    format,
    message.size,
    link.level,
    link.known_paths(format.modulation),
  )
  delivery.start_is_heard(frame, message, format, link.power_limit, link.gains, heard)
  if next.bits > 2 {
    the_margin_covers_any_modulation(link, format.modulation, next)
  }
}

proof fn the_margin_covers_any_modulation(link: Link, shown: Modulation, next: Modulation) {
  require not are_both_marginal(link.paths(shown), link.level)

  claim not are_both_weak(link.paths(next), link.level)

  (before, after) = (link.paths(shown), link.paths(next))
  peaks = (
    unit_within(link.power_limit, shown) * shown.top_level,
    unit_within(link.power_limit, next) * next.top_level,
  )
  estimated_paths_are_close(peaks.0, link.gains, 0)
  estimated_paths_are_close(peaks.1, link.gains, 0)
  prove -6 <= peaks.0 - peaks.1 <= 6
  delivery.close_paths_are_near(before, after, link.gains, peaks.0, peaks.1)
  delivery.near_path_stays_usable(before.first, after.first, link.level)
  delivery.near_path_stays_usable(before.second, after.second, link.level)
}

// Steady paths with no noise, and a receiver that's either told them or has to estimate them.
pub data Link { gains: Gains, power_limit: PowerLimit, level: Level, are_paths_known: Bool }

fn Link.known_paths(self, modulation: Modulation) -> Paths? {
  if @are_paths_known { @gains.paths(modulation, @power_limit) } else { none }
}

spec fn Link.paths(self, modulation: Modulation) -> Paths {
  paths_seen(@gains, modulation, @power_limit, @are_paths_known)
}

fn Link.deliver(self, message: [u8], format: Format) -> Reception {
  samples = carry_steadily(send(message, format, @power_limit), @gains)
  receive(samples, format, message.size, @level, @known_paths(format.modulation))
}

// Sends any pair through steady paths with no noise. If either path is usable, the pair isn't
// erased and each bit comes back, whatever the other path is. The receiver's idea of the paths may
// be off by a rounding, and the next two laws show that it's no worse than that.
pub proof fn a_pair_survives(
  bits: PairBits,
  modulation: Modulation,
  power_limit: PowerLimit,
  gains: Gains,
  paths: Paths,
  level: Level,
) {
  spec unit = unit_within(power_limit, modulation)

  require is_close(paths, gains, unit * modulation.top_level)
  require not are_both_weak(paths, level)

  spec symbols = to_symbols(modulation, unit, bits)
  spec early = gains.arrival(spread(symbols.0, symbols.1).0)
  spec late = gains.arrival(spread(symbols.0, symbols.1).1)
  spec steady = Track { start: paths, end: paths }
  spec margins = to_margins(modulation, combine(paths, early, late), strength(paths))

  claim not thresholds(level, modulation, steady).erases(modulation, paths, early, late)
  claim every at in 0..2 * modulation.bits { (margins[at] > 0) == bits[at] }
  claim is_on_levels(
    to_miss(modulation, combine(paths, early, late), strength(paths)),
    strength(paths),
  )

  levels = recovery.levels_of(modulation, bits)
  recovery.samples_fit(modulation, unit, bits, gains, paths, early, late)
  recovery.usable_is_heard(modulation, level, levels, paths, early, late)
  recovery.axes_land_near(modulation, levels, paths, early, late)
  recovery.pair_is_on_levels(modulation, bits, paths, early, late)
  recovery.near_gives_bits(modulation, bits, combine(paths, early, late), strength(paths))
}

pub proof fn known_paths_are_close(modulation: Modulation, power_limit: PowerLimit, gains: Gains) {
  spec peak = unit_within(power_limit, modulation) * modulation.top_level

  claim is_close(gains.paths(modulation, power_limit), gains, peak)
}

pub proof fn estimated_paths_are_close(peak: Part, gains: Gains, weight: Weight) {
  spec early = gains.arrival(pilot_pair(peak).0)
  spec late = gains.arrival(pilot_pair(peak).1)
  spec paths = pilots.estimate([early, late, early, late])

  claim is_close(paths, gains, peak)

  // Steady paths stay as they are along a run.
  claim Track { start: paths, end: paths }.at(weight) == paths
}

// A pair is erased if both paths are weak where it is, or at either end of its run, or if it's
// silent.
pub proof fn weak_paths_erase(
  modulation: Modulation,
  level: Level,
  track: Track,
  paths: Paths,
  early: Sample,
  late: Sample,
) {
  spec is_erased = thresholds(level, modulation, track).erases(modulation, paths, early, late)

  claim if are_both_weak(paths, level) { is_erased }
  claim if are_both_weak(track.start, level) or are_both_weak(track.end, level) { is_erased }
  claim if early == Sample { re: 0, im: 0 } and late == early { is_erased }
}

// This starts from the measurements. That a worse link gives worse ones is only tested.
pub proof fn a_worse_signal_never_gets_more_bits(better: Quality, worse: Quality) {
  require worse.weakest_power <= better.weakest_power, worse.largest_move >= better.largest_move
  require worse.pilot_noise >= better.pilot_noise, worse.data_noise >= better.data_noise
  require worse.has_erasures or not better.has_erasures, worse.longest_run == better.longest_run
  require worse.has_unreadable_block or not better.has_unreadable_block
  require worse.has_unusable_start or not better.has_unusable_start
  require worse.has_marginal_pilots or not better.has_marginal_pilots
  require worse.has_no_data or not better.has_no_data

  claim advise(worse).modulation.bits <= advise(better).modulation.bits
}

fn carry_steadily(frame: [Instant], gains: Gains) -> List<Sample> { air.carry(frame, _ => gains) }

spec fn are_both_weak(paths: Paths, level: Int) -> Bool {
  (h, k) = (paths.first, paths.second)
  h.re * h.re + h.im * h.im < level * level and k.re * k.re + k.im * k.im < level * level
}

// Ten times each path's magnitude is under eleven times the level.
spec fn are_both_marginal(paths: Paths, level: Int) -> Bool {
  (h, k, least) = (paths.first, paths.second, 11 * level)
  100 * (h.re * h.re + h.im * h.im) < least * least
    and 100 * (k.re * k.re + k.im * k.im) < least * least
}

// A steady link and the strength of its paths, in the words of the laws.

import ../../air { Gains }
import ../../alamouti { Format, Reception, receive, send, send_packet }
import ../constellation { Modulation, PowerLimit, unit_within }
import ../erasure { Level }
import ../header { PacketNumber }
import ../pair { Instant, Paths, Sample }
import ../pilots
import ../sender { pilot_pair }

// Steady paths with no noise, and a receiver that's either told them or has to estimate them.
pub data SteadyLink { gains: Gains, power_limit: PowerLimit, level: Level, are_paths_known: Bool }

pub fn SteadyLink.known_paths(self, modulation: Modulation) -> Paths? {
  if @are_paths_known { @gains.paths(modulation, @power_limit) } else { none }
}

pub spec fn SteadyLink.paths(self, modulation: Modulation) -> Paths {
  paths_seen(@gains, modulation, @power_limit, @are_paths_known)
}

pub fn SteadyLink.deliver(self, message: [u8], format: Format) -> Reception {
  samples = carry_steadily(send(message, format, @power_limit), @gains)
  receive(samples, format, message.size, @level, @known_paths(format.modulation))
}

pub fn SteadyLink.carry_packet(
  self,
  message: [u8],
  format: Format,
  number: PacketNumber,
) -> List<Sample> {
  carry_steadily(send_packet(message, format, @power_limit, number), @gains)
}

pub fn carry_steadily(frame: [Instant], gains: Gains) -> List<Sample> {
  air.carry(frame, _ => gains)
}

// What a receiver takes steady paths to be, if it's told them or if it has to estimate them.
pub spec fn paths_seen(
  gains: Gains,
  modulation: Modulation,
  power_limit: PowerLimit,
  are_known: Bool,
) -> Paths {
  if are_known { return gains.paths(modulation, power_limit) }
  (early, late) = pilot_pair(unit_within(power_limit, modulation) * modulation.top_level)
  pilots.estimate([
    gains.arrival(early),
    gains.arrival(late),
    gains.arrival(early),
    gains.arrival(late),
  ])
}

pub spec fn are_both_weak(paths: Paths, level: Int) -> Bool {
  (h, k) = (paths.first, paths.second)
  h.re * h.re + h.im * h.im < level * level and k.re * k.re + k.im * k.im < level * level
}

// Ten times each path's magnitude is under eleven times the level.
pub spec fn are_both_marginal(paths: Paths, level: Int) -> Bool {
  (h, k, least) = (paths.first, paths.second, 11 * level)
  100 * (h.re * h.re + h.im * h.im) < least * least
    and 100 * (k.re * k.re + k.im * k.im) < least * least
}

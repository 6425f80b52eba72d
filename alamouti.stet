// Sends a message from two antennas, so that it survives when the signal from either one fades.

pub module

// Samples come from the air, so every index, sum and shift in the package has to be proved safe.
must not panic

import ./src/advice
import ./src/body { Plan }
import ./src/constellation
import ./src/erasure
import ./src/header
import ./src/layout
import ./src/lemmas/budget
import ./src/noise
import ./src/packet
import ./src/pair
import ./src/readings { Readings }
import ./src/receiver
import ./src/sender
import ./src/spec/heard { Heard }
import ./src/spec/sent

pub type Sample = pair.Sample
pub type Power = pair.Power
pub type Instant = pair.Instant
pub type Paths = pair.Paths

pub type Format = layout.Format
pub type Spacing = layout.Spacing
pub type Modulation = constellation.Modulation
pub type SymbolBits = constellation.SymbolBits
pub type AxisBits = constellation.AxisBits
pub type TopLevel = constellation.TopLevel

pub type PowerLimit = constellation.PowerLimit
pub const max_power = constellation.max_power

pub type Level = erasure.Level
pub const min_level = erasure.min_level

pub type Reception = receiver.Reception
pub type WrongLength = receiver.WrongLength
pub type Quality = advice.Quality
pub type Noise = noise.Noise
pub type Energy = noise.Energy

pub const max_message_size = header.max_message_size
pub type MessageSize = header.MessageSize
pub type PacketNumber = header.PacketNumber
pub type Header = header.Header
pub type TooLong = packet.TooLong
pub type PacketReception = packet.PacketReception
pub type Outcome = packet.Outcome

// Returns what the two antennas should send at each instant, pilots included.
pub fn send(message: [u8], format: Format, power_limit: PowerLimit) -> List<Instant> {
  claim every instant in result {
    instant.first.power() + instant.second.power() <= power_limit
  }

  claim sent.is_frame_of(
    result,
    message,
    format,
    constellation.unit_within(power_limit, format.modulation),
  )

  sender.send(message, format, power_limit)
}

// Decodes a frame, given the format and the size in bytes that it was sent with. The paths are
// estimated from the pilots, unless they're steady and the caller knows them. Symbols are erased
// where the magnitudes of both paths are below usable_level, or can't be told from the noise.
pub fn receive(
  samples: [Sample],
  format: Format,
  message_size: Size,
  usable_level: Level = min_level,
  known_paths: Paths? = none,
) -> Reception fails WrongLength {
  claim never panics
  claim terminates
  claim fails == (samples.size != format.frame_size(message_size))
  claim if succeeds {
    result.best_guess.size == message_size
      and receiver.agrees_with(
        result,
        Heard.of(samples, format, message_size, usable_level, known_paths),
      )
      and result.quality.has_erasures == result.has_erased_symbol()
  }

  // Track is lost just when a block is distrusted, and no message is given from such a frame.
  claim if succeeds { result.has_lost_track == Readings.distrust called }
  claim if succeeds { Readings.distrust never called or result.message() is none }

  receiver.receive(samples, format, message_size, usable_level, known_paths)
}

// Returns a packet, which tells its receiver its format, size and number, and can be repaired and
// checked. Its pilots are as close as the format asks, or closer. The number is the caller's own.
pub fn send_packet(
  message: [u8],
  format: Format,
  power_limit: PowerLimit,
  number: PacketNumber = 0,
) -> List<Instant> fails TooLong {
  claim never panics
  claim fails == (message.size > 65_535)
  claim if succeeds { result.size == packet_length(format, message.size) }
  claim if succeeds {
    every instant in result {
      instant.first.power() + instant.second.power() <= power_limit
    }
  }

  message_size = packet.to_message_size(message.size)
  packet.send(message, Header { format, message_size, number }, power_limit)
}

// Returns how many instants it takes to send a message of this many bytes as a packet, with any
// number.
pub fn packet_length(format: Format, message_size: Size) -> Int fails TooLong {
  claim fails == (message_size > 65_535)
  claim if succeeds {
    300 < result and 10 * result <= 16 * format.frame_size(message_size) + 5000
  }

  size = packet.to_message_size(message_size)
  proof budget.packet_is_short_enough(format, size)
  Plan(format, size).packet_length()
}

// Reads the packet that these samples start with. Any samples after its end are left alone. The
// level is as for `receive`.
pub fn receive_packet(samples: [Sample], usable_level: Level = min_level) -> PacketReception {
  claim never panics
  claim terminates

  packet.receive(samples, usable_level)
}

// Counts how well a reception's confidences match what was sent.

import alamouti { Format, Sample, receive }
import ./frame_model

pub data Tally { wrong: Int = 0, foretold: F64 = 0.0, trusted: Int = 0, trusted_wrong: Int = 0 }

// A bit is trusted if it should be wrong less than once in a thousand times.
pub fn Tally.add(edit self, message: [u8], format: Format, heard: [Sample]) {
  reception = receive(heard, format, message.size)
  for at, confidence in reception.confidences {
    is_wrong = frame_model.bit_of(reception.best_guess, at) != frame_model.bit_of(message, at)
    @wrong += Int(is_wrong)
    @foretold += 1.0 / (1.0 + (F64(confidence) / 8.0).exp())
    @trusted += Int(confidence >= 55)
    @trusted_wrong += Int(confidence >= 55 and is_wrong)
  }
}

pub fn tally(message: [u8], format: Format, heard: [Sample]) -> Tally {
  var counts = Tally {}
  counts.add(message, format, heard)
  counts
}

import alamouti { Format, Header, Sample, max_power, packet_length, receive_packet, send_packet }
import ./link { arrives, heard_packet, reading, silence }

const qpsk_4 = Format { modulation: :qpsk, pilot_spacing: 4 }

fn arrives_as(heard: [Sample], message: [u8], number: Int) -> Bool {
  arrives(heard, message) and receive_packet(heard).header?.number == number
}

test "a packet arrives with its number, and its length doesn't depend on that" {
  number = each(0, 1, 255, 256, 65_535)
  heard = heard_packet(reading, qpsk_4, number: number)
  expect arrives_as(heard, reading, number)
  expect heard.size == packet_length(qpsk_4, reading.size)
}

test "a packet that's sent with no number has 0" {
  expect send_packet(reading, qpsk_4, max_power) == send_packet(reading, qpsk_4, max_power, 0)
}

test "a packet that's cut short has a number once its header is read, and silence has none" {
  format = Format { modulation: :qam64, pilot_spacing: 32 }
  heard = heard_packet(List.filled(1500, u8(7)), format, number: 513)
  start = receive_packet(heard[..300])
  expect start.outcome == :cut_short(heard.size)
  expect start.header == Header { format, message_size: 1500, number: 513 }

  (nothing, quiet) = (receive_packet([]), receive_packet(List.filled(2000, silence)))
  expect nothing.outcome is :cut_short(_) and nothing.header is none
  expect quiet.outcome == :no_packet and quiet.header is none
}

// What the shore makes of a radio that garbles, drops and adds bytes. The numbered cases are the
// owner's.

import ./frame { Layout, Protection }
import ./receiver { Event, FrameReport, Receiver }
import ./record { Reading }

const calm = Protection { depth: 4, parity: 4 }

fn usual_reading(number: Int) -> Reading {
  Reading {
    taken_at: u32(1_800_000_000 + 60 * number),
    wave_height_cm: u16(310 + number % 97),
    wave_period_ms: u16(8000 + number % 1013),
    wave_direction_degrees: 270,
    wind_speed_cm_per_s: u16(900 + number % 31),
    pressure_tenths_hpa: 10_130,
    water_hundredths_celsius: 1200,
  }
}

fn frame_of(layout: Layout, batch: [Reading]) -> List<u8> {
  var bytes = List.filled(layout.size(), u8(0))
  frame.write(layout, batch, edit bytes)
  bytes
}

fn usual_frame(first: Int, last: Int, protection: Protection = calm) -> List<u8> {
  layout = Layout { first_number: u32(first), count: last + 1 - first, protection }
  frame_of(layout, List.filled_by(layout.count, index => usual_reading(first + index)))
}

fn inverted(bytes: [u8]) -> List<u8> { bytes.map(byte => ~byte) }

// Returns the events of one transmission, to its flush.
fn hear(edit shore: Receiver, bytes: [u8]) -> List<Event> {
  var events = List<Event>()
  shore.feed(bytes, event => events.push(event))
  shore.flush(event => events.push(event))
  events
}

fn hear_afresh(bytes: [u8]) -> List<Event> {
  var shore = Receiver.new(0)
  hear(edit shore, bytes)
}

fn readings(events: [Event]) -> List<Reading> {
  events.filter_map(event => if event is :reading(delivery) { delivery.reading } else { none })
}

fn usual_readings(first: Int, last: Int) -> List<Reading> {
  List.filled_by(last + 1 - first, index => usual_reading(first + index))
}

fn has_gap(events: [Event]) -> Bool { events.any(event => event is :missing(_)) }

test "case 3: a covered burst costs nothing if its first bytes are dropped and the rest garbled" {
  sent = usual_frame(0, 5)
  for length in 2..=8 {
    for at in 0..=sent.size - length {
      for dropped in 1..length {
        events =
          hear_afresh(sent[..at] + inverted(sent[at + dropped..at + length]) + sent[at + length..])
        expect readings(events) == usual_readings(0, 5) and not has_gap(events)
      }
    }
  }
}

test "case 4: nor does one that's as long as the cover, and takes the middle marker" {
  sent = usual_frame(0, 5, Protection { depth: 8, parity: 10 })
  events = hear_afresh(sent[..123] + inverted(sent[133..163]) + sent[163..])
  expect readings(events) == usual_readings(0, 5) and not has_gap(events)
}

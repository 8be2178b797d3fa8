// How the tests listen to a shore, and pick out what it told them.

import ./ledger { Mark }
import ./receiver { Delivery, Event, FrameReport, Receiver }
import ./record { Reading }
import ./samples { numbers, sample_reading, usual_reading }

// Returns the events that the bytes give at once, with no flush.
pub fn feed(edit shore: Receiver, bytes: [u8]) -> List<Event> {
  var events = List<Event>()
  shore.feed(bytes, event => events.push(event))
  events
}

// Returns the events of one transmission, to its flush.
pub fn hear(edit shore: Receiver, bytes: [u8]) -> List<Event> {
  var events = feed(edit shore, bytes)
  shore.flush(event => events.push(event))
  events
}

// Hears one transmission at a new shore that has no reach.
pub fn hear_afresh(bytes: [u8], next_number: Int = 0) -> List<Event> {
  var shore = Receiver.new(u32(next_number))
  hear(edit shore, bytes)
}

pub fn readings(events: [Event]) -> List<Reading> {
  events.filter_map(event => if event is :reading(delivery) { delivery.reading } else { none })
}

// Returns the numbers of the readings that were delivered, each of which has to be what was sent.
pub fn delivered(events: [Event]) -> List<Int> {
  events.filter_map(event => {
    :reading(delivery) = event else return none
    expect delivery.reading == sample_reading(delivery.number)
    Int(delivery.number)
  })
}

// Returns the numbers that were delivered or reported missing, in the order of their events.
pub fn accounted(events: [Event]) -> List<Int> {
  events.flat_map(event => match event {
    :reading(delivery) => [Int(delivery.number)]
    :missing(gap) => numbers(gap.first_number, gap.first_number + gap.count)
    :frame(_) | :noise(_) | :written_off(_) => List<Int>()
  })
}

pub fn called_missing(events: [Event]) -> List<Int> {
  accounted(events.filter(event => event is :missing(_)))
}

pub fn gaps(events: [Event]) -> List<(Int, Int)> {
  events.filter_map(event => {
    :missing(gap) = event else return none
    (Int(gap.first_number), Int(gap.count))
  })
}

pub fn has_gap(events: [Event]) -> Bool { events.any(event => event is :missing(_)) }

pub fn noises(events: [Event]) -> List<Int> {
  events.filter_map(event => if event is :noise(size) { Int(size) } else { none })
}

pub fn reports(events: [Event]) -> List<FrameReport> {
  events.filter_map(event => if event is :frame(report) { report } else { none })
}

pub fn only_report(events: [Event]) -> FrameReport {
  [report] = reports(events) else panic("not one report")
  report
}

pub fn longest_bursts(bytes: [u8]) -> List<Int> {
  reports(hear_afresh(bytes)).map(report => report.damage.longest_burst)
}

// Returns the events for some usual readings that came intact.
pub fn usual_deliveries(first: Int, last: Int, mark: Mark) -> List<Event> {
  numbers(first, last + 1).map(number => Event.reading(Delivery {
    number: u32(number),
    reading: usual_reading(number),
    was_repaired: false,
    mark,
  }))
}

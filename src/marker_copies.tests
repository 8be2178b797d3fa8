// If readings are mostly zeros, a frame's parity can hold a copy of its middle marker. These tests
// see that a copy costs no reading, and doesn't mislead the account of the damage.

import random
import ./frame { Layout, Protection }
import ./harm { hiss, inverted, inverted_at, ruin }
import ./listening {
  accounted, hear, hear_afresh, longest_bursts, noises, only_report, readings, reports,
}
import ./receiver { Receiver }
import ./record { Reading }
import ./samples { Sea, all_zeros, calm, frame_of, mostly_zeros, usual_frame, usual_reading }

// Its time is so small that some parities hold a copy of the middle marker.
const early_reading = Reading { ..usual_reading(0), taken_at: 600 }

fn lone_frame(reading: Reading, protection: Protection) -> List<u8> {
  frame_of(Layout { first_number: 0, count: 1, protection }, [reading])
}

// Some parities repeat a codeword's last byte of data if the bytes before it are zeros.
test "a copy of the middle marker in the parity costs no reading, wherever a covered burst falls" {
  (depth, parity) = each((20, 6), (32, 24))
  protection = Protection { depth: u8(depth), parity: u8(parity) }
  layout = Layout { first_number: 0, count: 1, protection }
  var sent = List.filled(layout.size(), u8(0)), rng = random.new(1)
  frame.write(layout, [mostly_zeros], edit sent)
  expect sent[48..].contains(sent[34..48])

  for at in 0..=sent.size {
    var heard = copy sent
    ruin(edit heard[at..].first_items(protection.cover()), edit rng)
    events = hear_afresh(heard)
    expect events.any(event => event is :reading(delivery) and delivery.reading == mostly_zeros)
    expect accounted(events) == [0]
  }
}

test "a frame that's found by the copy of its middle marker keeps its unharmed readings" {
  layout = Layout { first_number: 0, count: 100, protection: Protection { depth: 20, parity: 6 } }
  var heard = List.filled(layout.size(), u8(0))
  frame.write(layout, List.filled(100, mostly_zeros), edit heard)
  heard[0] ^= 1
  heard[2014] ^= 1
  expect hear_afresh(heard).count(event => event is :reading(d) and d.reading == mostly_zeros)
    == 100
}

// The parity has a copy of the middle marker 40 bytes on, so a hole of that size puts it in line.
test "a covered hole is mended where it brings a copy of the middle marker into its place" {
  layout = Layout { first_number: 0, count: 3, protection: Protection { depth: 20, parity: 6 } }
  sent = frame_of(layout, Sea.becalmed.batch(layout))
  expect sent[114..128] == sent[74..88]
  for at in 0..74 {
    expect readings(hear_afresh(sent[..at] + sent[at + 40..])) == Sea.becalmed.batch(layout)
  }
}

test "a copy of the middle marker doesn't shorten a burst" {
  layout = Layout { first_number: 0, count: 25, protection: Protection { depth: 20, parity: 6 } }
  var sent = List.filled(layout.size(), u8(0)), rng = random.new(1)
  frame.write(layout, List.filled(25, mostly_zeros), edit sent)
  length = each(60, 200)
  for at in 0..=sent.size - length {
    var heard = copy sent
    ruin(edit heard[at..at + length], edit rng)
    expect longest_bursts(heard).any(longest => longest >= length)
  }
}

test "a wrong byte in each of the first two markers is just two wrong bytes" {
  var shore = Receiver.new(0)
  heard = inverted_at(lone_frame(early_reading, Protection { depth: 32, parity: 24 }), [0, 34])
  events = hear(edit shore, heard)
  report = only_report(events)
  expect noises(events).sum() == 0 and readings(events) == [early_reading] and report.intact == 1
  expect (report.damage.ruined_bytes, report.damage.longest_burst) == (2, 1)
  expect shore.advice() == calm
}

test "a burst over the first two markers has its own length" {
  var shore = Receiver.new(0)
  sent = lone_frame(early_reading, Protection { depth: 32, parity: 24 })
  events = hear(edit shore, inverted(sent[..48]) + sent[48..])
  report = only_report(events)
  expect noises(events).sum() == 0 and readings(events) == [early_reading] and report.repaired == 1
  expect report.damage.longest_burst == 48 and shore.advice() == Protection { depth: 6, parity: 20 }
}

test "a burst over a reading of all zeros has its own length" {
  sent = lone_frame(all_zeros, Protection { depth: 21, parity: 49 })
  events = hear_afresh(inverted(sent[..246]) + sent[246..])
  expect noises(events).sum() == 0 and only_report(events).damage.longest_burst == 246
}

test "a frame has its exact damage if its start was taken for the rest of one that was cut short" {
  heard = inverted_at(lone_frame(early_reading, Protection { depth: 32, parity: 24 }), [0, 34])
  events = hear_afresh(usual_frame(0, each(5, 40))[..14] + heard)
  last = reports(events).last() else panic("no report")
  expect noises(events).sum() == 0 and (last.intact, last.damage.ruined_bytes) == (1, 2)
}

test "noise is still noise before a frame with a ruined head that really is short" {
  sent = lone_frame(early_reading, Protection { depth: 32, parity: 24 })
  dropped = each(1, 32, 575, 577)
  events = hear_afresh(hiss(1000) + inverted(sent[..1]) + sent[1..100] + sent[100 + dropped..])
  expect noises(events).sum() == 1000 and only_report(events).damage.ruined_bytes == 1 + dropped
}

test "a frame that's found by a copy of its middle marker may also have slipped" {
  var heard = inverted_at(lone_frame(early_reading, Protection { depth: 32, parity: 24 }), [0, 34])
  heard = each(heard[..700] + heard[701..], heard[..700] + heard[701..750] + heard[751..])
  events = hear_afresh(hiss(100) + heard)
  expect noises(events).sum() == 100
    and only_report(events).damage.burst_bytes == 2 + (830 - heard.size)
}

test "a frame that's found by its head began there, even if a hole brings a copy into line" {
  sent = lone_frame(early_reading, Protection { depth: 32, parity: 24 })
  events = hear_afresh(sent[..576] + sent[..34] + sent[610..])
  expect reports(events).map(report => report.damage.longest_burst) == [254, 576]
}

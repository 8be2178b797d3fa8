// What the shore makes of a radio that garbles, drops and adds bytes.

import random
import ./damage { Damage }
import ./frame { Layout, Protection }
import ./harm { Garble, hiss, inverted, washed }
import ./listening { has_gap, hear, hear_afresh, noises, only_report, readings, reports }
import ./receiver { Receiver }
import ./record { Reading }
import ./samples {
  Sea, all_zeros, calm, frame_of, sample_layout, usual_frame, usual_reading, usual_readings,
}

test "a covered burst costs nothing if its first bytes are dropped and the rest garbled" {
  sent = usual_frame(0, 5)
  for length in 2..=8 {
    for at in 0..=sent.size - length {
      for dropped in 1..length {
        events =
          hear_afresh(sent[..at] + inverted(sent[at + dropped..at + length]) + sent[at + length..])
        expect readings(events) == usual_readings(0, 5) and not has_gap(events)
      }
    }
  }
}

test "a mixed burst that's as long as the cover, and takes the middle marker, costs nothing" {
  sent = usual_frame(0, 5, Protection { depth: 8, parity: 10 })
  events = hear_afresh(sent[..123] + inverted(sent[133..163]) + sent[163..])
  expect readings(events) == usual_readings(0, 5) and not has_gap(events)
}

test "a lone burst within the cover costs no reading, however it mixes its harm" (
  protection: Protection,
  sea: Sea,
  garble: Garble,
  seed: u32,
) {
  var rng = random.new(seed), sent = List<u8>(), batches = List<Reading>()
  count = sample_layout(edit rng, protection).count
  for first_number in [u32(0), u32(count)] {
    layout = Layout { first_number, count, protection }
    batches.append(sea.batch(layout))
    sent.append(frame_of(layout, sea.batch(layout)))
  }

  // Most places in a frame are parity, so one burst is aimed at the records.
  for room in [14 + 20 * count, sent.size] {
    length = each(protection.cover(), 1 + rng.below(protection.cover()))
    from = rng.below(min(room, sent.size - length + 1))
    events = hear_afresh(washed(sent, from, from + length, garble, edit rng))
    expect readings(events) == batches and not has_gap(events)
  }
}

// The parity has a copy of the middle marker 40 bytes on, so a hole of that size puts it in line.
test "a covered hole is mended where it brings a copy of the middle marker into its place" {
  layout = Layout { first_number: 0, count: 3, protection: Protection { depth: 20, parity: 6 } }
  sent = frame_of(layout, Sea.becalmed.batch(layout))
  expect sent[114..128] == sent[74..88]
  for at in 0..74 {
    expect readings(hear_afresh(sent[..at] + sent[at + 40..])) == Sea.becalmed.batch(layout)
  }
}

// Its time is so small that some parities hold a copy of the middle marker.
const early_reading = Reading { ..usual_reading(0), taken_at: 600 }

fn lone_frame(reading: Reading, protection: Protection) -> List<u8> {
  frame_of(Layout { first_number: 0, count: 1, protection }, [reading])
}

test "a wrong byte in each of the first two markers is just two wrong bytes" {
  var shore = Receiver.new(0)
  var heard = lone_frame(early_reading, Protection { depth: 32, parity: 24 })
  for at in [0, 34] { heard[at] = ~heard[at] }
  events = hear(edit shore, heard)
  report = only_report(events)
  expect noises(events).sum() == 0 and readings(events) == [early_reading] and report.intact == 1
  expect (report.damage.ruined_bytes, report.damage.longest_burst) == (2, 1)
  expect shore.advice() == calm
}

test "a burst over the first two markers has its own length" {
  var shore = Receiver.new(0)
  sent = lone_frame(early_reading, Protection { depth: 32, parity: 24 })
  events = hear(edit shore, inverted(sent[..48]) + sent[48..])
  report = only_report(events)
  expect noises(events).sum() == 0 and readings(events) == [early_reading] and report.repaired == 1
  expect report.damage.longest_burst == 48 and shore.advice() == Protection { depth: 6, parity: 20 }
}

test "a burst over a reading of all zeros has its own length" {
  sent = lone_frame(all_zeros, Protection { depth: 21, parity: 49 })
  events = hear_afresh(inverted(sent[..246]) + sent[246..])
  expect noises(events).sum() == 0 and only_report(events).damage.longest_burst == 246
}

// Returns one whose parity holds a copy of its middle marker, if its readings are all zeros.
fn layout_with_copy(edit rng: random.Rng) -> Layout {
  loop {
    protection = Protection { depth: u8(1 + rng.below(32)), parity: u8(2 + rng.below(63)) }
    layout = Layout { first_number: 0, count: 1 + rng.below(1 << rng.below(3)), protection }
    sent = frame_of(layout, Sea.becalmed.batch(layout))
    middle_at = layout.marker_at(:middle)
    if sent[middle_at + 14..].contains(sent[middle_at..][..14]) { return layout }
  }
}

// Ruined bytes with up to 16 good ones between them are one burst.
fn true_damage(sent: [u8], heard: [u8]) -> Damage {
  var bursts = List<(Int, Int)>(), ruined_bytes = 0
  for at, byte in heard {
    if byte == sent[at] { continue }

    ruined_bytes += 1
    if bursts.last() is some((_, end)) and at - end <= 16 {
      bursts[bursts.size - 1].1 = at + 1
    } else {
      bursts.push((at, at + 1))
    }
  }

  lengths = bursts.map(((start, end)) => end - start)
  Damage {
    ruined_bytes,
    bursts: lengths.size,
    burst_bytes: lengths.sum(),
    longest_burst: lengths.max() else 0,
  }
}

type Garbles = List<Garble> where it.size <= 6

test "a frame that keeps its length, its last marker and its readings has its exact damage" (
  protection: Protection,
  any_sea: Sea,
  garbles: Garbles,
  seed: u32,
) {
  var rng = random.new(seed)
  (layout, sea) = each(
    (Layout { ..sample_layout(edit rng, protection), first_number: 0 }, any_sea),
    (layout_with_copy(edit rng), Sea.becalmed),
  )
  sent = frame_of(layout, sea.batch(layout))
  var heard = copy sent
  for at in [0, layout.marker_at(:middle)][..each(0, 1, 2)] { heard[at + rng.below(14)] ^= 1 }
  for garble in garbles {
    from = rng.below(sent.size - 14)
    for edit byte in heard[from..sent.size - 14].first_items(1 + rng.below(1 << rng.below(11))) {
      byte = garble.of(byte, edit rng)
    }
  }

  noise = rng.below(1 << rng.below(12))
  events = hear_afresh(rng.bytes(noise) + heard)
  if readings(events) != sea.batch(layout) { return }

  report = only_report(events)
  first_reading = events.find_where(event => event is :reading(_)) else panic("they all came")
  expect noises(events).sum() == noise and noises(events[..first_reading]).sum() == noise
  expect report.damage == true_damage(sent, heard)
  expect report.intact
    == List
      .filled_by(layout.count, index => layout.record(heard, index) == layout.record(sent, index))
      .count(is_same => is_same)
}

test "a frame has its exact damage if its start was taken for the rest of one that was cut short" {
  var heard = lone_frame(early_reading, Protection { depth: 32, parity: 24 })
  for at in [0, 34] { heard[at] = ~heard[at] }
  events = hear_afresh(usual_frame(0, each(5, 40))[..14] + heard)
  last = reports(events).last() else panic("no report")
  expect noises(events).sum() == 0 and (last.intact, last.damage.ruined_bytes) == (1, 2)
}

test "noise is still noise before a frame with a ruined head that really is short" {
  sent = lone_frame(early_reading, Protection { depth: 32, parity: 24 })
  dropped = each(1, 32, 575, 577)
  events = hear_afresh(hiss(1000) + inverted(sent[..1]) + sent[1..100] + sent[100 + dropped..])
  expect noises(events).sum() == 1000 and only_report(events).damage.ruined_bytes == 1 + dropped
}

test "a frame that's found by a copy of its middle marker may also have slipped" {
  var heard = lone_frame(early_reading, Protection { depth: 32, parity: 24 })
  for at in [0, 34] { heard[at] = ~heard[at] }
  heard = each(heard[..700] + heard[701..], heard[..700] + heard[701..750] + heard[751..])
  events = hear_afresh(hiss(100) + heard)
  expect noises(events).sum() == 100
    and only_report(events).damage.burst_bytes == 2 + (830 - heard.size)
}

test "a frame that's found by its head began there, even if a hole brings a copy into line" {
  sent = lone_frame(early_reading, Protection { depth: 32, parity: 24 })
  events = hear_afresh(sent[..576] + sent[..34] + sent[610..])
  expect reports(events).map(report => report.damage.longest_burst) == [254, 576]
}

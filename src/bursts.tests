// Bursts in frames that are found: first that a covered one costs nothing, and then how they're
// measured. src/noise.tests has those that drown whole frames.

import random
import ./damage { Damage }
import ./frame { Layout, Protection }
import ./harm { Garble, inverted, ruin, washed }
import ./listening {
  delivered, has_gap, hear_afresh, longest_bursts, noises, only_report, readings, reports,
}
import ./record { Reading }
import ./samples {
  Sea, frame_of, modest, numbers, sample_frames, sample_layout, strong, usual_frame, usual_readings,
}

test "a covered burst costs nothing, wherever it falls among three frames" {
  sent = sample_frames(0, 5, modest) + sample_frames(5, 5, modest) + sample_frames(10, 5, modest)
  var rng = random.new(1)
  for at in 0..=sent.size - 12 {
    var heard = copy sent
    ruin(edit heard[at..at + 12], edit rng)
    events = hear_afresh(heard)
    expect delivered(events) == numbers(0, 15) and events.size == 18
  }
}

test "a covered burst costs nothing if its first bytes are dropped and the rest garbled" {
  sent = usual_frame(0, 5)
  for length in 2..=8 {
    for at in 0..=sent.size - length {
      for dropped in 1..length {
        events =
          hear_afresh(sent[..at] + inverted(sent[at + dropped..at + length]) + sent[at + length..])
        expect readings(events) == usual_readings(0, 5) and not has_gap(events)
      }
    }
  }
}

test "a mixed burst that's as long as the cover, and takes the middle marker, costs nothing" {
  sent = usual_frame(0, 5, Protection { depth: 8, parity: 10 })
  events = hear_afresh(sent[..123] + inverted(sent[133..163]) + sent[163..])
  expect readings(events) == usual_readings(0, 5) and not has_gap(events)
}

test "a lone burst within the cover costs no reading, however it mixes its harm" (
  protection: Protection,
  sea: Sea,
  garble: Garble,
  seed: u32,
) {
  var rng = random.new(seed), sent = List<u8>(), batches = List<Reading>()
  count = sample_layout(edit rng, protection).count
  for first_number in [u32(0), u32(count)] {
    layout = Layout { first_number, count, protection }
    batches.append(sea.batch(layout))
    sent.append(frame_of(layout, sea.batch(layout)))
  }

  // Most places in a frame are parity, so one burst is aimed at the records.
  for room in [14 + 20 * count, sent.size] {
    length = each(protection.cover(), 1 + rng.below(protection.cover()))
    from = rng.below(min(room, sent.size - length + 1))
    events = hear_afresh(washed(sent, from, from + length, garble, edit rng))
    expect readings(events) == batches and not has_gap(events)
  }
}

// At this number, 20 zeros have a matching check.
test "a muted record is mended, and one that never came is missing, even where zeros would check" {
  number = 3_055_065_331
  var heard = sample_frames(number, 1, Protection { depth: 10, parity: 4 })
  expect delivered(hear_afresh(heard[..14])).is_empty()
  heard[14..34].fill(0)
  expect delivered(hear_afresh(heard)) == [number]
}

test "a frame that lost only its tail is still mended at a flush" {
  var heard = sample_frames(0, 5, modest), rng = random.new(1)
  ruin(edit heard[40..52], edit rng)
  expect delivered(hear_afresh(heard[..heard.size - each(1, 14)])) == numbers(0, 5)
}

test "the report says which readings were repaired" {
  var heard = sample_frames(0, 5, modest), rng = random.new(1)
  ruin(edit heard[50..60], edit rng)
  events = hear_afresh(heard)
  expect events.filter_map(e => if e is :reading(d) and d.was_repaired { d.number } else { none })
    == [1, 2]
  expect reports(events).map(r => (r.intact, r.repaired, r.missing)) == [(3, 2, 0)]
}

test "a burst across two frames is reported at its whole length" {
  var heard = sample_frames(0, 5, modest) + sample_frames(5, 5, modest), rng = random.new(1)
  ruin(edit heard[156..166], edit rng)
  expect longest_bursts(heard) == [10, 0]
  ruin(edit heard[166..175], edit rng)
  expect longest_bursts(heard) == [10, 19]
}

// Static leaves one byte in 256 as it was, which `ruin` never does. The bursts run from the records
// far into the parity, from one frame into the next, and over a whole frame.
test "a byte that's right by luck doesn't shorten a burst, wherever it is" {
  sent =
    sample_frames(0, 10, strong) + sample_frames(10, 10, strong) + sample_frames(20, 10, strong)
  (from, to) = each((60, 340), (320, 410), (340, 750))
  var rng = random.new(1)
  for lucky in from + 1..to - 1 {
    var heard = copy sent
    ruin(edit heard[from..to], edit rng)
    heard[lucky] = sent[lucky]
    expect longest_bursts(heard).any(length => length >= to - from)
  }
}

// Returns one whose parity holds a copy of its middle marker, if its readings are all zeros.
fn layout_with_copy(edit rng: random.Rng) -> Layout {
  loop {
    protection = Protection { depth: u8(1 + rng.below(32)), parity: u8(2 + rng.below(63)) }
    layout = Layout { first_number: 0, count: 1 + rng.below(1 << rng.below(3)), protection }
    sent = frame_of(layout, Sea.becalmed.batch(layout))
    middle_at = layout.marker_at(:middle)
    if sent[middle_at + 14..].contains(sent[middle_at..][..14]) { return layout }
  }
}

// Ruined bytes with up to 16 good ones between them are one burst.
fn true_damage(sent: [u8], heard: [u8]) -> Damage {
  var bursts = List<(Int, Int)>(), ruined_bytes = 0
  for at, byte in heard {
    if byte == sent[at] { continue }

    ruined_bytes += 1
    if bursts.last() is some((_, end)) and at - end <= 16 {
      bursts[bursts.size - 1].1 = at + 1
    } else {
      bursts.push((at, at + 1))
    }
  }

  lengths = bursts.map(((start, end)) => end - start)
  Damage {
    ruined_bytes,
    bursts: lengths.size,
    burst_bytes: lengths.sum(),
    longest_burst: lengths.max() else 0,
  }
}

type Garbles = List<Garble> where it.size <= 6

test "a frame that keeps its length, its last marker and its readings has its exact damage" (
  protection: Protection,
  any_sea: Sea,
  garbles: Garbles,
  seed: u32,
) {
  var rng = random.new(seed)
  (layout, sea) = each(
    (Layout { ..sample_layout(edit rng, protection), first_number: 0 }, any_sea),
    (layout_with_copy(edit rng), Sea.becalmed),
  )
  sent = frame_of(layout, sea.batch(layout))
  var heard = copy sent
  for at in [0, layout.marker_at(:middle)][..each(0, 1, 2)] { heard[at + rng.below(14)] ^= 1 }
  for garble in garbles {
    from = rng.below(sent.size - 14)
    for edit byte in heard[from..sent.size - 14].first_items(1 + rng.below(1 << rng.below(11))) {
      byte = garble.of(byte, edit rng)
    }
  }

  noise = rng.below(1 << rng.below(12))
  events = hear_afresh(rng.bytes(noise) + heard)
  if readings(events) != sea.batch(layout) { return }

  report = only_report(events)
  first_reading = events.find_where(event => event is :reading(_)) else panic("they all came")
  expect noises(events).sum() == noise and noises(events[..first_reading]).sum() == noise
  expect report.damage == true_damage(sent, heard)
  expect report.intact
    == List
      .filled_by(layout.count, index => layout.record(heard, index) == layout.record(sent, index))
      .count(is_same => is_same)
}

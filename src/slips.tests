// What the shore makes of a radio that drops or adds bytes: first the readings that it still
// delivers, and then the damage that it reports.

import random
import ./damage { Damage }
import ./frame { Layout, Marker, Place, Protection }
import ./harm { Faults, hiss, inverted, inverted_at, mangled, ruin }
import ./listening {
  delivered, feed, gaps, has_gap, hear, hear_afresh, longest_bursts, only_report, readings, reports,
}
import ./receiver { Receiver }
import ./samples {
  Sea, calm, frame_of, modest, most, mostly_zeros, numbers, sample_batch, sample_frame,
  sample_frames, sample_layout, strong, usual_frame, usual_readings,
}

type SlipSize = Int where 1 <= it <= 45

type Slip = drop(SlipSize) | add(SlipSize)

type Slips = List<Slip> where it.size <= 6

// Spreads the slips over `from..to`, with `spacing` unharmed bytes or more before and after each.
// Returns none if there's no room for that.
fn slipped(
  sent: [u8],
  slips: Slips,
  from: Size,
  to: Size,
  spacing: Size,
  edit rng: random.Rng,
) -> List<u8>? {
  var spare = to - from - spacing * (slips.size + 1) - slipped_bytes(slips)
  if spare < 0 { return none }

  var heard = copy sent[..from], at = from
  for slip in slips {
    extra = rng.below(1 + spare / (1 << rng.below(6)))
    heard.extend(sent[at..at + spacing + extra])
    (at, spare) = (at + spacing + extra, spare - extra)
    match slip {
      :drop(size) => at += size
      :add(size) => heard.append(rng.bytes(size))
    }
  }

  heard + sent[at..]
}

fn slipped_bytes(slips: Slips) -> Int {
  slips.sum(slip => match slip {
    :drop(size) | :add(size) => size
  })
}

test "dropped bytes are mended like a burst" {
  sent = sample_frames(0, 10, strong) + sample_frames(10, 10, strong)
  dropped = each(1, 20, 41, 60)
  for at in 0..=sent.size - dropped {
    expect delivered(hear_afresh(sent[..at] + sent[at + dropped..])) == numbers(0, 20)
  }
}

test "one dropped byte costs no reading in calm weather" {
  sent = sample_frames(0, 30, calm)
  expect delivered(hear_afresh(sent[..50] + sent[51..])) == numbers(0, 30)
}

test "any protection mends a hole as long as its cover, wherever it falls" (
  protection: Protection,
  seed: u32,
) {
  var rng = random.new(seed)
  layout = Layout { ..sample_layout(edit rng, protection), first_number: 0 }
  sent = sample_frame(layout) + sample_frames(layout.count, 1, protection)
  dropped = each(protection.cover(), 1 + rng.below(protection.cover()))
  at = rng.below(each(14 + layout.records_size(), layout.size()))
  expect delivered(hear_afresh(sent[..at] + sent[at + dropped..])) == numbers(0, layout.count + 1)
}

test "a hole too large to mend costs only the readings in it" {
  sent = sample_frames(0, 10, modest)
  expect delivered(hear_afresh(sent[..60] + sent[130..])) == [0, 1, 6, 7, 8, 9]
}

test "a dropped byte and a wrong byte in the tail don't cost the frame" {
  var heard = sample_frames(0, 10, strong)
  heard[361] ^= 1
  expect delivered(hear_afresh(heard[..30] + heard[31..])) == numbers(0, 10)
}

test "bytes dropped from the parity leave the rest of the frame in line" {
  var heard = sample_frames(0, 10, strong), rng = random.new(1)
  ruin(edit heard[194..214], edit rng)
  events = hear_afresh(heard[..228] + heard[258..])
  expect delivered(events) == numbers(0, 10)

  // The last record, and at most the 30 bytes that never came.
  expect reports(events).all(report => report.damage.ruined_bytes <= 50)
}

test "added bytes cost at most the reading that they split, and none comes twice" {
  sent = sample_frames(0, 10, modest)
  var rng = random.new(1)
  added = each(1, 20, 100)
  for at in 0..sent.size {
    events = hear_afresh(sent[..at] + rng.bytes(added) + sent[at..] + sample_frames(10, 1, modest))
    split = (at - 14).floor_div(20)
    expect delivered(events).filter(n => n != split or n == 10).sorted()
      == numbers(0, 11).filter(n => n != split or n == 10)
    expect delivered(events).count(n => n == split) <= 1
  }
}

test "a tail that comes late brings its parity with it" {
  sent = sample_frames(0, 10, strong)
  var rng = random.new(1)

  // The head is in line only with the first record, and the tail with all but the first two.
  events = hear_afresh(sent[..40] + rng.bytes(120) + sent[40..])
  expect delivered(events) == [0] + numbers(2, 10) + [1]

  // With fewer bytes added, enough of the parity comes in time.
  expect delivered(hear_afresh(sent[..40] + rng.bytes(100) + sent[40..])) == numbers(0, 10)
}

test "the readings between two small slips are delivered, unless there's only one" {
  sent = usual_frame(0, 11, Protection { depth: 2, parity: 2 })
  (dropped, added) = each((2, 0), (12, 0), (0, 2), (0, 12))
  (last_hit, between) =
    each((2, usual_readings(2, 1)), (3, usual_readings(1, 2)), (10, usual_readings(1, 9)))
  at = 18 + 20 * last_hit
  heard =
    sent[..18] + hiss(added) + sent[18 + dropped..at] + each(hiss(2), hiss(0)) + sent[at + 1..]
  expect readings(hear_afresh(heard)) == between + usual_readings(last_hit + 1, 11)
}

// Returns the numbers of the records that are in line with any of a frame's markers in `heard`. A
// flush ends the transmission, so no marker before it speaks for a record after it.
fn in_line(layout: Layout, sent: [u8], heard: [u8], flush_at: Size) -> Set<Int> {
  var found = Set<Int>()
  for place in Place.all {
    marker = Marker { place, layout }.bytes()
    for at in 0..heard.size {
      if not heard[at..].starts_with(marker) { continue }
      for index in 0..layout.count {
        start = at - layout.marker_at(place) + 14 + 20 * index
        if at + 14 <= flush_at < start + 20 { continue }
        if heard.slice(start, start + 20) == layout.record(sent, index) { found.add(index) }
      }
    }
  }

  found
}

test "each unharmed reading that's in line with a marker is delivered" (
  faults: Faults,
  protection: Protection,
  seed: u32,
) {
  var rng = random.new(seed)
  layout = Layout { ..sample_layout(edit rng, protection), first_number: 0 }
  batch = each(sample_batch(0, layout.count), List.filled(layout.count, mostly_zeros))
  var sent = List.filled(layout.size(), u8(0))
  frame.write(layout, batch, edit sent)

  var marred = copy sent
  for place in Place.all {
    if rng.below(3) == 0 { marred[layout.marker_at(place)] ^= 1 }
  }

  (heard, flush_at) = mangled(marred, faults, edit rng)
  var receiver = Receiver.new(0), arrived = List<Int>(), frames = 0
  for chunk in [heard.first_items(flush_at), heard[min(flush_at, heard.size)..]] {
    events = hear(edit receiver, chunk)
    frames += reports(events).size
    for event in events {
      :reading(delivery) = event else continue
      expect delivery.reading == batch[delivery.number]
      arrived.push(delivery.number)
    }
  }

  expect Set.of(arrived).has_all(in_line(layout, sent, heard, flush_at))

  // Enough added bytes make it look like a frame that was sent twice.
  expect Set.of(arrived).size == arrived.size or frames > 1
}

test "one byte dropped from the parity, or added to it, isn't taken for a storm" {
  sent = sample_frames(0, 10, strong)
  var receiver = Receiver.new(0)
  _ = feed(edit receiver, each(sent[..340] + sent[341..], sent[..240] + [7] + sent[240..]))
  expect receiver.advice() == calm
}

test "added bytes are measured at their size where the parity repeats itself" {
  sent = sample_frames(0, 1, Protection { depth: 28, parity: 20 })
  expect sent[508..522] == sent[536..550]
  expect longest_bursts(sent[..362] + List.filled(72, u8(7)) + sent[362..]) == [72]
}

test "a slip that costs no reading is measured at its own size, and at most a marker more" (
  protection: Protection,
  seed: u32,
) {
  var rng = random.new(seed)
  layout = Layout { ..sample_layout(edit rng, protection), first_number: 0 }
  sent = sample_frame(layout)
  size = 1 + rng.below(protection.cover())
  at = 14 + rng.below(sent.size - 14 - size)
  (dropped, added) = each((size, 0), (0, size))
  events = hear_afresh(sent[..at] + rng.bytes(added) + sent[at + dropped..])
  report = reports(events).first() else panic("no report")

  // A copy of the middle marker that's pushed well past the frame's end looks like a resend.
  has_copy = sent[28 + layout.records_size()..].contains(Marker { place: :middle, layout }.bytes())
  expect reports(events).size == 1 or (has_copy and added > 0)

  if report.missing == 0 { expect report.damage.burst_bytes <= size + 14 }
  if at + size <= sent.size - 14 { expect report.damage.longest_burst >= dropped }
}

test "the bytes between two slips aren't ruined" {
  sent = usual_frame(0, 5, most)
  (dropped, added) = each((1, 0), (0, 1))
  var shore = Receiver.new(0)
  heard =
    sent[..500] + hiss(added) + sent[500 + dropped..1500] + hiss(added) + sent[1500 + dropped..]
  report = only_report(hear(edit shore, heard))
  expect report.intact == 6 and report.damage.burst_bytes <= 30 and shore.advice().cover() <= 40
}

test "the few bytes between two drops that make one burst aren't ruined" {
  sent = usual_frame(0, 5, most)
  between = each(4..=20)
  report = only_report(hear_afresh(sent[..500] + sent[501..501 + between] + sent[502 + between..]))
  expect report.damage.ruined_bytes == 2
}

test "the bytes between a drop and an added byte aren't ruined, though the frame keeps its length" {
  sent = usual_frame(0, 5, most)
  added_at = each(520, 1500)
  heard = sent[..500] + sent[501..added_at] + hiss(1) + sent[added_at..]
  report = only_report(hear_afresh(heard))
  expect report.intact == 6 and report.damage.ruined_bytes == 1
}

test "a drop and an added byte that are close together count as one garbled burst" {
  sent = usual_frame(0, 5, most)
  report = only_report(hear_afresh(sent[..500] + sent[501..503] + hiss(1) + sent[503..]))
  expect report.intact == 6
  expect report.damage == Damage { ruined_bytes: 3, bursts: 1, burst_bytes: 3, longest_burst: 3 }
}

test "where all the readings came, no more bytes are ruined than were dropped or added" (
  protection: Protection,
  sea: Sea,
  slips: Slips,
  seed: u32,
) {
  var rng = random.new(seed)
  layout = Layout { ..sample_layout(edit rng, protection), first_number: 0 }
  sent = frame_of(layout, sea.batch(layout))
  from = each(0, layout.marker_at(:middle))
  heard = slipped(sent, slips, from, sent.size, 20, edit rng) else return
  report = reports(hear_afresh(heard)).first() else panic("no report")

  // A slip just where the parity repeats itself can be taken for a slip to the other copy.
  misplaced = if repeats_itself(sent) { slips.size * 45 } else { 0 }
  if report.missing == 0 {
    expect report.damage.ruined_bytes <= slipped_bytes(slips) + misplaced
  }
}

// Whether any 20 bytes come again close enough for a slip to reach either copy.
fn repeats_itself(sent: [u8]) -> Bool {
  for at in 0..sent.size - 20 {
    if sent[at + 1..].first_items(110).contains(sent[at..at + 20]) { return true }
  }

  false
}

type FewSlips = List<Bool> where 1 <= it.size <= 4

test "a few slipped bytes among the readings and the parity don't bring the most protection" (
  in_records: FewSlips,
  in_parity: FewSlips,
  sea: Sea,
  seed: u32,
) {
  set_time_limit(120s)

  // The parity's bytes are all dropped or all added. If they cancel out, it seems not to have
  // slipped.
  var rng = random.new(seed), shore = Receiver.new(0)
  layout = Layout { first_number: 0, count: 100, protection: most }
  var heard = frame_of(layout, sea.batch(layout))
  for (drops, from, to) in [
    (in_parity.map(_ => in_parity[0]), 2028, 4076),
    (copy in_records, 14, 2014),
  ] {
    slips = drops.map(is_drop => if is_drop { Slip.drop(1) } else { :add(1) })
    heard = slipped(heard, slips, from, to, 1, edit rng) else panic("there's room")
  }

  report = only_report(hear(edit shore, heard))
  expect report.missing == 0 and shore.advice().cover() <= 64 * in_records.size
}

test "after a burst that beats the protection, the advice covers more, whatever slipped besides" (
  protection: Protection,
  sea: Sea,
  slips: Slips,
  seed: u32,
) {
  var rng = random.new(seed), shore = Receiver.new(0)
  layout = Layout { ..sample_layout(edit rng, protection), first_number: 0 }
  sent = frame_of(layout, sea.batch(layout))
  from = 14 + rng.below(layout.records_size())
  to = min(from + protection.cover() + 1 + rng.below(2 * protection.cover()), sent.size)
  dropped = rng.below(to - from + 1)
  after = slipped(sent[to..], slips, 0, sent.size - to, 1, edit rng) else copy sent[to..]
  events = hear(edit shore, sent[..from] + inverted(sent[from + dropped..to]) + after)
  if has_gap(events) {
    expect shore.advice().cover() >= min(protection.cover() + 1, 1024)
  }
}

test "a slip doesn't excuse a burst in the parity that can't be seen" {
  protection = Protection { depth: 10, parity: 12 }
  sent = usual_frame(0, 2, protection)
  parity = each(inverted(sent[88..208]), inverted(sent[89..208]), copy sent[88..147])
  var shore = Receiver.new(0)
  events =
    hear(edit shore, sent[..40] + inverted(sent[41..74]) + sent[74..88] + parity + sent[208..])
  if has_gap(events) { expect shore.advice().cover() > protection.cover() }
}

test "bytes that are dropped from the parity of a frame that lost a reading can go uncounted" {
  var shore = Receiver.new(0)
  sent = inverted_at(usual_frame(0, 0, Protection { depth: 3, parity: 15 }), numbers(14, 34))
  events = hear(edit shore, sent[..52] + sent[93..])
  damage = only_report(events).damage
  expect sent.size == 107 and gaps(events) == [(0, 1)] and readings(events).is_empty()
  expect (damage.bursts, damage.longest_burst) == (1, 20)
  expect shore.advice() == Protection { depth: 4, parity: 16 }
}

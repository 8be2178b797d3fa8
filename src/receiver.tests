import random
import ./harm { FewCount, FewNumber, Sending, Sendings, Tries, frame_losing, hiss, mangled, ruin }
import ./listening { accounted, called_missing, delivered, feed, gaps, hear, hear_afresh, reports }
import ./samples {
  calm, calm_frame, modest, numbers, sample_batch, sample_frame, sample_frames, sample_layout,
  strong,
}

test "a batch of several frames arrives, with no flush" {
  var receiver = Receiver.new(7)
  events = feed(edit receiver, sample_frames(7, 120, modest))
  expect delivered(events) == numbers(7, 127) and accounted(events) == numbers(7, 127)
  expect reports(events).map(report => report.intact) == [49, 49, 22]
  expect receiver.next_number() == 127
}

test "any one marker is enough to find a frame" {
  var heard = sample_frames(0, 5, modest), rng = random.new(1)
  survivor = each(0, 114, 152)
  for at in [0, 114, 152] {
    if at != survivor { ruin(edit heard[at..at + 14], edit rng) }
  }

  expect delivered(hear_afresh(rng.bytes(50) + heard + rng.bytes(50))) == numbers(0, 5)
}

test "a frame that's cut short anywhere doesn't take the next, even one with a ruined head" {
  first = sample_frames(0, 15, modest)
  var second = sample_frames(15, 2, modest), rng = random.new(1)
  ruin(edit second[..each(0, 12)], edit rng)
  for size in 0..first.size {
    events = hear_afresh(first[..size] + second)
    expect delivered(events).ends_with([15, 16]) and accounted(events) == numbers(0, 17)
  }
}

test "a flush reports a frame that never ended" {
  var receiver = Receiver.new(0)
  var events = feed(edit receiver, sample_frames(0, 5, modest)[..60])
  expect events.is_empty()
  receiver.flush(event => events.push(event))
  expect delivered(events) == [0, 1] and accounted(events) == numbers(0, 5)
}

test "frames that were never heard are reported when the next one comes" {
  events = hear_afresh(List.filled(33, u8(7)) + sample_frames(900, 1, modest))
  expect events[..2] == [:noise(33), :missing(Gap { first_number: 0, count: 900 })]
  expect delivered(events) == [900]
}

const large_numbers = [0, 1, 65_535, 65_536, 70_000, 0x7fff_ffff, 0x8000_0000, 0xffff_fffd]

test "a gap of any size is reported exactly, from any saved number" {
  (saved, first) = (each(large_numbers), each(large_numbers))
  var receiver = Receiver.new(u32(saved))
  expect receiver.next_number() == saved
  events = feed(edit receiver, sample_frames(first, 2, modest))
  expect gaps(events) == if saved < first { [(saved, first - saved)] } else { List<(Int, Int)>() }
  expect delivered(events) == [first, first + 1]
  expect receiver.next_number() == max(saved, first + 2)
  expect reports(events).map(r => (Int(r.first_number), r.protection)) == [(first, modest)]
}

test "the very last reading can be reported missing" {
  var receiver = Receiver.new(0xffff_fffd)
  events = hear(edit receiver, sample_frames(0xffff_fffd, 2, modest)[..34])
  expect delivered(events) == [0xffff_fffd] and gaps(events) == [(0xffff_fffe, 1)]
  expect receiver.next_number() == 0xffff_ffff
}

test "a shore that restarts from its saved number leaves no silent gap" {
  sent = sample_frames(70_000, 5, modest) + sample_frames(70_005, 5, modest)
  for at in 0..=sent.size {
    var first = Receiver.new(69_990)
    var events = feed(edit first, sent[..at])
    var second = Receiver.new(first.next_number())
    events.append(feed(edit second, sent[at..] + sample_frames(70_010, 1, modest)))
    expect Set.of(accounted(events)) == Set.of(numbers(69_990, 70_011))
  }
}

test "a buoy that starts counting again is still heard" {
  events = hear_afresh(
    sample_frames(0, 5, modest) + sample_frames(0, 5, modest) + sample_frames(7, 1, modest)
  )
  expect delivered(events) == numbers(0, 5) + numbers(0, 5) + [7]
  expect accounted(events) == numbers(0, 5) + numbers(0, 8)
}

// Whether the gap was reported just before the reading that follows it.
fn leads_up(events: [Event], first_number: u32, count: u32) -> Bool {
  events.find(:missing(Gap { first_number, count })) is some(at)
    and delivered(events[at + 1..].first_items(1)) == [first_number + count]
}

test "after a resend, readings that were delivered aren't called missing, nor noise a burst" {
  var receiver = Receiver.new(0), events = List<Event>()
  for (bytes, next) in [
    (calm_frame(0, 5), 6),
    (calm_frame(12, 23), 24),
    (calm_frame(6, 11), 24),
    (hiss(500), 24),
    (calm_frame(24, 29), 30),
  ] {
    events.append(hear(edit receiver, bytes))
    expect receiver.next_number() == next
  }

  expect delivered(events).sorted() == numbers(0, 30)
  expect gaps(events) == [(6, 6)] and leads_up(events, 6, 6)
  expect receiver.advice() == calm
}

test "a gap after a resend has only the numbers that are new" {
  var receiver = Receiver.new(0), events = List<Event>()
  for (first, last) in [(0, 5), (12, 23), (6, 11), (30, 35)] {
    events.append(hear(edit receiver, calm_frame(first, last)))
  }

  expect gaps(events) == [(6, 6), (24, 6)] and leads_up(events, 6, 6) and leads_up(events, 24, 6)
}

test "a buoy that lost its count has no gaps until it passes the old one, or the shore starts afresh" {
  var receiver = Receiver.new(100)
  events = hear(edit receiver, calm_frame(0, 5) + calm_frame(12, 17))
  expect gaps(events).is_empty()

  // This is how README.md says to notice it.
  expect reports(events).map(report => report.first_number < 100) == [true, true]
  expect receiver.next_number() == 100

  (start, gap) = each((100, (100, 20)), (18, (18, 102)))
  receiver = Receiver.new(u32(start))
  expect gaps(feed(edit receiver, calm_frame(120, 125))) == [gap]
}

test "a lost repeat counts in its frame's report, but only a new reading is reported missing" {
  var receiver = Receiver.new(0)
  _ = feed(edit receiver, calm_frame(0, 5))
  events = hear(edit receiver, frame_losing(3, 8, [4, 7]))
  expect delivered(events) == [3, 5, 6, 8] and gaps(events) == [(7, 1)]
  expect reports(events).map(r => (r.intact, r.repaired, r.missing)) == [(4, 0, 2)]
  expect receiver.next_number() == 9
}

test "readings from before the shore's first number are delivered, and leave its count alone" {
  var receiver = Receiver.new(100), events = List<Event>()
  for (first, last, next) in [(0, 5, 100), (12, 17, 100), (102, 107, 108)] {
    events.append(hear(edit receiver, calm_frame(first, last)))
    expect receiver.next_number() == next
  }

  expect delivered(events) == numbers(0, 6) + numbers(12, 18) + numbers(102, 108)
  expect gaps(events) == [(100, 2)]
}

test "a reading that's forged to look like a marker loses no reading, and invents none" {
  forged = Marker {
    place: each(Place.all),
    layout: Layout { first_number: 50, count: 3, protection: modest },
  }.bytes()

  var batch = sample_batch(0, 5), sent = [u8(0); 166]
  batch[2] = Reading {
    ..batch[2],
    taken_at: forged.load_be32(0),
    wave_height_cm: forged.load_be16(4),
    wave_period_ms: forged.load_be16(6),
    wave_direction_degrees: forged.load_be16(8),
    wind_speed_cm_per_s: forged.load_be16(10),
    pressure_tenths_hpa: forged.load_be16(12),
  }

  frame.write(Layout { first_number: 0, count: 5, protection: modest }, batch, edit sent)
  heard = hear_afresh(sent)
    .filter_map(event => if event is :reading(d) { (Int(d.number), d.reading) } else { none })
  expect Set.of(heard) == Set.of(numbers(0, 5).map(number => (number, batch[number])))
}

fn advice_after_mended_burst(length: Size) -> (Int, Int) {
  var receiver = Receiver.new(0), rng = random.new(1)
  var heard = sample_frames(0, 30, Protection { depth: 32, parity: 20 })
  ruin(edit heard[50..50 + length], edit rng)
  expect delivered(feed(edit receiver, heard)) == numbers(0, 30)
  (Int(receiver.advice().depth), Int(receiver.advice().parity))
}

test advice_after_mended_burst {
  40  => (5, 20)
  300 => (32, 26)
}

type SplashLength = Int where 1 <= it <= 32

type Splashes = List<SplashLength> where it.size <= 32

test "however many bursts a frame has, the advice covers their bytes at about three for each" (
  splashes: Splashes,
  seed: u32,
) {
  var receiver = Receiver.new(0), rng = random.new(seed), at = 14
  var heard = sample_frames(0, 30, Protection { depth: 32, parity: 64 })
  for length in splashes {
    ruin(edit heard[at..at + length], edit rng)
    at += length + 17 + rng.below(30)
  }

  expect delivered(feed(edit receiver, heard)) == numbers(0, 30)
  (advised, bytes) = (receiver.advice(), splashes.sum())
  expect 4 * advised.cover() >= min(5 * bytes, 4 * 1024)
  expect Int(advised.depth) * advised.parity <= 3 * bytes + 16
}

type BurstLength = Int where 1 <= it <= 1024

test "the advice mends the same burst the next time, wherever it falls" (
  length: BurstLength,
  seed: u32,
) {
  var receiver = Receiver.new(0), rng = random.new(seed)
  var before = List<u8>(), sent = 0
  batch = each(2, 12, 150)
  while before.size < 1500 {
    before.append(sample_frames(sent, batch, receiver.advice()))
    sent += batch
  }

  at = rng.below(400)
  ruin(edit before[at..at + length], edit rng)
  _ = feed(edit receiver, before)

  var after = sample_frames(sent, batch, receiver.advice())
  ruin(edit after[rng.below(after.size - length + 1)..][..length], edit rng)
  expect delivered(feed(edit receiver, after)) == numbers(sent, sent + batch)
}

// Returns a frame that loses one reading. Nearly all its damage is in the parity, where it can't be
// seen.
fn beaten_unseen(protection: Protection, edit rng: random.Rng) -> List<u8> {
  var heard = sample_frames(0, 3, protection)
  ruin(edit heard[34..54], edit rng)
  ruin(edit heard[88..heard.size - 14], edit rng)
  heard
}

test "after a frame loses a reading, the advice covers more than that frame did" (
  protection: Protection,
  seed: u32,
) {
  var receiver = Receiver.new(0), rng = random.new(seed)
  events = feed(edit receiver, beaten_unseen(protection, edit rng))
  expect reports(events).map(report => (report.missing, report.damage.burst_bytes)) == [(1, 20)]
  expect receiver.advice().cover() >= min(protection.cover() + 1, 1024)
}

test "a lost reading raises the advice for just 32 frames, whatever noise or flushes come between" {
  var receiver = Receiver.new(0), rng = random.new(1)
  _ = feed(edit receiver, beaten_unseen(strong, edit rng))
  for number in 3..35 {
    expect receiver.advice() == Protection { depth: 4, parity: 40 }
    _ = feed(edit receiver, rng.bytes(30) + sample_frames(number, 1, strong))
    receiver.flush(_ => {})
  }

  expect receiver.advice() == calm
}

test "a strong protection that mends a small burst isn't taken for beaten" {
  var receiver = Receiver.new(0), rng = random.new(1)
  expect receiver.advice() == calm
  var heard = sample_frames(0, 3, strong)
  ruin(edit heard[40..44], edit rng)
  _ = feed(edit receiver, heard)
  expect receiver.advice() == calm
}

type Mishap =
  | untouched
  | covered_burst
  | any_burst
  | many_bursts
  | cut_short
  | unheard
  | noise_after

type Voyage = List<(Protection, Mishap)> where it.size <= 6

data Transmission { bytes: List<u8>, next_number: Int, promised: List<Int> }

// Sends a frame for each mishap, and then a good one. `promised` are the readings that have to
// arrive.
fn transmit(voyage: Voyage, first_number: Int, edit rng: random.Rng) -> Transmission {
  var bytes = List<u8>(), next_number = first_number, promised = List<Int>()
  for (protection, mishap) in voyage + [(modest, Mishap.untouched)] {
    layout = Layout { ..sample_layout(edit rng, protection), first_number: u32(next_number) }
    var heard = sample_frame(layout)
    at = rng.below(heard.size)
    match mishap {
      :untouched => {}
      :covered_burst => ruin(edit heard[at..].first_items(protection.cover()), edit rng)
      :any_burst => ruin(edit heard[at..].first_items(rng.below(heard.size)), edit rng)
      :many_bursts => for _ in 0..8 {
        ruin(edit heard[rng.below(heard.size)..].first_items(rng.below(40)), edit rng)
      }
      :cut_short => heard.truncate(at)
      :unheard => heard.clear()
      :noise_after => heard.append(rng.bytes(at))
    }

    if mishap is :untouched | :covered_burst | :noise_after {
      promised.append(numbers(next_number, next_number + layout.count))
    }

    bytes.append(heard)
    next_number += layout.count
  }

  Transmission { bytes, next_number, promised }
}

test "whatever befalls other frames, good ones arrive and each reading is accounted for once" (
  voyage: Voyage,
  seed: u32,
) {
  var rng = random.new(seed)
  first_number = each(0, rng.below(0xffff_0000))
  sent = transmit(voyage, first_number, edit rng)
  events = hear_afresh(sent.bytes, first_number)
  expect accounted(events) == numbers(first_number, sent.next_number)
  expect Set.of(delivered(events)).has_all(Set.of(sent.promised))
}

test "the size of the chunks changes nothing" (voyage: Voyage, seed: u32) {
  var rng = random.new(seed)
  bytes = transmit(voyage, 0, edit rng).bytes
  var receiver = Receiver.new(0), events = List<Event>(), at = 0
  while at < bytes.size {
    chunk = bytes[at..].first_items(rng.below(1 << rng.below(9)))
    events.append(feed(edit receiver, chunk))
    at += chunk.size
  }

  expect events == hear_afresh(bytes)
}

test "in whatever order frames come, the count never goes back and only new readings go missing" (
  start: FewNumber,
  sendings: Sendings,
) {
  var receiver = Receiver.new(u32(start)), next: Int = start, noise_since_new = 0
  for sending in sendings {
    Sending { count, noise, .. } = sending
    (first, last, ruined) = sending.numbered_from(0)
    (sent, heard) = (numbers(first, last + 1), frame_losing(first, last, ruined))
    events = hear(edit receiver, hiss(noise) + heard)

    skipped = numbers(next, max(next, first))
    expect called_missing(events) == skipped + ruined.filter(number => number >= next)
    expect delivered(events) == sent.filter(number => not ruined.has(number))
    drowned = min(noise_since_new + noise, skipped.size.ceil_div(count) * heard.size)
    noise_since_new = if first + count > next { 0 } else { noise_since_new + noise }
    next = max(next, first + count)
    expect receiver.next_number() == next

    [report] = reports(events) else panic("not one report")
    expect (report.intact, report.missing) == (count - ruined.size, ruined.size)
    if ruined.is_empty() {
      expect report.damage.burst_bytes == drowned
    } else {
      expect receiver.advice().cover() >= 25 * ruined.size
    }
  }
}

test "however resends are mangled, a gap is only ever news, and none is silent" (
  start: FewNumber,
  tries: Tries,
  seed: u32,
) {
  var receiver = Receiver.new(u32(start)), events = List<Event>(), rng = random.new(seed)
  for (first, count, faults) in tries {
    (heard, flush_at) = mangled(sample_frames(first, count, modest), faults, edit rng)
    if flush_at > 0 {
      events.append(hear(edit receiver, heard.first_items(flush_at)))
    }

    events.append(feed(edit receiver, heard[min(flush_at, heard.size)..]))
  }

  receiver.flush(event => events.push(event))
  var told = Set<Int>()
  for event in events {
    expect called_missing([event]).all(number => number >= start and not told.has(number))
    told.extend(accounted([event]))
  }

  ends = reports(events).map(r => r.first_number + r.intact + r.repaired + r.missing)
  expect receiver.next_number() == (ends + [start]).max()
  expect told.has_all(Set.of(numbers(start, receiver.next_number())))
}

test "however resends are mangled, each number is logged once, written off once or still owed" (
  reach: FewCount,
  tries: Tries,
  seed: u32,
) {
  var receiver = Receiver.with_reach(0, 3 * reach - 2) else panic("the reach is in range")
  var events = List<Event>(), rng = random.new(seed)
  for (first, count, faults) in tries {
    (heard, flush_at) = mangled(sample_frames(first, count, modest), faults, edit rng)
    if flush_at > 0 {
      events.append(hear(edit receiver, heard.first_items(flush_at)))
    }

    events.append(feed(edit receiver, heard[min(flush_at, heard.size)..]))
  }

  receiver.flush(event => events.push(event))
  expect_balanced_books(receiver, events)
}

// Expects each number that the shore has passed to be logged once, written off once or still owed.
fn expect_balanced_books(receiver: Receiver, events: [Event]) {
  closed = events.flat_map(event => match event {
    :reading(delivery) if delivery.mark != :repeat => [Int(delivery.number)]
    :written_off(gap) => numbers(gap.first_number, gap.first_number + gap.count)
    else => List<Int>()
  })

  passed = numbers(0, receiver.next_number())
  owed = passed.filter(number => receiver.ledger.is_owed(u32(number)))
  expect (closed + owed).sorted() == passed and receiver.owed() == owed.size
  expect owed.all(
    number => called_missing(events).has(number) and not delivered(events).has(number)
  )
}

// Returns the events that a shore with no reach would have given.
fn without_books(events: [Event]) -> List<Event> {
  events.filter_map(event => match event {
    :reading(delivery) if delivery.mark == :recovered =>
      Event.reading(Delivery { ..delivery, mark: :repeat })
    :written_off(_) => none
    else => event
  })
}

test "changes of reach at any byte keep the books, and alter nothing else" (
  tries: Tries,
  seed: u32,
) {
  var changed = Receiver.with_reach(0, 10) else panic("the reach is in range")
  var plain = Receiver.new(0), rng = random.new(seed)
  var events = List<Event>(), plain_events = List<Event>()
  for (first, count, faults) in tries {
    (heard, flush_at) = mangled(sample_frames(first, count, modest), faults, edit rng)
    for at, byte in heard {
      if at == flush_at and at > 0 {
        changed.flush(event => events.push(event))
        plain.flush(event => plain_events.push(event))
      }

      if rng.below(40) == 0 {
        reach = rng.below(40) - 2
        expect changed.set_reach(reach, event => events.push(event)) == (reach > 0)
        expect changed.next_number() == plain.next_number() and changed.advice() == plain.advice()
      }

      events.append(feed(edit changed, [byte]))
      plain_events.append(feed(edit plain, [byte]))
    }
  }

  changed.flush(event => events.push(event))
  plain.flush(event => plain_events.push(event))
  expect without_books(events) == plain_events
  expect changed.next_number() == plain.next_number() and changed.advice() == plain.advice()
  expect_balanced_books(changed, events)
}

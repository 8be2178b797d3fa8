// How the shore finds frames, whatever befalls the others, and keeps its books through it all. The
// other subjects each have a file: bursts, slips, noise, marker_copies, hearings, gaps, advice,
// resends, reach and limits.

import random
import ./frame { Place }
import ./harm { FewCount, Tries, mangled, ruin }
import ./listening { accounted, called_missing, delivered, feed, hear, hear_afresh, reports }
import ./samples { modest, numbers, sample_batch, sample_frame, sample_frames, sample_layout }

test "a batch of several frames arrives, with no flush" {
  var receiver = Receiver.new(7)
  events = feed(edit receiver, sample_frames(7, 120, modest))
  expect delivered(events) == numbers(7, 127) and accounted(events) == numbers(7, 127)
  expect reports(events).map(report => report.intact) == [49, 49, 22]
  expect receiver.next_number() == 127
}

test "any one marker is enough to find a frame" {
  var heard = sample_frames(0, 5, modest), rng = random.new(1)
  survivor = each(0, 114, 152)
  for at in [0, 114, 152] {
    if at != survivor { ruin(edit heard[at..at + 14], edit rng) }
  }

  expect delivered(hear_afresh(rng.bytes(50) + heard + rng.bytes(50))) == numbers(0, 5)
}

test "a frame that's cut short anywhere doesn't take the next, even one with a ruined head" {
  first = sample_frames(0, 15, modest)
  var second = sample_frames(15, 2, modest), rng = random.new(1)
  ruin(edit second[..each(0, 12)], edit rng)
  for size in 0..first.size {
    events = hear_afresh(first[..size] + second)
    expect delivered(events).ends_with([15, 16]) and accounted(events) == numbers(0, 17)
  }
}

test "a flush reports a frame that never ended" {
  var receiver = Receiver.new(0)
  var events = feed(edit receiver, sample_frames(0, 5, modest)[..60])
  expect events.is_empty()
  receiver.flush(event => events.push(event))
  expect delivered(events) == [0, 1] and accounted(events) == numbers(0, 5)
}

test "a reading that's forged to look like a marker loses no reading, and invents none" {
  forged = Marker {
    place: each(Place.all),
    layout: Layout { first_number: 50, count: 3, protection: modest },
  }.bytes()

  var batch = sample_batch(0, 5), sent = [u8(0); 166]
  batch[2] = Reading {
    ..batch[2],
    taken_at: forged.load_be32(0),
    wave_height_cm: forged.load_be16(4),
    wave_period_ms: forged.load_be16(6),
    wave_direction_degrees: forged.load_be16(8),
    wind_speed_cm_per_s: forged.load_be16(10),
    pressure_tenths_hpa: forged.load_be16(12),
  }

  frame.write(Layout { first_number: 0, count: 5, protection: modest }, batch, edit sent)
  heard = hear_afresh(sent)
    .filter_map(event => if event is :reading(d) { (Int(d.number), d.reading) } else { none })
  expect Set.of(heard) == Set.of(numbers(0, 5).map(number => (number, batch[number])))
}

type Mishap =
  | untouched
  | covered_burst
  | any_burst
  | many_bursts
  | cut_short
  | unheard
  | noise_after

type Voyage = List<(Protection, Mishap)> where it.size <= 6

data Transmission { bytes: List<u8>, next_number: Int, promised: List<Int> }

// Sends a frame for each mishap, and then a good one. `promised` are the readings that have to
// arrive.
fn transmit(voyage: Voyage, first_number: Int, edit rng: random.Rng) -> Transmission {
  var bytes = List<u8>(), next_number = first_number, promised = List<Int>()
  for (protection, mishap) in voyage + [(modest, Mishap.untouched)] {
    layout = Layout { ..sample_layout(edit rng, protection), first_number: u32(next_number) }
    var heard = sample_frame(layout)
    at = rng.below(heard.size)
    match mishap {
      :untouched => {}
      :covered_burst => ruin(edit heard[at..].first_items(protection.cover()), edit rng)
      :any_burst => ruin(edit heard[at..].first_items(rng.below(heard.size)), edit rng)
      :many_bursts => for _ in 0..8 {
        ruin(edit heard[rng.below(heard.size)..].first_items(rng.below(40)), edit rng)
      }
      :cut_short => heard.truncate(at)
      :unheard => heard.clear()
      :noise_after => heard.append(rng.bytes(at))
    }

    if mishap is :untouched | :covered_burst | :noise_after {
      promised.append(numbers(next_number, next_number + layout.count))
    }

    bytes.append(heard)
    next_number += layout.count
  }

  Transmission { bytes, next_number, promised }
}

test "whatever befalls other frames, good ones arrive and each reading is accounted for once" (
  voyage: Voyage,
  seed: u32,
) {
  var rng = random.new(seed)
  first_number = each(0, rng.below(0xffff_0000))
  sent = transmit(voyage, first_number, edit rng)
  events = hear_afresh(sent.bytes, first_number)
  expect accounted(events) == numbers(first_number, sent.next_number)
  expect Set.of(delivered(events)).has_all(Set.of(sent.promised))
}

test "the size of the chunks changes nothing" (voyage: Voyage, seed: u32) {
  var rng = random.new(seed)
  bytes = transmit(voyage, 0, edit rng).bytes
  var receiver = Receiver.new(0), events = List<Event>(), at = 0
  while at < bytes.size {
    chunk = bytes[at..].first_items(rng.below(1 << rng.below(9)))
    events.append(feed(edit receiver, chunk))
    at += chunk.size
  }

  expect events == hear_afresh(bytes)
}

test "however resends are mangled, each number is logged once, written off once or still owed" (
  reach: FewCount,
  tries: Tries,
  seed: u32,
) {
  var receiver = Receiver.with_reach(0, 3 * reach - 2) else panic("the reach is in range")
  var events = List<Event>(), rng = random.new(seed)
  for (first, count, faults) in tries {
    (heard, flush_at) = mangled(sample_frames(first, count, modest), faults, edit rng)
    if flush_at > 0 {
      events.append(hear(edit receiver, heard.first_items(flush_at)))
    }

    events.append(feed(edit receiver, heard[min(flush_at, heard.size)..]))
  }

  receiver.flush(event => events.push(event))
  expect_balanced_books(receiver, events)
}

// Expects each number that the shore has passed to be logged once, written off once or still owed.
fn expect_balanced_books(receiver: Receiver, events: [Event]) {
  closed = events.flat_map(event => match event {
    :reading(delivery) if delivery.mark != :repeat => [Int(delivery.number)]
    :written_off(gap) => numbers(gap.first_number, gap.first_number + gap.count)
    else => List<Int>()
  })

  passed = numbers(0, receiver.next_number())
  owed = passed.filter(number => receiver.ledger.is_owed(u32(number)))
  expect (closed + owed).sorted() == passed and receiver.owed() == owed.size
  expect owed.all(
    number => called_missing(events).has(number) and not delivered(events).has(number)
  )
}

// Returns the events that a shore with no reach would have given.
fn without_books(events: [Event]) -> List<Event> {
  events.filter_map(event => match event {
    :reading(delivery) if delivery.mark == :recovered =>
      Event.reading(Delivery { ..delivery, mark: :repeat })
    :written_off(_) => none
    else => event
  })
}

test "changes of reach at any byte keep the books, and alter nothing else" (
  tries: Tries,
  seed: u32,
) {
  var changed = Receiver.with_reach(0, 10) else panic("the reach is in range")
  var plain = Receiver.new(0), rng = random.new(seed)
  var events = List<Event>(), plain_events = List<Event>()
  for (first, count, faults) in tries {
    (heard, flush_at) = mangled(sample_frames(first, count, modest), faults, edit rng)
    for at, byte in heard {
      if at == flush_at and at > 0 {
        changed.flush(event => events.push(event))
        plain.flush(event => plain_events.push(event))
      }

      if rng.below(40) == 0 {
        reach = rng.below(40) - 2
        expect changed.set_reach(reach, event => events.push(event)) == (reach > 0)
        expect changed.next_number() == plain.next_number() and changed.advice() == plain.advice()
      }

      events.append(feed(edit changed, [byte]))
      plain_events.append(feed(edit plain, [byte]))
    }
  }

  changed.flush(event => events.push(event))
  plain.flush(event => plain_events.push(event))
  expect without_books(events) == plain_events
  expect changed.next_number() == plain.next_number() and changed.advice() == plain.advice()
  expect_balanced_books(changed, events)
}

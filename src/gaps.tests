// The shore's count, and the readings that it reports missing, through resends and restarts.

import random
import ./harm { FewNumber, Sending, Sendings, Tries, frame_losing, hiss, mangled }
import ./ledger { Gap }
import ./listening { accounted, called_missing, delivered, feed, gaps, hear, hear_afresh, reports }
import ./receiver { Event, Receiver }
import ./samples { calm, calm_frame, modest, numbers, sample_frames }

test "frames that were never heard are reported when the next one comes" {
  events = hear_afresh(List.filled(33, u8(7)) + sample_frames(900, 1, modest))
  expect events[..2] == [:noise(33), :missing(Gap { first_number: 0, count: 900 })]
  expect delivered(events) == [900]
}

const large_numbers = [0, 1, 65_535, 65_536, 70_000, 0x7fff_ffff, 0x8000_0000, 0xffff_fffd]

test "a gap of any size is reported exactly, from any saved number" {
  (saved, first) = (each(large_numbers), each(large_numbers))
  var receiver = Receiver.new(u32(saved))
  expect receiver.next_number() == saved
  events = feed(edit receiver, sample_frames(first, 2, modest))
  expect gaps(events) == if saved < first { [(saved, first - saved)] } else { List<(Int, Int)>() }
  expect delivered(events) == [first, first + 1]
  expect receiver.next_number() == max(saved, first + 2)
  expect reports(events).map(r => (Int(r.first_number), r.protection)) == [(first, modest)]
}

test "the very last reading can be reported missing" {
  var receiver = Receiver.new(0xffff_fffd)
  events = hear(edit receiver, sample_frames(0xffff_fffd, 2, modest)[..34])
  expect delivered(events) == [0xffff_fffd] and gaps(events) == [(0xffff_fffe, 1)]
  expect receiver.next_number() == 0xffff_ffff
}

test "a shore that restarts from its saved number leaves no silent gap" {
  sent = sample_frames(70_000, 5, modest) + sample_frames(70_005, 5, modest)
  for at in 0..=sent.size {
    var first = Receiver.new(69_990)
    var events = feed(edit first, sent[..at])
    var second = Receiver.new(first.next_number())
    events.append(feed(edit second, sent[at..] + sample_frames(70_010, 1, modest)))
    expect Set.of(accounted(events)) == Set.of(numbers(69_990, 70_011))
  }
}

test "a buoy that starts counting again is still heard" {
  events = hear_afresh(
    sample_frames(0, 5, modest) + sample_frames(0, 5, modest) + sample_frames(7, 1, modest)
  )
  expect delivered(events) == numbers(0, 5) + numbers(0, 5) + [7]
  expect accounted(events) == numbers(0, 5) + numbers(0, 8)
}

test "a buoy that lost its count has no gaps until it passes the old one, or the shore starts afresh" {
  var receiver = Receiver.new(100)
  events = hear(edit receiver, calm_frame(0, 5) + calm_frame(12, 17))
  expect gaps(events).is_empty()

  // This is how README.md says to notice it.
  expect reports(events).map(report => report.first_number < 100) == [true, true]
  expect receiver.next_number() == 100

  (start, gap) = each((100, (100, 20)), (18, (18, 102)))
  receiver = Receiver.new(u32(start))
  expect gaps(feed(edit receiver, calm_frame(120, 125))) == [gap]
}

test "readings from before the shore's first number are delivered, and leave its count alone" {
  var receiver = Receiver.new(100), events = List<Event>()
  for (first, last, next) in [(0, 5, 100), (12, 17, 100), (102, 107, 108)] {
    events.append(hear(edit receiver, calm_frame(first, last)))
    expect receiver.next_number() == next
  }

  expect delivered(events) == numbers(0, 6) + numbers(12, 18) + numbers(102, 108)
  expect gaps(events) == [(100, 2)]
}

// Whether the gap was reported just before the reading that follows it.
fn leads_up(events: [Event], first_number: u32, count: u32) -> Bool {
  events.find(:missing(Gap { first_number, count })) is some(at)
    and delivered(events[at + 1..].first_items(1)) == [first_number + count]
}

test "after a resend, readings that were delivered aren't called missing, nor noise a burst" {
  var receiver = Receiver.new(0), events = List<Event>()
  for (bytes, next) in [
    (calm_frame(0, 5), 6),
    (calm_frame(12, 23), 24),
    (calm_frame(6, 11), 24),
    (hiss(500), 24),
    (calm_frame(24, 29), 30),
  ] {
    events.append(hear(edit receiver, bytes))
    expect receiver.next_number() == next
  }

  expect delivered(events).sorted() == numbers(0, 30)
  expect gaps(events) == [(6, 6)] and leads_up(events, 6, 6)
  expect receiver.advice() == calm
}

test "a gap after a resend has only the numbers that are new" {
  var receiver = Receiver.new(0), events = List<Event>()
  for (first, last) in [(0, 5), (12, 23), (6, 11), (30, 35)] {
    events.append(hear(edit receiver, calm_frame(first, last)))
  }

  expect gaps(events) == [(6, 6), (24, 6)] and leads_up(events, 6, 6) and leads_up(events, 24, 6)
}

test "a lost repeat counts in its frame's report, but only a new reading is reported missing" {
  var receiver = Receiver.new(0)
  _ = feed(edit receiver, calm_frame(0, 5))
  events = hear(edit receiver, frame_losing(3, 8, [4, 7]))
  expect delivered(events) == [3, 5, 6, 8] and gaps(events) == [(7, 1)]
  expect reports(events).map(r => (r.intact, r.repaired, r.missing)) == [(4, 0, 2)]
  expect receiver.next_number() == 9
}

test "in whatever order frames come, the count never goes back and only new readings go missing" (
  start: FewNumber,
  sendings: Sendings,
) {
  var receiver = Receiver.new(u32(start)), next: Int = start, noise_since_new = 0
  for sending in sendings {
    Sending { count, noise, .. } = sending
    (first, last, ruined) = sending.numbered_from(0)
    (sent, heard) = (numbers(first, last + 1), frame_losing(first, last, ruined))
    events = hear(edit receiver, hiss(noise) + heard)

    skipped = numbers(next, max(next, first))
    expect called_missing(events) == skipped + ruined.filter(number => number >= next)
    expect delivered(events) == sent.filter(number => not ruined.has(number))
    drowned = min(noise_since_new + noise, skipped.size.ceil_div(count) * heard.size)
    noise_since_new = if first + count > next { 0 } else { noise_since_new + noise }
    next = max(next, first + count)
    expect receiver.next_number() == next

    [report] = reports(events) else panic("not one report")
    expect (report.intact, report.missing) == (count - ruined.size, ruined.size)
    if ruined.is_empty() {
      expect report.damage.burst_bytes == drowned
    } else {
      expect receiver.advice().cover() >= 25 * ruined.size
    }
  }
}

test "however resends are mangled, a gap is only ever news, and none is silent" (
  start: FewNumber,
  tries: Tries,
  seed: u32,
) {
  var receiver = Receiver.new(u32(start)), events = List<Event>(), rng = random.new(seed)
  for (first, count, faults) in tries {
    (heard, flush_at) = mangled(sample_frames(first, count, modest), faults, edit rng)
    if flush_at > 0 {
      events.append(hear(edit receiver, heard.first_items(flush_at)))
    }

    events.append(feed(edit receiver, heard[min(flush_at, heard.size)..]))
  }

  receiver.flush(event => events.push(event))
  var told = Set<Int>()
  for event in events {
    expect called_missing([event]).all(number => number >= start and not told.has(number))
    told.extend(accounted([event]))
  }

  ends = reports(events).map(r => r.first_number + r.intact + r.repaired + r.missing)
  expect receiver.next_number() == (ends + [start]).max()
  expect told.has_all(Set.of(numbers(start, receiver.next_number())))
}

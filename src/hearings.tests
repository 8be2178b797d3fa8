// Frames that the shore meets more than once, because they're sent again, or go on after they were
// reported.

import random
import ./frame { Layout, Place, Protection }
import ./harm { Garble, hiss, ruin, washed }
import ./listening { delivered, feed, has_gap, hear, hear_afresh, only_report, readings, reports }
import ./receiver { Event, Receiver }
import ./samples {
  Sea, frame_of, modest, numbers, sample_frame, sample_frames, sample_layout, strong, usual_frame,
  usual_reading, usual_readings,
}

test "a flush in the middle of a frame only delays its readings" {
  sent = sample_frames(0, 5, modest)
  for at in 0..sent.size {
    var receiver = Receiver.new(0)
    var events = hear(edit receiver, sent[..at])
    events.append(feed(edit receiver, sent[at..]))
    expect delivered(events) == numbers(0, 5) and reports(events).size == 1
  }
}

test "a frame that's heard twice is reported twice, by whichever marker it's found" {
  sent = sample_frames(0, 5, modest)
  var again = copy sent, rng = random.new(1)
  for at in [0, 114][..each(0, 1, 2)] { ruin(edit again[at..at + 1], edit rng) }
  events = hear_afresh(sent + again)
  expect delivered(events) == numbers(0, 5) + numbers(0, 5) and reports(events).size == 2
}

test "a resend starts afresh at its head, however much of the first try came" {
  sent = sample_frames(0, 5, modest)
  for size in 14..=sent.size {
    last = reports(hear_afresh(sent[..size] + sent)).last() else panic("no report")
    expect last.intact == 5 and last.damage.ruined_bytes == 0
  }
}

test "a frame that's cut short doesn't take its own resend, even with a ruined head" {
  sent = sample_frames(0, 5, modest)
  var again = copy sent, rng = random.new(1)
  ruin(edit again[..each(0, 12)], edit rng)
  for size in 0..sent.size {
    expect Set.of(delivered(hear_afresh(sent[..size] + again))) == Set.of(numbers(0, 5))
  }
}

test "a hopeless frame doesn't take its resend, whose head and tail each have a wrong byte" {
  sent = sample_frames(0, 10, strong)
  var again = copy sent
  again[0] ^= 1
  again[361] ^= 1
  expect delivered(hear_afresh(sent[..30] + again)) == numbers(0, 10)
}

test "whatever became of a first try, its resend delivers all that it would alone" (
  protection: Protection,
  seed: u32,
) {
  var rng = random.new(seed)
  layout = Layout { ..sample_layout(edit rng, protection), first_number: 0 }
  var first = sample_frame(layout), again = sample_frame(layout)
  ruin(edit first[rng.below(first.size)..].first_items(rng.below(first.size)), edit rng)
  first.truncate(rng.below(first.size))

  for place in Place.all {
    if rng.below(2) == 0 { again[layout.marker_at(place)] ^= 1 }
  }

  ruin(edit again[rng.below(again.size)..].first_items(protection.cover()), edit rng)
  expect Set.of(delivered(hear_afresh(first + again)))
    .has_all(Set.of(delivered(hear_afresh(again))))
}

fn repeats(events: [Event]) -> List<Int> {
  events.filter_map(event => {
    :reading(delivery) = event else return none
    expect delivery.mark == :repeat and delivery.reading == usual_reading(delivery.number)
    Int(delivery.number)
  })
}

test "a frame that's heard again without its first byte is reported again" {
  var shore = Receiver.new(0)
  _ = hear(edit shore, usual_frame(0, 5))
  events = hear(edit shore, usual_frame(0, 5)[1..])
  report = only_report(events)
  expect repeats(events) == [0, 1, 2, 3, 4, 5] and not has_gap(events)
  expect report.intact == 6 and report.damage.ruined_bytes == 1
}

test "the damage of a second hearing that lacks its first 100 bytes reaches the advice" {
  var shore = Receiver.new(0)
  _ = hear(edit shore, usual_frame(0, 5))
  events = hear(edit shore, usual_frame(0, 5)[100..])
  report = only_report(events)
  expect repeats(events) == [5] and not has_gap(events)
  expect (report.intact, report.missing, report.damage.longest_burst) == (1, 5, 114)
  expect shore.advice() == Protection { depth: 15, parity: 20 }
}

test "once its last marker has come, any later one begins a hearing that has just its own bytes" (
  protection: Protection,
  sea: Sea,
  garble: Garble,
  seed: u32,
) {
  var rng = random.new(seed), shore = Receiver.new(0)
  layout = Layout { ..sample_layout(edit rng, protection), first_number: 0 }
  sent = frame_of(layout, sea.batch(layout))

  // The first try may be harmed, or have its last marker come after a flush.
  from = rng.below(sent.size - 14)
  first = washed(sent, from, from + rng.below(sent.size - 13 - from), garble, edit rng)
  flush_at = each(0, rng.below(first.size))
  _ = hear(edit shore, first[..flush_at])
  _ = hear(edit shore, first[flush_at..])

  lacking = rng.below(each(30, sent.size - 13))
  events = hear(edit shore, sent[lacking..])
  report = only_report(events)
  expect readings(events).size == report.intact + report.repaired and not has_gap(events)
  expect report.intact == layout.count - (lacking - 14).ceil_div(20).clamp(0, layout.count)
  if report.missing == 0 {
    expect report.damage.ruined_bytes == lacking
  } else {
    expect protection.cover() < lacking <= report.damage.longest_burst
  }
}

test "a frame's length of added bytes can get it reported twice" {
  sent = usual_frame(0, 5)
  events = hear_afresh(sent[..150] + hiss(200) + sent[150..])
  expect readings(events) == usual_readings(0, 5) and not has_gap(events)
  expect reports(events).map(report => report.missing) == [0, 6]
}

test "a resend that lacks its start goes unreported if the first try lacked its last marker" {
  sent = usual_frame(0, 5)
  var shore = Receiver.new(0)
  _ = hear(edit shore, sent[..170])
  expect hear(edit shore, sent[1..]).is_empty()
}

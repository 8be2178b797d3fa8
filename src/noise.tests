// Bytes that are part of no frame: how they're counted, and when they're taken for a burst that
// drowned frames.

import random
import ./frame { Protection }
import ./harm { hiss, inverted, inverted_at, ruin }
import ./ledger { Gap }
import ./listening {
  delivered, feed, has_gap, hear, hear_afresh, longest_bursts, noises, only_report, reports,
  usual_deliveries,
}
import ./receiver { Event, Receiver }
import ./samples { calm, modest, numbers, run, sample_frames, usual_frame }

test "noise between frames is counted to the byte, even after a late tail" {
  first = sample_frames(0, 5, modest)
  (added, noise) = (each(0, 9), each(0, 1, 300))
  var rng = random.new(1)
  heard = first[..60] + rng.bytes(added) + first[60..] + rng.bytes(noise)
  expect noises(hear_afresh(heard + sample_frames(5, 5, modest)))
    == [noise].filter(size => size > 0)
}

test "noise comes before a gap, unless the frame after them is found by its middle marker" {
  (noise, gap) = (Event.noise(100), Event.missing(run(0, 5)))
  (wrong, lead, burst) =
    each((numbers(0, 0), [noise, gap], 100), (numbers(0, 1), [gap, noise], 101))
  var shore = Receiver.new(0)
  events = hear(edit shore, hiss(100) + inverted_at(usual_frame(6, 11), wrong))
  report = only_report(events)
  expect events == lead + usual_deliveries(6, 11, :new) + [:frame(report)]
  expect report.damage.longest_burst == burst
  expect shore.advice() == Protection { depth: 13, parity: 20 }
}

test "long noise is all counted, and the largest frame is found after it by a later marker" {
  protection = Protection { depth: 32, parity: 2 }
  var rng = random.new(1), largest = sample_frames(0, 404, protection)
  ruin(edit largest[..32], edit rng)
  events = hear_afresh(rng.bytes(40_000) + largest)
  expect delivered(events) == numbers(0, 404)
  expect noises(events).sum() == 40_000
}

test "neither an idle radio's noise nor a spell switched off is a burst" {
  var rng = random.new(1)
  heard = sample_frames(0, 5, modest) + rng.bytes(900) + sample_frames(5, 5, modest)
  expect longest_bursts(heard + sample_frames(700, 5, modest)) == [0, 0, 0]
}

test "a burst that drowns whole frames is reported with the next" {
  var heard = List<u8>(), rng = random.new(1)
  for frame in 0..4 { heard.append(sample_frames(5 * frame, 5, modest)) }
  ruin(edit heard[161..498], edit rng)
  expect longest_bursts(heard) == [5, 498 - 161]
}

test "long noise counts as a burst only for as many frames as went missing" {
  var heard = sample_frames(0, 5, modest), rng = random.new(1)
  ruin(edit heard[156..], edit rng)
  (next, drowned) = each((6, 166), (10, 166), (11, 332))
  heard.append(rng.bytes(2000))
  expect longest_bursts(heard + sample_frames(next, 5, modest)) == [10, drowned]
}

test "a long drowning isn't measured short because some of it was already reported as noise" {
  var next = sample_frames(2000, 404, Protection { depth: 32, parity: 2 }), rng = random.new(1)
  next[0] ^= 1
  expect longest_bursts(rng.bytes(8300) + next) == [8189]
}

test "a burst over any number of like frames has its whole length, up to the longest frame's" (
  protection: Protection,
  seed: u32,
) {
  var rng = random.new(seed)
  count = protection.capacity()
  size = protection.bytes_for(u32(count))
  drowned = 1 + rng.below(40_000 / size)
  var next = sample_frames(drowned * count, count, protection)
  into_next = each(0, 14)
  ruin(edit next[..into_next], edit rng)

  var receiver = Receiver.new(0)
  events = feed(edit receiver, rng.bytes(drowned * size) + next)
  expect reports(events).map(report => report.damage.longest_burst)
    == [min(drowned * size, 8188) + into_next]

  // It isn't counted again when a later frame leaves no trace.
  later = feed(edit receiver, sample_frames((drowned + 2) * count, 1, protection))
  expect reports(later).map(report => report.damage.longest_burst) == [0]
}

test "a burst that drowned a frame isn't counted again in later ones" {
  var heard = List<u8>(), rng = random.new(1)
  for frame in 0..3 { heard.append(sample_frames(5 * frame, 5, modest)) }
  ruin(edit heard[..166], edit rng)
  ruin(edit heard[322..332], edit rng)
  expect longest_bursts(heard) == [166, 0]
}

test "a wave that drowned a frame counts even if a resend follows it" {
  var shore = Receiver.new(0)
  _ = hear(edit shore, usual_frame(0, 5))
  _ = hear(edit shore, hiss(178) + usual_frame(2, 2))
  var unharmed = copy shore

  events = hear(edit shore, usual_frame(12, 17))
  expect events.first() == :missing(Gap { first_number: 6, count: 6 })
  expect reports(events).map(report => report.damage.longest_burst) == [178]
  expect shore.advice() == Protection { depth: 23, parity: 20 }

  expect not has_gap(hear(edit unharmed, usual_frame(6, 11))) and unharmed.advice() == calm
}

test "a wave that ran on from one frame and drowned the next is as long with resends as without" {
  first = usual_frame(0, 5)
  var heard = first[..168] + inverted(first[168..]) + hiss(178)
  for _ in 0..each(0, 1, 2) { heard.append(usual_frame(2, 2)) }
  last = reports(hear_afresh(heard + usual_frame(12, 17))).last() else panic("no report")
  expect last.damage.longest_burst == 188
}

// Nothing, some noise, or more than the shore can hold, and then a frame of old or new numbers.
type Noise = quiet | short(u8) | long

type Follower = resend | next | overlapping | skipping(u8)

type Stream = List<(Noise, Follower)> where it.size <= 8

test "noise counts just where readings are missing, whatever resends come between" (
  stream: Stream,
) {
  var shore = Receiver.new(6), next = 6, noise_since_new = 0
  for (noise, follower) in stream {
    size = match noise {
      :quiet => 0
      :short(count) => Int(count)
      :long => 17_000
    }

    first = match follower {
      :resend => next - 6
      :next => next
      :overlapping => next - 5
      :skipping(count) => next + count
    }

    // What's missing would have filled this much, in frames like this one.
    room = max(first - next, 0).ceil_div(6) * 178
    noise_since_new += size
    events = hear(edit shore, hiss(size) + usual_frame(first, first + 5))
    expect reports(events).map(report => report.damage.burst_bytes) == [min(noise_since_new, room)]
    if follower != :resend { (next, noise_since_new) = (first + 6, 0) }
  }
}

// Lines up the bytes that arrived with those that were sent, so that the ones which only slipped
// out of place aren't taken for damage.
//
// It goes from one run of matching bytes to the nearest next one, however far that has slipped. It
// goes by long runs first, which can be trusted, and then by the short ones between those.

import ./frame { Layout, marker_size, max_frame_size }
import ./record { record_size }
import ./repair

// Readings that are alike match in each other's places, all but their checks.
const long_run = record_size
const short_run = 4

// A slip's cost is how many wrong bytes it has to explain, or else it's likelier that some garbled
// ones match by luck. That's one more than its size, up to this.
const most_slip_cost = 7

// What's known of a byte that was sent. The parity can't be worked out if a record is lost.
type Sent = known(u8) | lost | parity

// Sets each byte of `heard` to the one that arrived in its place, or to a wrong one if none did.
// `sent` is the frame as it was mended.
pub fn line_up(layout: Layout, sent: [u8], arrived: [u8], edit heard: [u8]) {
  require sent.size == layout.size(), heard.size == sent.size, arrived.size <= sent.size
  claim terminates

  // Most frames are unharmed.
  if arrived == sent {
    heard.copy_from(arrived)
    return
  }

  var buffer = [Sent.lost; max_frame_size]
  edit known = buffer[..sent.size]
  for at, byte in sent { known[at] = :known(byte) }
  repair.mark_lost(layout, sent, edit known, Sent.lost)
  if not repair.is_whole(layout, sent) {
    known[layout.marker_at(:middle) + marker_size..layout.marker_at(:tail)].fill(:parity)
  }

  slip_cost = follow_runs(known, arrived, edit heard, long_run, line_up_between)

  // A frame of the right length was only garbled, unless slips explain it better. If its end isn't
  // there, added bytes may have pushed that out, which takes one slip and not two.
  if arrived.size == sent.size {
    margin = if matching_end(known, arrived) >= short_run { slip_cost } else { slip_cost / 2 }
    if wrong_count(known, arrived) <= wrong_count(known, heard) + margin {
      heard.copy_from(arrived)
    }
  }
}

fn line_up_between(sent: [Sent], arrived: [u8], edit heard: [u8]) -> Int {
  require heard.size == sent.size <= max_frame_size, arrived.size <= max_frame_size
  claim 0 <= result <= 2 * (sent.size + arrived.size)

  follow_runs(sent, arrived, edit heard, short_run, splice)
}

// Lines up the runs of `run_size` or more, and has `between` do the bytes that they skip. Both
// return the cost of their slips.
inline fn follow_runs(
  sent: [Sent],
  arrived: [u8],
  edit heard: [u8],
  run_size: Size,
  between: fn([Sent], [u8], edit [u8]) -> Int,
) -> Int {
  require heard.size == sent.size <= max_frame_size, arrived.size <= max_frame_size, run_size > 0

  // The end is lined up first, since a frame's end is known even after the longest hole.
  ending = matching_end(sent, arrived)
  (sent_end, arrived_end) = (sent.size - ending, arrived.size - ending)
  heard[sent_end..].copy_from(arrived[arrived_end..])

  var at = 0, from = 0, cost = 0
  loop {
    invariant 0 <= cost <= 2 * (at + from)
    decreases sent_end - at + arrived_end - from

    run = matching_start(sent[at..sent_end], arrived[from..arrived_end])
    heard[at..at + run].copy_from(arrived[from..from + run])
    (at, from) = (at + run, from + run)
    if at == sent_end and from == arrived_end { break }

    // Where the frame repeats itself, the last run may have taken the start of the next.
    taken = min(run, run_size - 1)
    skip =
      skip_to_run(sent[at - taken..sent_end], arrived[from - taken..arrived_end], taken, run_size)
    cost += between(
      sent[at..at + skip.sent],
      arrived[from..from + skip.arrived],
      edit heard[at..at + skip.sent],
    )
    (at, from) = (at + skip.sent, from + skip.arrived)
  }

  cost
}

// How many bytes on each side come before a run.
data Skip { sent: Size, arrived: Size }

// Finds the nearest run after the first `taken` bytes, which it may include, or the longest of
// those that are as near. If there's none, it skips all the rest.
fn skip_to_run(sent: [Sent], arrived: [u8], taken: Size, run_size: Size) -> Skip {
  require taken <= sent.size <= max_frame_size, taken <= arrived.size <= max_frame_size
  require taken < run_size
  claim result.sent <= sent.size - taken and result.arrived <= arrived.size - taken

  // It skips nothing only where there's a match, or nothing at all.
  claim if taken == 0 and result.sent + result.arrived == 0 {
    sent.size + arrived.size == 0 or matches_at(sent, arrived, 0)
  }

  var best = Skip { sent: sent.size - taken, arrived: arrived.size - taken }, longest = 0
  for slip in 0..max(sent.size, arrived.size) {
    if slip > max(best.sent, best.arrived) { break }

    for (dropped, added) in [(slip, 0), (0, slip)] {
      if dropped > sent.size or added > arrived.size { continue }

      furthest = max(best.sent, best.arrived) - slip
      (start, size) =
        find_run(sent[dropped..], arrived[added..], run_size, taken + furthest) else continue
      at = max(start - taken, 0)
      if at < furthest or size > longest {
        (best, longest) = (Skip { sent: dropped + at, arrived: added + at }, size)
      }
    }
  }

  best
}

// Returns the place and size of the first run that's in line, if it starts by `furthest`.
fn find_run(sent: [Sent], arrived: [u8], run_size: Size, furthest: Int) -> (Size, Size)? {
  require sent.size <= max_frame_size, run_size > 0
  claim if result is some((at, _)) {
    at + run_size <= min(sent.size, arrived.size) and matches_at(sent, arrived, at)
  }

  var at = 0
  while at <= min(furthest, min(sent.size, arrived.size) - run_size) {
    // No run can start before the last byte that's wrong, so most bytes are never looked at.
    matching = matching_end(sent[at..at + run_size], arrived[at..at + run_size])
    if matching < run_size {
      at += run_size - matching
      continue
    }

    // A stuck radio's bytes match a calm reading's wherever they are.
    size = matching_start(sent[at..], arrived[at..])
    if arrived[at..at + size].count(byte => 0 < byte < 0xff) >= 2 { return (at, size) }
    at += size + 1
  }

  none
}

// Lines up bytes that have no run in common, with at most one slip, at the place that suits best.
fn splice(sent: [Sent], arrived: [u8], edit heard: [u8]) -> Int {
  require heard.size == sent.size <= max_frame_size, arrived.size <= max_frame_size

  (dropped, added) = (max(sent.size - arrived.size, 0), max(arrived.size - sent.size, 0))

  // `gain` is how many more bytes would be right if the slip came after `at`, and not at `best`.
  var best = 0, gain = 0
  for at in 0..sent.size - dropped {
    gain += Int(sent[at].matches(arrived[at]))
      - Int(sent[at + dropped].matches(arrived[at + added]))
    if gain >= 0 { (best, gain) = (at + 1, 0) }
  }

  heard[..best].copy_from(arrived[..best])
  for at in best..best + dropped {
    heard[at] = if sent[at] is :known(byte) { ~byte } else { 0 }
  }

  heard[best + dropped..].copy_from(arrived[best + added..])

  slip = dropped + added
  if slip > 0 { min(slip + 1, most_slip_cost) } else { 0 }
}

fn Sent.matches(self, byte: u8) -> Bool { self == :known(byte) }

spec fn matches_at(sent: [Sent], arrived: [u8], at: Size) -> Bool {
  at < min(sent.size, arrived.size) and sent[at].matches(arrived[at])
}

fn wrong_count(sent: [Sent], heard: [u8]) -> Size {
  require sent.size == heard.size
  claim result <= sent.size

  var count = 0
  for at, byte in heard { count += Int(not sent[at].matches(byte)) }
  count
}

fn matching_start(sent: [Sent], arrived: [u8]) -> Size {
  claim result <= min(sent.size, arrived.size) and not matches_at(sent, arrived, result)

  size = min(sent.size, arrived.size)
  for at in 0..size {
    if not sent[at].matches(arrived[at]) { return at }
  }

  size
}

fn matching_end(sent: [Sent], arrived: [u8]) -> Size {
  claim result <= min(sent.size, arrived.size)
  claim result == 0 or sent[sent.size - result].matches(arrived[arrived.size - result])

  size = min(sent.size, arrived.size)
  for back in 0..size {
    if not sent[sent.size - 1 - back].matches(arrived[arrived.size - 1 - back]) { return back }
  }

  size
}

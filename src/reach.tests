// What a change of reach does to a running shore.

import ./harm { Sendings, frame_losing }
import ./ledger { Gap }
import ./listening { feed, hear }
import ./receiver { Event, Receiver }
import ./resends { Told, marked, new_shore, reply_in, send_run, shore_with_two_gaps, told }
import ./samples { calm, calm_frame, run, sample_reply }

// Returns what the change reported, or none if it was refused.
fn change_reach(edit shore: Receiver, reach: Int) -> List<Event>? {
  var events = List<Event>()
  if shore.set_reach(reach, event => events.push(event)) { return events }

  expect events.is_empty()
  none
}

// Returns the runs that an accepted change wrote off, which is all that it may report.
pub fn written_off_by(edit shore: Receiver, reach: Int) -> List<Gap> {
  events = change_reach(edit shore, reach) else panic("the change was refused")
  events.map(event => if event is :written_off(gap) { gap } else { panic("it told of {event}") })
}

test "a shorter reach writes off at once, and the reply and marks follow" {
  var shore = shore_with_two_gaps()
  expect written_off_by(edit shore, 10) == [run(6, 11), run(18, 19)] and shore.owed() == 4
  expect reply_in(shore, 64) == (20, sample_reply(calm, 30, [run(20, 23)]))
  expect send_run(edit shore, 18, 21)
    == marked(:repeat, 18, 19) + marked(:recovered, 20, 21) + [:report]
}

test "a change writes off just what's below the next number less the new reach" {
  var shore = shore_with_two_gaps()
  expect written_off_by(edit shore, 24).is_empty() and shore.owed() == 12
  expect written_off_by(edit shore, 23) == [run(6, 6)] and shore.owed() == 11
  expect written_off_by(edit shore, 1) == [run(7, 11), run(18, 23)] and shore.owed() == 0
}

test "later frames write off by a longer reach" {
  var shore = new_shore(10)
  _ = send_run(edit shore, 0, 1)
  _ = send_run(edit shore, 6, 7)
  expect shore.owed() == 4
  expect written_off_by(edit shore, 100).is_empty() and shore.owed() == 4
  expect send_run(edit shore, 12, 13)
    == [Told.missing(run(8, 11))] + marked(:new, 12, 13) + [:report]
  expect send_run(edit shore, 100, 100) == [:missing(run(14, 99)), :delivered(100, :new), :report]
  expect shore.owed() == 94
  expect send_run(edit shore, 101, 103)
    == marked(:new, 101, 103) + [:report, :written_off(run(2, 3))]
  expect shore.owed() == 92
}

test "a reach that's out of range is refused, and the same one does nothing" {
  var shore = shore_with_two_gaps()
  for reach in [0, -1, 10_001, 65_537, 0x1_0000_0001, Int.min_value(), Int.max_value()] {
    expect change_reach(edit shore, reach) is none
  }

  expect written_off_by(edit shore, 100).is_empty() and shore.owed() == 12
  expect reply_in(shore, 64) == (24, sample_reply(calm, 30, [run(6, 11), run(18, 23)]))
}

test "a shore that was started with no reach refuses any" {
  var plain = Receiver.new(0)
  for first in [0, 12, 24] { _ = send_run(edit plain, first, first + 5) }
  expect change_reach(edit plain, each(100, 0)) is none and plain.owed() == 0
  expect send_run(edit plain, 36, 36).ends_with([:report]) and plain.owed() == 0
}

test "a frame that's half heard carries on under a new reach" {
  var shore = new_shore(100)
  _ = send_run(edit shore, 0, 5)
  _ = send_run(edit shore, 12, 17)
  bytes = calm_frame(24, 29)
  expect told(feed(edit shore, bytes[..50])) == [:missing(run(18, 23))]
  expect written_off_by(edit shore, 8) == [run(6, 9)] and shore.owed() == 2
  expect told(feed(edit shore, bytes[50..]))
    == marked(:new, 24, 29) + [:report, :written_off(run(10, 11)), :written_off(run(18, 21))]
  expect shore.owed() == 2
}

test "the reach can go to the longest and the shortest, at large numbers" {
  var shore = new_shore(10, 4_000_000_000)
  _ = send_run(edit shore, 4_000_000_000, 4_000_000_000)
  expect written_off_by(edit shore, 10_000).is_empty() and shore.owed() == 0
  _ = send_run(edit shore, 4_000_010_000, 4_000_010_000)
  expect shore.owed() == 9_999
  expect written_off_by(edit shore, 1) == [run(4_000_000_001, 4_000_009_999)] and shore.owed() == 0
}

test "a longer reach doesn't bring back what a frame wrote off" {
  var shore = new_shore(10)
  _ = send_run(edit shore, 0, 1)
  _ = send_run(edit shore, 6, 7)
  expect send_run(edit shore, 12, 13).ends_with([:written_off(run(2, 3))])
  expect written_off_by(edit shore, 100).is_empty() and shore.owed() == 6
  expect reply_in(shore, 64) == (24, sample_reply(calm, 14, [run(4, 5), run(8, 11)]))
  expect send_run(edit shore, 3, 4) == [:delivered(3, :repeat), :delivered(4, :recovered), :report]
}

test "what one change wrote off isn't written off again after others" {
  var shore = shore_with_two_gaps()
  expect written_off_by(edit shore, 10) == [run(6, 11), run(18, 19)]
  expect written_off_by(edit shore, 100).is_empty() and shore.owed() == 4
  expect written_off_by(edit shore, 1) == [run(20, 23)]
}

test "a change can write off readings that a half-heard resend is bringing" {
  var shore = shore_with_two_gaps()
  bytes = calm_frame(6, 11)
  expect told(feed(edit shore, bytes[..100])).is_empty()
  expect written_off_by(edit shore, 22) == [run(6, 7)]
  expect told(feed(edit shore, bytes[100..]))
    == marked(:repeat, 6, 7) + marked(:recovered, 8, 11) + [:report]
}

pub type ShortReach = Int where 1 <= it <= 40

// That's the new reach, unless the first was shorter and has already written readings off.
test "a changed shore is owed the same as one that was started with the shorter reach" (
  first_reach: ShortReach,
  new_reach: ShortReach,
  sendings: Sendings,
) {
  var changed = new_shore(first_reach), started = new_shore(min(first_reach, new_reach))
  for sending in sendings {
    (first, last, lost) = sending.numbered_from(0)
    _ = hear(edit changed, frame_losing(first, last, lost))
    _ = hear(edit started, frame_losing(first, last, lost))
  }

  _ = written_off_by(edit changed, new_reach)
  expect changed.owed() == started.owed() and reply_in(changed, 144) == reply_in(started, 144)
}

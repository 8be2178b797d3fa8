// Follows missing readings from the shore's books to the buoy and back.

import ./harm { frame_losing }
import ./ledger { Gap, Mark }
import ./listening { delivered, feed, hear }
import ./receiver { Event, Receiver }
import ./reply { Reply, read_reply }
import ./samples { calm, calm_frame, run, sample_batch, sample_reading, sample_reply }
import ./sender { answer }

// What an event says about the books.
pub type Told = delivered(Int, Mark) | missing(Gap) | report | written_off(Gap)

pub fn new_shore(reach: Int, next_number: Int = 0) -> Receiver {
  Receiver.with_reach(u32(next_number), reach) else panic("the reach is in range")
}

pub fn told(events: [Event]) -> List<Told> {
  events.filter_map(event => match event {
    :reading(delivery) => {
      expect delivery.reading == sample_reading(delivery.number)
      Told.delivered(delivery.number, delivery.mark)
    }
    :missing(gap) => Told.missing(gap)
    :frame(_) => Told.report
    :noise(_) => none
    :written_off(gap) => Told.written_off(gap)
  })
}

// Has the shore hear a run of readings, in one unharmed frame.
pub fn send_run(edit shore: Receiver, first: Int, last: Int) -> List<Told> {
  told(hear(edit shore, calm_frame(first, last)))
}

pub fn marked(mark: Mark, first: Int, last: Int) -> List<Told> {
  List.filled_by(last + 1 - first, index => Told.delivered(first + index, mark))
}

// Returns the size of the shore's reply, and what the buoy reads from it.
pub fn reply_in(shore: Receiver, budget: Size) -> (Size, Reply) {
  var out = List.filled(budget, u8(0xaa))
  size = shore.write_reply(edit out) else panic("the budget is too small")
  expect out[size..].all(byte => byte == 0xaa)
  (size, read_reply(out[..size]) else panic("the reply was refused"))
}

// Returns a shore that has heard up to 29, and is owed 6-11 and 18-23.
pub fn shore_with_two_gaps() -> Receiver {
  var shore = new_shore(100)
  expect send_run(edit shore, 0, 5) == marked(:new, 0, 5) + [:report]
  expect send_run(edit shore, 12, 17)
    == [Told.missing(run(6, 11))] + marked(:new, 12, 17) + [:report]
  expect send_run(edit shore, 24, 29)
    == [Told.missing(run(18, 23))] + marked(:new, 24, 29) + [:report]
  shore
}

test "what's missing is owed, and a reply asks for as much of it as fits" {
  shore = shore_with_two_gaps()
  expect shore.owed() == 12
  expect reply_in(shore, 64) == (24, sample_reply(calm, 30, [run(6, 11), run(18, 23)]))
  expect reply_in(shore, 23) == (20, sample_reply(calm, 30, [run(6, 11)]))
  expect reply_in(shore, each(16, 19)) == (16, sample_reply(calm, 30, []))

  var out = [u8(0xaa); 15]
  expect shore.write_reply(edit out) is none and out == [u8(0xaa); 15]
}

test "each delivery is new, recovered or a repeat" {
  var shore = shore_with_two_gaps()
  expect send_run(edit shore, 4, 8) == marked(:repeat, 4, 5) + marked(:recovered, 6, 8) + [:report]
  expect send_run(edit shore, 4, 8) == marked(:repeat, 4, 8) + [:report]
  expect send_run(edit shore, 22, 31)
    == marked(:recovered, 22, 23) + marked(:repeat, 24, 29) + marked(:new, 30, 31) + [:report]
  expect told(hear(edit shore, frame_losing(9, 11, [10])))
    == [:delivered(9, :recovered), :delivered(11, :recovered), :report]
  expect shore.owed() == 5
  expect shore.advice() != calm
  expect reply_in(shore, 64) == (24, sample_reply(shore.advice(), 32, [run(10, 10), run(18, 21)]))
}

test "what's out of reach is written off" {
  var shore = new_shore(10)
  _ = send_run(edit shore, 0, 1)
  expect send_run(edit shore, 6, 7).ends_with([:report])
  expect send_run(edit shore, 12, 13).ends_with([:report, :written_off(run(2, 3))])
  expect shore.owed() == 6
  expect send_run(edit shore, 3, 4) == [:delivered(3, :repeat), :delivered(4, :recovered), :report]
  expect send_run(edit shore, 4_000_000_000, 4_000_000_000) == [
    :missing(run(14, 3_999_999_999)),
    :delivered(4_000_000_000, :new),
    :report,
    :written_off(run(5, 5)),
    :written_off(run(8, 11)),
    :written_off(run(14, 3_999_999_990)),
  ]

  expect shore.owed() == 9
  expect reply_in(shore, 64)
    == (20, sample_reply(calm, 4_000_000_001, [run(3_999_999_991, 3_999_999_999)]))
}

test "a reach is from 1 to 10,000" {
  expect Receiver.with_reach(0, each(-1, 0, 10_001, 65_537)) is none
  expect Receiver.with_reach(0, each(1, 10_000)) is not none
}

test "only a shore with a reach is owed anything" {
  var shore = new_shore(100), plain = Receiver.new(0)
  for number in 0..=80 by 2 {
    expect send_run(edit shore, number, number) == send_run(edit plain, number, number)
  }

  expect shore.owed() == 40 and plain.owed() == 0
  odd = List.filled_by(32, index => run(2 * index + 1, 2 * index + 1))
  expect reply_in(shore, 1000) == (144, sample_reply(calm, 81, odd))
  expect reply_in(plain, 1000) == (16, sample_reply(calm, 81, []))
  expect send_run(edit plain, 1, 1) == [:delivered(1, :repeat), :report]
}

test "a gap isn't owed until the frame after it is reported" {
  var shore = new_shore(100)
  bytes = calm_frame(6, 11)
  expect told(feed(edit shore, bytes[..14])) == [:missing(run(0, 5))] and shore.owed() == 0
  expect reply_in(shore, 64) == (16, sample_reply(calm, 0, []))
  expect told(feed(edit shore, bytes[14..])) == marked(:new, 6, 11) + [:report]
    and shore.owed() == 6
}

test "a reading that comes after an early flush is recovered, unless it was written off" {
  var shore = new_shore(2)
  bytes = calm_frame(0, 4)
  expect told(hear(edit shore, bytes[..34])).ends_with([:report, :written_off(run(1, 2))])
  expect told(feed(edit shore, bytes[34..])) == marked(:repeat, 1, 2) + marked(:recovered, 3, 4)
  expect shore.owed() == 0
}

test "a frame recovers a reading that it also puts out of reach" {
  var shore = new_shore(3)
  _ = send_run(edit shore, 1, 1)
  expect send_run(edit shore, 0, 9)
    == marked(:recovered, 0, 0) + marked(:repeat, 1, 1) + marked(:new, 2, 9) + [:report]
}

test "a restarted shore is owed nothing" {
  var shore = new_shore(100, shore_with_two_gaps().next_number())
  expect shore.owed() == 0 and send_run(edit shore, 6, 11) == marked(:repeat, 6, 11) + [:report]
}

// This is how README.md says to do it.
test "a buoy that lost its count takes up the shore's, and its readings are new" {
  var shore = shore_with_two_gaps(), air = [u8(0); 534]
  (_, asked) = reply_in(shore, 64)
  held = sample_batch(30, 6)
  expect answer(held, 0, 0, asked, calm, edit air) fails :lost_count(30)

  answered = answer(held, 30, 0, asked, calm, edit air)
  expect told(hear(edit shore, air[..answered.bytes])) == marked(:new, 30, 35) + [:report]
  expect shore.owed() == 12
}

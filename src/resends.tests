// Follows missing readings from the shore's books to the buoy and back.

import ./harm { Sending, Sendings, frame_losing }
import ./ledger { Gap, Mark }
import ./listening { delivered, feed, hear }
import ./receiver { Event, Receiver }
import ./reply { Reply, read_reply }
import ./samples { calm, calm_frame, sample_batch, sample_reading, sample_reply }
import ./sender { answer }

// What an event says about the books.
type Told = delivered(Int, Mark) | missing(Gap) | report | written_off(Gap)

fn new_shore(reach: Int, next_number: Int = 0) -> Receiver {
  Receiver.with_reach(u32(next_number), reach) else panic("the reach is in range")
}

fn told(events: [Event]) -> List<Told> {
  events.filter_map(event => match event {
    :reading(delivery) => {
      expect delivery.reading == sample_reading(delivery.number)
      Told.delivered(delivery.number, delivery.mark)
    }
    :missing(gap) => Told.missing(gap)
    :frame(_) => Told.report
    :noise(_) => none
    :written_off(gap) => Told.written_off(gap)
  })
}

// Has the shore hear a run of readings, in one unharmed frame.
fn send_run(edit shore: Receiver, first: Int, last: Int) -> List<Told> {
  told(hear(edit shore, calm_frame(first, last)))
}

fn run(first: Int, last: Int) -> Gap {
  Gap { first_number: u32(first), count: u32(last + 1 - first) }
}

fn marked(mark: Mark, first: Int, last: Int) -> List<Told> {
  List.filled_by(last + 1 - first, index => Told.delivered(first + index, mark))
}

// Returns the size of the shore's reply, and what the buoy reads from it.
fn reply_in(shore: Receiver, budget: Size) -> (Size, Reply) {
  var out = List.filled(budget, u8(0xaa))
  size = shore.write_reply(edit out) else panic("the budget is too small")
  expect out[size..].all(byte => byte == 0xaa)
  (size, read_reply(out[..size]) else panic("the reply was refused"))
}

// Returns a shore that has heard up to 29, and is owed 6-11 and 18-23.
fn shore_with_two_gaps() -> Receiver {
  var shore = new_shore(100)
  expect send_run(edit shore, 0, 5) == marked(:new, 0, 5) + [:report]
  expect send_run(edit shore, 12, 17)
    == [Told.missing(run(6, 11))] + marked(:new, 12, 17) + [:report]
  expect send_run(edit shore, 24, 29)
    == [Told.missing(run(18, 23))] + marked(:new, 24, 29) + [:report]
  shore
}

test "what's missing is owed, and a reply asks for as much of it as fits" {
  shore = shore_with_two_gaps()
  expect shore.owed() == 12
  expect reply_in(shore, 64) == (24, sample_reply(calm, 30, [run(6, 11), run(18, 23)]))
  expect reply_in(shore, 23) == (20, sample_reply(calm, 30, [run(6, 11)]))
  expect reply_in(shore, each(16, 19)) == (16, sample_reply(calm, 30, []))

  var out = [u8(0xaa); 15]
  expect shore.write_reply(edit out) is none and out == [u8(0xaa); 15]
}

test "each delivery is new, recovered or a repeat" {
  var shore = shore_with_two_gaps()
  expect send_run(edit shore, 4, 8) == marked(:repeat, 4, 5) + marked(:recovered, 6, 8) + [:report]
  expect send_run(edit shore, 4, 8) == marked(:repeat, 4, 8) + [:report]
  expect send_run(edit shore, 22, 31)
    == marked(:recovered, 22, 23) + marked(:repeat, 24, 29) + marked(:new, 30, 31) + [:report]
  expect told(hear(edit shore, frame_losing(9, 11, [10])))
    == [:delivered(9, :recovered), :delivered(11, :recovered), :report]
  expect shore.owed() == 5
  expect shore.advice() != calm
  expect reply_in(shore, 64) == (24, sample_reply(shore.advice(), 32, [run(10, 10), run(18, 21)]))
}

test "what's out of reach is written off" {
  var shore = new_shore(10)
  _ = send_run(edit shore, 0, 1)
  expect send_run(edit shore, 6, 7).ends_with([:report])
  expect send_run(edit shore, 12, 13).ends_with([:report, :written_off(run(2, 3))])
  expect shore.owed() == 6
  expect send_run(edit shore, 3, 4) == [:delivered(3, :repeat), :delivered(4, :recovered), :report]
  expect send_run(edit shore, 4_000_000_000, 4_000_000_000) == [
    :missing(run(14, 3_999_999_999)),
    :delivered(4_000_000_000, :new),
    :report,
    :written_off(run(5, 5)),
    :written_off(run(8, 11)),
    :written_off(run(14, 3_999_999_990)),
  ]

  expect shore.owed() == 9
  expect reply_in(shore, 64)
    == (20, sample_reply(calm, 4_000_000_001, [run(3_999_999_991, 3_999_999_999)]))
}

test "a reach is from 1 to 10,000" {
  expect Receiver.with_reach(0, each(-1, 0, 10_001, 65_537)) is none
  expect Receiver.with_reach(0, each(1, 10_000)) is not none
}

test "only a shore with a reach is owed anything" {
  var shore = new_shore(100), plain = Receiver.new(0)
  for number in 0..=80 by 2 {
    expect send_run(edit shore, number, number) == send_run(edit plain, number, number)
  }

  expect shore.owed() == 40 and plain.owed() == 0
  odd = List.filled_by(32, index => run(2 * index + 1, 2 * index + 1))
  expect reply_in(shore, 1000) == (144, sample_reply(calm, 81, odd))
  expect reply_in(plain, 1000) == (16, sample_reply(calm, 81, []))
  expect send_run(edit plain, 1, 1) == [:delivered(1, :repeat), :report]
}

test "a gap isn't owed until the frame after it is reported" {
  var shore = new_shore(100)
  bytes = calm_frame(6, 11)
  expect told(feed(edit shore, bytes[..14])) == [:missing(run(0, 5))] and shore.owed() == 0
  expect reply_in(shore, 64) == (16, sample_reply(calm, 0, []))
  expect told(feed(edit shore, bytes[14..])) == marked(:new, 6, 11) + [:report]
    and shore.owed() == 6
}

test "a reading that comes after an early flush is recovered, unless it was written off" {
  var shore = new_shore(2)
  bytes = calm_frame(0, 4)
  expect told(hear(edit shore, bytes[..34])).ends_with([:report, :written_off(run(1, 2))])
  expect told(feed(edit shore, bytes[34..])) == marked(:repeat, 1, 2) + marked(:recovered, 3, 4)
  expect shore.owed() == 0
}

test "a frame recovers a reading that it also puts out of reach" {
  var shore = new_shore(3)
  _ = send_run(edit shore, 1, 1)
  expect send_run(edit shore, 0, 9)
    == marked(:recovered, 0, 0) + marked(:repeat, 1, 1) + marked(:new, 2, 9) + [:report]
}

test "a restarted shore is owed nothing" {
  var shore = new_shore(100, shore_with_two_gaps().next_number())
  expect shore.owed() == 0 and send_run(edit shore, 6, 11) == marked(:repeat, 6, 11) + [:report]
}

// This is how README.md says to do it.
test "a buoy that lost its count takes up the shore's, and its readings are new" {
  var shore = shore_with_two_gaps(), air = [u8(0); 534]
  (_, asked) = reply_in(shore, 64)
  held = sample_batch(30, 6)
  expect answer(held, 0, 0, asked, calm, edit air) fails :lost_count(30)

  answered = answer(held, 30, 0, asked, calm, edit air)
  expect told(hear(edit shore, air[..answered.bytes])) == marked(:new, 30, 35) + [:report]
  expect shore.owed() == 12
}

// Returns what the change reported, or none if it was refused.
fn change_reach(edit shore: Receiver, reach: Int) -> List<Event>? {
  var events = List<Event>()
  if shore.set_reach(reach, event => events.push(event)) { return events }

  expect events.is_empty()
  none
}

// Returns the runs that an accepted change wrote off, which is all that it may report.
fn written_off_by(edit shore: Receiver, reach: Int) -> List<Gap> {
  events = change_reach(edit shore, reach) else panic("the change was refused")
  events.map(event => if event is :written_off(gap) { gap } else { panic("it told of {event}") })
}

test "a shorter reach writes off at once, and the reply and marks follow" {
  var shore = shore_with_two_gaps()
  expect written_off_by(edit shore, 10) == [run(6, 11), run(18, 19)] and shore.owed() == 4
  expect reply_in(shore, 64) == (20, sample_reply(calm, 30, [run(20, 23)]))
  expect send_run(edit shore, 18, 21)
    == marked(:repeat, 18, 19) + marked(:recovered, 20, 21) + [:report]
}

test "a change writes off just what's below the next number less the new reach" {
  var shore = shore_with_two_gaps()
  expect written_off_by(edit shore, 24).is_empty() and shore.owed() == 12
  expect written_off_by(edit shore, 23) == [run(6, 6)] and shore.owed() == 11
  expect written_off_by(edit shore, 1) == [run(7, 11), run(18, 23)] and shore.owed() == 0
}

test "later frames write off by a longer reach" {
  var shore = new_shore(10)
  _ = send_run(edit shore, 0, 1)
  _ = send_run(edit shore, 6, 7)
  expect shore.owed() == 4
  expect written_off_by(edit shore, 100).is_empty() and shore.owed() == 4
  expect send_run(edit shore, 12, 13)
    == [Told.missing(run(8, 11))] + marked(:new, 12, 13) + [:report]
  expect send_run(edit shore, 100, 100) == [:missing(run(14, 99)), :delivered(100, :new), :report]
  expect shore.owed() == 94
  expect send_run(edit shore, 101, 103)
    == marked(:new, 101, 103) + [:report, :written_off(run(2, 3))]
  expect shore.owed() == 92
}

test "a reach that's out of range is refused, and the same one does nothing" {
  var shore = shore_with_two_gaps()
  for reach in [0, -1, 10_001, 65_537, 0x1_0000_0001, Int.min_value(), Int.max_value()] {
    expect change_reach(edit shore, reach) is none
  }

  expect written_off_by(edit shore, 100).is_empty() and shore.owed() == 12
  expect reply_in(shore, 64) == (24, sample_reply(calm, 30, [run(6, 11), run(18, 23)]))
}

test "a shore that was started with no reach refuses any" {
  var plain = Receiver.new(0)
  for first in [0, 12, 24] { _ = send_run(edit plain, first, first + 5) }
  expect change_reach(edit plain, each(100, 0)) is none and plain.owed() == 0
  expect send_run(edit plain, 36, 36).ends_with([:report]) and plain.owed() == 0
}

test "a frame that's half heard carries on under a new reach" {
  var shore = new_shore(100)
  _ = send_run(edit shore, 0, 5)
  _ = send_run(edit shore, 12, 17)
  bytes = calm_frame(24, 29)
  expect told(feed(edit shore, bytes[..50])) == [:missing(run(18, 23))]
  expect written_off_by(edit shore, 8) == [run(6, 9)] and shore.owed() == 2
  expect told(feed(edit shore, bytes[50..]))
    == marked(:new, 24, 29) + [:report, :written_off(run(10, 11)), :written_off(run(18, 21))]
  expect shore.owed() == 2
}

test "the reach can go to the longest and the shortest, at large numbers" {
  var shore = new_shore(10, 4_000_000_000)
  _ = send_run(edit shore, 4_000_000_000, 4_000_000_000)
  expect written_off_by(edit shore, 10_000).is_empty() and shore.owed() == 0
  _ = send_run(edit shore, 4_000_010_000, 4_000_010_000)
  expect shore.owed() == 9_999
  expect written_off_by(edit shore, 1) == [run(4_000_000_001, 4_000_009_999)] and shore.owed() == 0
}

test "a longer reach doesn't bring back what a frame wrote off" {
  var shore = new_shore(10)
  _ = send_run(edit shore, 0, 1)
  _ = send_run(edit shore, 6, 7)
  expect send_run(edit shore, 12, 13).ends_with([:written_off(run(2, 3))])
  expect written_off_by(edit shore, 100).is_empty() and shore.owed() == 6
  expect reply_in(shore, 64) == (24, sample_reply(calm, 14, [run(4, 5), run(8, 11)]))
  expect send_run(edit shore, 3, 4) == [:delivered(3, :repeat), :delivered(4, :recovered), :report]
}

test "what one change wrote off isn't written off again after others" {
  var shore = shore_with_two_gaps()
  expect written_off_by(edit shore, 10) == [run(6, 11), run(18, 19)]
  expect written_off_by(edit shore, 100).is_empty() and shore.owed() == 4
  expect written_off_by(edit shore, 1) == [run(20, 23)]
}

test "a change can write off readings that a half-heard resend is bringing" {
  var shore = shore_with_two_gaps()
  bytes = calm_frame(6, 11)
  expect told(feed(edit shore, bytes[..100])).is_empty()
  expect written_off_by(edit shore, 22) == [run(6, 7)]
  expect told(feed(edit shore, bytes[100..]))
    == marked(:repeat, 6, 7) + marked(:recovered, 8, 11) + [:report]
}

// A slow, plain shore, written from the rules in README.md. `owed` is in order.
data Model { reach: Int, next: Int, owed: List<Int> = [] }

fn Model.take_frame(edit self, first: Int, last: Int, lost: [Int]) -> List<Told> {
  var expected = List<Told>()
  if first > @next { expected.push(:missing(run(@next, first - 1))) }
  for number in @next..first { @owed.push(number) }

  for number in first..=last {
    if not lost.has(number) {
      mark = if number >= @next {
        Mark.new
      } else if @owed.has(number) {
        :recovered
      } else {
        :repeat
      }

      expected.push(:delivered(number, mark))
      @owed.retain(other => other != number)
    } else if number >= @next {
      expected.push(:missing(run(number, number)))
      @owed.push(number)
    }
  }

  expected.push(:report)
  @next = max(@next, last + 1)
  for gap in @write_off() { expected.push(:written_off(gap)) }
  expected
}

fn Model.set_reach(edit self, reach: Int) -> List<Gap> {
  @reach = reach
  @write_off()
}

fn Model.write_off(edit self) -> List<Gap> {
  oldest = @next - @reach
  runs = runs_of(@owed.filter(number => number < oldest))
  @owed.retain(number => number >= oldest)
  runs
}

fn runs_of(sorted: [Int]) -> List<Gap> {
  firsts = sorted.filter(number => not sorted.has(number - 1))
  lasts = sorted.filter(number => not sorted.has(number + 1))
  List.filled_by(firsts.size, index => run(firsts[index], lasts[index]))
}

type ShortReach = Int where 1 <= it <= 40

test "in whatever order frames come, the shore agrees with the model" (
  reach: ShortReach,
  sendings: Sendings,
) {
  // The second crosses the end of the ledger's slots, and the third can reach the very last number.
  base = each(0, 9_980, 0xffff_ffff - 48)
  var shore = new_shore(reach, base + 5), model = Model { reach, next: base + 5 }
  for sending in sendings {
    (first, last, lost) = sending.numbered_from(base)
    expect told(hear(edit shore, frame_losing(first, last, lost)))
      == model.take_frame(first, last, lost)
    expect shore.owed() == model.owed.size

    asked = copy runs_of(model.owed).first_items(sending.offset / 4)
    expect reply_in(shore, 16 + sending.offset)
      == (16 + 4 * asked.size, sample_reply(shore.advice(), u32(model.next), asked))
  }
}

type Step = send(Sending) | change(ShortReach) | change_to_longest

type Steps = List<Step> where it.size <= 16

test "however the reach is changed between frames, the shore agrees with the model" (
  reach: ShortReach,
  steps: Steps,
) {
  base = each(0, 9_980, 0xffff_ffff - 48)
  var shore = new_shore(reach, base + 5), model = Model { reach, next: base + 5 }
  for step in steps {
    match step {
      :send(sending) => {
        (first, last, lost) = sending.numbered_from(base)
        expect told(hear(edit shore, frame_losing(first, last, lost)))
          == model.take_frame(first, last, lost)
      }
      :change(other) => expect written_off_by(edit shore, other) == model.set_reach(other)
      :change_to_longest => expect written_off_by(edit shore, 10_000) == model.set_reach(10_000)
    }

    asked = runs_of(model.owed)
    expect shore.owed() == model.owed.size
    expect reply_in(shore, 144).1 == sample_reply(shore.advice(), u32(model.next), asked)
  }
}

// That's the new reach, unless the first was shorter and has already written readings off.
test "a changed shore is owed the same as one that was started with the shorter reach" (
  first_reach: ShortReach,
  new_reach: ShortReach,
  sendings: Sendings,
) {
  var changed = new_shore(first_reach), started = new_shore(min(first_reach, new_reach))
  for sending in sendings {
    (first, last, lost) = sending.numbered_from(0)
    _ = hear(edit changed, frame_losing(first, last, lost))
    _ = hear(edit started, frame_losing(first, last, lost))
  }

  _ = written_off_by(edit changed, new_reach)
  expect changed.owed() == started.owed() and reply_in(changed, 144) == reply_in(started, 144)
}

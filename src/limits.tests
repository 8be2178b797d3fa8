// Some limits that README.md warns of, each with just what the shore does there.

import ./frame { Protection }
import ./harm { inverted_at }
import ./listening { hear, hear_afresh, only_report, readings, usual_deliveries }
import ./reach { written_off_by }
import ./receiver { Event, Receiver }
import ./resends { new_shore, reply_in }
import ./samples { calm, most, numbers, run, sample_reply, usual_frame, usual_readings }
import ./sender { answer }

test "one wrong byte in each marker loses a frame, even at the most protection" {
  var shore = Receiver.new(0)
  expect hear(edit shore, inverted_at(usual_frame(0, 5, most), [0, 134, 2209])).is_empty()

  events = hear(edit shore, usual_frame(6, 11, most))
  report = only_report(events)
  expect events
    == [Event.noise(2210), :missing(run(0, 5))] + usual_deliveries(6, 11, :new) + [:frame(report)]
  expect (report.intact, report.damage.ruined_bytes, report.damage.longest_burst) == (6, 0, 2210)
  expect shore.advice() == most
}

test "with no reach, a flush in the middle of a frame makes a reading's only delivery a repeat" {
  var shore = Receiver.new(0)
  sent = usual_frame(0, 5)
  events = hear(edit shore, sent[..50])
  report = only_report(events)
  each_missing = numbers(1, 6).map(number => Event.missing(run(number, number)))
  expect events == usual_deliveries(0, 0, :new) + each_missing + [:frame(report)]
  expect (report.intact, report.repaired, report.missing) == (1, 0, 5)
  expect sent.size == 50 + 128 and hear(edit shore, sent[50..]) == usual_deliveries(1, 5, :repeat)
}

test "a reach that's longer than the buoy's storage stops all resends, until it's shortened" {
  var shore = new_shore(1000), air = [u8(0); 340]
  for number in 0..=20 by 2 { _ = hear(edit shore, usual_frame(number, number)) }
  expect shore.owed() == 10

  held = usual_readings(16, 20)
  forgotten = List.filled_by(8, index => run(2 * index + 1, 2 * index + 1))
  (_, in_vain) = reply_in(shore, 48)
  expect in_vain == sample_reply(calm, 21, forgotten)
  expect answer(held, 16, 5, in_vain, calm, edit air).bytes == 0

  expect written_off_by(edit shore, 5) == forgotten
  (_, asked) = reply_in(shore, 48)
  expect asked == sample_reply(calm, 21, [run(17, 17), run(19, 19)])
  expect answer(held, 16, 5, asked, calm, edit air).bytes == 156
  expect hear(edit shore, air[..156]).filter(event => event is not :frame(_))
    == usual_deliveries(17, 17, :recovered) + usual_deliveries(19, 19, :recovered)
}

test "32 resent runs make the advice forget a burst" {
  var shore = Receiver.new(100)
  events = hear(edit shore, inverted_at(usual_frame(100, 105), numbers(14, 114)))
  expect readings(events) == usual_readings(105, 105)
  for number in 0..=62 by 2 {
    expect shore.advice() == Protection { depth: 13, parity: 20 }
    _ = hear(edit shore, usual_frame(number, number))
  }

  expect shore.advice() == calm
}

// Inverts every 32nd byte of a frame of 30 readings, and returns the intact, repaired and missing.
fn under_regular_interference(protection: Protection) -> (Int, Int, Int) {
  sent = usual_frame(0, 29, protection)
  heard = inverted_at(sent, numbers(0, sent.size).filter(at => at % 32 == 31))
  report = only_report(hear_afresh(heard))
  (report.intact, report.repaired, report.missing)
}

test under_regular_interference {
  most                                => (11, 0, 19)
  Protection { depth: 7, parity: 40 } => (11, 19, 0)
}

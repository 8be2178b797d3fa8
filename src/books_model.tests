// Compares the shore's books with a model, through any frames and changes of reach.

import ./harm { Sending, Sendings, frame_losing }
import ./ledger { Gap, Mark }
import ./listening { hear }
import ./reach { ShortReach, written_off_by }
import ./resends { Told, new_shore, reply_in, told }
import ./samples { run, sample_reply }

// A slow, plain shore, written from the rules in README.md. `owed` is in order.
data Model { reach: Int, next: Int, owed: List<Int> = [] }

fn Model.take_frame(edit self, first: Int, last: Int, lost: [Int]) -> List<Told> {
  var expected = List<Told>()
  if first > @next { expected.push(:missing(run(@next, first - 1))) }
  for number in @next..first { @owed.push(number) }

  for number in first..=last {
    if not lost.has(number) {
      mark = if number >= @next {
        Mark.new
      } else if @owed.has(number) {
        :recovered
      } else {
        :repeat
      }

      expected.push(:delivered(number, mark))
      @owed.retain(other => other != number)
    } else if number >= @next {
      expected.push(:missing(run(number, number)))
      @owed.push(number)
    }
  }

  expected.push(:report)
  @next = max(@next, last + 1)
  for gap in @write_off() { expected.push(:written_off(gap)) }
  expected
}

fn Model.set_reach(edit self, reach: Int) -> List<Gap> {
  @reach = reach
  @write_off()
}

fn Model.write_off(edit self) -> List<Gap> {
  oldest = @next - @reach
  runs = runs_of(@owed.filter(number => number < oldest))
  @owed.retain(number => number >= oldest)
  runs
}

fn runs_of(sorted: [Int]) -> List<Gap> {
  firsts = sorted.filter(number => not sorted.has(number - 1))
  lasts = sorted.filter(number => not sorted.has(number + 1))
  List.filled_by(firsts.size, index => run(firsts[index], lasts[index]))
}

test "in whatever order frames come, the shore agrees with the model" (
  reach: ShortReach,
  sendings: Sendings,
) {
  // The second crosses the end of the ledger's slots, and the third can reach the very last number.
  base = each(0, 9_980, 0xffff_ffff - 48)
  var shore = new_shore(reach, base + 5), model = Model { reach, next: base + 5 }
  for sending in sendings {
    (first, last, lost) = sending.numbered_from(base)
    expect told(hear(edit shore, frame_losing(first, last, lost)))
      == model.take_frame(first, last, lost)
    expect shore.owed() == model.owed.size

    asked = copy runs_of(model.owed).first_items(sending.offset / 4)
    expect reply_in(shore, 16 + sending.offset)
      == (16 + 4 * asked.size, sample_reply(shore.advice(), u32(model.next), asked))
  }
}

type Step = send(Sending) | change(ShortReach) | change_to_longest

type Steps = List<Step> where it.size <= 16

test "however the reach is changed between frames, the shore agrees with the model" (
  reach: ShortReach,
  steps: Steps,
) {
  base = each(0, 9_980, 0xffff_ffff - 48)
  var shore = new_shore(reach, base + 5), model = Model { reach, next: base + 5 }
  for step in steps {
    match step {
      :send(sending) => {
        (first, last, lost) = sending.numbered_from(base)
        expect told(hear(edit shore, frame_losing(first, last, lost)))
          == model.take_frame(first, last, lost)
      }
      :change(other) => expect written_off_by(edit shore, other) == model.set_reach(other)
      :change_to_longest => expect written_off_by(edit shore, 10_000) == model.set_reach(10_000)
    }

    asked = runs_of(model.owed)
    expect shore.owed() == model.owed.size
    expect reply_in(shore, 144).1 == sample_reply(shore.advice(), u32(model.next), asked)
  }
}

// The shore's side, which finds frames in a stream of bytes and accounts for their readings.
//
// This file has what C calls, and what each call promises. The work is in its parts, in
// src/receiver/:
//
//   finding      decides when a frame begins and ends, by the place that src/stream.stet keeps
//   settling     has a frame mended and measured once it's over
//   reporting    tells of noise, gaps, readings and frames
//   write_offs   tells of what falls out of reach, by the books in src/ledger.stet
//   vocabulary   defines the words that the claims use

part receiver/finding
part receiver/settling
part receiver/reporting
part receiver/write_offs
part receiver/vocabulary

import ./advice { History }
import ./compare
import ./damage { Damage, Length }
import ./frame { Layout, Marker, Protection, marker_size, max_frame_readings, max_frame_size }
import ./ledger { Arrival, Gap, Ledger, Mark, Reach, no_arrival }
import ./record { Reading }
import ./repair
import ./reply { Reply, compose, is_reply_of, min_reply_size, spells }
import ./rescue
import ./stream { OpenFrame, Stream }
import ./wake { Wake }
import ./window { window_size }

// A reading that passed its check.
pub data Delivery { number: u32, reading: Reading, was_repaired: Bool, mark: Mark }

// What became of a frame's readings, old ones too, and what hit it.
pub data FrameReport {
  first_number: u32,
  protection: Protection,
  intact: Size,
  repaired: Size,
  missing: Size,
  damage: Damage,
}

pub type Event =
  | reading(Delivery)
  // Readings that the buoy numbered, but that couldn't be repaired and verified. None of them has
  // been delivered or reported missing before, though a resend may still bring them.
  | missing(Gap)
  // This follows the events for the frame's readings.
  | frame(FrameReport)
  // This many bytes arrived that were part of no frame that could be found. This comes before the
  // readings of the next frame.
  | noise(Size)
  // These were owed, but the buoy no longer keeps them. This follows the report of the frame that
  // put them out of reach, or comes from the call of `set_reach` that did.
  | written_off(Gap)

pub type Receiver {
  stream: Stream,
  // The bytes of the frame that was reported last, as they were mended.
  mended: [u8; max_frame_size] = [0; max_frame_size],
  ledger: Ledger,
  wake: Wake,
  history: History,
  // Every frame's report so far. It's only for proofs, and the list is never built.
  reports: ProofOnly<List<FrameReport>> = proof_only([]),
}
  claim is_history_of(@history, @reports)
  claim if @stream.reported() is some(layout) {
    @next_number() >= layout.first_number + layout.count
  }

// `next_number` is the number of the first reading to expect, which is 0 for a new buoy. If the
// first frame starts after it, those in between are reported missing. This shore is never owed
// anything.
export fn Receiver.new(next_number: u32) -> Receiver {
  claim result.is_fresh(next_number, 0)

  Receiver.start(next_number, 0)
}

// Starts a shore that remembers the missing readings which the buoy still has. `reach` is how many
// of its latest readings the buoy keeps. Returns none unless that's from 1 to `max_reach`.
export fn Receiver.with_reach(next_number: u32, reach: Int) -> Receiver? {
  claim (result is not none) == (1 <= reach <= 10_000)
  claim if result is some(receiver) { receiver.is_fresh(next_number, reach) }

  if reach == 0 { return none }

  Receiver.start(next_number, try Reach.of(reach))
}

fn Receiver.start(next_number: u32, reach: Reach) -> Receiver {
  Receiver {
    stream: Stream.new(),
    ledger: Ledger.new(next_number, reach),
    wake: Wake.new(),
    history: History.new(),
  }
}

// Returns one past the highest number in any frame that was reported, or the number given to
// `Receiver.new` if that's higher. Save it, to give to the next `Receiver.new`. A reading that's
// numbered below it is delivered if it passes its check, as recovered or a repeat, but never
// reported missing.
export fn Receiver.next_number(self) -> u32 { @ledger.next_number }

// Returns how many readings are owed. One is owed once it's been reported missing and the next
// number has passed it, until it's recovered or written off.
export fn Receiver.owed(self) -> Size { @ledger.owed_count() }

// Gives the shore a new reach, and calls `on_event` for each run of owed readings that this writes
// off. A longer reach doesn't bring back any that were written off before. Returns false, and does
// nothing, unless the reach is from 1 to `max_reach` and the shore was started with one. `on_event`
// mustn't use this receiver.
export fn Receiver.set_reach(edit self, reach: Int, on_event: fn(Event)) -> Bool {
  claim result == (1 <= reach <= 10_000 and (old @ledger).reach > 0)

  // A refused change reports nothing and leaves the shore as it was, and so does the same reach.
  claim if not result or reach == (old @ledger).reach {
    identical(self, old self) and tell never called
  }

  // It touches only the books, so the advice and a frame that's half heard are as they were.
  claim identical(self, Receiver { ..old self, ledger: @ledger })
  claim @next_number() == (old self).next_number()

  // The owed readings that are beyond the new reach are written off, and the rest stay owed.
  claim if result {
    @ledger.reach == reach and every number: u32 {
      has_closed(number) == (old @ledger).drops(reach, number)
        and @ledger.is_owed(number)
          == ((old @ledger).is_owed(number) and number >= @next_number() - reach)
    }
  }

  // It reports nothing else. The runs are whole, and come lowest first.
  claim before tell(event, _) {
    event is :written_off(run) and run.count > 0 and every number: u32 {
      if has_closed(number) { number + 1 < run.first_number }
    }
  }

  // As in `feed`, no reading is dropped in silence, and none that was closed is ever awaited again.
  claim every number: u32 { @ledger.awaits(number) == is_still_open(old @ledger, number) }
  claim before tell(event, _) { fits_books(event, old @ledger) }

  if reach == 0 or @ledger.reach == 0 { return false }
  new_reach = Reach.of(reach) else return false

  report_write_offs(@ledger, no_arrival, new_reach, on_event)
  @ledger.set_reach(new_reach)
  true
}

// Returns the protection that the buoy should use next, going by the last `advice_frames` frames.
export fn Receiver.advice(self) -> Protection {
  spec recent = @reports[max(@reports.size - 32, 0)..]

  // It covers each recent frame's bursts with a quarter to spare, and more than any protection that
  // lost a reading, or else it's the most there is.
  claim result == Protection { depth: 32, parity: 64 } or every report in recent {
    4 * result.cover() >= 5 * report.damage.burst_bytes
      and (report.missing == 0 or result.cover() > report.protection.cover())
  }

  // After 32 undamaged frames it's back to the least, however bad the storm was.
  claim if every report in recent { report.missing == 0 and report.damage == Damage {} } {
    result == Protection { depth: 4, parity: 4 }
  }

  // It spends about three bytes for each burst byte of the worst frame, where a frame that lost a
  // reading counts as at least one byte more than it covered.
  claim every limit: Length {
    if every report in recent { advice.is_within(as_recorded(report), limit) } {
      result.depth * result.parity <= 3 * limit + 16
    }
  }

  @history.advice()
}

// Writes a reply for the buoy at the start of `out`, whose size is the byte budget, and returns its
// size. It holds the advice, the next number, and as many runs of owed readings as fit, lowest
// first. Returns none, and writes nothing, if the budget is under `min_reply_size`.
export fn Receiver.write_reply(self, edit out: [u8]) -> Size? {
  claim (result is none) == (out.size < 16)
  claim out[(result else 0)..] == (old out)[(result else 0)..]

  // It asks only for what's owed, and passes over nothing that is.
  claim if result is some(size) {
    any reply: Reply {
      spells(out[..size], reply)
        and reply.advice == @advice()
        and is_reply_of(reply, @ledger, out.size)
    }
  }

  claim terminates

  if out.size < min_reply_size { return none }

  composed = compose(@advice(), @ledger, out.size)
  composed.write(edit out[..composed.size()])
  composed.size()
}

// Takes the next bytes that arrived, and calls `on_event` for each thing that they settle. A frame
// is reported as soon as its last byte is in. `on_event` mustn't use this receiver.
export fn Receiver.feed(edit self, chunk: [u8], on_event: fn(Event)) {
  // No gap is silent: each number that it moves past is delivered or reported missing.
  claim are_accounted_for((old self).first_untold(), @first_untold())

  // A gap is always news. It comes after every number that this call or any before it has told of.
  claim before tell(event, _) { is_news(event, (old self).first_untold()) }
  claim has_told_only_below(@first_untold())
  claim @first_untold() >= (old self).first_untold() and @next_number() >= (old self).next_number()

  // A reading is awaited until it's delivered or written off, and never after. Only an awaited one
  // is written off or marked as new or recovered, so that happens to each number at most once.
  claim keeps_books(old @ledger, @ledger)
  claim before tell(event, _) { fits_books(event, old @ledger) }

  // If the chunk is a frame, then whatever came before it, each of its readings that passes its
  // check is delivered.
  claim every layout: Layout {
    if is_frame(chunk, layout) { are_delivered(layout, chunk) }
  }

  // Each byte is taken once and in order, however long the chunk is.
  claim Receiver.take_byte.calls.size == chunk.size
  claim before Receiver.take_byte(_, next, _) { chunk.get(Receiver.take_byte.calls.size) == next }

  for at, byte in chunk {
    invariant has_told_only_below(@first_untold())
    invariant @first_untold() >= (old self).first_untold()
      and @next_number() >= (old self).next_number()
    invariant keeps_books(old @ledger, @ledger)
    invariant if at <= window_size { @stream.window.last(at) == chunk[..at] }

    // From its head marker to its last byte, the frame stays open and in line.
    invariant every layout: Layout {
      if is_frame(chunk, layout) and marker_size <= at < chunk.size {
        @stream.open() == layout and @stream.held == at
      }
    }

    @take_byte(byte, on_event)
    prove if at + 1 <= window_size { @stream.window.last(at + 1) == chunk[..at + 1] }
    prove if marker_size <= at + 1 <= window_size {
      @stream.window.last(marker_size) == chunk[at + 1 - marker_size..at + 1]
    }

    prove every layout: Layout {
      if is_frame(chunk, layout) and at + 1 == chunk.size { are_delivered(layout, chunk) }
    } by {
      prove @stream.window.last(layout.size()) == chunk
    }
  }
}

// Reports a frame that is still waiting for its last bytes. Call it when a transmission is over.
export fn Receiver.flush(edit self, on_event: fn(Event)) {
  // Nothing before `next_number` is left unreported.
  claim are_accounted_for((old self).first_untold(), @first_untold())
  claim @first_untold() == @next_number()

  // The count never goes back, and a gap is always news, as in `feed`.
  claim @next_number() == (old self).number_after_flush()
  claim before tell(event, _) { is_news(event, (old self).first_untold()) }
  claim has_told_only_below(@first_untold())

  // It keeps the books as `feed` does, too.
  claim keeps_books(old @ledger, @ledger)
  claim before tell(event, _) { fits_books(event, old @ledger) }

  @settle(on_event)
}

// Every event goes through here, so that claims can say what the caller was told.
fn tell(event: Event, on_event: fn(Event)) { on_event(event) }

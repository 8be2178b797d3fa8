// What's done with a frame when it's over, and if more of it comes after that.

part of receiver

// Mends and reports the open frame.
fn Receiver.settle(edit self, on_event: fn(Event)) {
  claim are_accounted_for((old self).first_untold(), @first_untold())
  claim before tell(event, _) { is_news(event, (old self).first_untold()) }
  claim has_told_only_below(@first_untold())
  claim @next_number() == (old self).number_after_flush()
  claim keeps_books(old @ledger, @ledger)
  claim before tell(event, _) { fits_books(event, old @ledger) }
  claim @stream.open() is none
    and @stream.reported() == ((old @stream).open() else (old @stream).reported())
  claim if (old @stream).open() is some(layout) and (old @stream).held == layout.size() {
    are_delivered(layout, @stream.window.last(layout.size()))
  }

  // The open frame's report is what the caller is told, and what the advice will go by.
  claim if (old @stream).open() is some(layout) {
    any tell(event, _) returned _ {
      event is :frame(report)
        and @reports == old @reports + [report]
        and is_report_of(report, layout, @mended[..layout.size()])
    }
  } else {
    @reports == old @reports
  }

  :open(found) = @stream.stage else return
  layout = found.layout
  var buffer = [u8(0); max_frame_size]
  edit heard = buffer[..layout.size()]
  edit mended = @mended[..layout.size()]
  noise = reconstruct(@stream, found, edit mended, edit heard)
  report_noise(noise, edit @wake, on_event)
  damage = @wake.measure(layout, @ledger.next_number, heard, mended)
  report = report_frame(layout, heard, mended, damage, edit @ledger, on_event)
  @remember(report)
  @stream.close_frame(layout)
}

// Sets `mended` to the open frame as it was sent, as far as that can be told, and `heard` to what
// arrived in the place of each of its bytes. Returns how much unreported noise came before it.
fn reconstruct(stream: Stream, found: OpenFrame, edit mended: [u8], edit heard: [u8]) -> Size {
  require mended.size == found.layout.size(), heard.size == mended.size
  claim frame.has_markers(found.layout, mended)
  claim if stream.held == mended.size {
    repair.keeps_survivors(found.layout, stream.window.last(mended.size), mended)
  }

  held = min(stream.held, mended.size)
  rescue.recover(found.layout, stream.window, held, stream.since_tail, edit mended)
  (noise, arrived) = stream.locate(found, mended)
  compare.line_up(found.layout, mended, arrived, edit heard)
  noise
}

// Adds a frame's report to those that the advice goes by.
fn Receiver.remember(edit self, report: FrameReport) {
  claim @reports == old @reports + [report]
  claim identical(self, Receiver { ..old self, history: @history, reports: @reports })

  spec earlier = @history
  @history.add(report.damage, if report.missing > 0 { report.protection } else { none })
  proof history_moves_on(earlier, @history, @reports, report)  // This spares a long search.
  @reports = proof_only(@reports + [report])
}

// If a radio adds bytes, or the caller flushes too soon, a frame goes on after it was reported.
// This takes it to have begun `age` bytes ago, and delivers the readings that are new.
//
// It mends by a shorter route than `settle`, with just the parity. `settle` has already tried the
// views of the earlier markers, and each late marker gets a call of its own, so there's only one
// view to try. Nor is the frame reported again, so nothing is lined up or measured. The price is
// that a reading which is out of line with this marker too isn't searched for.
fn Receiver.look_again(edit self, layout: Layout, age: Size, on_event: fn(Event)) {
  require age <= layout.size()
  proved require layout.first_number + layout.count <= @next_number()
  claim before tell(event, _) { event is :reading(_) }
  claim has_told_only_below(layout.first_number + layout.count)
  claim @next_number() == (old self).next_number()
  claim keeps_books(old @ledger, @ledger)
  claim before tell(event, _) { fits_books(event, old @ledger) }

  var heard_buffer = [u8(0); max_frame_size], mended_buffer = [u8(0); max_frame_size]
  edit heard = heard_buffer[..layout.size()]
  edit mended = mended_buffer[..layout.size()]
  heard[..age].copy_from(@stream.window.last(age))
  mended.copy_from(heard)
  repair.mend(layout, edit mended)

  for index in 0..layout.count {
    invariant keeps_books(old @ledger, @ledger) and @next_number() == (old self).next_number()

    if layout.record(mended, index) != layout.record(@mended[..layout.size()], index)
        and deliver(layout, heard, mended, index, edit @ledger, on_event) != :missing {
      layout.set_record(edit @mended[..layout.size()], index, layout.record(mended, index))
    }
  }
}

// The words that the receiver's claims are written in. None of this is built into the library.

part of receiver

// Returns the first number that the caller has yet to hear about.
spec fn Receiver.first_untold(self) -> Int {
  if @stream.open() is some(layout) {
    max(layout.first_number, @next_number())
  } else {
    @next_number()
  }
}

// Returns what `next_number` should be once the open frame is reported.
spec fn Receiver.number_after_flush(self) -> Int {
  layout = @stream.open() else return @next_number()
  max(@next_number(), layout.first_number + layout.count)
}

spec fn Receiver.is_fresh(self, next_number: u32, reach: Int) -> Bool {
  @next_number() == next_number
    and @first_untold() == next_number
    and @reports.size == 0
    and @ledger.reach == reach
    and every number: u32 { not @ledger.is_owed(number) }
}

// Whether the caller was given each reading in `from..to`, or told that it's missing.
spec fn are_accounted_for(from: Int, to: Int) -> Bool {
  every number in from..to {
    any tell(event, _) returned _ { accounts_for(event, number) }
  }
}

spec fn accounts_for(event: Event, number: Int) -> Bool {
  match event {
    :reading(delivery) => delivery.number == number
    :missing(gap) => gap.first_number <= number < gap.first_number + gap.count
    :frame(_) | :noise(_) | :written_off(_) => false
  }
}

// Whether an event calls nothing missing that's before `first_untold`, or that this call has told
// of.
spec fn is_news(event: Event, first_untold: Int) -> Bool {
  if event is :missing(gap) {
    gap.first_number >= first_untold and has_told_only_below(gap.first_number)
  }
}

// Whether each reading that this call has delivered or reported missing is numbered below `limit`.
spec fn has_told_only_below(limit: Int) -> Bool {
  every tell(event, _) returned _ {
    match event {
      :reading(delivery) => delivery.number < limit
      :missing(gap) => gap.first_number + gap.count <= limit
      :frame(_) | :noise(_) | :written_off(_) => true
    }
  }
}

// Whether this call has delivered a reading or written it off.
spec fn has_closed(number: Int) -> Bool {
  any tell(event, _) returned _ {
    match event {
      :reading(delivery) => delivery.number == number
      :written_off(run) => run.has(number)
      :missing(_) | :frame(_) | :noise(_) => false
    }
  }
}

// Whether a reading was awaited when this call began, and hasn't been delivered or written off
// since.
spec fn is_still_open(before: Ledger, number: u32) -> Bool {
  before.awaits(number) and not has_closed(number)
}

// Whether just the readings that are still open are awaited after this call. A shore with no reach
// also stops awaiting those that it reports missing.
spec fn keeps_books(before: Ledger, after: Ledger) -> Bool {
  after.reach == before.reach and every number: u32 {
    if after.awaits(number) {
      is_still_open(before, number)
    } else {
      before.reach == 0 or not is_still_open(before, number)
    }
  }
}

// Whether an event only writes off readings that are still open, or marks just those as not
// repeats.
spec fn fits_books(event: Event, before: Ledger) -> Bool {
  match event {
    :reading(delivery) => if delivery.mark == :repeat {
      before.reach == 0 or not is_still_open(before, delivery.number)
    } else {
      is_still_open(before, delivery.number)
    }
    :written_off(run) => before.reach > 0 and every number: u32 {
      if run.has(number) { is_still_open(before, number) }
    }
    :missing(_) | :frame(_) | :noise(_) => true
  }
}

// Whether this call has delivered just the readings that aren't `lost`, and none of those is owed
// now.
spec fn has_marked(before: Ledger, after: Ledger, first_number: Int, lost: [Bool]) -> Bool {
  after.next_number == before.next_number and after.reach == before.reach and every number: u32 {
    has_closed(number) == (lost.get(number - first_number) == false)
      and after.is_owed(number) == (before.is_owed(number) and not has_closed(number))
  }
}

// Whether the bytes are as long as the frame, begin with its head marker, and have no stray one.
// Any of the other bytes may be ruined.
spec fn is_frame(bytes: [u8], layout: Layout) -> Bool {
  bytes.size == layout.size()
    and frame.read_marker(bytes[..marker_size]) == Marker { place: :head, layout }
    and every end in marker_size..=bytes.size {
      not is_stray(frame.read_marker(bytes[end - marker_size..end]), layout, end)
    }
}

// Whether a marker that ends `end` bytes into a frame doesn't belong there. Its own middle marker
// may be anywhere, since the parity can hold a copy.
spec fn is_stray(heard: Marker?, layout: Layout, end: Int) -> Bool {
  heard is some(marker)
    and (marker.layout != layout
      or (marker.place != :middle and end != layout.marker_at(marker.place) + marker_size))
}

// This doesn't call `Stream.latest_marker`, so that a mistake there can't change the claims too.
spec fn Receiver.latest_marker(self) -> Marker? {
  frame.read_marker(@stream.window.last(marker_size))
}

// Whether the caller was given each of a frame's readings that passes its check.
spec fn are_delivered(layout: Layout, bytes: [u8]) -> Bool {
  bytes.size == layout.size()
    and every index in 0..layout.count { is_delivered(layout, bytes, index) }
}

spec fn is_delivered(layout: Layout, bytes: [u8], index: Int) -> Bool {
  if layout.reading(bytes, index) is some(reading) {
    any tell(event, _) returned _ {
      event is :reading(delivery)
        and delivery.number == layout.first_number + index
        and delivery.reading == reading
    }
  }
}

spec fn is_report_of(report: FrameReport, layout: Layout, mended: [u8]) -> Bool {
  mended.size == layout.size()
    and report.first_number == layout.first_number
    and report.protection == layout.protection
    and report.missing == lost_count(layout, mended, layout.count)
}

// Returns how many of a frame's first `count` readings fail their checks.
spec fn lost_count(layout: Layout, bytes: [u8], count: Int) -> Int {
  require bytes.size == layout.size(), 0 <= count <= layout.count

  range_list(0, count).count(index => layout.reading(bytes, index) is none)
}

// Whether the history holds the last 32 reports, and nothing else.
spec fn is_history_of(history: History, reports: [FrameReport]) -> Bool {
  opaque

  every at, damage in history.recent {
    damage
      == if reports.get(reports.size - 32 + at) is some(report) {
        as_recorded(report)
      } else {
        Damage {}
      }
  }
}

// Returns what the history holds for a report.
spec fn as_recorded(report: FrameReport) -> Damage {
  least = if report.missing > 0 { report.protection.cover() + 1 } else { 0 }
  Damage { ..report.damage, burst_bytes: max(report.damage.burst_bytes, least) }
}

proof fn history_moves_on(
  before: History,
  after: History,
  reports: [FrameReport],
  report: FrameReport,
) {
  require is_history_of(before, reports)
  require after.recent[..31] == before.recent[1..], after.recent[31] == as_recorded(report)
  claim is_history_of(after, reports + [report])
}

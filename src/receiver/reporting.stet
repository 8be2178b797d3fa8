// Tells the caller of noise, gaps, readings and frames.

part of receiver

// Reports what came between the last frame and the `next`.
fn Receiver.catch_up(edit self, next: Layout, noise: Size, on_event: fn(Event)) {
  claim are_accounted_for(@next_number(), next.first_number)
  claim before tell(event, _) { is_news(event, (old self).next_number()) }
  claim has_told_only_below(next.first_number)
  claim before tell(event, _) { event is :noise(_) | :missing(_) }

  report_noise(noise, edit @wake, on_event)
  skipped = max(Int(next.first_number) - @next_number(), 0)
  if skipped > 0 {
    tell(:missing(Gap { first_number: @next_number(), count: u32(skipped) }), on_event)
  }
}

fn report_noise(size: Size, edit wake: Wake, on_event: fn(Event)) {
  claim before tell(event, _) { event is :noise(_) }

  if size == 0 { return }

  tell(:noise(size), on_event)
  wake.add_noise(size)
}

// Tells of a frame's readings, then of the frame, and then of what it puts out of reach.
fn report_frame(
  layout: Layout,
  heard: [u8],
  mended: [u8],
  damage: Damage,
  edit ledger: Ledger,
  on_event: fn(Event),
) -> FrameReport {
  require heard.size == layout.size(), mended.size == layout.size()
  spec first_new = max(layout.first_number, (old ledger).next_number)
  spec end = layout.first_number + layout.count

  claim ledger.next_number == max((old ledger).next_number, end)
  claim are_accounted_for(first_new, end) and has_told_only_below(end)
  claim before tell(event, _) { is_news(event, first_new) }
  claim are_delivered(layout, mended)
  claim keeps_books(old ledger, ledger)
  claim before tell(event, _) { fits_books(event, old ledger) }
  claim is_report_of(result, layout, mended) and result.damage == damage
  claim any tell(event, _) returned _ { event == :frame(result) }

  var lost_buffer = [false; max_frame_readings]
  edit lost = lost_buffer[..layout.count]
  report = report_readings(layout, heard, mended, damage, edit ledger, edit lost, on_event)
  tell(:frame(report), on_event)
  move_count(edit ledger, Arrival { first_number: layout.first_number, lost }, on_event)
  prove has_told_only_below(layout.first_number + layout.count)  // This spares a long search.
  report
}

// Delivers each reading of a frame, or else reports it missing, unless the count has passed it.
// `lost` is set to which of them failed their checks.
fn report_readings(
  layout: Layout,
  heard: [u8],
  mended: [u8],
  damage: Damage,
  edit ledger: Ledger,
  edit lost: [Bool],
  on_event: fn(Event),
) -> FrameReport {
  require heard.size == layout.size(), mended.size == layout.size(), lost.size == layout.count
  spec first_new = (old ledger).next_number

  claim result.intact + result.repaired + result.missing == layout.count
  claim are_accounted_for(max(layout.first_number, first_new), layout.first_number + layout.count)
  claim before tell(event, _) { is_news(event, max(layout.first_number, first_new)) }
  claim has_told_only_below(layout.first_number + layout.count)
  claim are_delivered(layout, mended)
  claim is_report_of(result, layout, mended) and result.damage == damage
  claim has_marked(old ledger, ledger, layout.first_number, lost)
  claim before tell(event, _) { fits_books(event, old ledger) }

  var intact = 0, repaired = 0, missing = 0
  for index in 0..layout.count {
    invariant has_told_only_below(layout.first_number + index)
    invariant has_marked(old ledger, ledger, layout.first_number, lost[..index])

    fate = deliver(layout, heard, mended, index, edit ledger, on_event)
    lost[index] = fate == :missing
    match fate {
      :intact => intact += 1
      :repaired => repaired += 1
      :missing => {
        number = layout.number(index)
        if number >= ledger.next_number {
          tell(:missing(Gap { first_number: number, count: 1 }), on_event)
        }

        missing += 1
      }
    }
  }

  Layout { first_number, protection, .. } = layout
  FrameReport { first_number, protection, intact, repaired, missing, damage }
}

type Fate = intact | repaired | missing

// Delivers one of a frame's readings, if it passes its check.
fn deliver(
  layout: Layout,
  heard: [u8],
  mended: [u8],
  index: Size,
  edit ledger: Ledger,
  on_event: fn(Event),
) -> Fate {
  require heard.size == layout.size(), mended.size == layout.size(), index < layout.count

  // It's new if the count hasn't passed it, recovered if it was owed, and otherwise a repeat.
  claim before tell(event, _) {
    event is :reading(delivery)
      and (delivery.mark == :new) == (delivery.number >= (old ledger).next_number)
      and (delivery.mark == :recovered) == (old ledger).is_owed(delivery.number)
  }

  reading = layout.reading(mended, index) else return :missing
  was_repaired = layout.record(mended, index) != layout.record(heard, index)
  number = layout.number(index)
  tell(:reading(Delivery { number, reading, was_repaired, mark: ledger.mark(number) }), on_event)
  if was_repaired { :repaired } else { :intact }
}

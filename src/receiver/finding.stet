// Takes the bytes one at a time, and decides when a frame begins and when it's over.
//
// It looks for a marker at every byte, even in the middle of a frame, and never skips ahead by a
// frame's size. That's what keeps a frame that was cut short from swallowing the next.

part of receiver

inline fn Receiver.take_byte(edit self, byte: u8, on_event: fn(Event)) {
  claim @stream.window.last(window_size) == (old @stream).window.last(window_size)[1..] + [byte]
  claim are_accounted_for((old self).first_untold(), @first_untold())
  claim before tell(event, _) { is_news(event, (old self).first_untold()) }
  claim has_told_only_below(@first_untold())
  claim @first_untold() >= (old self).first_untold() and @next_number() >= (old self).next_number()
  claim keeps_books(old @ledger, @ledger)
  claim before tell(event, _) { fits_books(event, old @ledger) }

  // No marker is ignored, and a head marker starts afresh.
  claim if @latest_marker() is some(marker) { @stream.is_at(marker.layout) }
  claim if @latest_marker() is some(marker) and marker.place == :head {
    @stream.open() == marker.layout and @stream.held == marker_size
  }

  // Only a stray marker can interrupt a frame, whose last byte delivers it.
  claim if (old @stream).open() is some(layout)
      and marker_size <= (old @stream).held < layout.size()
      and not is_stray(@latest_marker(), layout, (old @stream).held + 1) {
    if (old @stream).held + 1 < layout.size() {
      @stream.open() == layout and @stream.held == (old @stream).held + 1
    } else {
      are_delivered(layout, @stream.window.last(layout.size()))
    }
  }

  if @stream.make_room() is some(oldest) { report_noise(oldest, edit @wake, on_event) }

  @stream.push(byte)
  if @stream.latest_marker() is some(marker) {
    @follow(marker, on_event)
    if marker.place == :tail { @stream.pass_tail() }
  } else if @stream.is_complete() {
    @flush(on_event)
  } else if @stream.reported() is some(layout) and @stream.ends_late(layout) {
    @look_again(layout, layout.size(), on_event)
  }
}

fn Receiver.follow(edit self, marker: Marker, on_event: fn(Event)) {
  claim are_accounted_for((old self).first_untold(), @first_untold())
  claim before tell(event, _) { is_news(event, (old self).first_untold()) }
  claim has_told_only_below(@first_untold())
  claim @first_untold() >= (old self).first_untold() and @next_number() >= (old self).next_number()
  claim keeps_books(old @ledger, @ledger)
  claim before tell(event, _) { fits_books(event, old @ledger) }
  claim @stream.is_at(marker.layout)

  if @stream.is_late(marker) {
    @look_again(marker.layout, marker.end(), on_event)
    return
  }

  if @stream.is_start(marker) {
    @flush(on_event)
    noise = @stream.open_frame(marker)
    @catch_up(marker.layout, noise, on_event)
  }

  if marker.place == :tail or @stream.is_complete() { @settle(on_event) }
}

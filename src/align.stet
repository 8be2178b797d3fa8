// Lines up the bytes that arrived with their frame, and mends it.
//
// A radio can drop or add bytes, so a frame's markers may disagree on where it began. Each one
// gives a view of the frame, which is right for the bytes around that marker.

import ./frame { Layout, marker_size, max_frame_size }
import ./record { record_size }
import ./repair { keeps_survivors }
import ./window { Window, window_size }

// Fills `heard` with a frame that was taken to begin `held` bytes ago, and `mended` with its
// repair. `heard` starts as zeros, which stand for the bytes that never came. Only the last `fresh`
// bytes of the window can be the frame's own.
pub fn recover(
  layout: Layout,
  window: Window,
  held: Size,
  fresh: Size,
  edit heard: [u8],
  edit mended: [u8],
) {
  require held <= layout.size(), heard.size == layout.size(), mended.size == layout.size()
  claim if held == layout.size() { keeps_survivors(layout, window.last(held), mended) }

  heard[..held].copy_from(window.last(held))
  mended.copy_from(heard)
  repair.mend(layout, edit mended)

  // Each marker ended `since` bytes ago. `age` is when the frame began, by the last one heeded.
  var age = held
  for since in reverse 0..min(held, fresh) - marker_size + 1 {
    invariant if held == layout.size() { keeps_survivors(layout, window.last(held), mended) }

    marker = frame.read_marker(window.last(since + marker_size)[..marker_size]) else continue
    marker_age = layout.marker_at(marker.place) + marker_size + since
    if marker.layout != layout or marker_age == age { continue }

    found = found_count(layout, mended)
    later = window.last(marker_age).first_items(layout.size())
    if 0 < marker_age - held <= layout.protection.cover() {
      close_hole(layout, heard, later, edit mended)
    }

    realign(layout, edit mended, later)
    repair.mend(layout, edit mended)

    // A middle marker that brought no reading may only be a copy that the parity happens to hold.
    if marker.place == :middle and found_count(layout, mended) == found { continue }

    with_sent(layout, mended, sent => splice(edit heard, later, max(marker_age - age, 0), sent))
    age = marker_age
  }

  if frame.read_marker(window.last(marker_size)) is none {
    splice_parity(layout, edit heard, window.last(min(age, layout.size())), mended)
  }

  if fresh < held {
    with_sent(layout, mended, sent => for at in 0..held - fresh { heard[at] = ~sent[at] })
  }
}

// A burst dropped bytes, and it began somewhere in the first record that's lost in `heard`. What
// came before it is there, and what came after is in `later`. This tries each place for its start.
fn close_hole(layout: Layout, heard: [u8], later: [u8], edit mended: [u8]) {
  require heard.size == layout.size(), mended.size == layout.size(), later.size <= layout.size()
  claim keeps_survivors(layout, old mended, mended)

  var buffer = [u8(0); max_frame_size]
  edit trial = buffer[..layout.size()]
  trial[..later.size].copy_from(later)
  start = marker_size + record_size * (repair.first_lost(layout, heard) else return)
  for at in start..start + record_size {
    if repair.is_whole(layout, mended) { return }
    trial[..at].copy_from(heard[..at])

    // The markers say how many bytes the burst dropped, but not how many more it garbled.
    if repair.fill_hole(layout, edit trial, at, at + layout.protection.cover()) {
      realign(layout, edit mended, trial)
    }
  }
}

// Takes from a later view whatever isn't known to be in line already.
fn realign(layout: Layout, edit bytes: [u8], later: [u8]) {
  require bytes.size == layout.size(), later.size <= bytes.size
  claim keeps_survivors(layout, old bytes, bytes)

  aligned = aligned_size(layout, bytes)
  if aligned < later.size { bytes[aligned..later.size].copy_from(later[aligned..]) }

  for index in 0..layout.count {
    at = marker_size + index * record_size
    if later.slice(at, at + record_size) is some(other)
        and layout.reading(bytes, index) is none
        and record.open(other, layout.number(index)) is not none {
      bytes[at..at + record_size].copy_from(other)
    }
  }
}

// Returns how much of the start of a frame is known to be in line.
fn aligned_size(layout: Layout, bytes: [u8]) -> Size {
  require bytes.size == layout.size()
  claim result <= bytes.size
  claim every index in 0..layout.count {
    layout.reading(bytes, index) is none or 34 + 20 * index <= result
  }

  middle_at = layout.marker_at(:middle)
  if frame.read_marker(bytes[middle_at..middle_at + marker_size]) is not none {
    return middle_at + marker_size
  }

  for index in reverse 0..layout.count {
    if layout.reading(bytes, index) is not none { return marker_size + (index + 1) * record_size }
  }

  marker_size
}

// Returns how many of a frame's records pass their checks.
fn found_count(layout: Layout, bytes: [u8]) -> Size {
  require bytes.size == layout.size()

  var count = 0
  for index in 0..layout.count { count += Int(layout.reading(bytes, index) is not none) }
  count
}

// Switches `heard` over to a later view, at the place that agrees best with what was sent. So the
// bytes that only slipped aren't counted as damage, and the `dropped` ones are.
fn splice(edit heard: [u8], later: [u8], dropped: Size, sent: [u8]) {
  require heard.size == sent.size, later.size <= sent.size <= max_frame_size

  // `gain` is how many more bytes would be right if the switch came after `at`, and not at `best`.
  var best = 0, gain = 0
  for at in 0..later.size - dropped {
    gain += Int(heard[at] == sent[at]) - Int(later[at + dropped] == sent[at + dropped])
    if gain >= 0 { (best, gain) = (at + 1, 0) }
  }

  for at in best..later.size {
    heard[at] = if at - best < dropped { ~sent[at] } else { later[at] }
  }
}

// Bytes that are added to the parity leave no marker to go by, since the tail is still to come. So
// this goes by the last bytes that arrived, at each place where they were sent.
fn splice_parity(layout: Layout, edit heard: [u8], arrived: [u8], mended: [u8]) {
  require heard.size == layout.size(), mended.size == layout.size(), arrived.size <= layout.size()

  with_sent(layout, mended, sent => {
    for end in layout.marker_at(:middle) + marker_size..arrived.size {
      later = arrived.last_items(end)
      if later[end - marker_size..] == sent[end - marker_size..end] {
        splice(edit heard, later, 0, sent)
      }
    }
  })
}

// Lets `use` see a mended frame with the markers and the parity that it must have had.
inline fn with_sent(layout: Layout, mended: [u8], use: fn([u8])) {
  require mended.size == layout.size()

  var buffer = [u8(0); max_frame_size]
  edit sent = buffer[..layout.size()]
  sent.copy_from(mended)
  frame.enclose(layout, edit sent)
  use(sent)
}

// Lines up the bytes that arrived with their frame, and mends it.
//
// A radio can drop or add bytes, so a frame's markers may disagree on where it began. Each one
// gives a view of the frame, which is right for the bytes around that marker.

import ./frame { Layout, marker_size, max_frame_size }
import ./record { record_size }
import ./repair { keeps_survivors }
import ./window { Window, window_size }

// Fills `heard` with a frame that was taken to begin `held` bytes ago, and `mended` with its
// repair. `heard` starts as zeros, which stand for the bytes that never came.
pub fn recover(layout: Layout, window: Window, held: Size, edit heard: [u8], edit mended: [u8]) {
  require held <= layout.size(), heard.size == layout.size(), mended.size == layout.size()
  claim if held == layout.size() { keeps_survivors(layout, window.last(held), mended) }

  heard[..held].copy_from(window.last(held))
  mended.copy_from(heard)
  repair.mend(layout, edit mended)

  var age = held
  for since in reverse 0..held - marker_size + 1 {
    invariant if held == layout.size() { keeps_survivors(layout, window.last(held), mended) }

    marker = frame.read_marker(window.last(since + marker_size)[..marker_size]) else continue
    marker_age = layout.marker_at(marker.place) + marker_size + since
    if marker.layout != layout or marker_age == age { continue }

    // The parity can hold a copy of the middle marker, so one is only heeded if it may be of use.
    if marker.place == :middle and repair.is_whole(layout, mended) { continue }

    later = window.last(marker_age).first_items(layout.size())
    dropped = marker_age - age
    if 0 < dropped <= layout.protection.cover() {
      close_hole(layout, heard, later, dropped, edit mended)
    }

    realign(layout, edit heard, later)
    realign(layout, edit mended, later)
    repair.mend(layout, edit mended)
    age = marker_age
  }
}

// Bytes were dropped somewhere in the first record that's out of line in `heard`. What came before
// them is there, and what came after is in `later`. This tries each place for the hole.
fn close_hole(layout: Layout, heard: [u8], later: [u8], dropped: Size, edit mended: [u8]) {
  require heard.size == layout.size(), mended.size == layout.size(), later.size <= layout.size()
  require dropped <= layout.protection.cover()
  claim keeps_survivors(layout, old mended, mended)

  var buffer = [u8(0); max_frame_size]
  edit trial = buffer[..layout.size()]
  trial[..later.size].copy_from(later)
  aligned = aligned_size(layout, heard)
  for at in aligned..min(aligned + record_size, layout.marker_at(:middle)) {
    if repair.is_whole(layout, mended) { return }
    trial[..at].copy_from(heard[..at])
    if repair.fill_hole(layout, edit trial, at, at + dropped) {
      realign(layout, edit mended, trial)
    }
  }
}

// Takes from a later view whatever isn't known to be in line already.
fn realign(layout: Layout, edit bytes: [u8], later: [u8]) {
  require bytes.size == layout.size(), later.size <= bytes.size
  claim keeps_survivors(layout, old bytes, bytes)

  aligned = aligned_size(layout, bytes)
  if aligned < later.size { bytes[aligned..later.size].copy_from(later[aligned..]) }

  for index in 0..layout.count {
    at = marker_size + index * record_size
    if later.slice(at, at + record_size) is some(other)
        and layout.reading(bytes, index) is none
        and record.open(other, layout.number(index)) is not none {
      bytes[at..at + record_size].copy_from(other)
    }
  }
}

// Returns how much of the start of a frame is known to be in line.
fn aligned_size(layout: Layout, bytes: [u8]) -> Size {
  require bytes.size == layout.size()
  claim result <= bytes.size
  claim every index in 0..layout.count {
    layout.reading(bytes, index) is none or 34 + 20 * index <= result
  }

  middle_at = layout.marker_at(:middle)
  if frame.read_marker(bytes[middle_at..middle_at + marker_size]) is not none {
    return middle_at + marker_size
  }

  for index in reverse 0..layout.count {
    if layout.reading(bytes, index) is not none { return marker_size + (index + 1) * record_size }
  }

  marker_size
}

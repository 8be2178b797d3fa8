// Finds the records of a frame that has slipped, among the views that its markers give.
// src/rescue.stet says what a view is, and when each of these is tried.

import ./frame { Layout, marker_size, max_frame_size, record_at }
import ./record { record_size }
import ./repair { furthest_stray, keeps_survivors }

// A burst dropped bytes, and it began somewhere in the first record that's lost in `heard`. What
// came before it is there, and what came after is in `later`. This tries each place for its start.
pub fn close_hole(layout: Layout, heard: [u8], later: [u8], edit mended: [u8]) {
  require heard.size == layout.size(), mended.size == layout.size(), later.size <= layout.size()
  claim keeps_survivors(layout, old mended, mended)

  var buffer = [u8(0); max_frame_size]
  edit trial = buffer[..layout.size()]
  trial[..later.size].copy_from(later)
  start = record_at(repair.first_lost(layout, heard) else return)
  for at in start..start + record_size {
    if repair.is_whole(layout, mended) { return }
    trial[..at].copy_from(heard[..at])

    // The markers say how many bytes the burst dropped, but not how many more it garbled.
    if repair.fill_hole(layout, edit trial, at, at + layout.protection.cover()) {
      realign(layout, edit mended, trial)
    }
  }
}

// Takes from a later view whatever isn't known to be in line already.
pub fn realign(layout: Layout, edit bytes: [u8], later: [u8]) {
  require bytes.size == layout.size(), later.size <= bytes.size
  claim keeps_survivors(layout, old bytes, bytes)

  aligned = aligned_size(layout, bytes)
  if aligned < later.size { bytes[aligned..later.size].copy_from(later[aligned..]) }

  for index in 0..layout.count {
    if layout.reading(bytes, index) is none
        and find_record(layout, later, index, 0) is some(other) {
      layout.set_record(edit bytes, index, other)
    }
  }
}

// Records that lie between two slips are in line with no marker. This takes those that are close to
// their places in `view`, and returns whether there were any. Each has to be in line with a
// neighbor that passes its check too, so trying many places doesn't give a wrong one more chances.
pub fn gather_strays(layout: Layout, edit bytes: [u8], view: [u8]) -> Bool {
  require bytes.size == layout.size()
  claim keeps_survivors(layout, old bytes, bytes)

  var has_found = false
  for index in 0..layout.count {
    if layout.reading(bytes, index) is not none { continue }

    for slip in -furthest_stray..=furthest_stray {
      stray = find_record(layout, view, index, slip) else continue
      if (find_record(layout, view, index - 1, slip)
            else find_record(layout, view, index + 1, slip))
          is not none {
        layout.set_record(edit bytes, index, stray)
        has_found = true
        break
      }
    }
  }

  has_found
}

// Returns a record that's `slip` bytes past its place in a view, if it passes its check.
fn find_record(layout: Layout, view: [u8], index: Int, slip: Int) -> [u8]? {
  require -furthest_stray <= slip <= furthest_stray

  if not 0 <= index < layout.count { return none }

  at = record_at(index) + slip
  found = try view.slice(at, at + record_size)
  if record.open(found, layout.number(index)) is none { none } else { found }
}

// Returns how much of the start of a frame is known to be in line.
fn aligned_size(layout: Layout, bytes: [u8]) -> Size {
  require bytes.size == layout.size()
  claim result <= bytes.size
  claim every index in 0..layout.count {
    layout.reading(bytes, index) is none or 34 + 20 * index <= result
  }

  middle_at = layout.marker_at(:middle)
  if frame.read_marker(bytes[middle_at..middle_at + marker_size]) is not none {
    return middle_at + marker_size
  }

  for index in reverse 0..layout.count {
    if layout.reading(bytes, index) is not none { return record_at(index + 1) }
  }

  marker_size
}

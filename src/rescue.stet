// The map of mending: which rescues are tried on a frame, and in what order.
//
// A radio can drop or add bytes, so a frame's markers may disagree on where it began. Each one
// gives a view of the frame, which is right for the bytes around that marker. The first view is
// that of the marker which found the frame.
//
// No rescue changes a record that passes its check, so each only has what the others left to do.
//
// 1. `repair.mend` uses the parity on the first view. That's all that garbled bytes need, so most
//    frames need nothing more.
// 2. Each marker that shows a slip gives a later view. They're taken as they came, so that what's
//    known to be in line grows from the start of the frame.
//    a. `align.close_hole` joins the first view to this one, if bytes were dropped. It comes first
//       because it mends the whole of a covered burst, and b to d then have no record to find.
//    b. `align.realign` takes this view's records and its parity.
//    c. `align.gather_strays` takes the records that are nearly in line with it.
//    d. `repair.mend` comes after those, since each record that they find spares some parity.
// 3. `align.gather_strays` looks near the first view too, and the parity is tried on what it finds.
// 4. `stretch.mend` is for parity that has slipped itself. It's last because it's much the slowest,
//    and because the fewer records are lost, the shorter a stretch will do.
//
// Then src/compare.stet lines up what arrived with the mended frame, and src/damage.stet measures
// the difference. Neither changes a reading.

import ./align
import ./frame { Layout, marker_size, max_frame_size }
import ./repair { keeps_survivors }
import ./stretch
import ./window { Window }

// Fills `mended` with the repair of a frame that was taken to begin `held` bytes ago, and with the
// markers and the parity that go with its records. It heeds the markers in the last `fresh` bytes.
pub fn recover(layout: Layout, window: Window, held: Size, fresh: Size, edit mended: [u8]) {
  require held <= layout.size(), mended.size == layout.size()
  claim if held == layout.size() { keeps_survivors(layout, window.last(held), mended) }
  claim frame.has_markers(layout, mended)

  // Zeros stand for the bytes that never came.
  var buffer = [u8(0); max_frame_size]
  edit first = buffer[..layout.size()]
  first[..held].copy_from(window.last(held))
  mended.copy_from(first)
  repair.mend(layout, edit mended)

  // Each marker ended `since` bytes ago. `age` is when the frame began, by the last one heeded.
  var age = held, has_slipped = false
  for since in reverse 0..min(held, fresh) - marker_size + 1 {
    invariant if held == layout.size() { keeps_survivors(layout, window.last(held), mended) }

    marker = frame.read_marker(window.last(since + marker_size)[..marker_size]) else continue
    marker_age = marker.end() + since
    if marker.layout != layout or marker_age == age { continue }

    later = window.last(marker_age).first_items(layout.size())
    if 0 < marker_age - held <= layout.protection.cover() {
      align.close_hole(layout, first, later, edit mended)
    }

    align.realign(layout, edit mended, later)
    _ = align.gather_strays(layout, edit mended, later)
    repair.mend(layout, edit mended)
    (age, has_slipped) = (marker_age, true)
  }

  if align.gather_strays(layout, edit mended, first) { repair.mend(layout, edit mended) }

  // Bytes that are added to the parity leave no marker to go by, since the tail is still to come.
  if has_slipped or frame.read_marker(first[layout.marker_at(:tail)..]) is none {
    stretch.mend(layout, edit mended, window.last(held))
    if age != held { stretch.mend(layout, edit mended, window.last(age)) }
  }

  frame.enclose(layout, edit mended)
}

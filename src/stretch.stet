// Mends records from parity that has slipped.
//
// Such parity is of no use as a whole, and more of it would only meet more slips. But a few records
// can be rebuilt from any short stretch of it that has no slip inside.

import ./frame { Layout, Marker, Protection, marker_size, max_frame_size }
import ./reed_solomon { max_codeword_size }
import ./repair { furthest_stray, keeps_survivors }

// A stretch has this many more bytes than the records need, to show whether it's in line. So trying
// many doesn't give a wrong record that many chances to pass its check.
const spare_size = 4

// Looks for a stretch that's close to its place in `view`, and rebuilds the lost records from it.
pub fn mend(layout: Layout, edit bytes: [u8], view: [u8]) {
  require bytes.size == layout.size()
  claim keeps_survivors(layout, old bytes, bytes)

  if repair.is_whole(layout, bytes) { return }

  (middle_at, tail_at) = (layout.marker_at(:middle), layout.marker_at(:tail))
  parity_at = middle_at + marker_size
  var buffer = [u8(0); max_frame_size], is_unknown = [false; max_frame_size]
  edit trial = buffer[..bytes.size]
  trial.copy_from(bytes)
  trial[middle_at..parity_at].copy_from(Marker { place: :middle, layout }.bytes())
  repair.mark_lost(layout, bytes, edit is_unknown[..bytes.size], true)

  size = size_to_rebuild(is_unknown[marker_size..middle_at], layout.protection)
  for at in parity_at..=tail_at - size by layout.protection.depth {
    is_unknown[parity_at..tail_at].fill(true)
    is_unknown[at..at + size].fill(false)
    for slip in -furthest_stray..=furthest_stray {
      stretch = view.slice(at + slip, at + slip + size) else continue

      // A stuck radio's bytes are the same at every slip, and zeros are slow to rule out.
      if slip > -furthest_stray and stretch == trial[at..at + size] { continue }

      trial[at..at + size].copy_from(stretch)
      if repair.fill_in(
        edit trial[marker_size..tail_at],
        layout.protection,
        is_unknown[marker_size..tail_at],
      ) {
        repair.adopt(layout, edit bytes, trial)
        if repair.is_whole(layout, bytes) { return }
      }
    }
  }
}

// Each codeword needs a byte of parity for each of its unknown bytes, and they all get as many.
fn size_to_rebuild(is_unknown: [Bool], protection: Protection) -> Size {
  require is_unknown.size <= max_frame_size

  depth = Int(protection.depth)
  var most = 0
  for lane in 0..depth {
    var count = 0
    for i in 0..max_codeword_size { count += Int(is_unknown.get(lane + i * depth) == true) }
    most = max(most, count)
  }

  (most + spare_size.ceil_div(depth)) * depth
}

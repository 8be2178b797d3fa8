// Measures the bursts that hit a frame.

import ./frame { Layout, marker_size, max_frame_size }
import ./repair

// A ruined byte can be right by luck, and a radio that's stuck at zero leaves a calm reading's
// zeros as they were. So it takes more good bytes than this to end a burst.
const longest_lull = 16

// A burst is taken to cross an edge if it ruined any of this many bytes beside it. Going by one
// byte would miss one crossing in 256, and going by more would spend battery on those that stop
// short.
const edge_size = 2

// A burst is followed back into earlier frames for this many bytes, which is more than any
// protection covers.
pub type Carried = Int where 0 <= it <= max_frame_size

pub type Length = Int where 0 <= it <= 2 * max_frame_size

// The damage to a frame. It's exact if bytes were only garbled, and the frame kept its last marker
// and all its readings. Otherwise, as where bytes were dropped or added, it's an estimate, which
// usually errs on the high side for a single burst. A burst that began before the frame has its
// whole length here, and so does one that took the frames just before it.
pub data Damage {
  // How many of the frame's own bytes were wrong, or never came.
  ruined_bytes: Length = 0,
  bursts: Length = 0,
  // The lengths of all the bursts, added up.
  burst_bytes: Length = 0,
  longest_burst: Length = 0,
}

// `unfinished` is the length of a burst that was still going at the end of the frame, or 0.
pub data Survey { damage: Damage, unfinished: Carried }

// Compares a frame as it was heard with its mended records, and the markers and the parity that go
// with them. A burst had been going for `carried` bytes when the frame began.
pub fn survey(layout: Layout, heard: [u8], mended: [u8], carried: Carried) -> Survey {
  require heard.size == layout.size(), mended.size == layout.size()
  proved require frame.has_markers(layout, mended)

  var is_ruined = [false; max_frame_size]
  mark_ruined(layout, heard, mended, edit is_ruined[..heard.size])
  measure(is_ruined[..heard.size], carried)
}

fn mark_ruined(layout: Layout, heard: [u8], mended: [u8], edit is_ruined: [Bool]) {
  require heard.size == layout.size(), mended.size == heard.size, is_ruined.size == heard.size
  proved require frame.has_markers(layout, mended)

  // A lost record counts whole, and in any other just the bytes that were mended count.
  claim every at in 14..14 + 20 * layout.count {
    is_ruined[at] == (heard[at] != mended[at] or layout.reading(mended, (at - 14) / 20) is none)
  }

  // Where a reading is lost, nothing after the records counts if the markers there are unharmed.
  claim if not repair.is_whole(layout, mended)
      and layout.has_marker(heard, :middle)
      and layout.has_marker(heard, :tail) {
    every at in 14 + 20 * layout.count..heard.size { not is_ruined[at] }
  }

  for at, byte in heard { is_ruined[at] = byte != mended[at] }

  if repair.is_whole(layout, mended) { return }

  repair.mark_lost(layout, mended, edit is_ruined, true)

  // With a reading lost, there's no telling what the parity was. It's taken to be ruined if a burst
  // reached either side of it.
  parity_at = layout.marker_at(:middle) + marker_size
  tail_at = layout.marker_at(:tail)
  was_reached = is_ruined[parity_at - edge_size..parity_at].has(true)
    or is_ruined[tail_at..tail_at + edge_size].has(true)
  is_ruined[parity_at..tail_at].fill(was_reached)
}

fn measure(is_ruined: [Bool], carried: Carried) -> Survey {
  require is_ruined.size <= max_frame_size
  claim result.damage.ruined_bytes == is_ruined.count(is_hit => is_hit)
  claim result.damage.burst_bytes >= max(result.damage.ruined_bytes, result.damage.longest_burst)
  claim result.damage.bursts > 1 or result.damage.burst_bytes == result.damage.longest_burst

  // No ruined byte adds more than itself and a lull, so an unharmed frame adds nothing.
  claim result.damage.burst_bytes <= carried + 17 * result.damage.ruined_bytes

  // The latest burst is `start..end`.
  var start = -carried, end = 0
  var ruined_bytes = 0, bursts = Int(carried > 0), burst_bytes = carried, longest_burst = carried
  for at, is_hit in is_ruined {
    if not is_hit { continue }
    if start == end or at - end > longest_lull {
      (start, end) = (at, at)
      bursts += 1
    }

    ruined_bytes += 1
    burst_bytes += at + 1 - end
    end = at + 1
    longest_burst = max(longest_burst, end - start)
  }

  is_still_going = is_ruined.last_items(edge_size).has(true)
  Survey {
    damage: Damage { ruined_bytes, bursts, burst_bytes, longest_burst },
    unfinished: if is_still_going { min(is_ruined.size - start, max_frame_size) } else { 0 },
  }
}

// Recommends protection from the damage to recent frames.

import ./damage { Damage }
import ./frame { Protection, max_depth, max_parity }

// A burst counts until this many more frames have been reported.
export const advice_frames = 32

// What's advised when nothing has gone wrong lately. Any less depth would cost more bytes and not
// fewer, since a large batch would take more frames, each with its markers.
const calm_depth = 4
const calm_parity = 4

// The depth is chosen so that the longest burst puts this many bytes in each codeword. More would
// use up the parity that other bursts need, and fewer would make frames long enough to meet more.
const burst_share = 8

// The oldest comes first.
pub type History { recent: [Damage; advice_frames] }

pub fn History.new() -> History { History { recent: [Damage {}; advice_frames] } }

// `beaten` is the frame's protection, if it lost a reading.
pub fn History.add(edit self, damage: Damage, beaten: Protection?) {
  // Damage to the parity of such a frame can't always be seen, but there was more than it covered.
  least = if beaten is some(protection) { protection.cover() + 1 } else { 0 }
  @recent.copy_items(1, 0, advice_frames - 1)
  @recent[advice_frames - 1] = Damage { ..damage, burst_bytes: max(damage.burst_bytes, least) }
}

pub fn History.advice(self) -> Protection {
  var longest = 0, bytes = 0, bursts = 1
  for damage in @recent {
    longest = max(longest, damage.longest_burst)
    bytes = max(bytes, damage.burst_bytes)
    bursts = max(bursts, damage.bursts)
  }

  for depth in longest.ceil_div(burst_share).clamp(calm_depth, max_depth)..=max_depth {
    // At worst, each burst leaves its odd bytes in the same codeword.
    wrong = (bytes + bursts * (depth - 1)) / depth

    // The next wave may be a quarter as large again.
    parity = max(2 * (wrong + wrong.ceil_div(4)), calm_parity)
    if parity <= max_parity { return Protection { depth: u8(depth), parity: u8(parity) } }
  }

  Protection { depth: max_depth, parity: max_parity }
}

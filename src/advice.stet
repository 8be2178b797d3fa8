// Recommends protection from the damage to recent frames.

import ./damage { Damage, Length }
import ./frame { Protection, max_depth }
import ./reed_solomon { max_parity }

// A burst counts until this many more frames have been reported.
export const advice_frames = 32

// What's advised when nothing has gone wrong lately. Any less depth would cost more bytes and not
// fewer, since a large batch would take more frames, each with its markers.
const calm_depth = 4
const calm_parity = 4

// The depth is chosen so that the longest burst puts this many bytes in each codeword. More would
// use up the parity that other bursts need, and fewer would make frames long enough to meet more.
const burst_share = 8

// The oldest comes first.
pub type History { pub readonly recent: [Damage; advice_frames] }

pub fn History.new() -> History { History { recent: [Damage {}; advice_frames] } }

// `beaten` is the frame's protection, if it lost a reading.
pub fn History.add(edit self, damage: Damage, beaten: Protection?) {
  // Only the oldest frame is forgotten, and no damage is played down.
  claim @recent[..31] == (old @recent)[1..]
  claim @recent[31].longest_burst == damage.longest_burst and @recent[31].bursts == damage.bursts
  claim @recent[31].burst_bytes >= damage.burst_bytes
  claim if beaten is some(protection) {
    @recent[31].burst_bytes > protection.cover()
  } else {
    @recent[31] == damage
  }

  // Damage to the parity of such a frame can't always be seen, but there was more than it covered.
  least = if beaten is some(protection) { protection.cover() + 1 } else { 0 }
  @recent.copy_items(1, 0, advice_frames - 1)
  @recent[advice_frames - 1] = Damage { ..damage, burst_bytes: max(damage.burst_bytes, least) }
}

pub fn History.advice(self) -> Protection {
  // It covers all of any recent frame's bursts, with a quarter to spare, or is the most there is.
  claim every damage in @recent {
    4 * result.cover() >= 5 * damage.burst_bytes or result == Protection { depth: 32, parity: 64 }
  }

  // It spares the battery in calm weather.
  claim if @recent.all(damage => damage == Damage {}) {
    result == Protection { depth: 4, parity: 4 }
  }

  // It spends about three bytes for each burst byte of the worst frame, however many bursts those
  // came in.
  claim every limit: Length {
    if every damage in @recent { is_within(damage, limit) } {
      result.depth * result.parity <= 3 * limit + 16
    }
  }

  var longest = 0, bytes = 0
  for at, damage in @recent {
    invariant every earlier in @recent[..at] { earlier.burst_bytes <= bytes }
    invariant every limit: Length {
      if every each in @recent { is_within(each, limit) } { longest <= limit and bytes <= limit }
    }

    longest = max(longest, damage.longest_burst)
    bytes = max(bytes, damage.burst_bytes)
  }

  least_depth = longest.ceil_div(burst_share).clamp(calm_depth, max_depth)
  for depth in least_depth..max_depth + 1 {
    // It only goes deeper when a codeword would get more than the most parity allows for.
    invariant depth == least_depth or bytes > 25 * (depth - 1)

    // The bursts are taken to fall evenly among the codewords. An allowance for each burst would
    // feed on itself, since it makes a longer frame, which meets more bursts.
    wrong = (bytes + depth - 1) / depth

    // The next wave may be a quarter as large again.
    parity = max(2 * (wrong + wrong.ceil_div(4)), calm_parity)
    if parity <= max_parity { return Protection { depth: u8(depth), parity: u8(parity) } }
  }

  Protection { depth: max_depth, parity: max_parity }
}

// Whether a frame's bursts are no longer than `limit`, singly or added up.
pub spec fn is_within(damage: Damage, limit: Int) -> Bool {
  damage.longest_burst <= limit and damage.burst_bytes <= limit
}

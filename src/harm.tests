// What the tests do to bytes on their way to the shore.

import random
import ./samples { numbers, sample_frames, weakest }

// Changes every one of the bytes.
pub fn ruin(edit bytes: [u8], edit rng: random.Rng) {
  for edit byte in bytes { byte ^= u8(1 + rng.below(255)) }
}

pub fn inverted(bytes: [u8]) -> List<u8> { bytes.map(byte => ~byte) }

pub fn inverted_at(bytes: [u8], places: [Int]) -> List<u8> {
  var heard = copy bytes
  for at in places { heard[at] = ~heard[at] }
  heard
}

pub fn hiss(size: Size) -> List<u8> { List.filled(size, u8(0x55)) }

// Returns a frame in which the readings numbered `lost` are beyond repair.
pub fn frame_losing(first: Int, last: Int, lost: [Int]) -> List<u8> {
  var bytes = sample_frames(first, last + 1 - first, weakest)
  for number in lost {
    for edit byte in bytes[14 + 20 * (number - first)..][..20] { byte = ~byte }
  }

  bytes
}

pub type Garble = static | inverse | stuck_low | stuck_high

pub fn Garble.of(self, byte: u8, edit rng: random.Rng) -> u8 {
  match self {
    :static => u8(rng.below(256))
    :inverse => ~byte
    :stuck_low => 0
    :stuck_high => 0xff
  }
}

// Returns what's heard if each of the bytes in `from..to` is dropped, garbled or spared, at random.
pub fn washed(sent: [u8], from: Size, to: Size, garble: Garble, edit rng: random.Rng) -> List<u8> {
  (drops, spares) = (rng.below(to - from + 1), rng.below(2) * rng.below(to - from + 1))
  var heard = copy sent[..from]
  for byte in sent[from..to] {
    if rng.below(to - from) < drops { continue }
    heard.push(if rng.below(to - from) < spares { byte } else { garble.of(byte, edit rng) })
  }

  heard + sent[to..]
}

pub type Fault = wrong_bytes | dropped_bytes | added_bytes | early_flush

pub type Faults = List<Fault> where it.size <= 4

// Returns what's heard of the bytes, and where the caller flushes too soon, or 0.
pub fn mangled(sent: [u8], faults: Faults, edit rng: random.Rng) -> (List<u8>, Size) {
  var heard = copy sent, flush_at = 0
  for fault in faults {
    (at, size) = (rng.below(heard.size + 1), 1 + rng.below(30))
    match fault {
      :wrong_bytes => ruin(edit heard[at..].first_items(size), edit rng)
      :dropped_bytes => heard.remove_range(at, min(at + size, heard.size))
      :added_bytes => heard = heard[..at] + rng.bytes(size) + heard[at..]
      :early_flush => flush_at = at
    }
  }

  (heard, flush_at)
}

// The numbers are few, so that frames often repeat each other, overlap and leave gaps.
pub type FewNumber = Int where 0 <= it <= 40

pub type FewCount = Int where 1 <= it <= 8

// A bit of `lost` is set for each record that's ruined. `noise` bytes come before the frame.
pub data Sending { offset: FewNumber, count: FewCount, lost: u8, noise: FewNumber }

pub type Sendings = List<Sending> where it.size <= 10

// Returns the frame's first and last numbers, and those that it loses.
pub fn Sending.numbered_from(self, base: Int) -> (Int, Int, List<Int>) {
  first = base + @offset
  lost = numbers(first, first + @count).filter(number => ((@lost >> (number - first)) & 1) == 1)
  (first, first + @count - 1, lost)
}

pub type Tries = List<(FewNumber, FewCount, Faults)> where it.size <= 6

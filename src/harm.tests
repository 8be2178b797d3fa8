// What the tests do to bytes on their way to the shore.

import random
import ./samples { numbers, sample_frames, weakest }

// Changes every one of the bytes.
pub fn ruin(edit bytes: [u8], edit rng: random.Rng) {
  for edit byte in bytes { byte ^= u8(1 + rng.below(255)) }
}

pub fn inverted(bytes: [u8]) -> List<u8> { bytes.map(byte => ~byte) }

pub fn hiss(size: Size) -> List<u8> { List.filled(size, u8(0x55)) }

// Returns a frame in which the readings numbered `lost` are beyond repair.
pub fn frame_losing(first: Int, last: Int, lost: [Int]) -> List<u8> {
  var bytes = sample_frames(first, last + 1 - first, weakest)
  for number in lost {
    for edit byte in bytes[14 + 20 * (number - first)..][..20] { byte = ~byte }
  }

  bytes
}

// The numbers are few, so that frames often repeat each other, overlap and leave gaps.
pub type FewNumber = Int where 0 <= it <= 40

pub type FewCount = Int where 1 <= it <= 8

// A bit of `lost` is set for each record that's ruined. `noise` bytes come before the frame.
pub data Sending { offset: FewNumber, count: FewCount, lost: u8, noise: FewNumber }

pub type Sendings = List<Sending> where it.size <= 10

// Returns the frame's first and last numbers, and those that it loses.
pub fn Sending.numbered_from(self, base: Int) -> (Int, Int, List<Int>) {
  first = base + @offset
  lost = numbers(first, first + @count).filter(number => ((@lost >> (number - first)) & 1) == 1)
  (first, first + @count - 1, lost)
}

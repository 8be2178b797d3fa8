// The bytes that arrived most recently, in one piece.

import ./frame { max_frame_size }

// How far back the receiver can look.
pub const window_size = 2 * max_frame_size

// The spare room means that the bytes only have to be moved down once in a while.
const buffer_size = window_size + max_frame_size

// Before anything has arrived, it holds zeros.
pub type Window { bytes: [u8; buffer_size], end: Int } where window_size <= end <= buffer_size

pub fn Window.new() -> Window { Window { bytes: [0; buffer_size], end: window_size } }

pub fn Window.push(edit self, byte: u8) {
  claim @last(window_size) == (old self).last(window_size)[1..] + [byte]

  if @end == buffer_size {
    @bytes.copy_items(buffer_size - window_size, 0, window_size)
    @end = window_size
  }

  @bytes[@end] = byte
  @end += 1
}

pub fn Window.last(self, count: Size) -> [u8] {
  require count <= window_size
  claim result.size == count

  @bytes[@end - count..@end]
}

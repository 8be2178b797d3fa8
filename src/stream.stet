// Where the shore is in the stream of bytes, and which frame the latest of them belong to.
//
// Readings that are mostly zeros make one complication. Their parity can hold a copy of the middle
// marker, and a frame that's found by the copy seems to begin later than it did. That can't be told
// until the frame is mended. So when a middle marker finds a frame, `open_frame` doesn't yet call
// the bytes before that frame noise. Later, `locate` gives the frame back those that were its own.

import ./frame { Layout, Marker, marker_size, max_frame_size }
import ./window { Window, window_size }

type Held = Int where 0 <= it <= window_size

// `in_doubt` is how many unreported bytes came before the frame, if it was found by a middle
// marker. They're noise, unless that was only a copy.
pub data OpenFrame { layout: Layout, in_doubt: Held }

pub type Stage =
  // No frame has been found yet.
  | searching
  // The held bytes begin this frame, one of whose markers has been heard.
  | open(OpenFrame)
  // This frame was reported, and no other has been found since.
  | reported(Layout)

pub type Stream {
  pub readonly window: Window,
  // How many bytes at the end of the window haven't been reported, as a frame or as noise.
  pub readonly held: Held = 0,
  // How many have come since a tail marker. No later frame is taken to have any before those.
  pub readonly since_tail: Held = 0,
  pub readonly stage: Stage = :searching,
}

pub fn Stream.new() -> Stream { Stream { window: Window.new() } }

// Returns the frame that's open.
pub fn Stream.open(self) -> Layout? {
  if @stage is :open(found) { found.layout } else { none }
}

// Returns the frame that was reported last, unless another has been found since.
pub fn Stream.reported(self) -> Layout? {
  if @stage is :reported(layout) { layout } else { none }
}

// If there's no room to hold another byte, this lets go of the oldest ones, and returns how many.
pub fn Stream.make_room(edit self) -> Size? {
  if @held < window_size { return none }

  @held -= max_frame_size
  max_frame_size
}

// This and `latest_marker` are inline because they run for every byte.
pub inline fn Stream.push(edit self, byte: u8) {
  require @held < window_size

  @window.push(byte)
  @held += 1
  @since_tail = min(@since_tail + 1, window_size)
}

// Returns the marker that the latest bytes spell.
pub inline fn Stream.latest_marker(self) -> Marker? { frame.read_marker(@window.last(marker_size)) }

// Whether a frame is open, and has had as many bytes as it should.
pub fn Stream.is_complete(self) -> Bool { @stage is :open(found) and @held >= found.layout.size() }

// Whether the latest marker begins a hearing of its frame, if it isn't late. A head always does.
pub fn Stream.is_start(self, marker: Marker) -> Bool {
  marker.place == :head or @open() != marker.layout
}

// Whether the latest marker is of the frame that was just reported. It is if that was reported
// without its tail, and too recently for another hearing to have begun.
pub fn Stream.is_late(self, marker: Marker) -> Bool {
  marker.place != :head and @reported() == marker.layout and @held < min(marker.end(), @since_tail)
}

// Whether a frame that was already reported ends only now, going by its middle marker.
pub fn Stream.ends_late(self, layout: Layout) -> Bool {
  from_middle = @window.last(layout.size() - layout.marker_at(:middle))
  frame.read_marker(from_middle[..marker_size]) == Marker { place: :middle, layout }
}

// Opens the latest marker's frame, and returns how many bytes before it are sure to be noise.
pub fn Stream.open_frame(edit self, marker: Marker) -> Size {
  before = max(@held - marker.end(), 0)
  in_doubt = if marker.place == :middle { before } else { 0 }
  @stage = :open(OpenFrame { layout: marker.layout, in_doubt })
  @held = marker.end()
  before - in_doubt
}

// Moves past a frame that has been reported.
pub fn Stream.close_frame(edit self, layout: Layout) {
  @stage = :reported(layout)
  @held = 0
}

// Moves past a tail marker. All the bytes up to it were its frame's, even if it came late.
pub fn Stream.pass_tail(edit self) { (@held, @since_tail) = (0, 0) }

// Given the open frame as it was `sent`, returns how many of the bytes in doubt were noise after
// all, and the bytes that arrived of the frame.
pub fn Stream.locate(self, found: OpenFrame, sent: [u8]) -> (Size, [u8]) {
  require sent.size == found.layout.size()

  // If a copy found the frame, it really began `late` bytes before the held ones. So those come out
  // of the noise, and go to the frame. Fewer than `late` may be in doubt, if the frame's start
  // never came, or was taken for the rest of one that was cut short.
  held = min(@held, sent.size)
  late = copy_offset(found.layout, sent, @window.last(held))
  noise = max(found.in_doubt - late, 0)
  (noise, @window.last(min(held + late, @since_tail)).first_items(sent.size))
}

// Returns how far into `sent` the bytes that `arrived` really begin. That's how far past the middle
// marker the copy that found the frame is, or 0 if it wasn't found by one.
fn copy_offset(layout: Layout, sent: [u8], arrived: [u8]) -> Size {
  require arrived.size <= sent.size == layout.size()
  claim result <= sent.size

  if arrived.starts_with(sent[..marker_size]) { return 0 }

  (middle_at, tail_at) = (layout.marker_at(:middle), layout.marker_at(:tail))
  var best = 0, most_alike = 0
  for offset in 0..tail_at - middle_at {
    if not sent[middle_at + offset..].starts_with(sent[middle_at..][..marker_size]) { continue }

    // A tail that's just where it should be leaves no doubt.
    if offset + arrived.size == sent.size and arrived.ends_with(sent[tail_at..]) { return offset }

    // Zeros would match at any of them.
    var alike = 0
    for at, byte in arrived { alike += Int(byte != 0 and sent.get(offset + at) == byte) }
    if alike > most_alike { (best, most_alike) = (offset, alike) }
  }

  best
}

// Whether this frame is the one that's open, or else the one that was just reported.
pub spec fn Stream.is_at(self, layout: Layout) -> Bool {
  @open() == layout or @reported() == layout
}

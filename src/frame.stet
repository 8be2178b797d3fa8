// The layout of a frame:
//
//   head marker     14 bytes that describe the frame
//   records         20 bytes for each reading
//   middle marker
//   parity          `depth` × `parity` bytes
//   tail marker
//
// Any one marker is enough to find the frame. With only two, a storm took both from about one frame
// in a hundred.
//
// All that's between the head and the tail is the body. Its bytes are dealt in turn to `depth`
// codewords, so a burst is shared evenly among them, and each codeword ends with its own parity.
//
// A marker has:
//
//   2 bytes   b5 0e at the head, b5 69 in the middle, and b5 f1 at the tail
//   4 bytes   the number of the first reading
//   2 bytes   how many readings there are
//   2 bytes   the depth, and then the parity
//   4 bytes   a CRC-32C of all those

import crc
import ./record { Reading, record_size }
import ./reed_solomon { Encoder, max_codeword_size, max_parity }

export const max_depth = 32
export const min_parity = 2

// How many codewords a frame is interleaved across.
pub type Depth = u8 where 1 <= it <= max_depth

// How many bytes of parity each codeword has. It takes two to correct one wrong byte.
pub type Parity = u8 where min_parity <= it <= max_parity

pub data Protection { depth: Depth, parity: Parity }

// Returns none if either number is out of range. Use it on advice that came by radio, since a call
// that's given a Protection out of range stops the program.
export fn Protection.checked(depth: u8, parity: u8) -> Protection? {
  Protection { depth: try Depth.of(depth), parity: try Parity.of(parity) }
}

pub const marker_size = 14
pub const max_body_size = max_depth * max_codeword_size

// No frame is longer than this, or has more readings.
export const max_frame_size = max_body_size + 2 * marker_size

export const max_frame_readings =
  (max_body_size - max_depth * min_parity - marker_size) / record_size

// Readings are numbered from 0, and every number is less than this.
export const number_limit = 0xffff_ffff

// Returns the length of the longest burst that's always repaired, if it's the only one in its
// frame.
export fn Protection.cover(self) -> Int { Int(@depth) * (@parity / 2) }

// Returns how many readings one frame can hold.
export fn Protection.capacity(self) -> Int {
  (Int(@depth) * (max_codeword_size - @parity) - marker_size) / record_size
}

// Returns how many bytes a frame has besides its readings' records.
export fn Protection.overhead(self) -> Int { 3 * marker_size + Int(@depth) * @parity }

// Returns the byte budget that a batch of `count` readings needs.
export fn Protection.bytes_for(self, count: u32) -> Int {
  Int(count) * record_size + Int(count).ceil_div(@capacity()) * @overhead()
}

pub type Count = Int where 1 <= it <= max_frame_readings

// What a marker says of its frame.
pub data Layout { first_number: u32, count: Count, protection: Protection }
  where count <= protection.capacity() and first_number + count <= number_limit

pub fn Layout.records_size(self) -> Int { @count * record_size }

pub fn Layout.size(self) -> Int { @records_size() + @protection.overhead() }

pub fn Layout.number(self, index: Size) -> u32 {
  require index <= @count

  u32(@first_number + index)
}

// Returns where a record starts in a frame.
pub fn record_at(index: Size) -> Int {
  claim result == 14 + 20 * index

  marker_size + index * record_size
}

// Returns one of a frame's records.
pub fn Layout.record(self, frame: [u8], index: Size) -> [u8] {
  require frame.size == @size(), index < @count

  at = record_at(index)
  frame[at..at + record_size]
}

pub fn Layout.set_record(self, edit frame: [u8], index: Size, bytes: [u8]) {
  require frame.size == @size(), index < @count, bytes.size == record_size

  at = record_at(index)
  frame[at..at + record_size].copy_from(bytes)
}

// Returns one of a frame's readings, or none if it fails its check.
pub fn Layout.reading(self, frame: [u8], index: Size) -> Reading? {
  require frame.size == @size(), index < @count

  record.open(@record(frame, index), @number(index))
}

pub table Place | signature: u16 {
  head          | 0xb50e
  middle        | 0xb569
  tail          | 0xb5f1
}

// Returns where a marker starts in the frame.
pub fn Layout.marker_at(self, place: Place) -> Int {
  match place {
    :head => 0
    :middle => marker_size + @records_size()
    :tail => @size() - marker_size
  }
}

// No burst that the protection covers can touch all three markers.
pub proof fn a_marker_survives(layout: Layout, burst_at: Int) {
  claim Place.all.any(place => {
    at = layout.marker_at(place)
    at + marker_size <= burst_at or burst_at + layout.protection.cover() <= at
  })
}

pub data Marker { place: Place, layout: Layout }

// Returns how many of its frame's bytes have come when a marker ends.
pub fn Marker.end(self) -> Int { @layout.marker_at(@place) + marker_size }

// Whether the bytes say just what the marker does, with a right check.
spec fn spells(bytes: [u8], marker: Marker) -> Bool {
  Layout { first_number, count, protection } = marker.layout
  bytes.size == 14
    and bytes[0] == 0xb5
    and bytes[1] == match marker.place {
      :head => 0x0e
      :middle => 0x69
      :tail => 0xf1
    }
    and big_endian(bytes[2..6]) == first_number
    and big_endian(bytes[6..8]) == count
    and bytes[8] == protection.depth
    and bytes[9] == protection.parity
    and big_endian(bytes[10..]) == crc.crc32c_of(0, bytes[..10])
}

pub fn Marker.bytes(self) -> [u8; marker_size] {
  claim spells(result, self)

  var bytes = [u8(0); marker_size]
  bytes.store_be16(0, @place.signature)
  bytes.store_be32(2, @layout.first_number)
  bytes.store_be16(6, u16(@layout.count))
  bytes[8] = @layout.protection.depth
  bytes[9] = @layout.protection.parity
  bytes.store_be32(10, crc.crc32c(0, bytes[..10]))
  bytes
}

// Returns none unless the bytes are an undamaged marker of a frame that could be sent. It's inline
// because the shore tries it at every byte.
pub inline fn read_marker(bytes: [u8]) -> Marker? {
  require bytes.size == marker_size
  claim if result is some(marker) { spells(bytes, marker) }
  claim every marker: Marker {
    if spells(bytes, marker) { result == marker }
  }

  place = try Place.all.first_where(each => each.signature == bytes.load_be16(0))
  if bytes.load_be32(10) != crc.crc32c(0, bytes[..10]) { return none }

  first_number = bytes.load_be32(2)
  count = try Count.of(bytes.load_be16(6))
  protection = try Protection.checked(bytes[8], bytes[9])
  if count > protection.capacity() or first_number + count > number_limit { return none }

  Marker { place, layout: Layout { first_number, count, protection } }
}

pub fn write(layout: Layout, readings: [Reading], edit frame: [u8]) {
  require readings.size == layout.count, frame.size == layout.size()

  // The frame has each reading under its number, and all three markers.
  claim every index in 0..layout.count {
    layout.record(frame, index) == record.seal(readings[index], layout.number(index))
  }

  claim has_markers(layout, frame)

  for index, reading in readings {
    invariant every earlier in 0..index {
      layout.record(frame, earlier) == record.seal(readings[earlier], layout.number(earlier))
    }

    layout.set_record(edit frame, index, record.seal(reading, layout.number(index)))
  }

  enclose(layout, edit frame)
}

pub spec fn has_markers(layout: Layout, frame: [u8]) -> Bool {
  layout.has_marker(frame, :head)
    and layout.has_marker(frame, :middle)
    and layout.has_marker(frame, :tail)
}

// Whether one of a frame's markers is just as it was sent.
pub spec fn Layout.has_marker(self, frame: [u8], place: Place) -> Bool {
  at = @marker_at(place)
  frame.size == @size() and frame[at..at + marker_size] == Marker { place, layout: self }.bytes()
}

// Writes the markers and the parity around the records that are already in `frame`.
pub fn enclose(layout: Layout, edit frame: [u8]) {
  require frame.size == layout.size()
  claim every at in 14..14 + 20 * layout.count { frame[at] == (old frame)[at] }
  claim has_markers(layout, frame)

  for place in Place.all {
    at = layout.marker_at(place)
    frame[at..at + marker_size].copy_from(Marker { place, layout }.bytes())
  }

  tail_at = layout.marker_at(:tail)
  encoder = Encoder(layout.protection.parity)

  // The markers are all in place by now.
  spec marked = frame
  for lane in 0..layout.protection.depth {
    // Only the parity changes.
    invariant every at in 0..frame.size {
      28 + 20 * layout.count <= at < tail_at or frame[at] == marked[at]
    }

    edit_codeword(
      edit frame[marker_size..tail_at],
      layout.protection.depth,
      lane,
      (edit codeword) => { encoder.encode(edit codeword) },
    )
  }
}

// Lets `change` edit one codeword of a body: the bytes at `lane`, `lane + depth` and so on.
pub inline fn edit_codeword(edit body: [u8], depth: Depth, lane: Size, change: fn(edit [u8])) {
  require lane < depth, body.size <= Int(depth) * max_codeword_size

  size = (body.size - lane + depth - 1) / depth
  var codeword = [u8(0); max_codeword_size]
  for i in 0..size { codeword[i] = body[lane + i * depth] }
  change(edit codeword[..size])
  for i in 0..size { body[lane + i * depth] = codeword[i] }
}

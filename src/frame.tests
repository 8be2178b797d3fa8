import ./samples { sample_batch }

test "a marker comes back as it was written" (marker: Marker) {
  expect read_marker(marker.bytes()) == marker
}

test "a marker with a wrong byte is refused" (marker: Marker, change: u8) {
  var bytes = marker.bytes()
  bytes[each(0..marker_size)] ^= change
  expect (read_marker(bytes) is none) == (change != 0)
}

test "a marker of an impossible frame is refused, though its check is right" {
  layout = Layout {
    first_number: 0xffff_fff0,
    count: 5,
    protection: Protection { depth: 1, parity: 2 },
  }

  var bytes = Marker { place: :head, layout }.bytes()

  // The last number, the count, the depth and the parity.
  (at, value) = each((5, 0xfb), (7, 0), (7, 12), (6, 2), (8, 0), (8, 33), (9, 1), (9, 65))
  bytes[at] = u8(value)
  bytes.store_be32(10, crc.crc32c(0, bytes[..10]))
  expect read_marker(bytes) is none
}

test "every third byte of a body of depth 3 is a codeword" {
  layout = Layout { first_number: 9, count: 4, protection: Protection { depth: 3, parity: 6 } }
  var frame = List.filled(14 + 80 + 14 + 18 + 14, u8(0))
  write(layout, sample_batch(9, 4), edit frame)

  for lane in 0..3 {
    var codeword = List<u8>()
    for at in 14 + lane..frame.size - 14 by 3 { codeword.push(frame[at]) }
    var again = copy codeword
    Encoder(6).encode(edit again)
    expect again == codeword
  }
}

test Protection.checked {
  1, 2   => Protection { depth: 1, parity: 2 }
  32, 64 => Protection { depth: 32, parity: 64 }
  0, 2   => none
  33, 2  => none
  1, 1   => none
  1, 65  => none
}

// The claims on budgets and advice are in terms of these three, so a slip here would change them
// too.
fn sizes(depth: Depth, parity: Parity) -> (Int, Int, Int) {
  protection = Protection { depth, parity }
  (protection.cover(), protection.capacity(), protection.overhead())
}

test sizes {
  1, 2   => (1, 11, 44)
  1, 21  => (10, 11, 63)
  1, 22  => (11, 10, 64)
  7, 5   => (14, 86, 77)
  32, 2  => (32, 404, 106)
  32, 64 => (1024, 304, 2090)
}

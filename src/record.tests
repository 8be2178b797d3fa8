test "a reading comes back as it was sealed" (reading: Reading, number: u32) {
  expect open(seal(reading, number), number) == reading
}

test "a reading fails under any other number" (reading: Reading, number: u32, other: u32) {
  expect (open(seal(reading, number), other) is none) == (other != number)
}

test "a change to any four neighboring bytes is caught" (reading: Reading, change: u32) {
  for at in 0..=record_size - 4 {
    var record = seal(reading, 7)
    record.store_be32(at, record.load_be32(at) ^ change)
    expect (open(record, 7) is none) == (change != 0)
  }
}

test "a silent or saturated radio isn't taken for a flat sea" {
  stuck = each(u8(0), 0xff)
  for number in 0..1000 { expect open([stuck; record_size], u32(number)) is none }
}

// Some one number gives any 20 bytes a matching check. These are the ones for a stuck radio's.
test "nor is it at the number whose check matches" {
  (stuck, number) = each((u8(0), u32(3_055_065_331)), (0xff, 3_956_977_859))
  expect checksum([stuck; reading_size], number).be_bytes() == [stuck; 4]
  expect open([stuck; record_size], number) is none
}

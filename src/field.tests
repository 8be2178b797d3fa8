// Long multiplication, a bit at a time and with no tables.
fn plain_multiply(a: u8, b: u8) -> u8 {
  var product = u32(0)
  for bit in 0..8 {
    if ((b >> bit) & 1) == 1 { product ^= u32(a) << bit }
  }

  for bit in reverse 8..16 {
    if ((product >> bit) & 1) == 1 { product ^= u32(0x11d) << (bit - 8) }
  }

  u8(product)
}

test "every product agrees with long multiplication" {
  for a in 0..256 {
    for b in 0..256 {
      expect multiply(u8(a), u8(b)) == plain_multiply(u8(a), u8(b))
    }
  }
}

test "every byte but zero has an inverse" {
  expect inverse(0) is none
  for a in 1..256 {
    expect inverse(u8(a)) is some(b) and plain_multiply(u8(a), b) == 1
  }
}

test power {
  0   => 1
  8   => 0x1d
  255 => 1
  -1  => 0x8e
}

expect evaluate([5, 0, 1], 2) == 1

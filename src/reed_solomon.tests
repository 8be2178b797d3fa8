import random

fn encoded(data: [u8], parity: ParitySize) -> List<u8> {
  var codeword = copy data
  codeword.grow_by(parity, 0)
  Encoder(parity).encode(edit codeword)
  codeword
}

// Returns the positions in a codeword, in a random order.
fn shuffled_positions(edit rng: random.Rng, size: Size) -> List<Int> {
  var positions = List.filled_by(size, at => at)
  rng.shuffle(edit positions)
  positions
}

// QR codes use the same code. This is "HELLO WORLD" at version 1, level M.
test "the parity is that of a known QR code" {
  data: List<u8> = [32, 91, 11, 120, 209, 114, 220, 77, 67, 64, 236, 17, 236, 17, 236, 17]
  expect encoded(data, 10) == data + [196, 35, 39, 119, 235, 215, 231, 226, 93, 23]
}

test "wrong bytes are corrected, up to half the parity" (seed: u32, parity: ParitySize) {
  var rng = random.new(seed)
  room = max_codeword_size - parity
  sent = encoded(rng.bytes(each(0, rng.below(room), room)), parity)

  var heard = copy sent
  wrong_count = each(rng.below(parity / 2 + 1), parity / 2)
  for at in shuffled_positions(edit rng, sent.size)[..wrong_count] {
    heard[at] ^= u8(1 + rng.below(255))
  }

  expect correct(edit heard, parity, [])
  expect heard == sent
}

test "noise is refused, or else turned into a codeword" (seed: u32, parity: ParitySize) {
  var rng = random.new(seed)
  var heard = rng.bytes(parity + rng.below(max_codeword_size - parity + 1))
  is_corrected = correct(edit heard, parity, [])
  expect not is_corrected or heard == encoded(heard[..heard.size - parity], parity)
}

test "a suspect costs half what an unknown wrong byte does" (seed: u32, parity: ParitySize) {
  var rng = random.new(seed)
  sent = encoded(rng.bytes(rng.below(max_codeword_size - parity + 1)), parity)
  positions = shuffled_positions(edit rng, sent.size)
  suspect_count = each(rng.below(parity), parity)

  // Some of the suspects are innocent.
  var heard = copy sent
  for at in positions[..suspect_count] { heard[at] ^= u8(rng.below(4)) }
  for at in positions[suspect_count..][..(parity - suspect_count) / 2] { heard[at] ^= 0x5a }

  expect correct(edit heard, parity, positions[..suspect_count].map(at => u8(at)))
  expect heard == sent
}

test "more suspects than parity are refused" {
  var heard = encoded([1, 2, 3], 2)
  expect not correct(edit heard, 2, [0, 1, 2])
}

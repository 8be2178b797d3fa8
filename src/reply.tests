import random
import ./harm { ruin }
import ./samples { calm, sample_frames, sample_reply, sample_runs, written }

// Returns a reply that asks for 6-11 and 18-23.
fn two_runs() -> List<u8> {
  runs = [Gap { first_number: 6, count: 6 }, Gap { first_number: 18, count: 6 }]
  written(sample_reply(calm, 30, runs))
}

test "a reply is read back exactly, but not after a burst" (
  advice: Protection,
  next_number: u32,
  seed: u32,
) {
  var rng = random.new(seed)
  sent = sample_reply(advice, next_number, sample_runs(edit rng, next_number))
  var bytes = written(sent)
  expect bytes.size == 16 + 4 * sent.run_count and read_reply(bytes) == sent

  ruin(edit bytes[rng.below(bytes.size)..].first_items(1 + rng.below(40)), edit rng)
  expect read_reply(bytes) is none
}

test "a reply with any one byte changed is refused" {
  expect two_runs().size == 24 and read_reply(two_runs()) is not none
  for at in 0..24 {
    for change in 1..=255 {
      var bytes = two_runs()
      bytes[at] ^= u8(change)
      expect read_reply(bytes) is none
    }
  }
}

test "a reply that's cut short or has a byte added is refused" {
  bytes = two_runs()
  for size in 0..24 {
    expect read_reply(bytes[..size]) is none and read_reply(bytes.last_items(size)) is none
  }

  for byte in 0..=255 {
    expect read_reply(bytes + [u8(byte)]) is none and read_reply([u8(byte)] + bytes) is none
  }
}

test "a frame or a stuck radio isn't a reply" {
  expect read_reply(sample_frames(0, each(1, 6), calm)) is none
  expect read_reply(List.filled(24, each(u8(0), 0xff))) is none
}

// Changes two bytes of the reply, and makes its check right again.
fn is_read_with(next_number: u32, at: Size, value: u16) -> Bool {
  var bytes = two_runs()
  bytes.store_be32(4, next_number)
  bytes.store_be16(at, value)
  bytes.store_be32(20, crc.crc32c(0, bytes[..20]))
  read_reply(bytes) is not none
}

test is_read_with {
  30, 0, 0xb50e      => false  // Another signature.
  30, 8, 1           => false  // Fewer runs than it has room for, and then more.
  30, 8, 3           => false
  30, 8, 33          => false
  30, 10, 0x0004     => false  // Advice that's out of range.
  30, 10, 0x0441     => false
  30, 12, 30         => true  // A run from number 0, and from before it.
  30, 12, 31         => false
  20_000, 12, 10_000 => true  // A run at the longest reach, and beyond it.
  20_000, 12, 10_001 => false
  30, 14, 0          => false  // An empty run.
  30, 14, 11         => true   // Runs that are apart, that touch, and that are out of order.
  30, 14, 12         => false
  30, 16, 29         => false
  30, 18, 12         => true  // A run up to the next number, and past it.
  30, 18, 13         => false
}

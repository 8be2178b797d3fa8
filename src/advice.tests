import random
import ./harm { ruin }
import ./listening { delivered, feed, reports }
import ./receiver { Receiver }
import ./samples { calm, numbers, sample_frames, strong }

fn equal_bursts(count: Length, length: Length) -> Damage {
  bytes = count * length
  Damage { ruined_bytes: bytes, bursts: count, burst_bytes: bytes, longest_burst: length }
}

fn advice_after(count: Length, length: Length) -> (Int, Int) {
  var history = History.new()
  history.add(equal_bursts(count, length), none)
  (Int(history.advice().depth), Int(history.advice().parity))
}

test advice_after {
  0, 0    => (4, 4)
  1, 1    => (4, 4)
  1, 32   => (4, 20)
  1, 33   => (5, 18)
  4, 22   => (4, 56)
  4, 25   => (4, 64)
  4, 26   => (5, 54)
  1, 40   => (5, 20)
  3, 40   => (5, 60)
  10, 1   => (4, 8)
  1, 300  => (32, 26)
  1, 800  => (32, 64)
  1, 9000 => (32, 64)
}

test "any one burst is covered with a quarter to spare, at about three bytes for each" {
  for length in 0..=1100 {
    (depth, parity) = advice_after(1, length)
    expect depth * (parity / 2) >= min(length + length.ceil_div(4), 1024)
    expect depth * parity <= 3 * length + 16
  }
}

test "the advice for several frames covers the worst of each kind" {
  var history = History.new()
  for (count, length) in [(1, 80), (12, 1), (3, 40), (0, 0)] {
    history.add(equal_bursts(count, length), none)
  }

  // The longest burst sets the depth, and the 120 bytes of another frame put 12 in each codeword.
  expect history.advice() == Protection { depth: 10, parity: 30 }
}

test "a burst is remembered for 32 frames, and then forgotten" {
  var history = History.new()
  history.add(equal_bursts(1, 200), none)
  for _ in 0..32 {
    expect history.advice().cover() >= 250
    history.add(Damage {}, none)
  }

  expect history.advice() == calm
}

test "protection that was beaten is exceeded, however little damage showed" (beaten: Protection) {
  var history = History.new()
  history.add(equal_bursts(1, 20), beaten)
  expect history.advice().cover() >= min(beaten.cover() + 1, 1024)
}

// The rest go through a shore, from the bytes that it hears to its advice.

fn advice_after_mended_burst(length: Size) -> (Int, Int) {
  var receiver = Receiver.new(0), rng = random.new(1)
  var heard = sample_frames(0, 30, Protection { depth: 32, parity: 20 })
  ruin(edit heard[50..50 + length], edit rng)
  expect delivered(feed(edit receiver, heard)) == numbers(0, 30)
  (Int(receiver.advice().depth), Int(receiver.advice().parity))
}

test advice_after_mended_burst {
  40  => (5, 20)
  300 => (32, 26)
}

type SplashLength = Int where 1 <= it <= 32

type Splashes = List<SplashLength> where it.size <= 32

test "however many bursts a frame has, the advice covers their bytes at about three for each" (
  splashes: Splashes,
  seed: u32,
) {
  var receiver = Receiver.new(0), rng = random.new(seed), at = 14
  var heard = sample_frames(0, 30, Protection { depth: 32, parity: 64 })
  for length in splashes {
    ruin(edit heard[at..at + length], edit rng)
    at += length + 17 + rng.below(30)
  }

  expect delivered(feed(edit receiver, heard)) == numbers(0, 30)
  (advised, bytes) = (receiver.advice(), splashes.sum())
  expect 4 * advised.cover() >= min(5 * bytes, 4 * 1024)
  expect Int(advised.depth) * advised.parity <= 3 * bytes + 16
}

type BurstLength = Int where 1 <= it <= 1024

test "the advice mends the same burst the next time, wherever it falls" (
  length: BurstLength,
  seed: u32,
) {
  var receiver = Receiver.new(0), rng = random.new(seed)
  var before = List<u8>(), sent = 0
  batch = each(2, 12, 150)
  while before.size < 1500 {
    before.append(sample_frames(sent, batch, receiver.advice()))
    sent += batch
  }

  at = rng.below(400)
  ruin(edit before[at..at + length], edit rng)
  _ = feed(edit receiver, before)

  var after = sample_frames(sent, batch, receiver.advice())
  ruin(edit after[rng.below(after.size - length + 1)..][..length], edit rng)
  expect delivered(feed(edit receiver, after)) == numbers(sent, sent + batch)
}

// Returns a frame that loses one reading. Nearly all its damage is in the parity, where it can't be
// seen.
fn beaten_unseen(protection: Protection, edit rng: random.Rng) -> List<u8> {
  var heard = sample_frames(0, 3, protection)
  ruin(edit heard[34..54], edit rng)
  ruin(edit heard[88..heard.size - 14], edit rng)
  heard
}

test "after a frame loses a reading, the advice covers more than that frame did" (
  protection: Protection,
  seed: u32,
) {
  var receiver = Receiver.new(0), rng = random.new(seed)
  events = feed(edit receiver, beaten_unseen(protection, edit rng))
  expect reports(events).map(report => (report.missing, report.damage.burst_bytes)) == [(1, 20)]
  expect receiver.advice().cover() >= min(protection.cover() + 1, 1024)
}

test "a lost reading raises the advice for just 32 frames, whatever noise or flushes come between" {
  var receiver = Receiver.new(0), rng = random.new(1)
  _ = feed(edit receiver, beaten_unseen(strong, edit rng))
  for number in 3..35 {
    expect receiver.advice() == Protection { depth: 4, parity: 40 }
    _ = feed(edit receiver, rng.bytes(30) + sample_frames(number, 1, strong))
    receiver.flush(_ => {})
  }

  expect receiver.advice() == calm
}

test "a strong protection that mends a small burst isn't taken for beaten" {
  var receiver = Receiver.new(0), rng = random.new(1)
  expect receiver.advice() == calm
  var heard = sample_frames(0, 3, strong)
  ruin(edit heard[40..44], edit rng)
  _ = feed(edit receiver, heard)
  expect receiver.advice() == calm
}

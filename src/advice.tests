import ./samples { calm }

fn equal_bursts(count: Length, length: Length) -> Damage {
  bytes = count * length
  Damage { ruined_bytes: bytes, bursts: count, burst_bytes: bytes, longest_burst: length }
}

fn advice_after(count: Length, length: Length) -> (Int, Int) {
  var history = History.new()
  history.add(equal_bursts(count, length), none)
  (Int(history.advice().depth), Int(history.advice().parity))
}

test advice_after {
  0, 0    => (4, 4)
  1, 1    => (4, 4)
  1, 32   => (4, 20)
  1, 33   => (5, 18)
  4, 22   => (4, 56)
  4, 25   => (4, 64)
  4, 26   => (5, 54)
  1, 40   => (5, 20)
  3, 40   => (5, 60)
  10, 1   => (4, 8)
  1, 300  => (32, 26)
  1, 800  => (32, 64)
  1, 9000 => (32, 64)
}

test "any one burst is covered with a quarter to spare, at about three bytes for each" {
  for length in 0..=1100 {
    (depth, parity) = advice_after(1, length)
    expect depth * (parity / 2) >= min(length + length.ceil_div(4), 1024)
    expect depth * parity <= 3 * length + 16
  }
}

test "the advice for several frames covers the worst of each kind" {
  var history = History.new()
  for (count, length) in [(1, 80), (12, 1), (3, 40), (0, 0)] {
    history.add(equal_bursts(count, length), none)
  }

  // The longest burst sets the depth, and the 120 bytes of another frame put 12 in each codeword.
  expect history.advice() == Protection { depth: 10, parity: 30 }
}

test "a burst is remembered for 32 frames, and then forgotten" {
  var history = History.new()
  history.add(equal_bursts(1, 200), none)
  for _ in 0..32 {
    expect history.advice().cover() >= 250
    history.add(Damage {}, none)
  }

  expect history.advice() == calm
}

test "protection that was beaten is exceeded, however little damage showed" (beaten: Protection) {
  var history = History.new()
  history.add(equal_bursts(1, 20), beaten)
  expect history.advice().cover() >= min(beaten.cover() + 1, 1024)
}

import random
import ./frame { Protection }
import ./harm { ruin }
import ./samples { sample_frame, sample_layout, strong }

// The claims on calm weather take this to mean no damage.
expect Damage {} == Damage { ruined_bytes: 0, bursts: 0, burst_bytes: 0, longest_burst: 0 }

// Measures a picture of a frame, in which # is a ruined byte.
fn measured(picture: Str, carried: Carried) -> (Int, Int, Int, Int, Int) {
  Survey { damage, unfinished } = measure(picture.bytes.map(byte => byte == '#'), carried)
  (damage.ruined_bytes, damage.bursts, damage.burst_bytes, damage.longest_burst, unfinished)
}

test measured {
  "......", 0                => (0, 0, 0, 0, 0)
  ".##.#.", 0                => (3, 1, 4, 4, 5)
  ".##.#..", 0               => (3, 1, 4, 4, 0)
  "#................#.", 0   => (2, 1, 18, 18, 19)
  "#.................###", 0 => (4, 2, 4, 3, 3)
  "##....", 50               => (2, 1, 52, 52, 0)
  "......", 50               => (0, 1, 50, 50, 0)
  "......", 1                => (0, 1, 1, 1, 0)
  "######", 50               => (6, 1, 56, 56, 56)
}

fn mend(layout: Layout, heard: [u8]) -> List<u8> {
  var mended = copy heard
  repair.mend(layout, edit mended)
  frame.enclose(layout, edit mended)
  mended
}

test "a burst is measured exactly if it's mended, and otherwise never too short" (
  seed: u32,
  protection: Protection,
) {
  var rng = random.new(seed)
  layout = sample_layout(edit rng, protection)
  var heard = sample_frame(layout)
  length = 1 + rng.below(each(protection.cover(), heard.size))
  at = rng.below(heard.size - length + 1)
  ruin(edit heard[at..at + length], edit rng)
  mended = mend(layout, heard)

  damage = survey(layout, heard, mended, 0).damage
  if repair.is_whole(layout, mended) {
    expect damage
      == Damage { ruined_bytes: length, bursts: 1, burst_bytes: length, longest_burst: length }
  } else {
    expect length <= damage.longest_burst <= length + 40 + protection.overhead()
  }
}

// Its records are at 14..214, its parity is at 228..348, and it covers 60 bytes.
const strong_layout = Layout { first_number: 0, count: 10, protection: strong }

// Ruins some runs of a frame, and returns its ruined bytes, its bursts and the longest of them.
fn surveyed(runs: [(Int, Int)]) -> (Int, Int, Int) {
  var heard = sample_frame(strong_layout), rng = random.new(1)
  for (from, to) in runs { ruin(edit heard[from..to], edit rng) }
  mended = mend(strong_layout, heard)
  expect not repair.is_whole(strong_layout, mended)
  damage = survey(strong_layout, heard, mended, 0).damage
  (damage.ruined_bytes, damage.bursts, damage.longest_burst)
}

// A lost record counts whole. The parity counts only if a burst came up to it.
test surveyed {
  [(40, 190)]             => (160, 1, 160)
  [(0, 150)]              => (154, 1, 154)
  [(60, 214)]             => (160, 1, 160)
  [(60, 226)]             => (172, 1, 172)
  [(60, 227)]             => (293, 1, 294)
  [(60, 228)]             => (294, 1, 294)
  [(60, 240)]             => (294, 1, 294)
  [(60, 362)]             => (308, 1, 308)
  [(40, 190), (300, 349)] => (281, 2, 160)
  [(40, 190), (349, 362)] => (293, 2, 160)
  [(40, 190), (350, 362)] => (172, 2, 160)
}

test "a burst that loses a reading counts no parity that it stopped short of" (
  seed: u32,
  protection: Protection,
) {
  var rng = random.new(seed)
  layout = sample_layout(edit rng, protection)
  var heard = sample_frame(layout)

  // The burst ends before the last two bytes of the middle marker, and another spoils the parity.
  parity_at = 28 + 20 * layout.count
  from = rng.below(parity_at - 2)
  to = from + 1 + rng.below(parity_at - 2 - from)
  ruin(edit heard[from..to], edit rng)
  if each(false, true) { ruin(edit heard[parity_at..heard.size - 14], edit rng) }
  mended = mend(layout, heard)

  lost = List
    .filled_by(layout.count, index => index)
    .filter(index => layout.reading(mended, index) is none)
  if lost.first() is some(first) and lost.last() is some(last) {
    damage = survey(layout, heard, mended, 0).damage
    length = max(to, 34 + 20 * last) - min(from, 14 + 20 * first)
    expect damage
      == Damage { ruined_bytes: length, bursts: 1, burst_bytes: length, longest_burst: length }
  }
}

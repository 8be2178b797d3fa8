import random
import ./frame { Protection }
import ./samples { ruin, sample_frame, sample_layout }

// Measures a picture of a frame, in which # is a ruined byte.
fn measured(picture: Str, carried: Carried) -> (Int, Int, Int, Int, Int) {
  Survey { damage, unfinished } = measure(picture.bytes.map(byte => byte == '#'), carried)
  (damage.ruined_bytes, damage.bursts, damage.burst_bytes, damage.longest_burst, unfinished)
}

test measured {
  "......", 0                => (0, 0, 0, 0, 0)
  ".##.#.", 0                => (3, 1, 4, 4, 0)
  "#................#.", 0   => (2, 1, 18, 18, 0)
  "#.................###", 0 => (4, 2, 4, 3, 3)
  "##....", 50               => (2, 1, 52, 52, 0)
  "......", 50               => (0, 1, 50, 50, 0)
  "######", 50               => (6, 1, 56, 56, 56)
}

test "a burst is measured exactly if it's mended, and otherwise never too short" (
  seed: u32,
  protection: Protection,
) {
  var rng = random.new(seed)
  layout = sample_layout(edit rng, protection)
  var heard = sample_frame(layout)
  length = 1 + rng.below(each(protection.cover(), heard.size))
  at = rng.below(heard.size - length + 1)
  ruin(edit heard[at..at + length], edit rng)
  var mended = copy heard
  repair.mend(layout, edit mended)

  damage = survey(layout, heard, mended, 0).damage
  if repair.is_whole(layout, mended) {
    expect damage
      == Damage { ruined_bytes: length, bursts: 1, burst_bytes: length, longest_burst: length }
  } else {
    expect length <= damage.longest_burst <= length + 40 + protection.overhead()
  }
}

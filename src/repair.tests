import random
import ./harm { ruin }
import ./samples { sample_frame, sample_layout, sample_reading }

// Returns the indexes of the readings that are still lost after mending. All others must be right.
fn lost_after_mending(layout: Layout, take heard: List<u8>) -> List<Int> {
  var bytes = heard, lost = List<Int>()
  mend(layout, edit bytes)
  for index in 0..layout.count {
    if layout.reading(bytes, index) is some(reading) {
      expect reading == sample_reading(layout.first_number + index)
    } else {
      lost.push(index)
    }
  }

  lost
}

test "a burst as long as the cover is mended at every offset" {
  layout = Layout { first_number: 3, count: 5, protection: Protection { depth: 7, parity: 6 } }
  var rng = random.new(1)
  for at in 0..=layout.size() - 21 {
    var heard = sample_frame(layout)
    ruin(edit heard[at..at + 21], edit rng)
    expect lost_after_mending(layout, heard).is_empty()
  }
}

test "any protection mends a burst as long as its cover" (seed: u32, protection: Protection) {
  var rng = random.new(seed)
  layout = sample_layout(edit rng, protection)
  var heard = sample_frame(layout)
  at = rng.below(heard.size - protection.cover() + 1)
  ruin(edit heard[at..at + protection.cover()], edit rng)
  expect lost_after_mending(layout, heard).is_empty()
}

test "several bursts are mended if they share the parity" {
  layout = Layout { first_number: 0, count: 40, protection: Protection { depth: 8, parity: 12 } }
  var rng = random.new(2), heard = sample_frame(layout)
  for at in [20, 333, 850] { ruin(edit heard[at..at + 16], edit rng) }
  expect lost_after_mending(layout, heard).is_empty()
}

test "a burst of any length costs only readings that it touched" (
  seed: u32,
  protection: Protection,
) {
  var rng = random.new(seed)
  layout = sample_layout(edit rng, protection)
  var heard = sample_frame(layout)
  from = rng.below(heard.size)
  to = from + 1 + rng.below(heard.size - from)
  ruin(edit heard[from..to], edit rng)
  expect lost_after_mending(layout, heard)
    .all(index => from < 34 + 20 * index and 14 + 20 * index < to)
}

// With two bytes of parity, nearly every overloaded codeword is "corrected" to a wrong one.
test "a wrong correction is never believed" {
  layout = Layout { first_number: 0, count: 11, protection: Protection { depth: 1, parity: 2 } }
  var rng = random.new(3)
  for _ in 0..500 {
    var heard = sample_frame(layout)
    ruin(edit heard[60..63], edit rng)
    expect lost_after_mending(layout, heard) == [2]
  }
}

test "a burst of nearly twice the cover is mended, if it's among the records" {
  layout = Layout { first_number: 0, count: 30, protection: Protection { depth: 10, parity: 20 } }
  var rng = random.new(4)

  // The cover is 100 bytes. These 181 touch at most ten records, which is 200.
  for at in 14..60 {
    var heard = sample_frame(layout)
    ruin(edit heard[at..at + 181], edit rng)
    expect lost_after_mending(layout, heard).is_empty()
  }
}

test "a hole is filled only where the parity puts it" {
  layout = Layout { first_number: 0, count: 5, protection: Protection { depth: 4, parity: 4 } }
  var rng = random.new(5), heard = sample_frame(layout)
  ruin(edit heard[50..58], edit rng)
  for from in 14..114 {
    var bytes = copy heard
    expect fill_hole(layout, edit bytes, from, from + 8) == (from == 50)
    expect bytes == if from == 50 { sample_frame(layout) } else { heard }
  }
}

import ./samples { sample_batch }

const light = Protection { depth: 1, parity: 4 }  // A frame holds 11 readings, and 46 more bytes.

fn packed_in(count: Size, budget: Size) -> (Size, Size) {
  var out = List.filled(budget, u8(0))
  packed = pack(sample_batch(0, count), 0, light, edit out)
  (packed.readings, packed.bytes)
}

test packed_in {
  0, 0     => (0, 0)
  1, 66    => (1, 66)
  5, 145   => (4, 126)
  5, 146   => (5, 146)
  12, 331  => (11, 266)
  12, 332  => (12, 332)
  30, 9000 => (30, 738)
}

expect packed_in(1, 65) fails :budget_too_small(66)

test "the numbers don't wrap around" {
  var out = [u8(0); 200]
  expect pack(sample_batch(0, 2), 0xffff_fffd, light, edit out).readings == 2
  expect pack(sample_batch(0, 3), 0xffff_fffd, light, edit out) fails :out_of_numbers
}

test "the frames hold the start of the batch" (count: u8, spare: u16, protection: Protection) {
  batch = sample_batch(100, count)
  var out = List.filled(protection.overhead() + 20 + spare, u8(0xaa))
  packed = pack(batch, 100, protection, edit out)

  var found = List<Reading>(), at = 0
  while at < packed.bytes {
    layout = (frame.read_marker(out[at..at + 14]) else panic("no marker")).layout
    for index in 0..layout.count {
      start = at + 14 + 20 * index
      found.push(
        record.open(out[start..start + 20], u32(100 + found.size)) else panic("no reading")
      )
    }

    at += layout.size()
  }

  expect at == packed.bytes and found == batch[..packed.readings]
  expect out[at..].all(byte => byte == 0xaa)
}

const storm = Protection { depth: 32, parity: 64 }

test afford {
  storm, 6, 9000 => storm
  storm, 6, 354  => Protection { depth: 3, parity: 64 }
  storm, 6, 164  => Protection { depth: 1, parity: 2 }
  storm, 6, 163  => none
  light, 11, 265 => Protection { depth: 1, parity: 2 }
}

// At depth 4 the batch takes three frames, each with its markers. At depth 8 it takes one.
test "a batch that only fits in deeper frames is still sent" {
  calm = Protection { depth: 4, parity: 4 }
  expect afford(calm, 100, 2058) == Protection { depth: 8, parity: 2 }
}

test "the whole batch is packed with what can be afforded" (
  wanted: Protection,
  count: u8,
  spare: u8,
) {
  var out = List.filled(Int(count) * 24 + 44 + spare, u8(0))
  protection = afford(wanted, count, out.size) else panic("the lightest protection fits")
  expect pack(sample_batch(0, count), 0, protection, edit out).readings == count
}

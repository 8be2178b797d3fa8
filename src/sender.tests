import random
import ./samples { calm, calm_frame, most, sample_batch, sample_frames, sample_reply, sample_runs }

const light = Protection { depth: 1, parity: 4 }  // A frame holds 11 readings, and 46 more bytes.

fn packed_in(count: Size, budget: Size) -> (Size, Size) {
  var out = List.filled(budget, u8(0))
  packed = pack(sample_batch(0, count), 0, light, edit out)
  (packed.readings, packed.bytes)
}

test packed_in {
  0, 0     => (0, 0)
  1, 66    => (1, 66)
  5, 145   => (4, 126)
  5, 146   => (5, 146)
  12, 331  => (11, 266)
  12, 332  => (12, 332)
  30, 9000 => (30, 738)
}

expect packed_in(1, 65) fails :budget_too_small(66)

test "the numbers don't wrap around" {
  var out = [u8(0); 200]
  expect pack(sample_batch(0, 2), 0xffff_fffd, light, edit out).readings == 2
  expect pack(sample_batch(0, 3), 0xffff_fffd, light, edit out) fails :out_of_numbers
}

test "the frames hold the start of the batch" (count: u8, spare: u16, protection: Protection) {
  batch = sample_batch(100, count)
  var out = List.filled(protection.overhead() + 20 + spare, u8(0xaa))
  packed = pack(batch, 100, protection, edit out)

  var found = List<Reading>(), at = 0
  while at < packed.bytes {
    layout = (frame.read_marker(out[at..at + 14]) else panic("no marker")).layout
    for index in 0..layout.count {
      start = at + 14 + 20 * index
      found.push(
        record.open(out[start..start + 20], u32(100 + found.size)) else panic("no reading")
      )
    }

    at += layout.size()
  }

  expect at == packed.bytes and found == batch[..packed.readings]
  expect out[at..].all(byte => byte == 0xaa)
}

test afford {
  most, 6, 9000  => most
  most, 6, 354   => Protection { depth: 3, parity: 64 }
  most, 6, 164   => Protection { depth: 1, parity: 2 }
  most, 6, 163   => none
  light, 11, 265 => Protection { depth: 1, parity: 2 }
}

// At depth 4 the batch takes three frames, each with its markers. At depth 8 it takes one.
test "a batch that only fits in deeper frames is still sent" {
  expect afford(calm, 100, 2058) == Protection { depth: 8, parity: 2 }
}

test "the whole batch is packed with what can be afforded" (
  wanted: Protection,
  count: u8,
  spare: u8,
) {
  var out = List.filled(Int(count) * 24 + 44 + spare, u8(0))
  protection = afford(wanted, count, out.size) else panic("the lightest protection fits")
  expect pack(sample_batch(0, count), 0, protection, edit out).readings == count
}

// Answers a reply that asks for 6-11 and 18-23. Returns the new readings, the resent ones and the
// frames.
fn answer_two_runs(first: Int, last: Int, sent: u32, budget: Size) -> (Size, Size, List<u8>) {
  runs = [Gap { first_number: 6, count: 6 }, Gap { first_number: 18, count: 6 }]
  held = sample_batch(first, last + 1 - first)
  var out = List.filled(budget, u8(0xaa))
  answered = answer(
    held,
    u32(first),
    sent,
    sample_reply(calm, 30, runs),
    calm,
    edit out,
  ) catch problem {
    expect out.all(byte => byte == 0xaa)
    fail problem
  }

  expect out[answered.bytes..].all(byte => byte == 0xaa)
  (answered.new_readings, answered.resent, copy out[..answered.bytes])
}

fn calm_frames(runs: [(Int, Int)], size: Size) -> List<u8> {
  frames = runs.flat_map(((first, last)) => calm_frame(first, last))
  expect frames.size == size
  frames
}

test "new readings go first, and resends take the rest of the budget" {
  expect answer_two_runs(0, 35, 30, 534) == (6, 12, calm_frames([(30, 35), (6, 11), (18, 23)], 534))
  expect answer_two_runs(0, 35, 30, 500) == (6, 10, calm_frames([(30, 35), (6, 11), (18, 21)], 494))
  expect answer_two_runs(0, 35, 30, 255) == (6, 0, calm_frames([(30, 35)], 178))
  expect answer_two_runs(0, 35, 30, 177) == (5, 0, calm_frames([(30, 34)], 158))
  expect answer_two_runs(0, 35, 30, 77) fails :cannot_pack(:budget_too_small(78))
}

test "the buoy resends only what it holds" {
  expect answer_two_runs(9, 29, 21, 500) == (0, 9, calm_frames([(9, 11), (18, 23)], 296))
  expect answer_two_runs(9, 29, 21, 77) == (0, 0, List<u8>())
  expect answer_two_runs(12, 29, 18, 500) == (0, 6, calm_frames([(18, 23)], 178))
  expect answer_two_runs(30, 35, 0, 500) == (6, 0, calm_frames([(30, 35)], 178))
}

test "a buoy that's wrong about what it has sent is told so, before anything else" {
  budget = each(0, 500)
  expect answer_two_runs(9, 29, 22, budget) fails :sent_more_than_held
  expect answer_two_runs(0, 5, 7, budget) fails :sent_more_than_held
  expect answer_two_runs(0, 35, 29, budget) fails :lost_count(30)
}

test "an answer's numbers don't wrap around" {
  sent = each(u32(0), 1, 2)
  expect answer_two_runs(0xffff_fffd, 0xffff_fffe, sent, 500).0 == 2 - sent
  expect answer_two_runs(0xffff_fffd, 0xffff_ffff, each(sent, 3), 500) fails :cannot_pack(
    :out_of_numbers
  )
}

// Returns the longest start of a batch that fits, which is found by trying each length.
fn plain_fit(count: Size, protection: Protection, budget: Size) -> Size {
  var fit = 0
  while fit < count and protection.bytes_for(u32(fit + 1)) <= budget { fit += 1 }
  fit
}

type Budget = Int where 0 <= it <= 3000

test "an answer is the unsent batch, and then each asked-for run that's held, as far as they fit" (
  first_number: u16,
  sent: u8,
  unsent: u8,
  protection: Protection,
  spare: Budget,
  seed: u32,
) {
  var rng = random.new(seed)
  first_unsent = Int(first_number) + sent
  next_number = max(first_unsent - rng.below(20), 0)
  asked = sample_runs(edit rng, next_number, reach: Int(sent) + 30)
  budget = protection.bytes_for(u32(max(rng.below(2) * unsent, 1))) + spare

  new_readings = plain_fit(unsent, protection, budget)
  var expected = sample_frames(first_unsent, new_readings, protection), resent = 0
  for run in asked {
    numbers = List
      .filled_by(run.count, index => run.first_number + index)
      .filter(number => number >= first_number)
    count = plain_fit(numbers.size, protection, budget - expected.size)
    if count > 0 {
      expected.append(sample_frames(numbers[0], count, protection))
    }

    resent += count
  }

  held = sample_batch(first_number, Int(sent) + unsent)
  var out = List.filled(budget, u8(0xaa))
  expect answer(
    held,
    first_number,
    sent,
    sample_reply(calm, u32(next_number), asked),
    protection,
    edit out,
  ) == Answered { new_readings, resent, bytes: expected.size }
  expect out == expected + List.filled(budget - expected.size, u8(0xaa))
}

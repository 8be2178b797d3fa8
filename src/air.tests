// Pins the bytes on the air. A buoy at sea can't be updated along with the shore, so a change that
// makes one of these tests fail cuts off every buoy that's already out. Don't edit them to match.

import codec
import random
import ./frame { Protection }
import ./harm { ruin }
import ./ledger { Gap }
import ./receiver { Receiver }
import ./record { Reading }
import ./reply { Reply, read_reply }
import ./samples { sample_batch, sample_frames, sample_reply, sample_runs, written }
import ./sender

const known_number = 0x89ab_cdef

const known_batch = [
  Reading {
    taken_at: 1_799_215_200,
    wave_height_cm: 345,
    wave_period_ms: 8200,
    wave_direction_degrees: 271,
    wind_speed_cm_per_s: 1260,
    pressure_tenths_hpa: 10_132,
    water_hundredths_celsius: -150,
  },
  Reading {
    taken_at: 1_799_215_260,
    wave_height_cm: 1210,
    wave_period_ms: 14_500,
    wave_direction_degrees: 359,
    wind_speed_cm_per_s: 3300,
    pressure_tenths_hpa: 9604,
    water_hundredths_celsius: 1875,
  },
]

// The known batch at depth 4 and parity 5, worked out without this library.
fn known_frame() -> List<u8> {
  parts = [
    "b50e 89abcdef 0002 04 05 5c6c1957",
    "6b3dd860 0159 2008 010f 04ec 2794 ff6a b8b297bb",
    "6b3dd89c 04ba 38a4 0167 0ce4 2584 0753 1fea0eb2",
    "b569 89abcdef 0002 04 05 a0d9c97e",
    "06c504fb 63ef807f 99dd2793 d9aaee1e 7d455837",
    "b5f1 89abcdef 0002 04 05 cbc9addd",
  ]

  codec.from_hex(parts.join("").replace(" ", "")) else panic("it's hex")
}

test "the buoy sends the known frame" {
  var out = [u8(0); 102]
  _ = sender.pack(known_batch, known_number, Protection { depth: 4, parity: 5 }, edit out)
  expect out[..] == known_frame()
}

test "the shore reads the known frame, and mends it" {
  var heard = known_frame(), rng = random.new(1), readings = List<(Int, Reading)>()
  ruin(edit heard[each(0..=102)..].first_items(8), edit rng)
  var receiver = Receiver.new(known_number)
  receiver.feed(heard, event => {
    if event is :reading(delivery) { readings.push((delivery.number, delivery.reading)) }
  })

  expect readings == [(known_number, known_batch[0]), (known_number + 1, known_batch[1])]
}

fn known_reply() -> Reply {
  runs = [
    Gap { first_number: known_number - 10_000, count: 291 },
    Gap { first_number: known_number - 5, count: 2 },
  ]

  sample_reply(Protection { depth: 29, parity: 36 }, known_number, runs)
}

// This too was worked out without this library.
fn known_reply_bytes() -> List<u8> {
  parts = ["b552504c 89abcdef 0002 1d 24", "2710 0123", "0005 0002", "ed051f98"]
  codec.from_hex(parts.join("").replace(" ", "")) else panic("it's hex")
}

test "the shore sends the known reply, and the buoy reads it" {
  expect written(known_reply()) == known_reply_bytes()
  expect read_reply(known_reply_bytes()) == known_reply()
}

// The rest is a slow, plain sender, which shares no code with the real one.

fn plain_bytes(number: Int, size: Size) -> List<u8> {
  List.filled_by(size, at => u8.wrap(number >> (8 * (size - 1 - at))))
}

fn plain_check(bytes: [u8]) -> List<u8> {
  var register = 0xffff_ffff
  for byte in bytes {
    register ^= byte
    for _ in 0..8 { register = (register >> 1) ^ ((register & 1) * 0x82f6_3b78) }
  }

  plain_bytes(register ^ 0xffff_ffff, 4)
}

expect plain_check("123456789") == [0xe3, 0x06, 0x92, 0x83]

fn plain_record(reading: Reading, number: Int) -> List<u8> {
  bytes = plain_bytes(reading.taken_at, 4)
    + plain_bytes(reading.wave_height_cm, 2)
    + plain_bytes(reading.wave_period_ms, 2)
    + plain_bytes(reading.wave_direction_degrees, 2)
    + plain_bytes(reading.wind_speed_cm_per_s, 2)
    + plain_bytes(reading.pressure_tenths_hpa, 2)
    + plain_bytes(reading.water_hundredths_celsius, 2)
  bytes + plain_check(plain_bytes(number, 4) + bytes)
}

fn plain_marker(signature: Int, first_number: Int, count: Int, protection: Protection) -> List<u8> {
  bytes = plain_bytes(signature, 2)
    + plain_bytes(first_number, 4)
    + plain_bytes(count, 2)
    + [protection.depth, protection.parity]
  bytes + plain_check(bytes)
}

fn plain_multiply(a: u8, b: u8) -> u8 {
  var product = 0
  for bit in reverse 0..8 {
    product = (product << 1) ^ ((product >> 7) * 0x11d) ^ (((b >> bit) & 1) * Int(a))
  }

  u8(product)
}

// Returns what's left when the data is divided by (x + 2^0)(x + 2^1)…, with `size` factors.
fn plain_parity(data: [u8], size: Size) -> List<u8> {
  var divisor: List<u8> = [1], root = u8(1)
  for _ in 0..size {
    divisor.push(0)
    for i in reverse 1..divisor.size { divisor[i] ^= plain_multiply(divisor[i - 1], root) }
    root = plain_multiply(root, 2)
  }

  var left = data + List.filled(size, u8(0))
  for at in 0..data.size {
    quotient = left[at]
    for i, term in divisor { left[at + i] ^= plain_multiply(quotient, term) }
  }

  copy left[data.size..]
}

fn plain_frame(readings: [Reading], first_number: Int, protection: Protection) -> List<u8> {
  Protection { depth, parity } = protection
  var body = List<u8>()
  for index, reading in readings { body.append(plain_record(reading, first_number + index)) }
  body.append(plain_marker(0xb569, first_number, readings.size, protection))

  var lanes = List.filled(depth, List<u8>())
  for at, byte in body { lanes[at % depth].push(byte) }
  parities = lanes.map(lane => plain_parity(lane, parity))
  for i in 0..Int(depth) * parity { body.push(parities[body.size % depth][i / depth]) }

  plain_marker(0xb50e, first_number, readings.size, protection)
    + body
    + plain_marker(0xb5f1, first_number, readings.size, protection)
}

expect plain_frame(known_batch, known_number, Protection { depth: 4, parity: 5 }) == known_frame()

test "any record is what the plain sender makes" (reading: Reading, number: u32) {
  expect record.seal(reading, number)[..] == plain_record(reading, number)
}

test "any batch is what the plain sender makes" (protection: Protection, seed: u32) {
  var rng = random.new(seed)
  first_number = rng.below(0xffff_ff00)
  batch = sample_batch(first_number, 1 + rng.below(30))
  capacity = (Int(protection.depth) * (255 - protection.parity) - 14) / 20

  var expected = List<u8>()
  for from in 0..batch.size by capacity {
    expected.append(
      plain_frame(batch[from..].first_items(capacity), first_number + from, protection)
    )
  }

  expect sample_frames(first_number, batch.size, protection) == expected
}

test "the longest frames are what the plain sender makes" {
  (depth, parity, count) = each((32, 2, 404), (32, 64, 304))
  protection = Protection { depth: u8(depth), parity: u8(parity) }
  expect sample_frames(5, count + 1, protection)
    == plain_frame(sample_batch(5, count), 5, protection)
      + plain_frame(sample_batch(5 + count, 1), 5 + count, protection)
}

fn plain_reply(reply: Reply) -> List<u8> {
  var bytes = plain_bytes(0xb552_504c, 4)
    + plain_bytes(reply.next_number, 4)
    + plain_bytes(reply.run_count, 2)
    + [reply.advice.depth, reply.advice.parity]
  for run in reply.runs[..reply.run_count] {
    bytes.append(plain_bytes(reply.next_number - run.first_number, 2) + plain_bytes(run.count, 2))
  }

  bytes + plain_check(bytes)
}

test "any reply is what the plain sender makes" (advice: Protection, next_number: u32, seed: u32) {
  var rng = random.new(seed)
  sent = sample_reply(advice, next_number, sample_runs(edit rng, next_number))
  expect written(sent) == plain_reply(sent)
}

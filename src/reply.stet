// The layout of a reply, which the shore sends to the buoy:
//
//   4 bytes   b5 52 50 4c
//   4 bytes   the shore's next number
//   2 bytes   how many runs there are
//   2 bytes   the advised depth, and then the parity
//   runs      4 bytes for each, lowest first
//   4 bytes   a CRC-32C of all those
//
// A run has 2 bytes for how far its first number is below the next number, and 2 for its count. All
// numbers are big-endian. A reply says how long it is, so one that's cut short or has bytes added
// is refused whatever its check.

import crc
import ./frame { Protection }
import ./ledger { Gap, Ledger, max_reach }

// A reply takes `min_reply_size` bytes, and 4 more for each run.
export const min_reply_size = 16

export const max_reply_runs = 32
export const max_reply_size = min_reply_size + max_reply_runs * run_size

const run_size = 4
const runs_at = 12
const signature = 0xb552_504c

pub type RunCount = Int where 0 <= it <= max_reply_runs

// What the shore tells the buoy. It asks for the readings in the first `run_count` of the runs.
pub data Reply {
  advice: Protection,
  next_number: u32,
  run_count: RunCount,
  runs: [Gap; max_reply_runs],
} where could_be_owed(runs[..run_count], next_number)

pub const no_runs = [Gap { first_number: 0, count: 0 }; max_reply_runs]

// Whether the runs are in order, apart from each other, and within reach of the next number.
fn could_be_owed(runs: [Gap], next_number: u32) -> Bool {
  every index, run in runs {
    run.count > 0
      and Int(next_number) - max_reach <= run.first_number
      and run.end() <= next_number
      and (index == 0 or runs[index - 1].end() < run.first_number)
  }
}

// Returns the reply that asks for as many of the owed runs as fit the budget, lowest first.
pub fn compose(advice: Protection, ledger: Ledger, budget: Size) -> Reply {
  require budget >= min_reply_size

  most = min((budget - min_reply_size) / run_size, max_reply_runs)
  var runs = no_runs, run_count = 0, from = u32(0)
  while run_count < most and ledger.next_owed(from) is some(run) {
    runs[run_count] = run
    run_count += 1
    from = u32(run.end())
  }

  Reply { advice, next_number: ledger.next_number, run_count, runs }
}

pub fn Reply.size(self) -> Size { min_reply_size + @run_count * run_size }

pub fn Reply.write(self, edit bytes: [u8]) {
  require bytes.size == @size()

  bytes.store_be32(0, signature)
  bytes.store_be32(4, @next_number)
  bytes.store_be16(8, u16(@run_count))
  bytes[10] = @advice.depth
  bytes[11] = @advice.parity
  for index, run in @runs[..@run_count] {
    at = runs_at + index * run_size
    bytes.store_be16(at, u16(@next_number - run.first_number))
    bytes.store_be16(at + 2, u16(run.count))
  }

  check_at = bytes.size - 4
  bytes.store_be32(check_at, crc.crc32c(0, bytes[..check_at]))
}

// Returns none unless the bytes are one whole, undamaged reply, and nothing more.
export fn read_reply(bytes: [u8]) -> Reply? {
  if bytes.size < min_reply_size or bytes.load_be32(0) != signature { return none }
  run_count = try RunCount.of(bytes.load_be16(8))
  if bytes.size != min_reply_size + run_count * run_size { return none }
  check_at = bytes.size - 4
  if bytes.load_be32(check_at) != crc.crc32c(0, bytes[..check_at]) { return none }

  next_number = bytes.load_be32(4)
  advice = try Protection.checked(bytes[10], bytes[11])
  var runs = no_runs
  for index in 0..run_count {
    at = runs_at + index * run_size
    first_number = try u32.of(Int(next_number) - bytes.load_be16(at))
    runs[index] = Gap { first_number, count: bytes.load_be16(at + 2) }
  }

  if not could_be_owed(runs[..run_count], next_number) { return none }

  Reply { advice, next_number, run_count, runs }
}

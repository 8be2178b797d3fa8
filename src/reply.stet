// The layout of a reply, which the shore sends to the buoy:
//
//   4 bytes   b5 52 50 4c
//   4 bytes   the shore's next number
//   2 bytes   how many runs there are
//   2 bytes   the advised depth, and then the parity
//   runs      4 bytes for each, lowest first
//   4 bytes   a CRC-32C of all those
//
// A run has 2 bytes for how far its first number is below the next number, and 2 for its count. All
// numbers are big-endian. A reply says how long it is, so one that's cut short or has bytes added
// is refused whatever its check.

import crc
import ./frame { Protection }
import ./ledger { Gap, Ledger, max_reach }

// A reply takes `min_reply_size` bytes, and 4 more for each run.
export const min_reply_size = 16

export const max_reply_runs = 32
export const max_reply_size = min_reply_size + max_reply_runs * run_size

const run_size = 4
const runs_at = 12
const signature = 0xb552_504c

pub type RunCount = Int where 0 <= it <= max_reply_runs

// What the shore tells the buoy. It asks for the readings in the first `run_count` of the runs.
pub data Reply {
  advice: Protection,
  next_number: u32,
  run_count: RunCount,
  runs: [Gap; max_reply_runs],
} where could_be_owed(runs[..run_count], next_number)

pub const no_runs = [Gap { first_number: 0, count: 0 }; max_reply_runs]

// Whether the runs are in order, apart from each other, and within reach of the next number.
fn could_be_owed(runs: [Gap], next_number: u32) -> Bool {
  every index, run in runs {
    run.count > 0
      and Int(next_number) - max_reach <= run.first_number
      and run.end() <= next_number
      and (index == 0 or runs[index - 1].end() < run.first_number)
  }
}

// Returns the reply that asks for as many of the owed runs as fit the budget, lowest first.
pub fn compose(advice: Protection, ledger: Ledger, budget: Size) -> Reply {
  require budget >= min_reply_size
  claim result.advice == advice and result.size() <= budget and is_reply_of(result, ledger, budget)

  most = min((budget - min_reply_size) / run_size, max_reply_runs)
  var runs = no_runs, run_count = 0, from = u32(0)
  while run_count < most and ledger.next_owed(from) is some(run) {
    invariant 0 <= run_count <= most and from == end_of(runs[..run_count])
    invariant are_lowest_owed(runs[..run_count], ledger)

    runs[run_count] = run
    run_count += 1
    from = u32(run.end())
  }

  prove every index in 0..run_count { ledger.is_owed(runs[index].first_number) }
  prove every index in 1..run_count { not ledger.is_owed(u32(runs[index - 1].end())) }
  prove could_be_owed(runs[..run_count], ledger.next_number)
  Reply { advice, next_number: ledger.next_number, run_count, runs }
}

pub fn Reply.size(self) -> Size { min_reply_size + @run_count * run_size }

pub fn Reply.write(self, edit bytes: [u8]) {
  require bytes.size == @size()
  claim spells(bytes, self)

  bytes.store_be32(0, signature)
  bytes.store_be32(4, @next_number)
  bytes.store_be16(8, u16(@run_count))
  bytes[10] = @advice.depth
  bytes[11] = @advice.parity
  spec header = bytes[..runs_at]
  for index, run in @runs[..@run_count] {
    invariant bytes[..runs_at] == header
    invariant every earlier in 0..index { spells_run(bytes, earlier, @runs[earlier], @next_number) }

    at = runs_at + index * run_size
    bytes.store_be16(at, u16(@next_number - run.first_number))
    bytes.store_be16(at + 2, u16(run.count))
  }

  check_at = bytes.size - 4
  bytes.store_be32(check_at, crc.crc32c(0, bytes[..check_at]))
}

// Returns none unless the bytes are one whole, undamaged reply, and nothing more.
export fn read_reply(bytes: [u8]) -> Reply? {
  claim if result is some(reply) { spells(bytes, reply) }
  claim every sent: Reply {
    if spells(bytes, sent) { result is some(reply) and says_the_same(reply, sent) }
  }

  claim never allocates
  claim terminates

  if bytes.size < min_reply_size or bytes.load_be32(0) != signature { return none }
  run_count = try RunCount.of(bytes.load_be16(8))
  if bytes.size != min_reply_size + run_count * run_size { return none }
  check_at = bytes.size - 4
  if bytes.load_be32(check_at) != crc.crc32c(0, bytes[..check_at]) { return none }

  next_number = bytes.load_be32(4)
  advice = try Protection.checked(bytes[10], bytes[11])
  var runs = no_runs
  for index in 0..run_count {
    invariant every earlier in 0..index { spells_run(bytes, earlier, runs[earlier], next_number) }

    at = runs_at + index * run_size
    first_number = try u32.of(Int(next_number) - bytes.load_be16(at))
    runs[index] = Gap { first_number, count: bytes.load_be16(at + 2) }
  }

  if not could_be_owed(runs[..run_count], next_number) { return none }

  Reply { advice, next_number, run_count, runs }
}

// Whether the bytes say just what the reply does, with a right check.
pub spec fn spells(bytes: [u8], reply: Reply) -> Bool {
  bytes.size == 16 + 4 * reply.run_count
    and big_endian(bytes[..4]) == 0xb552_504c
    and big_endian(bytes[4..8]) == reply.next_number
    and big_endian(bytes[8..10]) == reply.run_count
    and bytes[10] == reply.advice.depth
    and bytes[11] == reply.advice.parity
    and big_endian(bytes[bytes.size - 4..]) == crc.crc32c_of(0, bytes[..bytes.size - 4])
    and every index in 0..reply.run_count {
      spells_run(bytes, index, reply.runs[index], reply.next_number)
    }
}

spec fn spells_run(bytes: [u8], index: Int, run: Gap, next_number: Int) -> Bool {
  at = 12 + 4 * index
  12 <= at <= bytes.size - 8
    and 256 * bytes[at] + bytes[at + 1] == next_number - run.first_number
    and 256 * bytes[at + 2] + bytes[at + 3] == run.count
}

spec fn says_the_same(a: Reply, b: Reply) -> Bool {
  a.advice == b.advice
    and a.next_number == b.next_number
    and a.runs[..a.run_count] == b.runs[..b.run_count]
}

// Whether the reply has the ledger's count, and asks for as many of its lowest runs as it may.
pub spec fn is_reply_of(reply: Reply, ledger: Ledger, budget: Int) -> Bool {
  asked = reply.runs[..reply.run_count]
  reply.next_number == ledger.next_number
    and are_lowest_owed(asked, ledger)
    and (asked.size == 32
      or 16 + 4 * (asked.size + 1) > budget
      or every number: u32 { number < end_of(asked) or not ledger.is_owed(number) })
}

spec fn are_lowest_owed(runs: [Gap], ledger: Ledger) -> Bool {
  every index in 0..runs.size {
    ledger.is_first_owed_run(runs[index], if index == 0 { 0 } else { runs[index - 1].end() })
  }
}

spec fn end_of(runs: [Gap]) -> Int {
  if runs.size == 0 { 0 } else { runs[runs.size - 1].end() }
}

// One wrong byte is always caught, wherever it is in the reply.
pub proof fn catches_a_wrong_byte(bytes: [u8], wrong: [u8], at: Size) {
  require at < bytes.size,
    wrong.size == bytes.size,
    wrong[at] != bytes[at],
    wrong == bytes.with_item_at(at, wrong[at])
  claim read_reply(bytes) is none or read_reply(wrong) is none

  if at < bytes.size - 4 {
    crc.crc32c_shows_change(0, bytes[..bytes.size - 4], at, wrong[at])
  }
}

// So is a reply that's cut short, or has bytes added at its end.
pub proof fn catches_a_wrong_size(bytes: [u8], size: Size) {
  require size < bytes.size
  claim read_reply(bytes) is none or read_reply(bytes[..size]) is none
}

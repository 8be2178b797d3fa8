// What the tests send: protections, readings, frames and replies.

import random
import ./frame { Layout, Protection }
import ./ledger { Gap }
import ./record { Reading }
import ./reply { Reply, no_runs }
import ./sender

// It can't mend a record that's all wrong.
pub const weakest = Protection { depth: 1, parity: 2 }

// It's what the shore advises when nothing has gone wrong.
pub const calm = Protection { depth: 4, parity: 4 }

// It covers 12 bytes, and a frame of 5 readings takes 166.
pub const modest = Protection { depth: 4, parity: 6 }

// It covers 60 bytes, and a frame of 10 readings takes 362.
pub const strong = Protection { depth: 10, parity: 12 }

pub const most = Protection { depth: 32, parity: 64 }

pub fn numbers(from: Int, to: Int) -> List<Int> { List.filled_by(to - from, i => from + i) }

// Each number has a reading of its own, so a test can tell whether what's delivered was sent.
pub fn sample_reading(number: Int) -> Reading {
  var rng = random.new(number)
  Reading {
    taken_at: u32.wrap(number * 600),
    wave_height_cm: u16(rng.below(1500)),
    wave_period_ms: u16(rng.below(20_000)),
    wave_direction_degrees: u16(rng.below(360)),
    wind_speed_cm_per_s: u16(rng.below(4000)),
    pressure_tenths_hpa: u16(9500 + rng.below(1000)),
    water_hundredths_celsius: i16(rng.below(3000) - 200),
  }
}

pub fn sample_batch(first_number: Int, count: Size) -> List<Reading> {
  List.filled_by(count, index => sample_reading(first_number + index))
}

// Packs a whole batch, in as many frames as it takes.
pub fn sample_frames(first_number: Int, count: Size, protection: Protection) -> List<u8> {
  var out = List.filled(protection.bytes_for(u32(count)), u8(0))
  packed = sender.pack(
    sample_batch(first_number, count),
    u32(first_number),
    protection,
    edit out,
  ) catch _ {
    panic("the budget fits the batch")
  }

  expect packed.readings == count and packed.bytes == out.size
  out
}

pub fn calm_frame(first: Int, last: Int) -> List<u8> {
  sample_frames(first, last + 1 - first, calm)
}

pub fn frame_of(layout: Layout, batch: [Reading]) -> List<u8> {
  var bytes = List.filled(layout.size(), u8(0))
  frame.write(layout, batch, edit bytes)
  bytes
}

// Returns the layout of a frame with any count that the protection allows.
pub fn sample_layout(edit rng: random.Rng, protection: Protection) -> Layout {
  limit = if rng.below(4) == 0 { protection.capacity() } else { min(12, protection.capacity()) }
  Layout { first_number: u32(rng.below(1000)), count: 1 + rng.below(limit), protection }
}

pub fn sample_frame(layout: Layout) -> List<u8> {
  sample_frames(layout.first_number, layout.count, layout.protection)
}

// What a buoy might measure on an ordinary day, where each reading is much like the last.
pub fn usual_reading(number: Int) -> Reading {
  Reading {
    taken_at: u32(1_800_000_000 + 60 * number),
    wave_height_cm: u16(310 + number % 97),
    wave_period_ms: u16(8000 + number % 1013),
    wave_direction_degrees: 270,
    wind_speed_cm_per_s: u16(900 + number % 31),
    pressure_tenths_hpa: 10_130,
    water_hundredths_celsius: 1200,
  }
}

pub fn usual_readings(first: Int, last: Int) -> List<Reading> {
  List.filled_by(last + 1 - first, index => usual_reading(first + index))
}

pub fn usual_frame(first: Int, last: Int, protection: Protection = calm) -> List<u8> {
  layout = Layout { first_number: u32(first), count: last + 1 - first, protection }
  frame_of(layout, List.filled_by(layout.count, index => usual_reading(first + index)))
}

pub const all_zeros = Reading {
  taken_at: 0,
  wave_height_cm: 0,
  wave_period_ms: 0,
  wave_direction_degrees: 0,
  wind_speed_cm_per_s: 0,
  pressure_tenths_hpa: 0,
  water_hundredths_celsius: 0,
}

pub const mostly_zeros = Reading {
  taken_at: 0,
  wave_height_cm: 0,
  wave_period_ms: 0,
  wave_direction_degrees: 0,
  wind_speed_cm_per_s: 0,
  pressure_tenths_hpa: 0,
  water_hundredths_celsius: 900,
}

// Zeros and readings that are all alike make a frame repeat itself, so that bytes seem to be in
// line when they aren't.
pub type Sea = varied | usual | becalmed | unchanging

pub fn Sea.batch(self, layout: Layout) -> List<Reading> {
  List.filled_by(layout.count, index => match self {
    :varied => sample_reading(layout.first_number + index)
    :usual => usual_reading(layout.first_number + index)
    :becalmed => all_zeros
    :unchanging => usual_reading(0)
  })
}

pub fn run(first: Int, last: Int) -> Gap {
  Gap { first_number: u32(first), count: u32(last + 1 - first) }
}

pub fn sample_reply(advice: Protection, next_number: u32, asked: [Gap]) -> Reply {
  var runs = no_runs
  runs[..asked.size].copy_from(asked)
  Reply { advice, next_number, run_count: asked.size, runs }
}

// Returns up to 32 runs that a shore could be owed, from as far back as `reach`.
pub fn sample_runs(edit rng: random.Rng, next_number: Int, reach: Int = 10_000) -> List<Gap> {
  var runs = List<Gap>(), from = max(next_number - reach, 0)
  spread = 1 << rng.below(14)
  for _ in 0..rng.below(40) {
    first = from + rng.below(spread)
    if first >= next_number or runs.size == 32 { break }
    count = min(1 + rng.below(spread), next_number - first)
    runs.push(Gap { first_number: u32(first), count: u32(count) })
    from = first + count + 1
  }

  runs
}

pub fn written(sent: Reply) -> List<u8> {
  var bytes = List.filled(sent.size(), u8(0))
  sent.write(edit bytes)
  bytes
}

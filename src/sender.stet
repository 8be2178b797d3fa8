// The buoy's side, which packs readings into frames. It keeps no state.

import ./frame { Layout, Protection, number_limit }
import ./record { Reading, record_size }

// How much of a batch was packed, and how many bytes its frames take.
pub data Packed { readings: Size, bytes: Size }

pub type PackError =
  // Not even one reading fits. This is the budget that one would need.
  | budget_too_small(Int)
  // The batch would be numbered past `number_limit`.
  | out_of_numbers

// Writes frames at the start of `out`, whose size is the byte budget. They hold as many readings as
// fit, from the start of the batch, numbered from `first_number`. Send the rest later, and add the
// count that was packed to the next call's `first_number`.
export fn pack(
  readings: [Reading],
  first_number: u32,
  protection: Protection,
  edit out: [u8],
) -> Packed fails PackError {
  if readings.size > number_limit - Int(first_number) { fail :out_of_numbers }
  smallest = protection.overhead() + record_size
  if not readings.is_empty() and out.size < smallest { fail :budget_too_small(smallest) }

  var packed: Size = 0, used: Size = 0
  while packed < readings.size and out.size - used >= smallest {
    room = (out.size - used - protection.overhead()) / record_size
    count = min(readings.size - packed, min(room, protection.capacity()))
    layout = Layout { first_number: u32(first_number + packed), count, protection }
    frame.write(layout, readings[packed..packed + count], edit out[used..used + layout.size()])
    packed += count
    used += layout.size()
  }

  Packed { readings: packed, bytes: used }
}

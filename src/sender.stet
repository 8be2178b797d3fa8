// The buoy's side, which packs readings into frames. It keeps no state.

import ./frame { Layout, Protection, max_depth, min_parity, number_limit }
import ./ledger { Gap }
import ./record { Reading, record_size }
import ./reed_solomon { max_parity }
import ./reply { Reply }

// How much of a batch was packed, and how many bytes its frames take.
pub data Packed { readings: Size, bytes: Size }

pub type PackError =
  // Not even one reading fits. This is the budget that one would need.
  | budget_too_small(Int)
  // The batch would be numbered past `number_limit`.
  | out_of_numbers

// Writes frames at the start of `out`, whose size is the byte budget. They hold as many readings as
// fit, from the start of the batch, numbered from `first_number`. Send the rest later, and add the
// count that was packed to the next call's `first_number`.
export fn pack(
  readings: [Reading],
  first_number: u32,
  protection: Protection,
  edit out: [u8],
) -> Packed fails PackError {
  // It fails only for the two reasons given, and then writes nothing.
  claim fails
    == (first_number + readings.size > number_limit
      or (readings.size > 0 and out.size < 62 + Int(protection.depth) * protection.parity))
  claim if fails { out == old out }

  // It stays within the budget, and leaves a reading behind only if another frame wouldn't fit.
  claim if succeeds {
    result.bytes <= out.size and out[result.bytes..] == (old out)[result.bytes..]
  }

  claim if succeeds { result.readings <= readings.size }
  claim if succeeds and result.readings < readings.size {
    result.readings > 0 and out.size - result.bytes < 62 + Int(protection.depth) * protection.parity
  }

  // `bytes_for` is exactly what it spends, and a budget of that size takes the whole batch.
  claim if succeeds { result.bytes == protection.bytes_for(u32(result.readings)) }
  claim if succeeds and protection.bytes_for(u32(readings.size)) <= out.size {
    result.readings == readings.size
  }

  // Each frame has the protection that was asked for, and its readings have their own numbers.
  claim before frame.write(layout, part, _) {
    layout.protection == protection
      and layout.first_number >= first_number
      and part.is_prefix_of(readings[layout.first_number - first_number..])
  }

  claim never allocates
  claim terminates

  if readings.size > number_limit - Int(first_number) { fail :out_of_numbers }
  smallest = protection.overhead() + record_size
  if not readings.is_empty() and out.size < smallest { fail :budget_too_small(smallest) }

  var packed: Size = 0, used: Size = 0
  spec var frames = 0
  while packed < readings.size and out.size - used >= smallest {
    invariant frames >= 0 and used == packed * record_size + frames * protection.overhead()
    invariant (frames - 1) * protection.capacity() < packed <= frames * protection.capacity()

    // Only the last frame can be short.
    invariant packed == frames * protection.capacity()
      or packed == readings.size
      or out.size - used < record_size

    room = (out.size - used - protection.overhead()) / record_size
    count = min(readings.size - packed, min(room, protection.capacity()))
    layout = Layout { first_number: u32(first_number + packed), count, protection }
    frame.write(layout, readings[packed..packed + count], edit out[used..used + layout.size()])
    packed += count
    used += layout.size()
    spec frames += 1
  }

  Packed { readings: packed, bytes: used }
}

// How many unsent readings were packed, how many were sent again, and how many bytes they all take.
pub data Answered { new_readings: Size, resent: Size, bytes: Size }

pub type AnswerError =
  | sent_more_than_held
  // The shore's count is past the buoy's first unsent number. This is the shore's next number.
  | lost_count(u32)
  // The unsent readings couldn't be packed.
  | cannot_pack(PackError)

// Writes frames at the start of `out`, whose size is the byte budget. The buoy's readings are
// `held`, numbered from `first_number`, and it has sent the first `sent` of them. The others go
// first, as `pack` would write them. The rest of the budget goes to those that the reply asks for,
// lowest first. Add `new_readings` to the next call's `sent`.
export fn answer(
  held: [Reading],
  first_number: u32,
  sent: u32,
  reply: Reply,
  protection: Protection,
  edit out: [u8],
) -> Answered fails AnswerError {
  spec unsent = held.size - sent
  spec smallest = 62 + Int(protection.depth) * protection.parity

  // It fails only for the reasons given, in this order, and then writes nothing.
  claim if unsent < 0 {
    fails :sent_more_than_held
  } else if reply.next_number > first_number + sent {
    fails :lost_count(next_number) and next_number == reply.next_number
  } else if first_number + held.size > number_limit {
    fails :cannot_pack(:out_of_numbers)
  } else if unsent > 0 and out.size < smallest {
    fails :cannot_pack(:budget_too_small(needed)) and needed == smallest
  } else {
    succeeds
  }

  claim if fails { out == old out }

  claim if succeeds {
    result.bytes <= out.size and out[result.bytes..] == (old out)[result.bytes..]
  }

  // A resend never displaces a new reading. Those get the whole budget first, and their frames
  // stay.
  claim if succeeds {
    any pack(batch, number, used_protection, written) returned packed {
      batch == held[sent..]
        and number == first_number + sent
        and used_protection == protection
        and written.size == out.size
        and packed.readings == result.new_readings
        and packed.bytes <= result.bytes
        and out[..packed.bytes] == written[..packed.bytes]
    }
  }

  claim if succeeds and result.new_readings < unsent { result.resent == 0 }

  // Each frame's readings have their own numbers, and are either unsent or asked for.
  claim before frame.write(layout, part, _) {
    layout.protection == protection
      and layout.first_number >= first_number
      and part.is_prefix_of(held[layout.first_number - first_number..])
      and (layout.first_number >= first_number + sent or is_asked_for(layout, reply))
  }

  // It leaves out an asked-for reading that it holds only if another frame wouldn't fit.
  claim if succeeds and out.size - result.bytes >= smallest {
    result.resent == held_count(reply.runs[..reply.run_count], first_number)
  }

  claim never allocates
  claim terminates

  if sent > held.size { fail :sent_more_than_held }
  first_unsent = first_number.checked_add(sent) else fail :cannot_pack(:out_of_numbers)
  if reply.next_number > first_unsent { fail :lost_count(reply.next_number) }

  fresh = pack(held[sent..], first_unsent, protection, edit out) catch problem {
    fail :cannot_pack(problem)
  }

  var resent: Size = 0, used = fresh.bytes
  for index, run in reply.runs[..reply.run_count] {
    invariant fresh.bytes <= used <= out.size and out[used..] == (old out)[used..]
    invariant out.size - used < smallest or resent == held_count(reply.runs[..index], first_number)

    from = max(run.first_number, first_number)
    if from >= run.end() { continue }

    // These numbers were all sent before, so it can only fail because no frame fits.
    batch = held[from - first_number..run.end() - first_number]
    again = pack(batch, from, protection, edit out[used..]) catch _ { break }
    resent += again.readings
    used += again.bytes
  }

  Answered { new_readings: fresh.readings, resent, bytes: used }
}

spec fn is_asked_for(layout: Layout, reply: Reply) -> Bool {
  any run in reply.runs[..reply.run_count] {
    run.first_number <= layout.first_number and layout.first_number + layout.count <= run.end()
  }
}

// Returns how many of the runs' numbers are `first_number` or more.
spec fn held_count(runs: [Gap], first_number: Int) -> Int {
  runs.sum(run => max(run.end() - max(run.first_number, first_number), 0))
}

// Returns `wanted` if `count` readings fit the budget with it. Otherwise it returns the protection
// with the most cover that fits, or none if there isn't one. That may be deeper than `wanted`,
// since a large batch then takes fewer frames.
//
// A storm's advice can be more than a small budget holds. Pass it through here, or the buoy could
// fall silent, and the shore would never hear the calm that eases its advice.
export fn afford(wanted: Protection, count: u32, budget: Int) -> Protection? {
  claim if wanted.bytes_for(count) <= budget { result == wanted }
  claim if result is some(chosen) { chosen.bytes_for(count) <= budget }

  // The buoy is never left silent, or with less cover, where some protection would have fitted.
  claim wanted.bytes_for(count) <= budget or every other: Protection {
    if other.bytes_for(count) <= budget { is_no_weaker(result, other) }
  }

  claim never allocates
  claim terminates

  if wanted.bytes_for(count) <= budget { return wanted }

  var best: Protection? = none
  for depth in 1..max_depth + 1 {
    for parity in min_parity..max_parity + 1 {
      invariant every other: Protection {
        if (other.depth < depth or (other.depth == depth and other.parity < parity))
            and other.bytes_for(count) <= budget {
          is_no_weaker(best, other)
        }
      }

      candidate = Protection { depth: u8(depth), parity: u8(parity) }
      if best is some(held) and held.cover() >= candidate.cover() { continue }
      if candidate.bytes_for(count) <= budget { best = candidate }
    }
  }

  best
}

spec fn is_no_weaker(choice: Protection?, other: Protection) -> Bool {
  choice is some(chosen) and chosen.cover() >= other.cover()
}

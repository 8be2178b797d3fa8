// Mends the records of one frame. The parity only proposes a repair, and a record's check decides.
//
// This also has what the other rescues share. src/rescue.stet says how they fit together.

import ./frame { Layout, Protection, edit_codeword, marker_size, max_frame_size, record_at }
import ./record { record_size }
import ./reed_solomon { max_codeword_size, max_parity }

// How far out of line with a marker any rescue looks for a record or a stretch of parity. It's less
// than a marker's size, so that none is taken from an earlier hearing of the frame.
pub const furthest_stray = 12

// Replaces each record of a frame that fails its check with one that passes, where the parity
// allows. It changes nothing else, so a repair that goes wrong can't spoil a record that survived.
pub fn mend(layout: Layout, edit bytes: [u8]) {
  require bytes.size == layout.size()
  claim keeps_survivors(layout, old bytes, bytes)
  claim terminates

  // Knowing where the damage is makes the parity go twice as far. But a record with one wrong byte
  // casts suspicion on twenty, so a short burst is better found by the parity alone.
  if is_whole(layout, bytes) { return }
  attempt(layout, edit bytes, [])

  if is_whole(layout, bytes) { return }
  var is_lost = [false; max_frame_size]
  mark_lost(layout, bytes, edit is_lost[..bytes.size], true)
  attempt(layout, edit bytes, is_lost[marker_size..layout.marker_at(:middle)])
}

// Whether each record that passed its check is as it was.
pub spec fn keeps_survivors(layout: Layout, before: [u8], after: [u8]) -> Bool {
  before.size == layout.size() and after.size == layout.size() and every index in 0..layout.count {
    if layout.reading(before, index) is not none {
      layout.record(after, index) == layout.record(before, index)
    }
  }
}

fn attempt(layout: Layout, edit bytes: [u8], is_suspect: [Bool]) {
  require bytes.size == layout.size()
  claim keeps_survivors(layout, old bytes, bytes)

  var buffer = [u8(0); max_frame_size]
  edit trial = buffer[..bytes.size]
  trial.copy_from(bytes)
  correct_body(edit trial[marker_size..layout.marker_at(:tail)], layout.protection, is_suspect)
  adopt(layout, edit bytes, trial)
}

// Takes from `trial` each lost record that passes its check there.
pub fn adopt(layout: Layout, edit bytes: [u8], trial: [u8]) {
  require bytes.size == layout.size(), trial.size == layout.size()
  claim keeps_survivors(layout, old bytes, bytes)

  for index in 0..layout.count {
    if layout.reading(bytes, index) is none and layout.reading(trial, index) is not none {
      layout.set_record(edit bytes, index, layout.record(trial, index))
    }
  }
}

// Fills in `from..to` from the parity, and returns true, if the parity finds nothing else wrong
// with the body. It doesn't use the records' checks, so trying it in many places doesn't give a
// wrong record that many chances to pass.
pub fn fill_hole(layout: Layout, edit bytes: [u8], from: Size, to: Size) -> Bool {
  require bytes.size == layout.size()

  var buffer = [u8(0); max_frame_size]
  edit trial = buffer[..bytes.size]
  trial.copy_from(bytes)
  tail_at = layout.marker_at(:tail)
  correct_body(edit trial[marker_size..tail_at], layout.protection, [])
  frame.enclose(layout, edit trial)
  for at in marker_size..tail_at {
    if trial[at] != bytes[at] and not from <= at < to { return false }
  }

  bytes.copy_from(trial)
  true
}

// Corrects all the codewords that it can. Whether that worked is for the records' checks to say.
fn correct_body(edit body: [u8], protection: Protection, is_suspect: [Bool]) {
  require body.size <= Int(protection.depth) * max_codeword_size

  for lane in 0..protection.depth { _ = correct_lane(edit body, protection, lane, is_suspect) }
}

// Works out a body's unknown bytes. Returns false as soon as a codeword has another that's wrong.
pub fn fill_in(edit body: [u8], protection: Protection, is_unknown: [Bool]) -> Bool {
  require is_unknown.size == body.size <= Int(protection.depth) * max_codeword_size

  for lane in 0..protection.depth {
    if not correct_lane(edit body, protection, lane, is_unknown, most_others: 0) { return false }
  }

  true
}

// Gives one of a body's codewords to `reed_solomon.correct`, and returns its answer. `is_suspect`
// says which of the body's first bytes are likely to be wrong.
fn correct_lane(
  edit body: [u8],
  protection: Protection,
  lane: Size,
  is_suspect: [Bool],
  most_others: Size = max_parity,
) -> Bool {
  require lane < protection.depth, body.size <= Int(protection.depth) * max_codeword_size

  Protection { depth, parity } = protection
  var suspects = [u8(0); max_codeword_size], count = 0, is_corrected = false
  for i in 0..max_codeword_size {
    if is_suspect.get(lane + i * depth) == true {
      suspects[count] = u8(i)
      count += 1
    }
  }

  edit_codeword(edit body, depth, lane, (edit codeword) => {
    is_corrected = reed_solomon.correct(edit codeword, parity, suspects[..count], most_others)
  })

  is_corrected
}

// `marks` has an item for each byte of a frame. This sets those of each record that fails its
// check.
pub fn mark_lost<T: Copy + Owned + Equal>(layout: Layout, bytes: [u8], edit marks: [T], mark: T) {
  require bytes.size == layout.size(), marks.size == bytes.size
  claim every at in 0..marks.size {
    marks[at] == if is_lost_byte(layout, bytes, at) { mark } else { (old marks)[at] }
  }

  for index in 0..layout.count {
    invariant every at in 0..marks.size {
      marks[at]
        == if at < 14 + 20 * index and is_lost_byte(layout, bytes, at) {
          mark
        } else {
          (old marks)[at]
        }
    }

    if layout.reading(bytes, index) is none { marks[record_at(index)..][..record_size].fill(mark) }
  }
}

// Whether a byte is in a record that fails its check.
pub spec fn is_lost_byte(layout: Layout, bytes: [u8], at: Int) -> Bool {
  bytes.size == layout.size()
    and 14 <= at < 14 + 20 * layout.count
    and layout.reading(bytes, (at - 14) / 20) is none
}

// Returns whether every record of a frame passes its check.
pub fn is_whole(layout: Layout, bytes: [u8]) -> Bool {
  require bytes.size == layout.size()
  claim result == every index in 0..layout.count { layout.reading(bytes, index) is not none }

  first_lost(layout, bytes) is none
}

// Returns the index of the first record that fails its check.
pub fn first_lost(layout: Layout, bytes: [u8]) -> Size? {
  require bytes.size == layout.size()
  claim if result is some(index) {
    index < layout.count and layout.reading(bytes, index) is none
  } else {
    every index in 0..layout.count { layout.reading(bytes, index) is not none }
  }

  for index in 0..layout.count {
    if layout.reading(bytes, index) is none { return index }
  }

  none
}

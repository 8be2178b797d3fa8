// Mends the records of one frame. The parity only proposes a repair, and a record's check decides.

import ./frame { Layout, Protection, edit_codeword, marker_size, max_frame_size }
import ./record { record_size }
import ./reed_solomon

// Replaces each record of a frame that fails its check with one that passes, where the parity
// allows. It changes nothing else, so a repair that goes wrong can't spoil a record that survived.
pub fn mend(layout: Layout, edit bytes: [u8]) {
  require bytes.size == layout.size()

  if is_whole(layout, bytes) { return }

  var scratch = [u8(0); max_frame_size]
  edit trial = scratch[..bytes.size]
  trial.copy_from(bytes)
  Protection { depth, parity } = layout.protection
  for lane in 0..depth {
    edit_codeword(
      edit trial[marker_size..bytes.size - marker_size],
      depth,
      lane,
      (edit codeword) => { _ = reed_solomon.correct(edit codeword, parity) },
    )
  }

  for index in 0..layout.count {
    if layout.reading(bytes, index) is none and layout.reading(trial, index) is not none {
      at = marker_size + index * record_size
      bytes[at..at + record_size].copy_from(trial[at..at + record_size])
    }
  }
}

// Returns whether every record of a frame passes its check.
pub fn is_whole(layout: Layout, bytes: [u8]) -> Bool {
  require bytes.size == layout.size()

  for index in 0..layout.count {
    if layout.reading(bytes, index) is none { return false }
  }

  true
}

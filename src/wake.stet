// The damage that came before a frame, and may be part of a burst in its report.

import ./damage { Carried, Damage }
import ./frame { Layout, Place, max_frame_size }

pub type Wake {
  // The length of a burst that was still going at the end of the last frame, if no noise followed.
  burst: Carried,
  // How much noise has come since the last frame with new numbers. A resend doesn't show whether
  // that drowned any.
  noise: Carried,
  // The bursts that ran on from a frame into that noise.
  lead_in: Carried,
}

pub fn Wake.new() -> Wake { Wake { burst: 0, noise: 0, lead_in: 0 } }

pub fn Wake.add_noise(edit self, size: Size) {
  @noise = min(@noise + size, max_frame_size)
  @lead_in = min(@lead_in + @burst, max_frame_size)
  @burst = 0
}

// Returns a frame's damage, with any burst that ran on into it, and moves past the frame.
// `next_number` is the shore's count before it.
pub fn Wake.measure(
  edit self,
  layout: Layout,
  next_number: u32,
  heard: [u8],
  mended: [u8],
) -> Damage {
  require heard.size == layout.size(), mended.size == layout.size()
  proved require frame.has_markers(layout, mended)

  carried = @carried_into(layout, next_number, heard.load_be16(0) != Place.head.signature)
  survey = damage.survey(layout, heard, mended, carried)
  @pass(layout, next_number, survey.unfinished)
  survey.damage
}

// Returns how long a burst had been going when a frame began.
fn Wake.carried_into(self, layout: Layout, next_number: u32, has_ruined_start: Bool) -> Carried {
  // Noise never counts where nothing went missing. Where anything did, a frame's worth always does.
  claim if layout.first_number <= next_number {
    result <= @burst
  } else {
    result >= min(@noise, layout.size())
  }

  // Noise is a burst only as far as it stands where frames should have been, judging their size by
  // this one's. The rest is what an idle radio hears.
  skipped = max(Int(layout.first_number) - next_number, 0)
  drowned = min(@noise, skipped.ceil_div(layout.count) * layout.size())
  lead_in = if 0 < drowned == @noise { @lead_in } else { 0 }
  min(lead_in + drowned + if has_ruined_start { @burst } else { 0 }, max_frame_size)
}

// Moves past a frame, at whose end a burst had been going for `unfinished` bytes.
fn Wake.pass(edit self, layout: Layout, next_number: u32, unfinished: Carried) {
  if layout.first_number + layout.count > next_number { (@noise, @lead_in) = (0, 0) }
  @burst = unfinished
}

# Notes

## Rules that must always hold
1. **No wave height is invented.** A reading is delivered only if it passes its own check, under its
   own number.
2. **No gap is silent.** Each number from the shore's first up to its next number has been delivered
   or reported missing.
3. **A lone burst that the protection covers costs no reading,** wherever it falls, and however it mixes
   garbled bytes and lost ones. Its length runs from the first harmed byte to the last, as they were sent.
4. **A hopeless frame never takes a later good one with it.**
5. **The buoy never spends more than its byte budget,** and is told which readings didn't fit. Nor does
   the shore's reply.
6. **The advice covers the bursts seen lately,** even those that beat the protection, and eases off
   when they stop. Many small ones don't make it run away: it spends at most three bytes for each burst
   byte of the worst frame, and 16 more. Nor do a few slipped bytes hold it up.
7. **Nothing that arrives can crash the shore station or the buoy,** and how it's cut into chunks for
   the shore changes nothing.
8. **The bytes on the air never change,** in a frame or a reply, since a buoy at sea can't be updated
   along with the shore.
9. **A gap is always news.** A receiver never reports a reading missing after it has delivered it, and
   never reports the same one missing twice. Its count never goes back.
10. **An owed reading stays owed until it's recovered or written off.** Just one of those is reported,
    once, and a reply asks only for what's owed.
11. **A log that takes only a shore's new and recovered readings never gets a number twice.**
12. **The buoy reads a reply exactly, or refuses it whole.** It's checked as strongly as a reading is.
13. **A resend never displaces a new reading,** breaks the budget, or carries a reading under another's
    number.
14. **Changing the reach never alters the next number, the advice, or which readings are delivered or
    reported missing.**
15. **A refused change of reach reports nothing, and leaves the shore as it was.**

## Other rules
README.md explains the words, and has the limits that could hurt a caller.

### Sending
- The library carries any values in a reading, and judges none.
- The firmware numbers the readings. Numbers don't wrap, and the last is 4,294,967,294.
- The callers carry the advice to the buoy, in a reply or as two numbers. Each frame says how it's
  protected, so advice that is lost or late confuses nobody.
- The advice doesn't know the budget. `pack` never weakens a protection by itself, and `afford` does. What
  `afford` chooses may be deeper than what was wanted.
- The buoy passes over asked-for readings that it no longer holds. They stay owed until they're written off.
- A reply with a right check is still refused if no shore could have written it, as when its runs overlap.

### Which readings are delivered
- A stuck radio's record is never believed. So a true reading of all zeros is lost if it's number
  3,055,065,331, and one of all `ff`s if it's 3,956,977,859.
- Two or more unharmed readings in a row that lie between slips are delivered, if they're within 12 bytes of
  being in line with a marker. Any other that's out of line needs the parity. If that has slipped too, it
  needs a stretch of it with no slip inside, which is within 12 bytes of being in line, and a little longer
  than the lost records.
- If a radio adds bytes to a frame, or the caller flushes in the middle of one, a reading that was reported
  missing may be delivered after all, when the frame's middle marker or its end comes. It's recovered if it's
  still owed, and otherwise a repeat.

### The order of events
- Noise is reported when the next frame is found, or sooner if there's over 16 KB of it. If that frame is
  found by its middle marker, the noise waits until just before its readings, so it follows any gap.
- The count moves at a frame's report. So a gap before a frame is reported at its first marker but isn't owed
  until then, and a change of reach in the middle of a frame goes by the count before it. A frame recovers
  what it can before it writes anything off.

### Damage and advice
- A frame's damage is its bytes that were garbled or never came, as when it's cut short or the shore tunes in late.
  - Ruined bytes with up to 16 good ones between them are one burst. A burst is followed into the next frame if it
    ruined one of the two bytes on each side of the join.
  - Bytes that only slipped out of place don't count, however many slips there are, unless a lost reading hides where
    they belong. Where a frame repeats itself, a slip can be measured to the wrong copy.
  - A frame that dropped as many bytes as it added keeps its length. Its slips are counted where they explain it better
    than garbled bytes do, and slips that are only a few bytes apart count as one garbled burst.
  - Where a frame lost a reading or some bytes, its damage is an estimate. A lost record counts whole. So does all the
    parity of its frame, but only if one of the two bytes before or after the parity was ruined.
  - That estimate errs on the high side for a single burst, but can fall short in two ways. Bytes that were dropped from
    inside the parity of a frame that lost a reading may not be counted. And where readings are mostly zeros, the parity
    can hold a copy of the middle marker, and even part of one can get a burst measured short.
- If a frame loses its head, its middle marker and a reading, a copy of its middle marker can get its start reported as
  noise. Added bytes can make such a copy look like a second try at the frame.
- Noise counts as a burst that drowned frames only if the next frame with new numbers shows readings
  missing before it. Then all the noise since the last such frame counts, whatever resends came between,
  but only up to the size that those readings would take in frames like this one. So it can be too short if
  the lost frames had more protection than that one, or fewer readings, and a drowned resend doesn't
  count. Ten drowned frames of one reading, and then one of ten, make 780 bytes count as 258. This is
  a limit on rule 6, which spares the battery where a radio hisses when idle. Frames that left no trace at all
  don't count.
- The advice goes by the longest recent burst and by the most burst bytes in one frame, and not by how many
  bursts there were. Each hearing of a frame counts, and so does a lost reading that was old, or that only
  slipped, since a burst in the parity can't then be seen.

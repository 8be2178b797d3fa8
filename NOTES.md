# Notes

## Rules that must always hold
1. **No wave height is invented.** A reading is delivered only if it passes its own check, under its
   own number.
2. **No gap is silent.** Each number from the shore's first up to its next number has been delivered
   or reported missing.
3. **A lone burst that the protection covers costs no reading,** wherever it falls, and however it mixes
   garbled bytes and lost ones. Its length runs from the first harmed byte to the last, as they were sent.
4. **A hopeless frame never takes a later good one with it.**
5. **The buoy never spends more than its byte budget,** and is told which readings didn't fit. Nor does
   the shore's reply.
6. **The advice covers the bursts seen lately,** even those that beat the protection, and eases off
   when they stop. Many small ones don't make it run away: it spends at most three bytes for each burst
   byte of the worst frame, and 16 more. Nor do a few slipped bytes hold it up.
7. **Nothing that arrives can crash the shore station or the buoy,** and how it's cut into chunks for
   the shore changes nothing.
8. **The bytes on the air never change,** in a frame or a reply, since a buoy at sea can't be updated
   along with the shore.
9. **A gap is always news.** A receiver never reports a reading missing after it has delivered it, and
   never reports the same one missing twice. Its count never goes back.
10. **An owed reading stays owed until it's recovered or written off.** Just one of those is reported,
    once, and a reply asks only for what's owed.
11. **A log that takes only a shore's new and recovered readings never gets a number twice.**
12. **The buoy reads a reply exactly, or refuses it whole.** It's checked as strongly as a reading is.
13. **A resend never displaces a new reading,** breaks the budget, or carries a reading under another's
    number.
14. **Changing the reach never alters the next number, the advice, or which readings are delivered or
    reported missing.**
15. **A refused change of reach reports nothing, and leaves the shore as it was.**

## Other rules
- A reading is a time and six measurements, 16 bytes in all. The library carries any values, and judges
  none.
- The firmware numbers the readings, and the callers carry the advice to the buoy, in a reply or as two
  numbers. Each frame says how it's protected, so advice that is lost or late confuses nobody.
- A frame is found by any one of its three markers. One wrong byte in each is enough to lose it. Then
  it counts as noise, and its new readings are reported missing when a frame with later numbers is
  found. Noise is reported when the next frame is found, or sooner if there's over 16 KB of it. If that
  frame is found by its middle marker, the noise waits until just before its readings.
- A record of 20 zeros or 20 `ff`s is never believed, since a stuck radio gives those. So a true
  reading of all zeros is lost if it's number 3,055,065,331, and one of all `ff`s if it's 3,956,977,859.
- A frame that's heard twice is reported twice, but for a limit that README.md gives. Its damage goes into
  the advice each time, and an old reading that it loses counts as a lost reading there.
- If a radio adds bytes to a frame, or the caller flushes in the middle of one, a reading that was
  reported missing may be delivered after all, when the frame's middle marker or its end comes. It's
  recovered if it's still owed, and otherwise a repeat, as it always is on a shore with no reach.
- A gap before a frame is reported at that frame's first marker, but isn't owed until the frame's
  report, since that's when the count moves. A frame recovers what it can before anything is written off.
- A change of reach in the middle of a frame goes by the count before that frame. So it can write off a
  reading that the frame is bringing, which is then a repeat.
- A reply has no parity, so one wrong byte loses it. One with a right check is still refused if no shore
  could have written it, as when its runs overlap.
- The buoy passes over asked-for readings that it no longer holds. They stay owed until they're written off.
- Where a radio drops or adds bytes, an unharmed reading is delivered if it's in line with a marker
  that was heard. So are two or more in a row that lie between slips, if they're within 12 bytes of being
  in line with one. Any other needs the parity. If that has slipped too, it needs a stretch of it with no slip
  inside, which is within 12 bytes of being in line, and a little longer than the lost records.
- A frame's damage is its bytes that were garbled or never came, as when it's cut short or the shore tunes in late.
  - Ruined bytes with up to 16 good ones between them are one burst. A burst is followed into the next frame if it
    ruined one of the two bytes on each side of the join.
  - Bytes that only slipped out of place don't count, however many slips there are, unless a lost reading hides where
    they belong. Where a frame repeats itself, a slip can be measured to the wrong copy.
  - A frame that dropped as many bytes as it added keeps its length. Its slips are counted where they explain it better
    than garbled bytes do, and slips that are only a few bytes apart count as one garbled burst.
  - Where a frame lost a reading or some bytes, its damage is an estimate. A lost record counts whole. So does all the
    parity of its frame, but only if one of the two bytes before or after the parity was ruined.
  - That estimate errs on the high side for a single burst, but can fall short in two ways. Bytes that were dropped from
    inside the parity of a frame that lost a reading may not be counted. And where readings are mostly zeros, the parity
    can hold a copy of the middle marker, and even part of one can get a burst measured short.
- If a frame loses its head, its middle marker and a reading, a copy of its middle marker can get its start reported as
  noise. Added bytes can make such a copy look like a second try at the frame.
- Noise counts as a burst that drowned frames only if the next frame with new numbers shows readings
  missing before it. Then all the noise since the last such frame counts, whatever resends came between,
  but only up to the size that those readings would take in frames like this one. So it can be too short if
  the lost frames had more protection than that one, or fewer readings, and a drowned resend doesn't
  count. Ten drowned frames of one reading, and then one of ten, make 780 bytes count as 258. This is
  a limit on rule 6, which spares the battery where a radio hisses when idle. Frames that left no trace at all
  don't count.
- The advice remembers 32 frames, however large the batch. One of over 1,568 readings takes more than
  that in calm weather, so a burst early in it is forgotten before it ends.
- The advice goes by the longest recent burst and by the most burst bytes in one frame, and not by how
  many bursts there were.
- Heavy static is costly, and the owner accepts that. In batches of 30, one wrong byte in 100 costs about
  31 bytes a reading, one in 50 costs 56, and one in 33 costs 82, where the most is 90. In batches of 6,
  about 3 of 2,000 runs of 2,000 batches go a little over 65 at one in 100.
- After a frame that was found loses a reading, the advice covers more than that frame did, up to the
  most there is. That goes for one that only slipped too, since a burst in its parity can't be seen.
- The advice doesn't know the budget. `pack` never weakens a protection by itself, and `afford` does.
  A budget that's too small for the advice gets the most cover that fits, even if that's deeper.
- Numbers don't wrap. The last is 4,294,967,294.

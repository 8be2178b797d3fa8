# Reviews

## 2027-01-06, at f46aed7
One bug, in the account of the damage. No reading was invented, lost to a covered burst, or left unreported.

### Bug: two wrong bytes are reported as a burst of 576
**Input.** Pack the one reading `{600, 310, 8000, 270, 900, 10130, 1200}` (in `buoy_Reading`'s order) as
number 0, at depth 32 and parity 24, which takes 830 bytes. Invert bytes 0 and 34. Feed the frame to a shore
from `buoy_Receiver_new(0)`.

**Right answer.** One intact reading, no noise, 2 ruined bytes, a longest burst of 1, and advice of depth 4,
parity 4. buoy.h says that the damage is "exact if no reading or byte is missing". It's also what the program
gives when `taken_at` is 1,800,000,000 in place of 600.

**What it did.** It reported 576 bytes of noise, called the untouched reading repaired, reported 576 ruined
bytes in one burst of 576, and advised depth 32, parity 46. That's 1,534 bytes for a reading where 78 would do,
and the advice remembers it for 32 frames. The reading itself was right.

Inverting bytes 0 to 47 gives the same 576, where README.md says that a mended burst is measured exactly. The
advice can lead there by itself: a burst of 280 bytes brought depth 32, parity 24, and the next one, of 48,
brought parity 46. NOTES.md allows only for a burst that's measured *short*, in readings that are mostly zeros.

I saw it with one reading to a frame and a small `taken_at`, such as README.md's examples use, at depth 32 and
parity 6, 24, 36, 42, 43, 49, 51, 53, 55 or 62. Readings of all zeros show it at other depths: at depth 21 and
parity 49, a mended burst of 246 bytes was reported as 630.

### For the owner to decide
README.md or NOTES.md names or implies each of these. I tried them, and each could hurt.
1. **A buoy that lost its count can put a reading in the log under another's number.** With 0-1 owed and 2-3
   logged, four different readings numbered 0-3 came as two recovered and two repeats. The log takes the first
   two as the old ones, and drops the others. One frame numbered far ahead also makes later readings repeats.
2. **A reading's only delivery can be marked as a repeat,** so a log of the new and recovered ones drops it. On
   a shore with no reach, a flush 50 bytes into an unharmed frame of six did that to five. It also happens to what
   was owed before a restart, and to a half-heard resend when the reach is shortened.
3. **A longer reach doesn't give what the ticket says.** This is NOTES.md's open question. Its example leaves 6
   owed, and a shore that was started with the longer reach would be owed 8.
4. **Three wrong bytes can lose a frame at any protection,** if there's one in each marker. At depth 32 and
   parity 64, they cost all six readings, and counted as a burst of 2,210.
5. **A drowned frame of new readings doesn't raise the advice if a resend follows it,** as it does in an answer.
   A burst of 178 bytes cost six readings, and the advice stayed at depth 4, parity 4, even once they were
   reported missing. NOTES.md's rule on noise implies this, but names only a drowned resend.
6. **A large batch forgets its own burst.** After 200 ruined bytes early in 2,000 readings, the advice was still
   depth 4, parity 4.
7. **Added bytes can make one frame look like two.** With 200 bytes added 40 bytes into a frame of two readings
   (depth 8, parity 10), it was reported twice, and its first reading came again as a repeat. It took at least the
   frame's own length. NOTES.md mentions this only for readings that are mostly zeros.

### What I tried
All of it was from C, against a release build, with random, ordinary and all-zero readings.
- 600,000 runs of four frames at random protections, with and without flushes. Each frame had a covered burst
  (static, zeros, `ff`s, inverted or dropped bytes) or was mangled at will.
- 200,000 single bursts, holes and insertions of up to 1,000 bytes, comparing the damage and the advice with the
  truth, and 60,000 more on frames whose parity holds a copy of a marker.
- 3,000 whole loops of 600 transmissions, with lost replies, random chunks, changes of reach, and numbers up to the
  last. The books matched my own after each one, nothing was owed at the end, and the advice had eased.
- Empty and null slices, and 90 MB of noise (0.3 s). The slowest of the largest frames took about 43 ms each.
- README.md's two programs and the voyage print what it says.

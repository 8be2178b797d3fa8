# Reviews

## 2027-01-06, at f46aed7
One bug, in the account of the damage. No reading was invented, lost to a covered burst, or left unreported.

### Bug: two wrong bytes are reported as a burst of 576
**Input.** Pack the one reading `{600, 310, 8000, 270, 900, 10130, 1200}` (in `buoy_Reading`'s order) as
number 0, at depth 32 and parity 24, which takes 830 bytes. Invert bytes 0 and 34. Feed the frame to a shore
from `buoy_Receiver_new(0)`.

**Right answer.** One intact reading, no noise, 2 ruined bytes, a longest burst of 1, and advice of depth 4,
parity 4. buoy.h says that the damage is "exact if no reading or byte is missing". It's also what the program
gives when `taken_at` is 1,800,000,000 in place of 600.

**What it did.** It reported 576 bytes of noise, called the untouched reading repaired, reported 576 ruined
bytes in one burst of 576, and advised depth 32, parity 46. That's 1,534 bytes for a reading where 78 would do,
and the advice remembers it for 32 frames. The reading itself was right.

Inverting bytes 0 to 47 gives the same 576, where README.md says that a mended burst is measured exactly. The
advice can lead there by itself: a burst of 280 bytes brought depth 32, parity 24, and the next one, of 48,
brought parity 46. NOTES.md allows only for a burst that's measured *short*, in readings that are mostly zeros.

I saw it with one reading to a frame and a small `taken_at`, such as README.md's examples use, at depth 32 and
parity 6, 24, 36, 42, 43, 49, 51, 53, 55 or 62. Readings of all zeros show it at other depths: at depth 21 and
parity 49, a mended burst of 246 bytes was reported as 630.

### For the owner to decide
README.md or NOTES.md names or implies each of these. I tried them, and each could hurt.
1. **A buoy that lost its count can put a reading in the log under another's number.** With 0-1 owed and 2-3
   logged, four different readings numbered 0-3 came as two recovered and two repeats. The log takes the first
   two as the old ones, and drops the others. One frame numbered far ahead also makes later readings repeats.
2. **A reading's only delivery can be marked as a repeat,** so a log of the new and recovered ones drops it. On
   a shore with no reach, a flush 50 bytes into an unharmed frame of six did that to five. It also happens to what
   was owed before a restart, and to a half-heard resend when the reach is shortened.
3. **A longer reach doesn't give what the ticket says.** This is NOTES.md's open question. Its example leaves 6
   owed, and a shore that was started with the longer reach would be owed 8.
4. **Three wrong bytes can lose a frame at any protection,** if there's one in each marker. At depth 32 and
   parity 64, they cost all six readings, and counted as a burst of 2,210.
5. **A drowned frame of new readings doesn't raise the advice if a resend follows it,** as it does in an answer.
   A burst of 178 bytes cost six readings, and the advice stayed at depth 4, parity 4, even once they were
   reported missing. NOTES.md's rule on noise implies this, but names only a drowned resend.
6. **A large batch forgets its own burst.** After 200 ruined bytes early in 2,000 readings, the advice was still
   depth 4, parity 4.
7. **Added bytes can make one frame look like two.** With 200 bytes added 40 bytes into a frame of two readings
   (depth 8, parity 10), it was reported twice, and its first reading came again as a repeat. It took at least the
   frame's own length. NOTES.md mentions this only for readings that are mostly zeros.

### What I tried
All of it was from C, against a release build, with random, ordinary and all-zero readings.
- 600,000 runs of four frames at random protections, with and without flushes. Each frame had a covered burst
  (static, zeros, `ff`s, inverted or dropped bytes) or was mangled at will.
- 200,000 single bursts, holes and insertions of up to 1,000 bytes, comparing the damage and the advice with the
  truth, and 60,000 more on frames whose parity holds a copy of a marker.
- 3,000 whole loops of 600 transmissions, with lost replies, random chunks, changes of reach, and numbers up to the
  last. The books matched my own after each one, nothing was owed at the end, and the advice had eased.
- Empty and null slices, and 90 MB of noise (0.3 s). The slowest of the largest frames took about 43 ms each.
- README.md's two programs and the voyage print what it says.

## 2027-01-06, again, at e1b5b6d
Three more bugs, all where a radio drops or adds bytes. No reading was invented. The bug above is still open.

Below, reading *i* is `{1800000000 + 60i, 310 + i % 97, 8000 + i % 1013, 270, 900 + i % 31, 10130, 1200}`, bytes
are counted from 0, and the shore is fresh, starts from 0, and is flushed after each transmission.

### Bug 1: one dropped byte in 1,000 holds the advice at its most
**Input.** Send 2,000 batches of six. Pack the first at depth 32 and parity 64, as after a gale, and each later
one as the shore advises. Drop every 1,000th byte of the stream, and harm nothing else.

**Right answer.** The advice eases, since the gale is over and each frame lacks just two or three bytes. Rule 6
says that it eases off, and that many small bursts don't make it run away. On the same radio, a buoy that starts at
depth 4, parity 4 spends 30.6 bytes a reading and loses none. If those bytes are inverted and not dropped, the one
that starts at the most eases too, spends 29.8, and loses none.

**What it did.** It advised depth 32, parity 64 after all 2,000 batches, spent 368 bytes a reading, and lost 240
readings. That's twelve times the battery, for more gaps.

It needs no gale. From depth 4, parity 4, with each byte dropped at a chance of one in 1,000, ten runs of eleven
climbed to the most, spent 292 to 360 bytes a reading, and lost 92 to 151 readings. A fixed depth 4, parity 4 spent
29.7 and lost 66. Added bytes do the same, and in batches of 30, one slip in 2,000 is enough.

One frame shows it. Pack 0-5 at depth 32 and parity 64, and drop bytes 500 and 1,500. All six readings are intact,
but the report has 997 ruined bytes in a burst of 1,001, and the advice is the most. With those two bytes inverted,
it has two bursts of 1, and the advice is depth 4, parity 4. NOTES.md lets slipped bytes count where "other damage
hides where they belong", which may excuse that one report, but not advice that keeps itself up for good.

### Bug 2: a burst of two bytes costs two readings, where the cover is eight
**Input.** Pack 0-5 at depth 4 and parity 4, which takes 178 bytes. Drop byte 33, and invert byte 34. That's one
burst, in which the radio garbles some bytes and loses the rest.

**Right answer.** All six readings. Rule 3 says that a covered burst costs no reading, NOTES.md says that it holds
for bytes that never came, and buoy.h says that a lone burst of up to the cover is "always repaired". All six do
come if both bytes are dropped, or both are inverted. NOTES.md's exception for slipped bytes is for "other damage",
and here there's only the one burst.

**What it did.** It reported 0 and 1 missing, and a burst of 40. The same two-byte burst cost a reading at 77 of
the 119 places among the records. Each of the 12 protections that I tried lost readings to such a burst within its
cover: from 10 bytes at depth 4, parity 10 (cover 20), and from 30 at depth 8, parity 10 (cover 40).

### Bug 3: a frame that's heard again without its start isn't reported
**Input.** Pack 0-5 at depth 4 and parity 4. Feed the frame whole, and flush. Feed it again without its first byte,
and flush.

**Right answer.** Six repeats, and a second report with one ruined byte. NOTES.md says that a frame that's heard
twice is reported twice, and that its damage goes into the advice each time. README.md says that an old reading is
delivered if it passes its check.

**What it did.** The second 177 bytes gave no event at all. Without the first 100 bytes they gave none either, and
the advice stayed at depth 4, parity 4, where a shore that hears only those bytes advises depth 15, parity 20. Such
a resend of a hopeless frame did recover its readings, but with no frame report. So this costs the account of the
damage, and I saw it cost no reading.

### For the owner to decide
README.md or NOTES.md names or implies each of these. I tried them, and each could hurt.
1. **A reach that's too long can stop all resends.** A reply asks for the lowest runs, even if the buoy no longer
   holds them. I gave a reach of 1,000 for a buoy that keeps 100, drowned every tenth reading, and lost the first
   200 replies, of 48 bytes at most. Of the next 80 drowned readings, none was recovered, though every reply arrived
   and the budget had room. With a reach of 100, all 80 were. Neither end is warned, and a card that has partly
   failed would leave the reach too long in just this way.
2. **Regular interference can beat the advice for good.** With every 32nd byte wrong and batches of 30, the advice
   went to depth 32, parity 64, spent 88 bytes a reading, and lost 60% of them. A fixed depth 7, parity 40 spent 31,
   and lost 6%. README.md says only that bursts can fall unevenly among the codewords.
3. **One answer can forget its own burst,** since each resent run is a frame. A burst of 100 bytes cost five of six
   new readings, 32 single resends followed in the same 2,674 bytes, and the advice was still depth 4, parity 4.
   NOTES.md gives this limit only for a batch of over 1,568 readings.

### What I tried
All of it was from C, against a release build. The review above had one kind of damage to a burst, so I mixed them,
and let the advice steer over long runs.
- About 800,000 single bursts at 12 protections, at every place in a frame, that came out shorter, longer or the
  same length. Those within the cover that were all dropped, or all wrong, cost nothing.
- About 80 runs of 2,000 batches, with random or regular wrong, dropped and added bytes, on the advice and at fixed
  protections.
- 100,000 frames with two to five bursts of static. The damage was exact wherever no reading was missing.
- The same frame twice, and the resend loop with a wrong reach.
- Four threads with a shore each and 48 KB of stack, copying the shore to a new address in the middle of each frame.
  All the readings came. buoy.h also compiles with no warning as C99 and as C++.
- A stuck radio that replays 16 to 256 bytes around a marker of a frame of 8,090 bytes. It's slow, at up to 9 s for
  64 KB, but nothing false was delivered.

# Buoy Message Repair
This is a C library, written in Stet, that gets a weather buoy's readings ashore when waves cover its
antenna. The buoy packs its readings with spare bytes, from which ruined ones can be rebuilt. The shore
station feeds in whatever arrived. It gets back each reading or word that it's missing, an account of the
damage, and advice on how much protection to use next. It can also ask the buoy to send the missing
readings again. You supply the radios, the clocks and the storage.

## The words that this page uses
- A **reading** is a time and six measurements. The buoy numbers its readings, counting up from 0. On the
  air each one is a **record** of 20 bytes, with a check (a CRC-32C) of its own.
- A **frame** is what the buoy sends: some records with consecutive numbers, and the **parity**, which is
  the spare bytes of a Reed-Solomon code. src/frame.stet has the format.
- A **marker** is 14 bytes that say which readings a frame has, and how it's protected. A frame has one at
  its head, one in its middle and one at its tail, and any one of them is enough to find it. The records
  that a wave missed are then delivered, even if the rest are beyond repair.
- A **burst** is a run of bytes that were garbled or never came, as when a wave washes over the antenna.
- A **slip** is a place where the radio dropped or added bytes, so that all the later ones are out of line.
- **Noise** is bytes that are part of no frame that the shore could find.
- A **protection** is a depth, from 1 to 32, and a parity, from 2 to 64. A frame's bytes are dealt in turn
  to `depth` codewords, and each of those gets `parity` spare bytes. So a frame takes 20 bytes for each
  reading, and `42 + depth × parity` more.
- A protection's **cover** is `depth × (parity / 2)` bytes, so it's 1,024 at most. A frame survives any one
  burst up to that length, and often a longer one.
- The **budget** is the most bytes that one transmission may take.

## Build it, and sail through a storm
You need `stet` and a C compiler. Run these commands from the top of the project:

    stet release --lib c --freestanding buoy.stet -o out
    cc -O2 -Iout hosts/c/voyage.c out/buoy_rt.c out/libbuoy.a -o out/voyage
    out/voyage

The first builds the library, and out/buoy.h, which describes each call. The others run a buoy and a shore
station on a simulated sea, which prints:

    weather  intact  repaired  missing  longest burst  bytes/reading  last advice
    calm      15000         0        0              0           21.9  depth 4, parity 4
    choppy    14755       238        7             40           23.8  depth 4, parity 14
    swell     14563       434        3            106           29.4  depth 8, parity 20
    storm     13906      1083       11            449           48.8  depth 29, parity 36
    easing    14779       196       25             60           27.7  depth 4, parity 20
    calm      15000         0        0              0           22.0  depth 4, parity 4

The library uses no heap. The buoy's calls take about 1 KB of stack, and receiving takes about 35 KB, besides
the 44 KB of a `buoy_Receiver`. It needs a 64-bit processor, since Stet has no smaller target.

## Send and receive readings
This program packs two readings, lets a wave ruin 40 bytes, and gets both readings back.
```c
#include <stdio.h>
#include <string.h>
#include "buoy.h"

static void on_event(void *context, const buoy_Event *event) {
  (void)context;
  if (event->kind == buoy_Event_reading)
    printf("#%u: %u cm\n", event->reading.number, event->reading.reading.wave_height_cm);
  if (event->kind == buoy_Event_missing)
    printf("%u missing from #%u\n", event->missing.count, event->missing.first_number);
  if (event->kind == buoy_Event_frame)
    printf("%d repaired\n", (int)event->frame.repaired);
}

int main(void) {
  // On the buoy. The size of `air` is the byte budget.
  buoy_Reading batch[] = {{.taken_at = 60, .wave_height_cm = 310}, {.taken_at = 120, .wave_height_cm = 345}};
  uint8_t air[340];
  buoy_ProtectionOrNone wanted = buoy_Protection_checked(8, 10);  // The last advice that came.
  if (!wanted.is_some) return 1;
  buoy_ProtectionOrNone protection = buoy_afford(&wanted.value, 2, sizeof air);
  if (!protection.is_some) return 1;
  buoy_PackedOrPackError packed =
    buoy_pack((buoy_ReadingSlice){batch, 2}, 0, &protection.value, (buoy_MutableBytes){air, sizeof air});
  if (packed.kind != buoy_PackedOrPackError_ok) return 1;
  // The next batch starts packed.ok.readings further on, in your queue and in its numbers.

  memset(air + 5, 0xff, 40);  // A wave.

  // On shore.
  static buoy_Receiver receiver;
  buoy_Receiver_new(0, &receiver);
  buoy_Receiver_feed(&receiver, (buoy_Bytes){air, (size_t)packed.ok.bytes}, on_event, NULL);
  buoy_Receiver_flush(&receiver, on_event, NULL);  // The transmission is over.
  buoy_Protection advice = buoy_Receiver_advice(&receiver);
  printf("next: depth %d, parity %d\n", advice.depth, advice.parity);
}
```
Save it as out/first.c, and then build and run it:

    cc -O2 -Iout out/first.c out/buoy_rt.c out/libbuoy.a -o out/first
    out/first

It prints:
```text
#0: 310 cm
#1: 345 cm
2 repaired
next: depth 5, parity 20
```
You can feed the bytes in chunks of any size. A frame is reported as soon as its last byte is in, and a flush
reports one whose end never came. Once a frame's tail marker has come, any later marker of it begins another
hearing, with its own deliveries and its own report.

The shore keeps a count, which never goes back. `buoy_Receiver_next_number` is one past the highest number
in any frame reported so far, or the number that the shore started from if that's higher. Save it, and start
from it after a restart. A reading numbered below it is delivered if it passes its check, but is never
reported missing, so a resend can fill a gap but can't open one. A frame's own report counts those readings too.

## Get missing readings sent again
Start the shore with a **reach**, from 1 to 10,000, which is how many of its latest readings the buoy keeps.
The shore then remembers what it's owed and writes replies, and the buoy answers them. This program is the
whole loop.
```c
#include <stdio.h>
#include "buoy.h"

static void on_event(void *context, const buoy_Event *event) {
  (void)context;
  if (event->kind == buoy_Event_reading && event->reading.mark != buoy_Mark_repeat)
    printf("log #%u%s\n", event->reading.number, event->reading.mark == buoy_Mark_recovered ? ", recovered" : "");
  if (event->kind == buoy_Event_written_off)
    printf("%u gone for good from #%u\n", event->written_off.count, event->written_off.first_number);
}

// The buoy's storage. When it's full, drop the oldest, and move `first_number` up and `sent` down.
static buoy_Reading held[100];
static uint32_t count, first_number, sent;

// Returns how many bytes to transmit.
static size_t transmit(const buoy_ReplyOrNone *reply, buoy_Protection wanted, buoy_MutableBytes air) {
  // Leave room for a usual batch, even with nothing unsent, or a storm's advice could shut out resends.
  buoy_ProtectionOrNone protection = buoy_afford(&wanted, 6, (int64_t)air.size);
  if (!protection.is_some) return 0;
  if (!reply->is_some) {
    buoy_PackedOrPackError packed =
      buoy_pack((buoy_ReadingSlice){held + sent, count - sent}, first_number + sent, &protection.value, air);
    if (packed.kind != buoy_PackedOrPackError_ok) return 0;
    sent += (uint32_t)packed.ok.readings;
    return (size_t)packed.ok.bytes;
  }

  buoy_AnsweredOrAnswerError answered =
    buoy_answer((buoy_ReadingSlice){held, count}, first_number, sent, &reply->value, &protection.value, air);
  if (answered.kind == buoy_AnsweredOrAnswerError_ok) {
    sent += (uint32_t)answered.ok.new_readings;
    return (size_t)answered.ok.bytes;
  }

  if (answered.failed.kind == buoy_AnswerError_lost_count) {
    // Take up the shore's count: keep only the unsent readings, and number them from there.
    count -= sent;
    for (uint32_t i = 0; i < count; i++) held[i] = held[sent + i];
    first_number = answered.failed.lost_count;
    sent = 0;
  }
  return 0;
}

int main(void) {
  static buoy_ReceiverOrNone shore;
  shore = buoy_Receiver_with_reach(0, 100);
  if (!shore.is_some) return 1;

  buoy_Protection wanted = {.depth = 4, .parity = 4};
  buoy_ReplyOrNone reply = {.is_some = false};
  for (uint32_t minute = 0; minute < 4; minute++) {
    // The buoy measures, and transmits.
    uint8_t air[340];
    held[count++] = (buoy_Reading){.taken_at = 60 * minute, .wave_height_cm = 310};
    size_t size = transmit(&reply, wanted, (buoy_MutableBytes){air, sizeof air});
    if (minute == 1) size = 0;  // A wave takes it all.

    // The shore listens, and replies.
    buoy_Receiver_feed(&shore.value, (buoy_Bytes){air, size}, on_event, NULL);
    buoy_Receiver_flush(&shore.value, on_event, NULL);
    printf("%d owed\n", (int)buoy_Receiver_owed(&shore.value));
    buoy_IntOrNone written = buoy_Receiver_write_reply(&shore.value, (buoy_MutableBytes){air, 48});
    if (!written.is_some) return 1;

    // The buoy reads the reply. It's none if it was damaged, or nothing came.
    reply = buoy_read_reply((buoy_Bytes){air, (size_t)written.value});
    if (reply.is_some) wanted = reply.value.advice;
  }
}
```
Save it as out/loop.c, and then build and run it:

    cc -O2 -Iout out/loop.c out/buoy_rt.c out/libbuoy.a -o out/loop
    out/loop

It prints:
```text
log #0
0 owed
0 owed
log #2
1 owed
log #3
log #1, recovered
0 owed
```
hosts/c/resends.c runs the same loop through a gale, and is built in the same way as the voyage.

- A missing reading is **owed** once the shore's next number has passed it. It's **written off** when it
  falls below the next number less the reach. That event follows the report of the frame that moved the count,
  or comes from the change that shortened the reach.
- Each delivery is marked **new** if it's at or past the next number, **recovered** if it was owed, and
  otherwise a **repeat**. Log the first two. A shore from `buoy_Receiver_new` is never owed anything.
- A reply takes 16 bytes, and 4 more for each run of owed readings, lowest first and 32 at most. It has no
  parity, so one wrong byte loses it, but that costs only time, since writing one changes nothing.
  src/reply.stet has the format.
- `buoy_answer` packs the unsent readings as `buoy_pack` would, and spends what's left on the asked-for
  ones that the buoy holds. Answer each reply once, since a second answer sends the same readings again.

### Change the reach
When the buoy's storage changes, call `buoy_Receiver_set_reach(&shore.value, 500, on_event, NULL)` to give
the running shore a new reach. It keeps its count and its advice.
- It takes effect at once. Owed readings below the next number less the new reach are written off before
  the call returns, in whole runs, lowest first. `on_event` gets no other event from it.
- **A longer reach doesn't bring back what was already written off.** Those readings aren't asked for, and
  are repeats if they come. What's still owed, or goes missing later, is kept for longer.
- Call it as often as you like between feeds, even in the middle of a frame, but not from `on_event`. Giving
  the reach that the shore already has is accepted, and does nothing. The buoy isn't told.
- It returns false, and does nothing, if the reach isn't from 1 to 10,000, or the shore came from
  `buoy_Receiver_new`.

### When a buoy has lost its count
If `buoy_answer` fails with `lost_count`, the buoy should take up the shore's count, as `transmit` does above.
Don't renumber readings and still call them sent, or they'd be resent in the place of others.

To notice it on shore, read `buoy_Receiver_next_number` before each feed. A frame event whose
`first_number` is below that holds old numbers. If the buoy wasn't resending, or a repeat's `taken_at`
isn't the one that you logged under its number, the buoy has lost its count. To start afresh, wait for the
feed to return, and call `buoy_Receiver_new` or `buoy_Receiver_with_reach` with the latest frame's
`first_number + intact + repaired + missing`. That also forgets what's owed, and the damage that the advice
goes by.

## Limits, and what you can do about them
### Readings that can be lost
- **One wrong byte in each marker loses a frame, at any protection.** Its bytes count as noise, and its
  readings are reported missing when a later frame is found. Give the shore a reach, so that they're sent again.
- **Bytes that a radio adds may cost the reading that they fall in,** even within the cover. A reach gets
  that reading sent again too.
- **Regular interference can beat the most protection, where a lighter one would do.** With every 32nd byte
  wrong, a frame of 30 readings loses 19 at depth 32, parity 64, and none at depth 7, parity 40. The advice
  can't see that, and climbs to the most. If readings keep going missing there, set the advice aside, and try
  a depth that has no factor in common with the spacing of the interference.

### Readings that your log can miss or mistake
- **A flush in the middle of a frame, on a shore with no reach, can make a reading's only delivery a repeat.**
  The flush reports it missing, and the rest of the frame then brings it. Flush only when a transmission is
  over, or give the shore a reach. You can also log any repeat whose number your log lacks.
- **A restarted shore is owed nothing.** What it was owed is neither asked for nor written off, and is a
  repeat if it comes. So is a reading that a shorter reach wrote off while its frame was half heard. Restart
  when nothing is owed, and change the reach between transmissions, or else log such repeats.
- **A buoy that loses its count reuses old numbers,** and the shore can't tell that from a resend. Its
  readings are marked as repeats, or as recovered where the number was owed, which logs them in the place of
  others. Its gaps go unreported until it passes its old count or takes up the shore's, or the shore starts
  afresh. If it passes the shore's count first, it's never told. One frame that's wrongly numbered far ahead
  does the same to any buoy. Keep the count across restarts, and have a buoy that isn't sure of it wait for
  a reply before it sends.
- **Until a frame's tail marker has come, the shore can't tell added bytes from a resend.** A frame's length
  of added bytes can get it reported twice. The second report and the advice then count readings as missing
  that did come, though no gap is reported for them. And a resend that lacks its start can go unreported, if
  the first try lacked its tail marker, though it still delivers the readings that the first try lost. So keep
  your log by the events for readings and gaps, and not by adding up the frames' reports.

### Resends that don't come
- **A reach that's longer than the buoy's storage can stop all resends.** A reply asks for the lowest runs
  first, and those that the buoy no longer holds can fill it. Neither end is warned. Keep the reach within
  what the buoy really holds, and shorten it if the storage shrinks, which writes those runs off.
- **Resends wait while new readings and their parity fill the budget.** In a gale, `buoy_afford` spends
  nearly all of a small one, so most come when the weather eases. Choose a reach that lasts until then.

### Advice that's too light or too heavy
- **The advice remembers 32 frames, and not a length of time.** Each resent run is a frame, so one answer can
  make it forget a burst. So can a batch of over 1,568 readings in calm weather. Read the advice after each
  small chunk that you feed, and send the buoy the one with the most cover. Or keep an answer to a few runs,
  by giving the reply a small budget.
- **A burst can be measured short,** chiefly where it drowned whole frames that were unlike the next one.
  NOTES.md says when. If readings go missing and the advice stays low, use more protection than it says.
- **Heavy static is costly.** In batches of 30, one wrong byte in 100 costs about 31 bytes a reading, one in
  50 costs 56, and one in 33 costs 82, where the most is 90. In batches of 6, about 3 of 2,000 runs of 2,000
  batches go a little over 65 at one in 100. To cap what the buoy spends, give `buoy_afford` a smaller budget.

### Input that the library doesn't defend against
- **A protection that's out of range stops the program,** and so does a reply that no shore could write. Make
  the one with `buoy_Protection_checked`, and get the other from `buoy_read_reply`.
- **The checks are no defense against a forger.** If you fear one, authenticate the link yourself.
- **A stuck radio that keeps replaying a marker is slow to hear.** At worst, 16 KB of that has taken about 5
  seconds, though nothing false is delivered. If the shore has other work, feed it from a thread of its own.

## What's proved
Stet's prover checks these for every input. Run it with `stet prove`.

**Nothing crashes.** No bytes, readings, budget or reach can make the library overflow, index out of range,
panic or loop forever. Only a protection or a reply that your own code has made wrongly can stop the
program, as the limits above say.

**No reading is invented.**
- Each reading that's delivered has just passed its check, under the number that it's delivered with.
  The check is made at run time. It's the CRC-32C of the number and the reading, always catches one
  wrong byte, and refuses the 20 zeros or `ff`s of a stuck radio. Worse damage has about one chance in
  a billion of passing, or a few where bytes were dropped or added. That's an estimate, and the check
  is no defense against a forger.
- A reading whose bytes arrive unharmed passes its check with the values that the buoy gave it, unless those
  bytes are just what a stuck radio gives.
- Mending a frame never changes a reading that passes its check.

**No gap is silent.** Each number from the shore's first up to its next number has been delivered or
reported missing, and the next number never goes back. A gap before a frame is reported as soon as one of
that frame's markers arrives unharmed, and a flush accounts for the frame's own readings. The shore can't
know of a frame that was wholly lost until it finds a later one.

**A gap is always news.** A receiver never reports a reading missing after it has delivered it, never
reports the same one missing twice, and reports none below the number that it started from. That a
frame delivers its readings once each, and in order, is only tested. If a radio adds many bytes to a frame,
a reading can come again, as a repeat.

**The shore's books are right.**
- Each delivery is marked new just if it's at or past the next number, and recovered just if it was owed.
  So a repeat isn't always one that you have. It may have been written off, or reported missing by a shore
  that has no reach or has since restarted.
- One receiver marks each number new or recovered, or writes it off, at most once in all. So a log of the
  new and recovered readings never gets a number twice.
- With a reach, each number that the shore has moved past is owed until it's delivered or written off, and
  never after. It's written off just when it's out of reach, in whole runs, lowest first. That a
  frame's write-offs come straight after its report is only tested.
- A new shore is owed nothing, and one with no reach never is, and writes nothing off.

**A change of reach touches only the books.**
- It's accepted just if the reach is from 1 to 10,000 and the shore has one. A refused change reports nothing
  and leaves the shore as it was, and so does giving the same reach.
- It writes off just the owed readings that are beyond the new reach, and reports nothing else. The rest stay
  owed, and no other becomes owed, so the rules above hold across any changes.
- It leaves alone the next number, the damage that the advice goes by, and any frame that's half heard. That
  later frames then give the same readings, gaps and advice as they would have is only tested.

**A reply is right, and is read exactly.**
- It stays within its budget, and is refused only under 16 bytes. It holds the advice, the next number and
  the lowest whole runs of what's owed, as many as fit, up to 32, and nothing else.
- The buoy accepts every such reply, and reads just what the shore wrote. It accepts only bytes of that form
  with a right CRC-32C, and always refuses a reply that has one wrong byte, is cut short, or has bytes added
  at its end. Bytes added at its start are only tested. The check is no defense against a forger.

**A resend does no harm.**
- `answer` stays within the budget and touches nothing past its frames. It fails only if `sent` is more than
  the buoy holds, the shore's count is ahead of the buoy's, or `pack` would fail, and then it writes nothing.
- The unsent readings come first, just as `pack` would write them with the whole budget. Nothing is resent
  while one of them is left behind.
- Each reading in its frames is either unsent or asked for, and has its own number, going by the first number
  that you gave.
- Unless the budget runs out, it reports as many resent as were asked for and held.

**A hopeless frame spares the next.** Whatever came before a frame, each of its readings that arrives
unharmed is delivered. That's proved for a frame that's fed in one piece, has its head marker and its
full length, and has no bytes that spell a marker that doesn't belong there. For others it's only tested,
and at least one marker has to arrive. No one burst that the protection covers can touch all three markers.

**The budget is kept.**
- `pack` stays within the budget and touches nothing past its frames. It leaves readings behind only
  if another frame wouldn't fit, and fails only if not one fits or the numbers run out.
- It spends exactly `bytes_for` the readings that it packed, and a budget of `bytes_for` the batch
  takes them all.
- Each frame that it writes has its three markers, and readings from the batch under their own numbers.
- `afford` returns what was wanted if that fits, and otherwise the most cover that does. It returns
  none only if no protection fits.

For both `pack` and `answer`, it's only tested that each reading which they count as packed or resent is
really in a frame, once and in order, and that the frames lie end to end and have the right parity.

**The advice follows the damage that was reported for the last 32 frames.** A frame's *burst bytes* are the
lengths of its bursts, added up. Measuring the damage is only tested.
- Unless it's the most there is, it covers each one's burst bytes with a quarter to spare, and covers
  more than any protection that lost a reading. Several bursts can still beat it by falling unevenly
  among the codewords.
- If none of them had damage reported, it's depth 4 and parity 4.
- However many bursts a frame had, `depth × parity` is at most three times the burst bytes of the worst
  frame, and 16 more. A frame that lost a reading counts as at least one byte more than it covered.
  Burst bytes include short lulls inside a burst, and a guess for frames that were wholly lost, so heavy
  static can still bring the most.
- In a frame's damage, a lost reading counts as 20 bytes, and any other as just the bytes that were mended.
  If a reading is lost but the middle and tail markers are unharmed, no parity counts. Only this counting is
  proved, and not that the bytes it counts were rightly lined up with the frame.

The proofs follow an event as far as `tell`, the one line that calls your callback. They take the
formulas for `cover`, `capacity` and `overhead` as given, and a table of cases tests those.

## What's only tested
Run the tests with `stet test --scripts`, which also builds and runs the C programs.
- The bytes on the air are compared with a known frame, and with a slow sender that shares no code with the
  real one. src/air.tests does that, and pins a reply's bytes in the same way.
- The parity repairs what it should. That's tried at all 2,016 protections, and against a QR code's parity.
- Frames are rightly handled when they're found by a later marker, cut short, resent or never heard, and when
  bytes are dropped or added. Any mix of dropped and garbled bytes as long as the cover is mended, and each
  unharmed reading that's in line with a marker is delivered.
- The size of the chunks changes nothing.
- Noise is counted to the byte, and noise that drowned a frame counts whatever resends follow it.
- One burst is measured exactly if it's mended, and otherwise no shorter than it was, even with a byte that's
  right by luck. A covered slip that costs no reading counts for at most 14 bytes more than its size. NOTES.md
  says where the estimate can still fall short.
- A garbled frame's damage is exact, and none of it is called noise, if it keeps its length, its tail marker
  and its readings. Where a frame's readings all came, the bytes between its slips aren't counted as ruined.
- Slips and small bursts cost little over 2,000 batches, as hosts/c/battery.c measures.
  - With one byte in 1,000 dropped or added, batches of 6 take 30 to 37 bytes a reading, even if they start
    from the most protection, and lose under 0.5% of the readings.
  - With one wrong byte in 100, a reading takes about 31 bytes in batches of 30, and 48 in batches of 6. With
    runs of 1 to 12 wrong bytes every 150 or so, it takes about 34 in batches of 30. Each loses about 0.2% of
    the readings.
- The resend loop gets everything through. In hosts/c/resends.c, a gale costs about 19% of 3,000 readings,
  and a third of the replies are lost besides those that it ruins. All the readings come in the calm.
- The library works from C, in those programs, the voyage, hosts/c/checks.c and the two programs on this page.
  A year of readings at one a minute packs in about 0.5 s at the most protection, and is repaired after a gale
  in about 2 s.

## Where the code is
src/sender.stet is the buoy's side, and src/receiver.stet is the shore's. The receiver begins with a list of
its parts, and src/rescue.stet has the map of how a frame is mended. The tests are in src/, in a file for each
module or subject, and share the helpers in samples.tests, harm.tests and listening.tests. NOTES.md has the
rules that any change has to keep.

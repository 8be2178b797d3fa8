# Buoy Message Repair
A C library, written in Stet, that gets a weather buoy's readings ashore when waves cover its
antenna. The buoy packs readings into frames with interleaved Reed-Solomon parity. The shore feeds in
whatever arrived, and gets each reading or word that it's missing, an account of the damage, and
advice on how much protection to use next. Radios, clocks and storage are yours.

## Build it, and sail through a storm
    stet release --lib c --freestanding buoy.stet -o out
    cc -O2 -Iout hosts/c/voyage.c out/buoy_rt.c out/libbuoy.a -o out/voyage
    out/voyage

That's a buoy and a shore station on a simulated sea. It prints:

    weather  intact  repaired  missing  longest burst  bytes/reading  last advice
    calm      15000         0        0              0           21.9  depth 4, parity 4
    choppy    14755       238        7             40           23.8  depth 4, parity 14
    swell     14563       434        3            106           29.4  depth 8, parity 20
    storm     13906      1072       22            978           48.8  depth 29, parity 36
    easing    14779       196       25             60           27.7  depth 4, parity 20
    calm      15000         0        0              0           22.0  depth 4, parity 4

The library uses no heap. Packing takes about 1 KB of stack, and receiving about 35 KB, besides the
33 KB `buoy_Receiver`. It needs a 64-bit processor, since Stet has no smaller target.

## Call it
```c
#include <stdio.h>
#include <string.h>
#include "buoy.h"

static void on_event(void *context, const buoy_Event *event) {
  (void)context;
  if (event->kind == buoy_Event_reading)
    printf("#%u: %u cm\n", event->reading.number, event->reading.reading.wave_height_cm);
  if (event->kind == buoy_Event_missing)
    printf("%u missing from #%u\n", event->missing.count, event->missing.first_number);
  if (event->kind == buoy_Event_frame)
    printf("%d repaired\n", (int)event->frame.repaired);
}

int main(void) {
  // On the buoy. The size of `air` is the byte budget.
  buoy_Reading batch[] = {{.taken_at = 60, .wave_height_cm = 310}, {.taken_at = 120, .wave_height_cm = 345}};
  uint8_t air[340];
  buoy_ProtectionOrNone wanted = buoy_Protection_checked(8, 10);  // The last advice that came.
  if (!wanted.is_some) return 1;
  buoy_ProtectionOrNone protection = buoy_afford(&wanted.value, 2, sizeof air);
  if (!protection.is_some) return 1;
  buoy_PackedOrPackError packed =
    buoy_pack((buoy_ReadingSlice){batch, 2}, 0, &protection.value, (buoy_MutableBytes){air, sizeof air});
  if (packed.kind != buoy_PackedOrPackError_ok) return 1;
  // The next batch starts packed.ok.readings further on, in your queue and in its numbers.

  memset(air + 5, 0xff, 40);  // A wave.

  // On shore.
  static buoy_Receiver receiver;
  buoy_Receiver_new(0, &receiver);
  buoy_Receiver_feed(&receiver, (buoy_Bytes){air, (size_t)packed.ok.bytes}, on_event, NULL);
  buoy_Receiver_flush(&receiver, on_event, NULL);  // The transmission is over.
  buoy_Protection advice = buoy_Receiver_advice(&receiver);
  printf("next: depth %d, parity %d\n", advice.depth, advice.parity);
}
```
It prints both heights, `2 repaired` and `next: depth 5, parity 20`. out/buoy.h describes each call.

A protection is a depth (1 to 32 codewords) and a parity (2 to 64 bytes for each). It repairs any one
burst in a frame of up to `depth × (parity / 2)` bytes, so 1,024 at most, and often a longer one. A
frame takes 20 bytes for each reading, and `42 + depth × parity` more. Each reading has its own
CRC-32C, so those that a wave missed are delivered even from a frame that's beyond repair, as long
as one of its three markers arrives. src/frame.stet has the format.

## Resends and restarts
The shore's count never goes back. `buoy_Receiver_next_number` is one past the highest number in any
frame reported so far, or the number given to `buoy_Receiver_new` if that's higher. A reading numbered
below it is a repeat. It's delivered if it passes its check, and never reported missing, so a resend
can fill a gap but can't open one. A frame's own report counts its repeats too.

**A buoy must keep its count across restarts,** since the shore can't tell a restart from a resend. One
that loses it is still heard, but its gaps go unreported until it passes its old count or the shore
starts afresh. The same goes for any buoy after one frame that was wrongly numbered far ahead.

To notice it, read `buoy_Receiver_next_number` before each feed. A frame event whose `first_number` is
below that holds repeats. If the buoy wasn't resending, or a repeat's `taken_at` isn't the one that you
logged under its number, the buoy has lost its count. To start afresh, wait for the feed to return, and
call `buoy_Receiver_new` with the latest frame's `first_number + intact + repaired + missing`. That
also forgets the damage that the advice goes by.

## What's proved
**Nothing crashes.** No bytes, readings or budget can make the library overflow, index out of range,
panic or loop forever. A `buoy_Protection` out of range does stop the program, so make one with
`buoy_Protection_checked`.

**No reading is invented.**
- Each reading that's delivered has just passed its check, under the number that it's delivered with.
  The check is made at run time. It's the CRC-32C of the number and the reading, always catches one
  wrong byte, and refuses the 20 zeros or `ff`s of a stuck radio. Worse damage has about one chance in
  a billion of passing, or a few where bytes were dropped or added. That's an estimate, and the check
  is no defense against a forger.
- Any other record that the buoy seals opens as the same reading.
- Mending a frame never changes a reading that passes its check.

**No gap is silent.** From the number given to `Receiver_new`, each number that the shore moves past
is delivered or reported missing. Any unharmed marker of a later frame moves it to that frame, and a
flush to the frame's end. It never moves back.

**A gap is always news.** A receiver never reports a reading missing after it has delivered it, never
reports the same one missing twice, and reports none below the number that it started from. That a
frame which is heard once delivers each reading only once, and in order, is only tested.

**A hopeless frame spares the next.** Whatever came before a frame, each of its readings that arrives
unharmed is delivered. The proof is for a frame that's fed in one piece, has its head marker and its
full length, and has no bytes that spell a marker that doesn't belong there. No burst that the
protection covers can touch all three markers.

**The budget is kept.**
- `pack` stays within the budget and touches nothing past its frames. It leaves readings behind only
  if another frame wouldn't fit, and fails only if not one fits or the numbers run out.
- It spends exactly `bytes_for` the readings that it packed, and a budget of `bytes_for` the batch
  takes them all.
- Each frame that it writes has its three markers, and readings from the batch under their own numbers.
  That the frames lie end to end, and have the right parity, is only tested.
- `afford` returns what was wanted if that fits, and otherwise the most cover that does. It returns
  none only if no protection fits.

**The advice follows the last 32 frames that were reported.**
- Unless it's the most there is, it covers each one's burst bytes with a quarter to spare, and covers
  more than any protection that lost a reading. Several bursts can still beat it by falling unevenly
  among the codewords.
- If none of them was damaged, it's depth 4 and parity 4.
- However many bursts a frame had, `depth × parity` is at most three times the burst bytes of the worst
  frame, and 16 more. A frame that lost a reading counts as at least one byte more than it covered.
  Burst bytes include lulls, and the guess for frames that drowned, so heavy static can still bring
  the most. NOTES.md has the figures.
- In a frame's damage, a lost record counts whole, and any other for just the bytes that were mended.
  If a reading is lost but the middle and tail markers are unharmed, no parity counts. The rest of
  measuring the damage is only tested.

The proofs follow an event as far as `tell`, the one line that calls your callback. They take the
formulas for `cover`, `capacity` and `overhead` as given, and a table of cases tests those.

## What's only tested
- The whole frame's bytes on the air. src/air.tests compares them with a known frame, and with a slow
  sender that shares no code with the real one.
- That the parity repairs what it should. It's tried at all 2,016 protections, and against a QR code's.
- Frames that are found by a later marker, cut short, resent or never heard, dropped and added bytes,
  the count of noise, and that the size of the chunks changes nothing. That includes mending a hole as
  long as the cover, and delivering each unharmed reading that's in line with a marker.
- That one burst is measured exactly if it's mended, and otherwise no shorter than it was, even with a
  byte that's right by luck, and that a covered slip which costs no reading counts for at most 14 bytes more
  than its size. NOTES.md says where the estimate can still fall short.
- What small bursts cost over 2,000 batches. With one wrong byte in 100, it's about 31 bytes a reading
  in batches of 30, and 48 in batches of 6. With runs of 1 to 12 wrong bytes every 150 or so, it's
  about 34 in batches of 30. Each loses about 0.2% of the readings.
- The C side, by hosts/c/checks.c and the voyage. A year of readings at one a minute packs in 0.4 s
  at the most protection, and is repaired after a gale in 1.2 s.

// A buoy and its shore station, through a storm and out the other side. It prints what became of the
// readings in each spell of weather, and exits with 1 if the library broke a promise.
//
//     voyage [SEED]
#include <stdio.h>
#include <stdlib.h>
#include <string.h>
#include "require.h"
#include "sea.h"

enum { BATCH = 30, BUDGET = 1500, TRANSMISSIONS_PER_SPELL = 500 };

static const Weather spells[] = {
  {"calm", 40, 0, 0},       {"choppy", 150, 1500, 12}, {"swell", 350, 2000, 60},
  {"storm", 800, 2500, 240}, {"easing", 250, 3000, 30}, {"calm", 40, 0, 0},
};

// ---- On the buoy ----

typedef struct {
  uint32_t next_number;  // Real firmware would keep this in flash.
  buoy_Protection wanted;
} Buoy;

static size_t buoy_transmit(Buoy *buoy, const Weather *weather, uint8_t air[BUDGET]) {
  buoy_Reading batch[BATCH];
  for (uint32_t i = 0; i < BATCH; i++) batch[i] = sea_reading(weather, buoy->next_number + i);

  buoy_ProtectionOrNone protection = buoy_afford(&buoy->wanted, BATCH, BUDGET);
  require(protection.is_some, "a batch can be afforded");
  buoy_PackedOrPackError packed =
    buoy_pack((buoy_ReadingSlice){batch, BATCH}, buoy->next_number, &protection.value, (buoy_MutableBytes){air, BUDGET});
  require(packed.kind == buoy_PackedOrPackError_ok && packed.ok.readings == BATCH, "the batch is packed");
  buoy->next_number += BATCH;
  return (size_t)packed.ok.bytes;
}

// ---- On shore ----

typedef struct { long intact, repaired, missing, longest_burst; } Tally;

typedef struct {
  uint32_t next_number;
  Tally tally;
} Logbook;

static void on_event(void *context, const buoy_Event *event) {
  Logbook *log = context;
  if (event->kind == buoy_Event_reading) {
    uint32_t number = event->reading.number;
    require(number == log->next_number++, "readings come in order, with no silent gap");
    buoy_Reading sent = sea_reading(&spells[number / (BATCH * TRANSMISSIONS_PER_SPELL)], number);
    require(memcmp(&event->reading.reading, &sent, sizeof sent) == 0, "no reading is invented");
    if (event->reading.was_repaired) log->tally.repaired++;
    else log->tally.intact++;
  } else if (event->kind == buoy_Event_missing) {
    require(event->missing.first_number == log->next_number, "gaps come in order");
    log->next_number += event->missing.count;
    log->tally.missing += event->missing.count;
  } else if (event->kind == buoy_Event_frame && event->frame.damage.longest_burst > log->tally.longest_burst) {
    log->tally.longest_burst = event->frame.damage.longest_burst;
  }
}

// Passes a transmission on in chunks of any size, as a serial port would.
static void shore_hear(buoy_Receiver *receiver, Logbook *log, const uint8_t *air, size_t size, uint64_t *random) {
  while (size > 0) {
    size_t chunk = 1 + (size_t)random_below(random, size < 200 ? (int)size : 200);
    buoy_Receiver_feed(receiver, (buoy_Bytes){air, chunk}, on_event, log);
    air += chunk;
    size -= chunk;
  }
  buoy_Receiver_flush(receiver, on_event, log);
}

int main(int argc, char **argv) {
  Sea sea = {.random = argc > 1 ? strtoull(argv[1], NULL, 10) : 1};
  static buoy_Receiver receiver;
  buoy_Receiver_new(0, &receiver);
  Buoy buoy = {.wanted = buoy_Receiver_advice(&receiver)};
  Logbook log = {0};

  puts("weather  intact  repaired  missing  longest burst  bytes/reading  last advice");
  for (const Weather *weather = spells; weather < spells + sizeof spells / sizeof *spells; weather++) {
    size_t spent = 0;
    log.tally = (Tally){0};
    for (int i = 0; i < TRANSMISSIONS_PER_SPELL; i++) {
      uint8_t air[BUDGET];
      size_t size = buoy_transmit(&buoy, weather, air);
      spent += size;
      sea_carry(&sea, weather, air, size);
      shore_hear(&receiver, &log, air, size, &sea.random);

      // The advice goes back over the same sea, and a third of it never arrives.
      if (random_below(&sea.random, 3) > 0) buoy.wanted = buoy_Receiver_advice(&receiver);
    }

    Tally tally = log.tally;
    printf("%-7s %7ld %9ld %8ld %14ld %14.1f  depth %d, parity %d\n", weather->name, tally.intact, tally.repaired,
           tally.missing, tally.longest_burst, (double)spent / (BATCH * TRANSMISSIONS_PER_SPELL), buoy.wanted.depth,
           buoy.wanted.parity);
    require(tally.missing * 100 < BATCH * TRANSMISSIONS_PER_SPELL, "the advice keeps losses under 1%");
    require(weather->mean_gap > 0 || tally.missing == 0, "a calm loses nothing");
  }

  require(log.next_number == buoy.next_number, "every reading is accounted for");
  require(buoy.wanted.depth == 4 && buoy.wanted.parity == 4, "the advice eases off in the calm");
}

// Follows the advice over a radio that drops or adds a byte now and then, and checks what that costs.
#include <stdio.h>
#include <stdlib.h>
#include <string.h>
#include "sea.h"

enum { BATCHES = 2000, LARGEST_BATCH = 30 };

static const buoy_Protection least = {.depth = 4, .parity = 4}, most = {.depth = 32, .parity = 64};

typedef enum { DROPS, ADDS, BOTH } Habit;

static const char *const habits[] = {"dropping", "adding", "dropping or adding"};

// It slips at one byte in `period`. That's at random, unless `random` is 0.
typedef struct {
  Habit habit;
  int period;
  uint64_t random;
  long carried;
} Radio;

static size_t radio_carry(Radio *radio, const uint8_t *sent, size_t size, uint8_t *heard) {
  size_t count = 0;
  for (size_t at = 0; at < size; at++) {
    radio->carried++;
    bool slips = (radio->random ? random_below(&radio->random, radio->period) : radio->carried % radio->period) == 0;
    if (slips && (radio->habit == BOTH ? random_below(&radio->random, 2) == 0 : radio->habit == DROPS)) continue;
    if (slips) heard[count++] = 0x55;
    heard[count++] = sent[at];
  }
  return count;
}

static buoy_Reading usual_reading(uint32_t i) {
  return (buoy_Reading){1800000000 + 60 * i, 310 + i % 97, 8000 + i % 1013, 270, 900 + i % 31, 10130, 1200};
}

static void on_event(void *was_delivered, const buoy_Event *event) {
  if (event->kind != buoy_Event_reading) return;
  buoy_Reading sent = usual_reading(event->reading.number);
  if (memcmp(&event->reading.reading, &sent, sizeof sent) != 0) abort();
  ((bool *)was_delivered)[event->reading.number] = true;
}

// Returns whether the buoy spent at most 60 bytes a reading, and lost at most 1.5% of them.
static bool is_cheap(Radio radio, uint32_t batch, buoy_Protection protection) {
  static bool was_delivered[BATCHES * LARGEST_BATCH];
  static uint8_t air[buoy_max_frame_size], heard[2 * buoy_max_frame_size];
  static buoy_Receiver shore;
  memset(was_delivered, 0, sizeof was_delivered);
  buoy_Receiver_new(0, &shore);
  printf("Batches of %u from depth %d, %s 1 in %d%s: ", batch, protection.depth, habits[radio.habit],
         radio.period, radio.random ? " at random" : "");

  long sent = 0, lost = 0;
  for (; sent < BATCHES * batch; sent += batch) {
    buoy_Reading readings[LARGEST_BATCH];
    for (uint32_t i = 0; i < batch; i++) readings[i] = usual_reading((uint32_t)sent + i);
    buoy_PackedOrPackError packed =
      buoy_pack((buoy_ReadingSlice){readings, batch}, (uint32_t)sent, &protection, (buoy_MutableBytes){air, sizeof air});
    if (packed.kind != buoy_PackedOrPackError_ok || packed.ok.readings != batch) abort();

    size_t size = radio_carry(&radio, air, (size_t)packed.ok.bytes, heard);
    buoy_Receiver_feed(&shore, (buoy_Bytes){heard, size}, on_event, was_delivered);
    buoy_Receiver_flush(&shore, on_event, was_delivered);
    protection = buoy_Receiver_advice(&shore);
  }

  for (long number = 0; number < sent; number++) lost += !was_delivered[number];
  printf("%.1f bytes a reading, %.2f%% lost.\n", (double)radio.carried / sent, 100.0 * lost / sent);
  return radio.carried <= 60 * sent && 1000 * lost <= 15 * sent;
}

int main(void) {
  int failures = 0;

  // A radio with one habit, which slips at regular places or at random.
  for (Habit habit = DROPS; habit <= ADDS; habit++) {
    failures += !is_cheap((Radio){.habit = habit, .period = 1000}, 6, most);
    for (uint64_t seed = 1; seed <= 10; seed++)
      failures += !is_cheap((Radio){.habit = habit, .period = 1000, .random = seed}, 6, least);
  }

  // A larger batch often has two slips among its readings.
  for (Habit habit = DROPS; habit <= BOTH; habit++) {
    for (uint32_t batch = 6; batch <= LARGEST_BATCH; batch += 12)
      failures += !is_cheap((Radio){.habit = habit, .period = 1000, .random = batch}, batch, most);
  }
  return failures > 0;
}

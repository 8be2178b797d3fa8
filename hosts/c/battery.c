// Follows the advice over a radio that garbles, drops or adds a few bytes now and then, and checks
// what that costs in bytes sent and readings lost.
#include <stdio.h>
#include <string.h>
#include "require.h"
#include "sea.h"

enum { BATCHES = 2000, LARGEST_BATCH = 30 };

static const buoy_Protection least = {.depth = 4, .parity = 4}, most = {.depth = 32, .parity = 64};

typedef enum { GARBLES, DROPS, ADDS, DROPS_OR_ADDS } Habit;

static const char *const habits[] = {"garbling a run at", "dropping", "adding", "dropping or adding"};

// It goes wrong at one byte in `period`. That's at random, unless `random` is 0.
typedef struct {
  Habit habit;
  int period;
  uint64_t random;
  int longest_run;  // One that garbles spoils from 1 to this many bytes each time.
  int wet_bytes;    // How much of that run is left.
  long carried;
} Radio;

static bool radio_goes_wrong(Radio *radio) {
  return (radio->random ? random_below(&radio->random, radio->period) : radio->carried % radio->period) == 0;
}

static uint8_t radio_garble(Radio *radio, uint8_t byte) {
  if (radio->wet_bytes == 0 && radio_goes_wrong(radio))
    radio->wet_bytes = 1 + random_below(&radio->random, radio->longest_run);
  if (radio->wet_bytes == 0) return byte;
  radio->wet_bytes--;
  return byte ^ (uint8_t)(1 + random_below(&radio->random, 255));
}

static size_t radio_carry(Radio *radio, const uint8_t *sent, size_t size, uint8_t *heard) {
  size_t count = 0;
  for (size_t at = 0; at < size; at++) {
    radio->carried++;
    if (radio->habit == GARBLES) {
      heard[count++] = radio_garble(radio, sent[at]);
      continue;
    }

    bool slips = radio_goes_wrong(radio);
    if (slips && (radio->habit == DROPS_OR_ADDS ? random_below(&radio->random, 2) == 0 : radio->habit == DROPS)) continue;
    if (slips) heard[count++] = 0x55;
    heard[count++] = sent[at];
  }
  return count;
}

// What the buoy has to send.
static buoy_Reading readings[BATCHES * LARGEST_BATCH];

static void on_event(void *was_delivered, const buoy_Event *event) {
  if (event->kind != buoy_Event_reading) return;
  uint32_t number = event->reading.number;
  require(number < BATCHES * LARGEST_BATCH && memcmp(&event->reading.reading, &readings[number], sizeof *readings) == 0,
          "no reading is invented");
  ((bool *)was_delivered)[number] = true;
}

typedef struct { long readings, bytes, lost; } Cost;

// Sends the first batch with `protection`, and each later one as the shore advises.
static Cost follow_advice(Radio radio, uint32_t batch, buoy_Protection protection) {
  static bool was_delivered[BATCHES * LARGEST_BATCH];
  static uint8_t air[buoy_max_frame_size], heard[2 * buoy_max_frame_size];
  static buoy_Receiver shore;
  memset(was_delivered, 0, sizeof was_delivered);
  buoy_Receiver_new(0, &shore);
  printf("Batches of %u from depth %d, %s 1 in %d%s: ", batch, protection.depth, habits[radio.habit],
         radio.period, radio.random ? " at random" : "");

  uint32_t sent = 0;
  for (; sent < BATCHES * batch; sent += batch) {
    buoy_PackedOrPackError packed =
      buoy_pack((buoy_ReadingSlice){readings + sent, batch}, sent, &protection, (buoy_MutableBytes){air, sizeof air});
    require(packed.kind == buoy_PackedOrPackError_ok && packed.ok.readings == batch, "the batch is packed");

    size_t size = radio_carry(&radio, air, (size_t)packed.ok.bytes, heard);
    buoy_Receiver_feed(&shore, (buoy_Bytes){heard, size}, on_event, was_delivered);
    buoy_Receiver_flush(&shore, on_event, was_delivered);
    protection = buoy_Receiver_advice(&shore);
  }

  Cost cost = {.readings = sent, .bytes = radio.carried};
  for (uint32_t number = 0; number < sent; number++) cost.lost += !was_delivered[number];
  printf("%.1f bytes a reading, %.2f%% lost.\n", (double)cost.bytes / sent, 100.0 * cost.lost / sent);
  return cost;
}

static void require_cheap_bursts(uint64_t seed, uint32_t batch, int period, int longest_run, long most_bytes) {
  Radio radio = {.habit = GARBLES, .period = period, .random = seed, .longest_run = longest_run};
  Cost cost = follow_advice(radio, batch, least);
  require(cost.bytes <= most_bytes * cost.readings, "small bursts spare the battery");
  require(100 * cost.lost < cost.readings, "small bursts cost under 1% of the readings");
}

static void small_bursts_spare_the_battery(void) {
  const Weather gale = {.name = "gale", .wave_height_cm = 500};
  for (uint32_t i = 0; i < BATCHES * LARGEST_BATCH; i++) readings[i] = sea_reading(&gale, i);

  for (uint64_t seed = 1; seed <= 10; seed++) {
    require_cheap_bursts(seed, 30, 100, 1, 40);
    require_cheap_bursts(seed, 6, 100, 1, 65);
    require_cheap_bursts(seed, 30, 151, 12, 40);  // That's 150 dry bytes between runs, on average.
  }
}

static void require_cheap_slips(Habit habit, uint64_t seed, uint32_t batch, buoy_Protection protection) {
  Cost cost = follow_advice((Radio){.habit = habit, .period = 1000, .random = seed}, batch, protection);
  require(cost.bytes <= 60 * cost.readings, "slips cost at most 60 bytes a reading");
  require(1000 * cost.lost <= 15 * cost.readings, "slips cost at most 1.5% of the readings");
}

static void slips_spare_the_battery(void) {
  // Readings that are much alike are the harder ones to line up.
  for (uint32_t i = 0; i < BATCHES * LARGEST_BATCH; i++)
    readings[i] = (buoy_Reading){1800000000 + 60 * i, 310 + i % 97, 8000 + i % 1013, 270, 900 + i % 31, 10130, 1200};

  // A radio with one habit, which slips at regular places or at random.
  for (Habit habit = DROPS; habit <= ADDS; habit++) {
    require_cheap_slips(habit, 0, 6, most);
    for (uint64_t seed = 1; seed <= 10; seed++) require_cheap_slips(habit, seed, 6, least);
  }

  // A larger batch often has two slips among its readings.
  for (Habit habit = DROPS; habit <= DROPS_OR_ADDS; habit++) {
    for (uint32_t batch = 6; batch <= LARGEST_BATCH; batch += 12) require_cheap_slips(habit, batch, batch, most);
  }
}

int main(void) {
  small_bursts_spare_the_battery();
  slips_spare_the_battery();
}

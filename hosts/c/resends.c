// The whole loop: a buoy loses readings in a gale, its shore asks for them, and the calm brings them
// all in. It prints the shore's books as it goes, and exits with 1 if the library broke a promise.
//
//     resends [SEED]
#include <stdio.h>
#include <stdlib.h>
#include <string.h>
#include "require.h"
#include "sea.h"

enum { BATCH = 6, BUDGET = 340, REPLY_BUDGET = 48, BATCHES = 1000, READINGS = BATCH * BATCHES, REACH = 10000 };

static const Weather gale = {"gale", 900, 2500, 900}, calm = {"calm", 40, 0, 0};

static const Weather *weather_of(uint32_t number) { return number < READINGS / 2 ? &gale : &calm; }

// ---- On the buoy ----

typedef struct {
  buoy_Reading held[REACH];  // It never fills up here, so the first is always number 0.
  uint32_t sent;
  buoy_Protection wanted;
  buoy_ReplyOrNone unanswered;
  long resent;
} Buoy;

static size_t buoy_transmit(Buoy *buoy, uint8_t air[BUDGET]) {
  uint32_t first = buoy->sent;
  for (uint32_t number = first; number < first + BATCH; number++) buoy->held[number] = sea_reading(weather_of(number), number);

  buoy_ProtectionOrNone protection = buoy_afford(&buoy->wanted, BATCH, BUDGET);
  require(protection.is_some, "a batch can be afforded");
  buoy_MutableBytes out = {air, BUDGET};
  buoy->sent += BATCH;
  if (!buoy->unanswered.is_some) {
    buoy_PackedOrPackError packed = buoy_pack((buoy_ReadingSlice){buoy->held + first, BATCH}, first, &protection.value, out);
    require(packed.kind == buoy_PackedOrPackError_ok && packed.ok.readings == BATCH, "the batch is packed");
    return (size_t)packed.ok.bytes;
  }

  buoy_AnsweredOrAnswerError answered =
    buoy_answer((buoy_ReadingSlice){buoy->held, first + BATCH}, 0, first, &buoy->unanswered.value, &protection.value, out);
  require(answered.kind == buoy_AnsweredOrAnswerError_ok && answered.ok.new_readings == BATCH,
          "a resend never displaces a new reading");
  require(answered.ok.bytes <= BUDGET, "the budget is kept");
  buoy->unanswered.is_some = false;
  buoy->resent += answered.ok.resent;
  return (size_t)answered.ok.bytes;
}

static void buoy_hear(Buoy *buoy, const uint8_t *air, size_t size) {
  buoy->unanswered = buoy_read_reply((buoy_Bytes){air, size});
  if (buoy->unanswered.is_some) buoy->wanted = buoy->unanswered.value.advice;
}

// ---- On shore ----

typedef struct {
  bool is_logged[READINGS];
  long fresh, recovered;
} Logbook;

static void on_event(void *context, const buoy_Event *event) {
  Logbook *log = context;
  require(event->kind != buoy_Event_written_off, "nothing within reach is written off");
  if (event->kind != buoy_Event_reading) return;

  uint32_t number = event->reading.number;
  buoy_Reading sent = sea_reading(weather_of(number), number);
  require(number < READINGS && memcmp(&event->reading.reading, &sent, sizeof sent) == 0, "no reading is invented");
  if (event->reading.mark == buoy_Mark_repeat) return;

  require(!log->is_logged[number], "the log never gets a number twice");
  log->is_logged[number] = true;
  if (event->reading.mark == buoy_Mark_new) log->fresh++;
  else log->recovered++;
}

int main(int argc, char **argv) {
  Sea sea = {.random = argc > 1 ? strtoull(argv[1], NULL, 10) : 1};
  static buoy_ReceiverOrNone started;
  started = buoy_Receiver_with_reach(0, REACH);
  require(started.is_some, "the reach is accepted");
  buoy_Receiver *shore = &started.value;
  static Buoy buoy;
  buoy.wanted = buoy_Receiver_advice(shore);
  static Logbook log;

  puts("batches  weather   new  recovered  owed  resent");
  for (int batches = 1; batches <= BATCHES; batches++) {
    const Weather *weather = weather_of(buoy.sent);
    uint8_t air[BUDGET];
    size_t size = buoy_transmit(&buoy, air);
    sea_carry(&sea, weather, air, size);
    buoy_Receiver_feed(shore, (buoy_Bytes){air, size}, on_event, &log);
    buoy_Receiver_flush(shore, on_event, &log);
    int64_t owed = buoy_Receiver_owed(shore);
    require(log.fresh + log.recovered + owed == buoy_Receiver_next_number(shore), "each reading is logged or owed");

    // The reply goes back over the same sea, and a third of them never arrive.
    buoy_IntOrNone written = buoy_Receiver_write_reply(shore, (buoy_MutableBytes){air, REPLY_BUDGET});
    require(written.is_some && written.value <= REPLY_BUDGET, "the reply fits its budget");
    sea_carry(&sea, weather, air, (size_t)written.value);
    if (random_below(&sea.random, 3) > 0) buoy_hear(&buoy, air, (size_t)written.value);

    if (batches % 250 == 0)
      printf("%7d  %-7s %5ld %10ld %5ld %7ld\n", batches, weather->name, log.fresh, log.recovered, (long)owed, buoy.resent);
  }

  require(log.recovered > 0, "the gale cost readings");
  require(log.fresh + log.recovered == READINGS && buoy_Receiver_owed(shore) == 0, "every reading comes in the end");
}

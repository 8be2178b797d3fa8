// Tries the built library from C: its failures, its largest sizes, and the worst that can arrive.
#include <stdio.h>
#include <stdlib.h>
#include <string.h>
#include <time.h>
#include "sea.h"

#define EXPECT(rule) ((rule) ? (void)0 : (fprintf(stderr, "checks.c:%d: %s\n", __LINE__, #rule), exit(1)))

enum { YEAR = 365 * 24 * 60 };  // At a reading each minute.

static const Weather gale = {"gale", 500, 4000, 200};
static buoy_Reading readings[YEAR];
static uint8_t air[YEAR * 40];
static buoy_Receiver receiver;

typedef struct { long delivered, missing, noise, delivered_past_99; } Tally;

static void on_event(void *context, const buoy_Event *event) {
  Tally *tally = context;
  if (event->kind == buoy_Event_reading) {
    EXPECT(event->reading.number < YEAR);
    EXPECT(memcmp(&event->reading.reading, &readings[event->reading.number], sizeof(buoy_Reading)) == 0);
    tally->delivered++;
    tally->delivered_past_99 += event->reading.number > 99;
  }
  if (event->kind == buoy_Event_missing) tally->missing += event->missing.count;
  if (event->kind == buoy_Event_noise) tally->noise += event->noise;
}

static buoy_PackedOrPackError pack(uint32_t first, size_t count, buoy_Protection protection, size_t budget) {
  return buoy_pack((buoy_ReadingSlice){readings + first, count}, first, &protection, (buoy_MutableBytes){air, budget});
}

static size_t pack_all(uint32_t first, size_t count, buoy_Protection protection) {
  buoy_PackedOrPackError packed = pack(first, count, protection, sizeof air);
  EXPECT(packed.kind == buoy_PackedOrPackError_ok && packed.ok.readings == (int64_t)count);
  return (size_t)packed.ok.bytes;
}

static void hear(size_t size, Tally *tally) { buoy_Receiver_feed(&receiver, (buoy_Bytes){air, size}, on_event, tally); }

static double seconds(void) { return (double)clock() / CLOCKS_PER_SEC; }

static void small_budgets_are_respected(void) {
  buoy_Protection protection = {.depth = 4, .parity = 4};
  buoy_PackedOrPackError packed = pack(0, 5, protection, 77);
  EXPECT(packed.kind == buoy_PackedOrPackError_failed);
  EXPECT(packed.failed.kind == buoy_PackError_budget_too_small && packed.failed.budget_too_small == 78);

  memset(air, 0xaa, 200);
  packed = pack(0, 5, protection, 130);
  EXPECT(packed.kind == buoy_PackedOrPackError_ok && packed.ok.readings == 3 && packed.ok.bytes == 118);
  for (int at = 118; at < 200; at++) EXPECT(air[at] == 0xaa);
  EXPECT(!buoy_Protection_checked(0, 200).is_some);
}

static void every_protection_mends_its_cover_in_a_full_frame(void) {
  uint64_t random = 1;
  for (uint8_t depth = 1; depth <= buoy_max_depth; depth++) {
    for (uint8_t parity = buoy_min_parity; parity <= buoy_max_parity; parity++) {
      buoy_Protection protection = {.depth = depth, .parity = parity};
      int count = (int)buoy_Protection_capacity(&protection), cover = depth * (parity / 2);
      int size = (int)pack_all(0, (size_t)count, protection);
      EXPECT(size <= buoy_max_frame_size);
      uint8_t *burst = air + random_below(&random, size - cover + 1);
      for (int at = 0; at < cover; at++) burst[at] ^= (uint8_t)(1 + random_below(&random, 255));

      Tally tally = {0};
      buoy_Receiver_new(0, &receiver);
      hear((size_t)size, &tally);
      EXPECT(tally.delivered == count && tally.missing == 0);
    }
  }
}

static void a_year_goes_in_one_batch(buoy_Protection protection) {
  double start = seconds();
  size_t size = pack_all(0, YEAR, protection);
  double packed = seconds();
  sea_carry(&(Sea){.random = 1}, &gale, air, size);

  Tally tally = {0};
  double carried = seconds();
  buoy_Receiver_new(0, &receiver);
  hear(size, &tally);
  buoy_Receiver_flush(&receiver, on_event, &tally);
  EXPECT(tally.delivered + tally.missing == YEAR);
  printf("A year in a gale at depth %d, parity %d: %.1f MB, packed in %.2f s, heard in %.2f s, %ld missing.\n",
         protection.depth, protection.parity, size / 1e6, packed - start, seconds() - carried, tally.missing);
}

// Pieces of real frames, spliced at random, are harder on the receiver than static is. Their
// readings are numbered under 100, and those of the good frames between them from 100 up.
static void wreckage_invents_nothing_and_spoils_nothing_after_it(void) {
  uint64_t random = 2;
  Tally tally = {0};
  buoy_Receiver_new(0, &receiver);
  for (uint32_t round = 0; round < 3000; round++) {
    for (int piece = 0; piece < 4; piece++) {
      buoy_Protection protection = {.depth = (uint8_t)(1 + random_below(&random, 3) * 9), .parity = 8};
      int size = (int)pack_all((uint32_t)random_below(&random, 3), 1 + 7 * (size_t)random_below(&random, 3), protection);
      int from = random_below(&random, size);
      memmove(air, air + from, (size_t)(size - from));
      hear((size_t)random_below(&random, size - from + 1), &tally);
    }

    hear(pack_all(100 + 5 * round, 5, (buoy_Protection){.depth = 4, .parity = 4}), &tally);
    EXPECT(tally.delivered_past_99 == 5 * (round + 1));
  }
}

static void static_is_only_noise(void) {
  uint64_t random = 3;
  for (size_t at = 0; at < sizeof air; at++) air[at] = (uint8_t)random_below(&random, 256);
  Tally tally = {0};
  buoy_Receiver_new(0, &receiver);
  hear(sizeof air, &tally);
  hear(pack_all(0, 1, buoy_Receiver_advice(&receiver)), &tally);
  EXPECT(tally.delivered == 1 && tally.missing == 0 && tally.noise == sizeof air);
}

static void keep_gap(void *context, const buoy_Event *event) {
  if (event->kind == buoy_Event_missing) *(buoy_Gap *)context = event->missing;
}

static void the_largest_numbers_reach_the_caller_whole(void) {
  buoy_Protection protection = {.depth = 4, .parity = 4};
  buoy_PackedOrPackError packed =
    buoy_pack((buoy_ReadingSlice){readings, 1}, UINT32_MAX - 1, &protection, (buoy_MutableBytes){air, 78});
  EXPECT(packed.kind == buoy_PackedOrPackError_ok);

  buoy_Gap gap = {0};
  buoy_Receiver_new(70000, &receiver);
  buoy_Receiver_feed(&receiver, (buoy_Bytes){air, 78}, keep_gap, &gap);
  EXPECT(gap.first_number == 70000 && gap.count == UINT32_MAX - 70001);
  EXPECT(buoy_Receiver_next_number(&receiver) == UINT32_MAX);
}

static void count_written_off(void *context, const buoy_Event *event) {
  if (event->kind == buoy_Event_written_off) *(long *)context += event->written_off.count;
}

// Every other reading is lost, so the shore is owed the most runs that there can be.
static void the_longest_reach_is_asked_for_and_answered(void) {
  EXPECT(!buoy_Receiver_with_reach(0, 0).is_some && !buoy_Receiver_with_reach(0, buoy_max_reach + 1).is_some);
  receiver = buoy_Receiver_with_reach(0, buoy_max_reach).value;
  buoy_Protection protection = {.depth = 4, .parity = 4};
  long written_off = 0;
  double start = seconds();
  for (uint32_t number = 1; number < YEAR; number += 2)
    buoy_Receiver_feed(&receiver, (buoy_Bytes){air, pack_all(number, 1, protection)}, count_written_off, &written_off);
  EXPECT(buoy_Receiver_owed(&receiver) == buoy_max_reach / 2 && written_off == (YEAR - buoy_max_reach) / 2);

  double heard = seconds();
  Tally tally = {0};
  while (buoy_Receiver_owed(&receiver) > 0) {
    buoy_IntOrNone size = buoy_Receiver_write_reply(&receiver, (buoy_MutableBytes){air, sizeof air});
    EXPECT(size.is_some && size.value <= buoy_max_reply_size);
    buoy_ReplyOrNone reply = buoy_read_reply((buoy_Bytes){air, (size_t)size.value});
    EXPECT(reply.is_some && reply.value.run_count > 0);
    buoy_AnsweredOrAnswerError answered = buoy_answer((buoy_ReadingSlice){readings, YEAR}, 0, YEAR, &reply.value,
                                                      &protection, (buoy_MutableBytes){air, sizeof air});
    EXPECT(answered.kind == buoy_AnsweredOrAnswerError_ok && answered.ok.resent == reply.value.run_count);
    hear((size_t)answered.ok.bytes, &tally);
  }
  EXPECT(tally.delivered == buoy_max_reach / 2);
  printf("A year with every other reading lost: heard in %.2f s, and the last 5,000 recovered in %.2f s.\n", heard - start,
         seconds() - heard);
}

// Each frame skips more than the whole reach, which is the most work that one can make.
static void far_numbers_are_dealt_with_at_once(void) {
  receiver = buoy_Receiver_with_reach(0, buoy_max_reach).value;
  buoy_Protection protection = {.depth = 4, .parity = 4};
  long written_off = 0;
  double start = seconds();
  for (uint32_t frame = 1; frame <= 1000; frame++) {
    buoy_pack((buoy_ReadingSlice){readings, 1}, frame * 4000000, &protection, (buoy_MutableBytes){air, 78});
    buoy_Receiver_feed(&receiver, (buoy_Bytes){air, 78}, count_written_off, &written_off);
  }
  EXPECT(buoy_Receiver_owed(&receiver) == 9999 && written_off == 4000000001 - 1000 - 9999);
  printf("1,000 frames that each skip 4 million numbers: heard in %.2f s.\n", seconds() - start);
}

static bool set_reach(int64_t reach, long *written_off) {
  return buoy_Receiver_set_reach(&receiver, reach, count_written_off, written_off);
}

// The shore is owed the most runs that there can be, and then its reach swings from end to end.
static void the_reach_changes_while_the_shore_runs(void) {
  long written_off = 0;
  buoy_Receiver_new(0, &receiver);
  EXPECT(!set_reach(100, &written_off));

  receiver = buoy_Receiver_with_reach(0, 1).value;
  EXPECT(set_reach(buoy_max_reach, &written_off));
  Tally tally = {0};
  for (uint32_t number = 1; number < buoy_max_reach; number += 2)
    hear(pack_all(number, 1, (buoy_Protection){.depth = 4, .parity = 4}), &tally);
  EXPECT(!set_reach(0, &written_off) && !set_reach(-1, &written_off) && !set_reach(buoy_max_reach + 1, &written_off));
  EXPECT(buoy_Receiver_owed(&receiver) == buoy_max_reach / 2 && written_off == 0);

  double start = seconds();
  for (int round = 0; round < 5000; round++) {
    EXPECT(set_reach(1, &written_off) && set_reach(buoy_max_reach, &written_off));
    EXPECT(written_off == buoy_max_reach / 2);
  }
  EXPECT(buoy_Receiver_owed(&receiver) == 0 && buoy_Receiver_next_number(&receiver) == buoy_max_reach);
  printf("10,000 changes between the shortest reach and the longest: %.2f s.\n", seconds() - start);
}

int main(void) {
  for (uint32_t number = 0; number < YEAR; number++) readings[number] = sea_reading(&gale, number);
  small_budgets_are_respected();
  every_protection_mends_its_cover_in_a_full_frame();
  a_year_goes_in_one_batch((buoy_Protection){.depth = 4, .parity = 4});
  a_year_goes_in_one_batch((buoy_Protection){.depth = buoy_max_depth, .parity = buoy_max_parity});
  wreckage_invents_nothing_and_spoils_nothing_after_it();
  static_is_only_noise();
  the_largest_numbers_reach_the_caller_whole();
  the_longest_reach_is_asked_for_and_answered();
  far_numbers_are_dealt_with_at_once();
  the_reach_changes_while_the_shore_runs();
}

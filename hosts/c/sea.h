// A simulated sea, which ruins runs of bytes as swells wash over the antenna. Time is counted in
// bytes sent, so a wave can span two frames or two transmissions.
#ifndef SEA_H
#define SEA_H
#include "buoy.h"

typedef struct {
  const char *name;
  int wave_height_cm;
  int mean_gap;       // Bytes between washes. Zero means that the antenna stays dry.
  int longest_burst;  // A wash ruins between half of this and all of it.
} Weather;

typedef struct {
  uint64_t random;
  int wet_bytes;  // How much of the current wash is left.
  bool is_muted;  // Whether this wash reads as zeros, and not as static.
} Sea;

// SplitMix64, so that a seed gives the same voyage everywhere.
static inline int random_below(uint64_t *state, int limit) {
  uint64_t n = *state += 0x9e3779b97f4a7c15u;
  n = (n ^ (n >> 30)) * 0xbf58476d1ce4e5b9u;
  n = (n ^ (n >> 27)) * 0x94d049bb133111ebu;
  return (int)((n ^ (n >> 31)) % (uint64_t)limit);
}

static inline void sea_carry(Sea *sea, const Weather *weather, uint8_t *bytes, size_t size) {
  for (size_t at = 0; at < size; at++) {
    if (sea->wet_bytes == 0 && weather->mean_gap > 0 && random_below(&sea->random, weather->mean_gap) == 0) {
      sea->wet_bytes = weather->longest_burst - random_below(&sea->random, weather->longest_burst / 2 + 1);
      sea->is_muted = random_below(&sea->random, 4) == 0;
    }
    if (sea->wet_bytes > 0) {
      bytes[at] = sea->is_muted ? 0 : (uint8_t)random_below(&sea->random, 256);
      sea->wet_bytes--;
    }
  }
}

// What the buoy measures. It depends only on its arguments, so the shore can check what it gets.
static inline buoy_Reading sea_reading(const Weather *weather, uint32_t number) {
  uint64_t state = number;
  buoy_Reading reading = {.taken_at = number * 60};
  reading.wave_height_cm = (uint16_t)(weather->wave_height_cm + random_below(&state, weather->wave_height_cm / 4 + 1));
  reading.wave_period_ms = (uint16_t)(6000 + random_below(&state, 6000));
  reading.wave_direction_degrees = (uint16_t)(250 + random_below(&state, 40));
  reading.wind_speed_cm_per_s = (uint16_t)(3 * weather->wave_height_cm + random_below(&state, 200));
  reading.pressure_tenths_hpa = (uint16_t)(10200 - weather->wave_height_cm / 2);
  reading.water_hundredths_celsius = (int16_t)(random_below(&state, 200) - 100);
  return reading;
}
#endif

#ifndef REQUIRE_H
#define REQUIRE_H
#include <stdbool.h>
#include <stdio.h>
#include <stdlib.h>

// Exits with 1 if the library broke a promise.
static inline void require(bool is_true, const char *promise) {
  if (is_true) return;
  fprintf(stderr, "Broken: %s\n", promise);
  exit(1);
}
#endif

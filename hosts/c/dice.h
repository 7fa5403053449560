// Draws the same numbers on every machine.
#pragma once
#include <stdint.h>

static inline int64_t between(int64_t low, int64_t high) {
  static uint64_t state = 1;
  state = state * 6364136223846793005u + 1442695040888963407u;
  return low + (int64_t)(state >> 33) % (high - low + 1);
}

#include "quake.h"

#include <math.h>

static __int128 square(int64_t n) { return (__int128)n * n; }

int64_t quake_travel_ms(quake_point from, quake_point to, int64_t speed) {
  int64_t east = to.east - from.east, north = to.north - from.north, down = to.depth - from.depth;
  int64_t square_metres = east * east + north * north + down * down;
  int64_t ms = (int64_t)(sqrt((double)square_metres) * 1000 / (double)speed);

  /* A double can be one out, so the estimate is corrected in whole numbers. A speed times a number
   * of milliseconds is a number of millimetres. */
  __int128 square_millimetres = (__int128)square_metres * 1000000;
  while (square(ms * speed) > square_millimetres) ms--;
  while (square((ms + 1) * speed) <= square_millimetres) ms++;
  return ms;
}

#include "quake.h"

#include <math.h>
#include <stdlib.h>

static __int128 square(int64_t n) { return (__int128)n * n; }

int64_t quake_travel_ms(quake_point from, quake_point to, int64_t speed) {
  int64_t east = to.east - from.east, north = to.north - from.north, down = to.depth - from.depth;
  int64_t square_metres = east * east + north * north + down * down;
  int64_t ms = (int64_t)(sqrt((double)square_metres) * 1000 / (double)speed);

  /* A double can be one out, so the estimate is corrected in whole numbers. A speed times a number
   * of milliseconds is a number of millimetres. */
  __int128 square_millimetres = (__int128)square_metres * 1000000;
  while (square(ms * speed) > square_millimetres) ms--;
  while (square((ms + 1) * speed) <= square_millimetres) ms++;
  return ms;
}

/* Each station implies a start time. They're sorted into `starts`, since the best is the median. */
static int64_t score_at(quake_point point, const quake_station *stations, size_t count,
                        int64_t speed, int64_t *starts) {
  for (size_t i = 0; i < count; i++) {
    int64_t start = stations[i].arrival_ms - quake_travel_ms(point, stations[i].place, speed);
    size_t at = i;
    for (; at > 0 && starts[at - 1] > start; at--) starts[at] = starts[at - 1];
    starts[at] = start;
  }

  int64_t score = 0;
  for (size_t i = 0; i < count; i++) score += llabs(starts[i] - starts[count / 2]);
  return score;
}

int quake_search(const quake_station *stations, size_t count, int64_t speed, quake_grid grid,
                 quake_fit *best) {
  int64_t *starts = calloc(count, sizeof *starts);
  if (!starts) return -1;

  quake_point p;
  best->score = INT64_MAX;
  for (p.east = grid.east.first; p.east <= grid.east.last; p.east += grid.east.step) {
    for (p.north = grid.north.first; p.north <= grid.north.last; p.north += grid.north.step) {
      for (p.depth = grid.depth.first; p.depth <= grid.depth.last; p.depth += grid.depth.step) {
        int64_t score = score_at(p, stations, count, speed, starts);
        if (score < best->score) *best = (quake_fit){p, score};
      }
    }
  }

  free(starts);
  return 0;
}

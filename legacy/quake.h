/* The schools' original earthquake module. Lengths are in metres, times in milliseconds and speeds
 * in metres a second. Every coordinate has to be within 10,000 km of the map's origin, and the
 * speed between 100 m/s and 20 km/s. */
#ifndef QUAKE_H
#define QUAKE_H

#include <stddef.h>
#include <stdint.h>

typedef struct {
  int64_t east, north, depth;
} quake_point;

typedef struct {
  quake_point place;
  int64_t arrival_ms;
} quake_station;

/* Both ends are included. */
typedef struct {
  int64_t first, last, step;
} quake_axis;

typedef struct {
  quake_axis east, north, depth;
} quake_grid;

typedef struct {
  quake_point point;
  int64_t score;
} quake_fit;

/* The time that a wave takes along a straight line at a constant speed, rounded down. */
int64_t quake_travel_ms(quake_point from, quake_point to, int64_t speed);

/* Tries every point of the grid, and finds the first with the least score. A point's score is the
 * sum of the stations' timing errors, ignoring their signs, at the start time that suits it best.
 * There has to be at least one station. Returns 0, or -1 if memory ran out. */
int quake_search(const quake_station *stations, size_t count, int64_t speed, quake_grid grid,
                 quake_fit *best);

#endif

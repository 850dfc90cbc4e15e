/* The schools' original earthquake module. Lengths are in metres, times in milliseconds and speeds
 * in metres a second. Every coordinate has to be within 10,000 km of the map's origin, and the
 * speed between 100 m/s and 20 km/s. */
#ifndef QUAKE_H
#define QUAKE_H

#include <stddef.h>
#include <stdint.h>

typedef struct {
  int64_t east, north, depth;
} quake_point;

/* The time that a wave takes along a straight line at a constant speed, rounded down. */
int64_t quake_travel_ms(quake_point from, quake_point to, int64_t speed);

#endif

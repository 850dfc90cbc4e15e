// The C side of old_module.stet. It only converts between Stet's types and the old module's.
// files: legacy
// cc: -Ilegacy legacy/quake.c -lm
#include "quake.h"
#include "stet.h"

static quake_point old_point(Point point) {
  return (quake_point){.east = point.east, .north = point.north, .depth = point.depth};
}

static IntList old_module_travel_times(RayList rays, int64_t speed) {
  IntList times = {.data = stet_allocate(rays.size * sizeof(int64_t)), .size = rays.size};
  for (size_t i = 0; i < rays.size; i++) {
    times.data[i] = quake_travel_ms(old_point(rays.data[i].from), old_point(rays.data[i].to), speed);
  }
  return times;
}

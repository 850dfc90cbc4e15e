// The C side of old_module.stet. It only converts between Stet's types and the old module's.
// files: legacy
// cc: -Ilegacy legacy/quake.c -lm
#include <stdlib.h>
#include "quake.h"
#include "stet.h"

static quake_point old_point(Point point) {
  return (quake_point){.east = point.east, .north = point.north, .depth = point.depth};
}

static quake_axis old_axis(Axis axis) {
  return (quake_axis){.first = axis.first, .last = axis.last, .step = axis.step};
}

static IntList old_module_travel_times(RayList rays, int64_t speed) {
  IntList times = {.data = stet_allocate(rays.size * sizeof(int64_t)), .size = rays.size};
  for (size_t i = 0; i < rays.size; i++) {
    times.data[i] = quake_travel_ms(old_point(rays.data[i].from), old_point(rays.data[i].to), speed);
  }
  return times;
}

static OldFit old_module_search(StationList stations, int64_t speed, Grid grid) {
  quake_station *old_stations = stet_allocate(stations.size * sizeof *old_stations);
  for (size_t i = 0; i < stations.size; i++) {
    old_stations[i].place = old_point(stations.data[i].place);
    old_stations[i].arrival_ms = stations.data[i].arrival;
  }

  quake_grid old_grid = {old_axis(grid.east), old_axis(grid.north), old_axis(grid.depth)};
  quake_fit best;
  if (quake_search(old_stations, stations.size, speed, old_grid, &best) != 0) abort();

  Point point = {.east = best.point.east, .north = best.point.north, .depth = best.point.depth};
  return (OldFit){.point = point, .score = best.score};
}

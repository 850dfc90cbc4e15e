// The C side of old_module.stet. It only converts between Stet's types and the old module's.
// files: legacy
// cc: -Ilegacy legacy/quake.c -lm
#include <stdlib.h>
#include "quake.h"
#include "stet.h"

static quake_point old_point(Point point) {
  return (quake_point){.east = point.east, .north = point.north, .depth = point.depth};
}

static quake_axis old_axis(Axis axis) {
  return (quake_axis){.first = axis.first, .last = axis.last, .step = axis.step};
}

static IntListList old_module_travel_times(PointList sources, PointList places, int64_t speed) {
  IntListList rows = {.data = stet_allocate(sources.size * sizeof(IntList)), .size = sources.size};
  int64_t *times = stet_allocate(sources.size * places.size * sizeof *times);
  for (size_t i = 0; i < sources.size; i++) {
    rows.data[i] = (IntList){.data = times, .size = places.size};
    for (size_t j = 0; j < places.size; j++) {
      *times++ = quake_travel_ms(old_point(sources.data[i]), old_point(places.data[j]), speed);
    }
  }
  return rows;
}

static OldFit old_module_search(StationList stations, int64_t speed, Grid grid) {
  quake_station *old_stations = stet_allocate(stations.size * sizeof *old_stations);
  for (size_t i = 0; i < stations.size; i++) {
    old_stations[i].place = old_point(stations.data[i].place);
    old_stations[i].arrival_ms = stations.data[i].arrival;
  }

  quake_grid old_grid = {old_axis(grid.east), old_axis(grid.north), old_axis(grid.depth)};
  quake_fit best;
  if (quake_search(old_stations, stations.size, speed, old_grid, &best) != 0) abort();

  Point point = {.east = best.point.east, .north = best.point.north, .depth = best.point.depth};
  return (OldFit){.point = point, .score = best.score};
}

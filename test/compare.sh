#!/bin/sh
# Compares the built program, $PROGRAM, with the old search on made-up quakes that are too large for
# the tests in src/: up to 250,000 points and 100 schools, anywhere on the map. The last 20 have a
# range of speeds.
set -eu

# Writes tremor.csv, the options to run it with, and the line of the report that describes that
# grid. It has its own random numbers, so that a seed gives the same quake with every awk.
make_quake() {
  awk -v seed="$1" -v is_range="$(($1 > 60))" '
    function between(low, high) {
      seed = seed * 48271 % 2147483647
      return low + seed % (high - low + 1)
    }
    function on_map(metres) { return metres < -edge ? -edge : metres > edge ? edge : metres }
    function near(axis, reach) { return between(on_map(low[axis] - reach), on_map(high[axis] + reach)) }
    function km(metres) { return sprintf("%.10g", metres / 1000) }
    function span(axis, joint) { return km(low[axis]) joint km(high[axis]) }

    BEGIN {
      edge = 10000000
      for (i = 0; i < 5; i++) between(0, 1)

      # Axes 0, 1 and 2 are east, north and depth. The first two may touch the edge of the map.
      step = between(1, 10 ^ between(2, 5) / 2)
      for (axis = 0; axis < 3; axis++) {
        side = step * (axis < 2 ? between(20, 99) : between(10, 24))
        where = between(1, 4)
        low[axis] = axis == 2 ? 0 : where == 1 ? -edge : where == 2 ? edge - side : between(-edge, edge - side)
        high[axis] = low[axis] + side
        source[axis] = near(axis, step)
      }

      speed = between(1000, 20000)
      reach = step * 10 ^ between(0, 2)
      noise = 10 ^ between(0, 3)
      count = between(6, between(0, 1) ? 12 : 100)
      print "school,east_km,north_km,arrival" > "tremor.csv"
      for (i = 1; i <= count; i++) {
        east = near(0, reach)
        north = near(1, reach)
        metres = sqrt((east - source[0]) ^ 2 + (north - source[1]) ^ 2 + source[2] ^ 2)
        ms = int(metres * 1000 / speed) + between(0, noise)
        printf "School %d,%s,%s,2027-01-06T%02d:%02d:%06.3fZ\n", i, km(east), km(north),
          int(ms / 3600000), int(ms / 60000) % 60, ms % 60000 / 1000 > "tremor.csv"
      }

      # A range has two to five speeds, which lie around the true one or just miss it.
      speeds = km(speed)
      if (is_range) {
        gap = 10 ^ between(0, 2)
        steps = between(1, 4)
        fastest = speed + between(-1, steps + 1) * gap
        if (fastest > 20000) fastest = 20000
        speeds = km(fastest - steps * gap) ":" km(fastest) " --speed-step " km(gap)
      }

      print "--east", span(0, ":"), "--north", span(1, ":"), "--depth", span(2, ":"),
        "--step", km(step), "--speed", speeds > "options"
      printf "Grid      east %s km, north %s km, depth %s km, every %s km\n",
        span(0, " to "), span(1, " to "), span(2, " to "), km(step) > "grid"
    }'
}

for seed in $(seq 1 80); do
  make_quake "$seed"
  if ! "$PROGRAM" tremor.csv $(cat options) --check > out ||
    ! grep -qF 'has the same best score' out || ! grep -qxFf grid out; then
    echo "seed $seed, with $(cat options): $(head -n 10 out)"
    exit 1
  fi
done

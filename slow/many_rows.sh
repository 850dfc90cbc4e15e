#!/bin/sh
# Gives the built program so many late arrivals that their times, multiplied by the speed, add up to
# more than 2^63. It needs several gigabytes of memory.
#
#     stet build && PROGRAM=tmp/main slow/many_rows.sh
set -eu

rows() {
  cat <<'END'
school,east_km,north_km,arrival
A,20,0,2027-01-06T00:00:00Z
B,0,20,2027-01-06T00:00:00Z
C,-20,0,2027-01-06T00:00:00Z
END
  yes D,0,-20,2027-01-07T00:00:00Z | head -n 10700000
}

# Every school is equally far from the quake, so the first three are each a day early.
rows | "$PROGRAM" --speed 20 --east 0:0 --north 0:0 --depth 0:0.5 |
  grep -xF 'Score     259200000 ms of timing error in all'

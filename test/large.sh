#!/bin/sh
# Runs the built program, $PROGRAM, on large and awkward inputs.
set -eu

# Prints what some schools, scattered over a square, would see of a quake at 40 km east, 25 km south
# and 9 km down. The arguments are how many schools, the square's side in km, and the most that a
# clock is late, in ms. A fourth shares them between two squares, that many km apart along each axis.
schools() {
  awk -v count="$1" -v side="$2" -v noise="$3" -v gap="${4-0}" 'BEGIN {
    print "school,east_km,north_km,arrival"
    for (i = 1; i <= count; i++) {
      east = sprintf("%.3f", ((i * 0.7548776662) % 1 - 0.5) * side + (i % 2 - 0.5) * gap)
      north = sprintf("%.3f", ((i * 0.5698402910) % 1 - 0.5) * side + (i % 2 - 0.5) * gap)
      seconds = sqrt((east - 40) ^ 2 + (north + 25) ^ 2 + 81) / 6 + (i * i * 0.618034) % 1 * noise / 1000
      printf "School %d,%s,%s,2027-01-06T10:%d:%06.3fZ\n", i, east, north, 15 + int(seconds / 60), seconds % 60
    }
  }'
}

# Expects some text in the report. The other arguments are the program's.
expect_report() {
  text=$1
  shift
  "$PROGRAM" "$@" > out
  grep -qF -- "$text" out || { echo "$*: expected '$text', but got: $(head -n 20 out)"; exit 1; }
}

# Each of these grids has millions of points. The closer the schools, the less can be discarded.
for side in 100 30 6 0.3; do
  schools 7 "$side" 80 > tremor.csv
  expect_report 'has the same best score' tremor.csv --check
done

# The whole map at the finest step is 4 * 10^21 points.
schools 12 120 0 > tremor.csv
expect_report 'Score     0 ms' tremor.csv \
  --east -10000:10000 --north -10000:10000 --depth 0:10000 --step 0.001

schools 20000 120 20 > tremor.csv
expect_report 'east 40 km, north -25 km' tremor.csv
expect_report ' ms from 20000 schools' tremor.csv --brief

# Expects a quick refusal of tremor.csv, with this text in the error.
expect_refusal() {
  code=0
  timeout 10 "$PROGRAM" tremor.csv > out 2> err || code=$?
  [ "$code" = 2 ] && [ ! -s out ] && grep -qF -- "$1" err ||
    { echo "expected '$1', but got exit code $code: $(cat err)"; exit 1; }
}

# Searching these two tremors would take minutes.
{ schools 50 100 80; schools 50 100 80 | sed '1d; s/T10:1/T10:2/'; } > tremor.csv
expect_refusal 'two tremors or a wrong clock'

# Each fault is at the end of 200,000 rows, half of which share one place.
{ schools 100000 120 20; yes Hall,0,0,2027-01-06T10:15:08Z | head -n 100000; } > rows.csv
{ cat rows.csv; echo Lab,0,0,2027-01-06T10:15:18.001Z; } > tremor.csv
expect_refusal 'the arrival at Lab is more than 10 seconds after'
{ cat rows.csv; printf '",0,0,2027-01-06T10:15:08Z\n",0,0,2027-01-06T10:15:08Z\n'; } > tremor.csv
expect_refusal 'more than one line, on line 200002'
{ cat rows.csv; echo 'Lab,0,0,2027-01-06T10:15:08. 22Z'; } > tremor.csv
expect_refusal 'arrival: must be a date and time, such as 2026-01-02T03:04:05Z, on line 200002'

# Trying all of these 260 million points would take many minutes.
schools 200 800 80 > tremor.csv
timeout 10 "$PROGRAM" tremor.csv > out || { echo "200 schools failed, or took over 10 s"; exit 1; }
expect_report 'fits almost as well is 14 km away, with a score of 13670 ms' tremor.csv

# Every point fits, so the farthest is a corner.
expect_report 'east -446 km, north 447 km, depth 40 km' tremor.csv --margin 86400000
expect_report 'CAUTION: a side or the bottom' tremor.csv --margin 86400000 --brief

# The same schools, at 21 speeds and then at the most that a range may have.
timeout 10 "$PROGRAM" tremor.csv --speed 5:7 > out || { echo "21 speeds failed, or took over 10 s"; exit 1; }
expect_report 'is 6 km/s, and the fastest is 6 km/s' tremor.csv --speed 5:7
expect_report 'Speed     6 km/s, the best of 0.1 to 20 km/s' tremor.csv --speed 0.1:20
expect_report 'speed 6 km/s (6 to 6), score' tremor.csv --speed 0.1:20 --brief

# Unless each town is bounded by itself, this takes over a minute.
schools 200 6 80 800 > tremor.csv
timeout 20 "$PROGRAM" tremor.csv --speed 5:7 > out || { echo "two towns failed, or took over 20 s"; exit 1; }
grep -qF 'Speed     6 km/s' out || { echo "two towns: $(head -n 20 out)"; exit 1; }

# Every number is at one of its limits.
cat > tremor.csv <<'END'
school,east_km,north_km,arrival
A,-10000,-10000,2027-01-06T00:00:00Z
B,10000,-10000,2027-01-07T00:00:00Z
C,-10000,10000,2027-01-07T00:00:00Z
D,10000,10000,2027-01-06T00:00:00Z
END
for speed in 0.1 20; do
  expect_report 'has the same best score' tremor.csv --check \
    --speed "$speed" --depth 0:10000 --step 200 --distant 10000 --margin 86400000
done

# So is every number of a range, which needs a fifth place.
echo E,0,0,2027-01-06T12:00:00Z >> tremor.csv
expect_report 'has the same best score' tremor.csv --check \
  --speed 0.1:20 --depth 0:10000 --step 1000 --distant 10000 --margin 86400000

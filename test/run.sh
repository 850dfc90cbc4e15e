#!/bin/sh
# Tests the output and exit codes of the built program, $PROGRAM. It runs in an empty folder.
set -eu

# Runs a command, saves what it prints in the files out and err, and checks its exit code.
expect_exit() {
  expected_code=$1
  shift
  code=0
  "$@" > out 2> err || code=$?
  if [ "$code" != "$expected_code" ]; then
    echo "$*: expected exit code $expected_code, but got $code: $(cat err)"
    exit 1
  fi
}

expect_text() {
  grep -qF -- "$2" "$1" || { echo "expected '$2' in $1, but got: $(cat "$1")"; exit 1; }
}

cat > tremor.csv <<'END'
school,east_km,north_km,arrival
Ashford Primary,0,0,2027-01-06T10:15:32.868Z
Birchwood High,31.2,4.5,2027-01-06T10:15:34.022Z
Cedar Lane,-6.8,27.9,2027-01-06T10:15:36.896Z
Dale Academy,-21.4,-12.6,2027-01-06T10:15:35.913Z
Elm Street,9.7,-33.1,2027-01-06T10:15:34.530Z
Fernhill,16.5,-10.2,2027-01-06T10:15:31.740Z
Glen Road,28.4,-24,2027-01-06T10:15:34.476Z
END

expect_exit 0 "$PROGRAM" tremor.csv
expect_text out 'east 12.5 km, north -7.5 km'
expect_text out 'Score     437 ms'

expect_exit 0 "$PROGRAM" tremor.csv --east -20:5
expect_text out DOUBTFUL

expect_exit 0 "$PROGRAM" tremor.csv --brief
echo '2027-01-06T10:15:30.013Z: east 12.5 km, north -7.5 km, depth 9 km, score 437 ms from 7 schools' | diff - out

expect_exit 0 "$PROGRAM" tremor.csv --brief --east -20:5
expect_text out DOUBTFUL

head -n 4 tremor.csv | expect_exit 1 "$PROGRAM"
expect_text err 'too few stations'

expect_exit 2 "$PROGRAM" missing
expect_text err 'no such file or folder'

expect_exit 3 sh -c '"$PROGRAM" tremor.csv > /dev/full'
expect_text err 'the output is incomplete'

expect_exit 3 sh -c '"$PROGRAM" tremor.csv --brief > /dev/full'
expect_text err 'the output is incomplete'

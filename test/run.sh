#!/bin/sh
# Tests the exit codes of the built program, $PROGRAM. It runs in an empty folder.
set -e

# Runs the program, saves what it prints in the file out, and checks its exit code and one phrase.
expect() {
  expected_code=$1
  phrase=$2
  shift 2
  code=0
  "$PROGRAM" "$@" > out 2>&1 || code=$?
  if [ "$code" != "$expected_code" ] || ! grep -qF -- "$phrase" out; then
    echo "$*: expected exit code $expected_code and '$phrase', but got $code: $(cat out)"
    exit 1
  fi
}

coins="--suppress 0-160:50 --keep 260-1200 --suppress 1300-2000:50"
expect 0 "meets the request" $coins
expect 1 "SHORT by" $coins --taps 31
expect 2 "at least one band"
expect 3 "refused" $coins --word-bits 16
expect 0 "usage" --help
expect 0 "Sweep: 5,000 samples" $coins --search-steps 0 --samples 5000 --trace /dev/null
expect 4 "device" $coins --search-steps 0 --samples 5000 --trace /dev/full

# No length is enough for this, so the longest is compiled, and swept over several legs.
expect 1 "SHORT by" --keep 0-500 --suppress 501-2000:60 --search-steps 0 --samples 100000

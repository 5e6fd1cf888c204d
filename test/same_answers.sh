#!/bin/sh
# Checks that the built program, $PROGRAM, still gives the bytes that the plain one gave before it
# was tuned, apart from the coins' table. If the search, the scene or the report is changed on
# purpose, these checksums change with it.
set -e

. "$(dirname "$0")/answers.inc"
. "$(dirname "$0")/requests.inc"

# has_checksum CHECKSUM OPTION...
# The checksum covers the report, the listing and any trace.
has_checksum() {
  expected=$1
  shift
  exits 0 "$@" --program listing
  touch trace
  found=$(cat report listing trace | cksum)
  [ "$found" = "$expected" ] || fail "checksum $found, and not $expected: $(cat report)"
}

has_checksum "195498781 11931" $coins --search-steps 5000000 --samples 30000000

for cores in 1 3 8; do
  export STET_CORES=$cores
  has_checksum "2837636294 113122834" $coins --taps 101 --samples 10000000 --trace trace
done
unset STET_CORES

# The most taps, registers of 32 bits, and a rate and a scale that miss the fast paths.
has_checksum "3195433347 2336050" --suppress 0-160:60 --keep 180-1200 --taps 512 \
  --search-steps 200000 --samples 200000 --trace trace
has_checksum "2166355657 14709941" $coins --input-min=-65536 --input-max=65535 --mains 60 \
  --search-steps 100000 --trace trace
has_checksum "3690916030 869641" --rate 1000000 --keep 0-100000:0.001 --suppress 150000-500000:130 \
  --input-min=0 --input-max=7 --search-steps 50000 --samples 70000 --trace trace

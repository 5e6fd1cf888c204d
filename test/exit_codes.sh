#!/bin/sh
# Checks each exit code of the built program, $PROGRAM, and a phrase that goes with it.
set -e

. "$(dirname "$0")/answers.inc"
. "$(dirname "$0")/requests.inc"

exits 0 $coins
contains report "meets the request"
exits 0 --help
contains report "usage"
exits 0 $coins --search-steps 0 --samples 5000 --trace /dev/null
contains report "Sweep: 5,000 samples"

exits 1 $coins --taps 31
contains report "SHORT by"

# No length is enough for this, so the longest is compiled, and swept over several legs.
exits 1 --keep 0-500 --suppress 501-2000:60 --search-steps 0 --samples 100000
contains report "SHORT by"

exits 2
contains message "at least one band"
exits 2 --keep 0-400 --suppress 800-2000 --program out --trace ./out
contains message "are the same file"
left_nothing

exits 3 $coins --word-bits 16
contains message "refused"

exits 4 $coins --search-steps 0 --samples 5000 --trace /dev/full
contains message "device"
exits 4 --keep 0-400 --suppress 800-2000 --samples 0 --program missing/out
contains message "no such file or folder"
left_nothing
mkfifo pipe
exits 4 $coins --search-steps 0 --samples 5000 --trace pipe
contains message "a pipe"

#!/bin/sh
# No mix of sizes may be much slower than the usual one, which takes about a second for this many
# grains. The limit is on each run's processor time, so it doesn't matter if the machine is busy.
set -u
ulimit -t 20
failures=0

try() {
  "$PROGRAM" --grains 800 "$@" > picture.svg 2> summary || {
    echo "too slow, or failed: $*"
    failures=$((failures + 1))
  }
}

for sand in 1 1,1,1,1,1,1,1,1,1; do
  # A narrow tube gets a deep bed of sand, and a wide one a long, thin one.
  try --sizes "$sand,4" --tail 16 --mouth 16
  try --sizes "$sand,13" --tail 52 --mouth 300
  try --sizes "$sand,40"
  try --sizes "$sand,3,9,27,81" --tail 330 --mouth 330 --length 400
  try --sizes "$sand,400" --tail 1600 --mouth 1600 --length 900 --angles 6

  # Nothing but the sand fits on this tube, and most of that goes to the mound.
  try --sizes "$sand,40" --mouth 160 --length 1 --angles 12
done

exit "$failures"

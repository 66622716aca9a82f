#!/bin/bash
# The slowest stripes that have been reported, on a whole mug. Run this in an empty folder, with the
# built program's path in PROGRAM.
. "$(dirname "$0")/../test/against_sand.bash"

against_sand 1,2 30,40 garnet '. o . o . o . o . o . o . o . o . o . o' \
  --tail 250 --mouth 250 --length 95
expect_checksum pebbles.svg '3804164232 33483032'

exit "$failures"

#!/bin/bash
# Thin stripes of pebbles in sand may take at most twice as long as their chart in sand alone.
. "$(dirname "$0")/against_sand.bash"

against_sand 2 25 garnet '. o . o . o . o . o' --tail 250 --mouth 250 --length 95
expect_checksum pebbles.svg '2113169522 15947985'

exit "$failures"

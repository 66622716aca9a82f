#!/bin/sh
# Runs the built program, $PROGRAM, at its usual size. This starts in an empty folder.
set -eu

"$PROGRAM" > printed.svg 2> summary
"$PROGRAM" --out saved.svg
cmp printed.svg saved.svg

# The larva should cover at least 85% of the tube, and have grains to spare.
grep -E ' [1-9][0-9]* rejected, (8[5-9]|9[0-9])% of the tube covered$' summary

# The poster and the mug in README.md have the summaries that it shows.
grep -Fx 'caddis: 996 cemented, 90 rejected, 87% of the tube covered' summary
"$PROGRAM" --wrap --tail 250 --mouth 250 --length 95 --sizes 4,7,7,15 \
  --minerals basalt,basalt,quartz,garnet,pyrite,turquoise --out mug.svg 2> summary
grep -Fx 'caddis: 618 cemented, 72 rejected, 86% of the tube covered' summary

# Specks among boulders, on the widest tube. This once took minutes.
timeout 60 "$PROGRAM" --tail 10000 --mouth 10000 --length 400 --sizes 1,2500 --grains 30 \
  --handful 3 --angles 6 > boulders.svg

# Pebbles that are tried on a deep bed of sand, on the usual tube.
timeout 90 "$PROGRAM" --sizes 1,13 --grains 6000 > sand.svg

# The widest handle on the largest tube, which puts over half of the grains on the heap.
timeout 90 "$PROGRAM" --tail 10000 --mouth 10000 --length 10000 --sizes 100,300 --angles 6 \
  --handle 5000 > handle.svg

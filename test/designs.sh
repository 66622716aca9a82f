#!/bin/sh
# Runs the built program, $PROGRAM, on the designs in README.md and on a very large chart.
set -eu
designs=$(dirname "$0")/../designs

for name in bands caddis; do
  "$PROGRAM" --wrap --tail 250 --mouth 250 --length 95 --design "$designs/$name.txt" \
    --out "$name.svg" 2> summary
  grep -E ' [0-9]{4} cemented, [0-9]{2,3} rejected, (8[5-9]|9[0-9])% of the tube covered$' summary
done

"$PROGRAM" --wrap --tail 250 --mouth 250 --length 95 --design "$designs/caddis.txt" \
  --handle 30 --out caddis.svg 2> summary
grep -F ' 5505 cemented, 862 rejected, 75% of the tube covered' summary

# Every symbol, in cells that are far smaller than the grains, so each notch has many stretches.
awk 'BEGIN {
  for (code = 33; code < 127; code++) printf "%c 6,13 slate,quartz\n", code
  for (row = 0; row < 200; row++) {
    printf "\n"
    for (column = 0; column < 1000; column++) printf "%c", 33 + (7 * row + column) % 94
  }
}' > fine.txt
timeout 90 "$PROGRAM" --design fine.txt --out fine.svg 2> summary

# With so many mixes, a few never get a notch.
missing=$(printf ' (no grain of mix %s is in the case)' ')' , M R '[' o u)
grep -Fx "caddis: 640 cemented, 94 rejected, 83% of the tube covered$missing" summary

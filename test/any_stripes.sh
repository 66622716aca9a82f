#!/bin/bash
# Draws designs of pebbles in sand: any mineral, size and stripes, on straight tubes and cones. None
# may take more than twice as long as its chart in sand alone.
. "$(dirname "$0")/against_sand.bash"

# Sets `picked` to one of its arguments. The draws are the same on every run.
state=1
pick() {
  state=$(((state * 1103515245 + 12345) % 2147483648))
  shift $((state / 65536 % $#))
  picked=$1
}

for seed in $(seq 10); do
  pick 2 2 1.5,2,3 && sand=$picked
  pick 13 20 25 30 16,30 && pebbles=$picked
  pick quartz sandstone garnet slate pyrite && mineral=$picked
  pick 120 150 180 && mouth=$picked
  pick 4 7 12 && count=$picked
  rows=..
  for _ in $(seq "$count"); do
    pick .. .. oo oo .o && rows="$rows $picked"
  done

  against_sand "$sand" "$pebbles" "$mineral" "$rows" \
    --seed "$seed" --tail 120 --mouth "$mouth" --length 30
  cat pebbles.svg >> pictures
done

expect_checksum pictures '2058928933 28314425'
exit "$failures"

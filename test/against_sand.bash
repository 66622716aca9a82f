# Times a design against its chart in sand alone. The scripts on stripes include this.
set -euo pipefail
TIMEFORMAT=%3U
failures=0

# Saves NAME.txt's wrap as NAME.svg, and prints the processor time that it took, in milliseconds.
time_wrap() {
  local name=$1
  shift
  { time "$PROGRAM" --wrap "$@" --design "$name.txt" --out "$name.svg" 2> "$name.log"; } 2>&1 |
    tr -d '.,'
}

# against_sand SAND PEBBLES MINERAL ROWS OPTIONS...
# The two run side by side, so it doesn't matter if the machine is busy. The picture is left in
# pebbles.svg.
against_sand() {
  local sand=$1 pebbles=$2 mineral=$3 rows=$4
  shift 4
  printf '. %s quartz\no %s %s\n\n%s\n' "$sand" "$pebbles" "$mineral" "${rows// /$'\n'}" > pebbles.txt
  printf '. %s quartz\no %s %s\n\n%s\n' "$sand" "$sand" "$mineral" "${rows// /$'\n'}" > sand.txt
  time_wrap sand "$@" > sand.ms &
  time_wrap pebbles "$@" > pebbles.ms
  wait "$!"

  local took=$((10#$(< pebbles.ms))) usual=$((10#$(< sand.ms)))
  echo "$took ms against $usual: $pebbles $mineral in $sand, '$rows', $*"
  if ((took > 2 * usual)); then
    echo "  That's too slow."
    failures=$((failures + 1))
  fi
}

# The checksum is of what's made when every grain is tried at every angle.
expect_checksum() {
  local found
  found=$(cksum < "$1")
  if [ "$found" != "$2" ]; then
    echo "  The checksum of $1 is $found, and not $2."
    failures=$((failures + 1))
  fi
}

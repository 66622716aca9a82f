#!/bin/sh
# Runs the built program, $PROGRAM, with the streams and pipes that a simulated machine lacks.
set -eu
printf '. 4 basalt\n# 4 quartz\n\n.#\n' > mine.txt
cp mine.txt twin.txt

run() { timeout 60 "$PROGRAM" --tail 60 --mouth 60 --length 30 "$@"; }
run --design mine.txt > picture.svg

# A stream that's redirected to the design's file is another name for it.
refuse() {
  code=0
  run "$@" 2> message || code=$?
  [ "$code" = 2 ] && grep -q -e --out message && cmp mine.txt twin.txt
}

refuse --design mine.txt >> mine.txt
refuse --design mine.txt --out /dev/stdout >> mine.txt
refuse --design /dev/stdin --out mine.txt < mine.txt

# One named pipe can bring the design, and then take the picture.
mkfifo pipe
timeout 60 sh -c 'cat mine.txt > pipe && cat pipe > piped.svg' &
run --design pipe --out pipe
wait "$!"
cmp picture.svg piped.svg

# The check of --out before the build mustn't disturb a pipe or a device.
run --design mine.txt --out /dev/stdout | cmp - picture.svg
run --design mine.txt --out /dev/null

# A picture that can't be printed is only found out after the build. It gets no summary.
lose_picture() {
  code=0
  run --design mine.txt 2> message || code=$?
  [ "$code" = 1 ] && grep -q 'standard output' message && ! grep -q cemented message
}

lose_picture >&-
lose_picture > /dev/full

# This case would take hours to build.
for out in nofolder/a.svg mine.txt/a.svg .; do
  code=0
  timeout 60 "$PROGRAM" --tail 900 --mouth 900 --length 900 --sizes 1 --out "$out" || code=$?
  [ "$code" = 1 ]
done

#!/bin/sh
# Runs a whole minute of meadow through the built program, $PROGRAM, in chunks of different sizes.
set -eu

"$PROGRAM" listen --dial 41 --seed 3 --seconds 60 --out usual.wav > usual.txt
test "$(wc -c < usual.wav)" -eq 2880044
test "$(wc -l < usual.txt)" -eq 360
grep -q '#' usual.txt

for size in 1 4099 384000; do
  "$PROGRAM" listen --dial 41 --seed 3 --seconds 60 --chunk "$size" --out other.wav > other.txt
  cmp usual.wav other.wav
  cmp usual.txt other.txt
done

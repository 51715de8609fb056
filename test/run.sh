#!/bin/sh
# Runs a whole minute of meadow through the built program, $PROGRAM, in chunks of different sizes.
set -eu

"$PROGRAM" listen --dial 41 --seed 3 --seconds 60 --out usual.wav > usual.txt
test "$(wc -c < usual.wav)" -eq 2880044
test "$(wc -l < usual.txt)" -eq 360
grep -q '#' usual.txt

for size in 1 4099 384000; do
  "$PROGRAM" listen --dial 41 --seed 3 --seconds 60 --chunk "$size" --out other.wav > other.txt
  cmp usual.wav other.wav
  cmp usual.txt other.txt
done

# A game can use the whole minute too, and no more.
{ yes + | head -n 31; printf 'gong\npip\nsprite\n'; } | "$PROGRAM" play --seed 3 --out game.wav > game.txt
test "$(wc -c < game.wav)" -eq 2880044
test "$(grep -c 'too dark' game.txt)" -eq 1
test "$(tail -n 1 game.txt)" = 'Score: 300'

#!/bin/sh
# Runs a whole minute of meadow through the built program, $PROGRAM, in chunks of different sizes.
set -eu

"$PROGRAM" listen --dial 41 --seed 3 --seconds 60 --out usual.wav > usual.txt
test "$(wc -c < usual.wav)" -eq 2880044
test "$(wc -l < usual.txt)" -eq 360
grep -q '#' usual.txt

for size in 1 4099 384000; do
  "$PROGRAM" listen --dial 41 --seed 3 --seconds 60 --chunk "$size" --out other.wav > other.txt
  cmp usual.wav other.wav
  cmp usual.txt other.txt
done

# The number of cores makes no difference either.
for cores in 1 2 3; do
  STET_CORES=$cores "$PROGRAM" listen --dial 41 --seed 3 --seconds 60 --out other.wav > other.txt
  cmp usual.wav other.wav
  cmp usual.txt other.txt
done

# A game can use the whole minute too, and no more.
{ yes + | head -n 31; printf 'gong\npip\nsprite\n'; } | "$PROGRAM" play --seed 3 --out game.wav > game.txt
test "$(wc -c < game.wav)" -eq 2880044
test "$(grep -c 'too dark' game.txt)" -eq 1
test "$(tail -n 1 game.txt)" = 'Score: 300'
test "$(cat game.wav game.txt | cksum)" = '2252266863 2909845'

# A night's sound and trace stay the same, byte for byte, from one version to the next.
expect_sum() {
  sum=$1
  shift
  "$PROGRAM" listen "$@" --seconds 20 --out heard.wav > heard.txt
  test "$(cat heard.wav heard.txt | cksum)" = "$sum 969044"
}

expect_sum 237711944 --dial 41 --seed 3
expect_sum 1414088894 --dial 15 --seed 4
expect_sum 2789170452 --dial 77.777 --seed 5
expect_sum 558569248 --dial 82.2 --seed 6
expect_sum 47376678 --dial 120 --tone 123.456
expect_sum 237711944 --dial 41 --seed 3 --gain 1

# At the most gain, the loudest calls reach the limit. Chunks and cores still make no difference.
"$PROGRAM" listen --dial 41 --seed 3 --seconds 6 --out usual.wav > usual.txt
"$PROGRAM" listen --dial 41 --seed 3 --seconds 6 --gain 8 --out loud.wav > loud.txt
cmp -n 44 usual.wav loud.wav
test "$(cksum < loud.wav)" = '4071043969 288044'
test "$(tr '.:+*#' ' ' < loud.txt | cksum)" = "$(tr '.:+*#' ' ' < usual.txt | cksum)"
test "$(tr -cd '#' < loud.txt | wc -c)" -gt "$(tr -cd '#' < usual.txt | wc -c)"
for run in '1 1' '3 384000'; do
  set -- $run
  STET_CORES=$1 "$PROGRAM" listen --dial 41 --seed 3 --seconds 6 --gain 8 --chunk "$2" \
    --out other.wav > other.txt
  cmp loud.wav other.wav
  cmp loud.txt other.txt
done

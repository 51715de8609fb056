#!/bin/sh
# Runs the load that the program is tuned for through $PROGRAM, and checks all that it writes against
# a checksum. It's five nights of twenty minutes, and then twenty whole games.
set -eu

night=0
for dial in 18 27 41.5 55 77; do
  night=$((night + 1))
  "$PROGRAM" listen --dial "$dial" --seed "$night" --seconds 1200 --out heard.wav > heard.txt
  cat heard.wav heard.txt | cksum
done > sums.txt

for night in $(seq 1 20); do
  for move in + - +; do yes -- "$move" | head -n 10; done |
    "$PROGRAM" play --seed "$night" --out heard.wav > heard.txt
  cat heard.wav heard.txt | cksum
done >> sums.txt

test "$(cksum < sums.txt)" = '1210895949 474'

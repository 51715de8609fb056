#!/bin/sh
# Records the longest stretch that $PROGRAM allows, which needs 4 GB of disk, and GNU time.
set -eu
. "$(dirname "$0")/../test/wav_helpers.sh"

STET_CORES=4 env time -f %M -o kilobytes.txt \
  "$PROGRAM" listen --dial 41 --seed 3 --seconds 86400 --out day.wav > day.txt
test "$(cat kilobytes.txt)" -le 6144
test "$(wc -l < day.txt)" -eq $((12 * 43200))
test "$(wc -c < day.wav)" -eq $((44 + 48000 * 86400))
test "$(field day.wav "$sound_size_at")" -eq $((48000 * 86400))
rm day.wav day.txt

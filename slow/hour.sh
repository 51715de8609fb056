#!/bin/sh
# Saves the longest night that $PROGRAM allows, and hears it all again. That needs 3 GB of disk, and
# GNU time.
set -eu
. "$(dirname "$0")/../test/wav_helpers.sh"

"$PROGRAM" record --seed 3 --seconds 3600 --out hour.wav
test "$(wc -c < hour.wav)" -eq $((44 + 768000 * 3600))
test "$(field hour.wav "$sound_size_at")" -eq $((768000 * 3600))
"$PROGRAM" listen --dial 41 --seed 3 --seconds 3600 --out live.wav > live.txt
STET_CORES=4 env time -f %M -o kilobytes.txt \
  "$PROGRAM" listen --dial 41 --in hour.wav --out heard.wav > heard.txt
test "$(cat kilobytes.txt)" -le 10240
cmp -i 44 -n $((2 * (24000 * 3600 - 184))) live.wav heard.wav
test "$(head -n -12 live.txt | cksum)" = "$(head -n -12 heard.txt | cksum)"

# With the lowest rate and the largest size in its header, it's the longest file there can be.
set_field hour.wav "$rate_at" 192000
set_field hour.wav "$sound_size_at" "$largest_size"
truncate -s 5G hour.wav
STET_CORES=4 env time -f %M -o kilobytes.txt \
  "$PROGRAM" listen --dial 20 --in hour.wav --out heard.wav > heard.txt
test "$(cat kilobytes.txt)" -le 10240
test "$(wc -c < heard.wav)" -eq $((44 + 2 * (2147483647 / 8 - 184)))
rm hour.wav live.wav live.txt heard.wav heard.txt

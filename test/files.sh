#!/bin/sh
# Runs long and damaged recordings through the built program, $PROGRAM.
set -eu
. "$(dirname "$0")/wav_helpers.sh"

# A saved night sounds as it did live, as far as its audio goes, on any number of cores.
"$PROGRAM" record --seed 5 --seconds 11 --out night.wav
test "$(wc -c < night.wav)" -eq $((44 + 768000 * 11))
for run in '1 15 1 1' '2 77.777 4099 1' '4 120 384000 1' '3 77.777 1000 8'; do
  set -- $run
  "$PROGRAM" listen --dial "$2" --seed 5 --seconds 11 --gain "$4" --out live.wav > live.txt
  STET_CORES=$1 "$PROGRAM" listen --dial "$2" --in night.wav --chunk "$3" --gain "$4" \
    --out heard.wav > heard.txt
  test "$(wc -c < heard.wav)" -eq $((44 + 2 * (24000 * 11 - 184)))
  cmp -i 44 -n $((2 * (24000 * 11 - 184))) live.wav heard.wav
  test "$(head -n 60 live.txt)" = "$(head -n 60 heard.txt)"
done

# The last second of a file of 120.14 s has four columns, and its whole number.
head -c 44 night.wav > cut.wav
set_field cut.wav "$sound_size_at" "$largest_size"
truncate -s 92270000 cut.wav
test "$("$PROGRAM" listen --dial 40 --in cut.wav --from 120 | tail -n 1)" = '    kHz +- 120+'
"$PROGRAM" listen --dial 40 --in cut.wav --from 118 | grep 'kHz +' | tr -cs 0-9 ' ' > labels.txt
test "$(cat labels.txt)" = ' 118 119 120 '
rm cut.wav

# The longest file there can be: 4 GB of silence at 192,000 samples a second, in a sparse file that
# goes on after that. Its last second is reached without hearing the three hours before it.
head -c 44 night.wav > long.wav
set_field long.wav "$file_size_at" "$largest_size"
set_field long.wav "$rate_at" 192000
set_field long.wav "$bytes_a_second_at" $((2 * 192000))
set_field long.wav "$sound_size_at" "$largest_size"
truncate -s 5G long.wav
timeout 20 "$PROGRAM" listen --dial 40 --in long.wav --from 11184 --out heard.wav > heard.txt 2>&1
grep -q 'kHz +- 11184 s' heard.txt
test "$(wc -c < heard.wav)" -eq $((44 + 2 * (2147483647 / 8 - 184 - 24000 * 11184)))

# What goes on after the header's ends is reported in one line, which follows the trace.
test "$(wc -l < heard.txt)" -eq 13
tail -n 1 heard.txt |
  grep "long.wav: .* $((5 * 1073741824 - 44 - largest_size)) bytes longer than its"
rm long.wav

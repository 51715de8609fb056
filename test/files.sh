#!/bin/sh
# Runs long and damaged recordings through the built program, $PROGRAM.
set -eu

# A saved night sounds as it did live, as far as its audio goes, on any number of cores.
"$PROGRAM" record --seed 5 --seconds 11 --out night.wav
test "$(wc -c < night.wav)" -eq $((44 + 768000 * 11))
for run in '1 15 1 1' '2 77.777 4099 1' '4 120 384000 1' '3 77.777 1000 8'; do
  set -- $run
  "$PROGRAM" listen --dial "$2" --seed 5 --seconds 11 --gain "$4" --out live.wav > live.txt
  STET_CORES=$1 "$PROGRAM" listen --dial "$2" --in night.wav --chunk "$3" --gain "$4" \
    --out heard.wav > heard.txt
  test "$(wc -c < heard.wav)" -eq $((44 + 2 * (24000 * 11 - 184)))
  cmp -i 44 -n $((2 * (24000 * 11 - 184))) live.wav heard.wav
  test "$(head -n 60 live.txt)" = "$(head -n 60 heard.txt)"
done

# The last second of a file of 120.14 s has four columns, and its whole number.
head -c 44 night.wav > cut.wav
printf '\377\377\377\377' | dd of=cut.wav bs=1 seek=40 conv=notrunc 2> /dev/null
truncate -s 92270000 cut.wav
test "$("$PROGRAM" listen --dial 40 --in cut.wav --from 120 | tail -n 1)" = '    kHz +- 120+'
"$PROGRAM" listen --dial 40 --in cut.wav --from 118 | grep 'kHz +' | tr -cs 0-9 ' ' > labels.txt
test "$(cat labels.txt)" = ' 118 119 120 '
rm cut.wav

# The longest file there can be: 4 GB of silence at 192,000 samples a second, in a sparse file that
# goes on after that. Its last second is reached without hearing the three hours before it.
printf 'RIFF\377\377\377\377WAVEfmt \20\0\0\0\1\0\1\0\0\356\2\0\0\334\5\0\2\0\20\0' > long.wav
printf 'data\377\377\377\377' >> long.wav
truncate -s 5G long.wav
timeout 20 "$PROGRAM" listen --dial 40 --in long.wav --from 11184 --out heard.wav > heard.txt 2>&1
grep -q 'kHz +- 11184 s' heard.txt
test "$(wc -c < heard.wav)" -eq $((44 + 2 * (2147483647 / 8 - 184 - 24000 * 11184)))

# What goes on after the header's ends is reported in one line, which follows the trace.
test "$(wc -l < heard.txt)" -eq 13
tail -n 1 heard.txt | grep "long.wav: .* $((5 * 1073741824 - 44 - 4294967295)) bytes longer than its"
rm long.wav

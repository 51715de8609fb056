#!/bin/sh
# A minute of meadow takes the optimized program seconds at most, and a longer one takes no
# more memory.
set -eu
. "$(dirname "$0")/wav_helpers.sh"

if ! env time -f %M true 2> /dev/null; then
  echo 'this needs GNU time' > "$SKIP_FILE"
  exit 0
fi

# $PROGRAM won't do, since it's only optimized under --thorough.
bats=$PWD/bats
(cd "$(dirname "$0")/.." && stet build -o "$bats")

# Listens on some cores, and sets $milliseconds and $kilobytes. The time is the processor's and not
# the clock's, so other work on the machine hardly changes it.
measure() {
  cores=$1
  shift
  STET_CORES=$cores env time -f '%U %S %M' -o cost.txt \
    "$bats" listen "$@" --out heard.wav > heard.txt
  milliseconds=$(awk '{ printf "%d", 1000 * ($1 + $2) }' cost.txt)
  kilobytes=$(awk '{ print $3 }' cost.txt)
  echo "listen $*, on $cores: $milliseconds ms and $kilobytes KB"
}

# These two take about 0.1 s and 1 s. test/instructions.sh catches a smaller slowdown.
measure 1 --dial 77.777 --seed 5 --seconds 60
test "$milliseconds" -le 2000
measure 1 --dial 77.777 --seed 5 --seconds 60 --chunk 1
test "$milliseconds" -le 10000

# The trace takes longest over loud audio, and this is loud throughout.
measure 1 --dial 40 --tone 43 --seconds 60 --gain 8
test "$milliseconds" -le 2000

# On one core, the peak repeats to within a few pages. Keeping even the trace's marks, which are the
# least that the program makes, would add 600 KB in half an hour.
measure 1 --dial 41 --seed 3 --seconds 60
for_a_minute=$kilobytes
measure 1 --dial 41 --seed 3 --seconds 1800
test "$kilobytes" -le $((for_a_minute + 256))

# On several, it also depends on how far the others get ahead of the slowest.
measure 4 --dial 41 --seed 3 --seconds 1800
test "$kilobytes" -le $((for_a_minute + 2048))

# The largest chunks take the most.
measure 4 --dial 41 --seed 3 --seconds 600 --chunk 384000
test "$kilobytes" -le 10240

# A game takes no more for a line of 50 MB than for a short one, and goes on after it.
play_after_line() {
  { head -c "$1" /dev/zero; printf '\npip\n'; } |
    env time -f %M -o cost.txt "$bats" play --seed 3 > game.txt
  kilobytes=$(cat cost.txt)
  echo "play, with a line of $1 bytes: $kilobytes KB"
  test "$(tail -n 1 game.txt)" = 'Score: 100'
}

play_after_line 1
for_a_short_line=$kilobytes
play_after_line 50000000
test "$kilobytes" -le $((for_a_short_line + 1024))

# Nor does a longer recording take more, to save or to hear.
record() {
  env time -f %M -o cost.txt "$bats" record --seconds "$1" --out "$2"
  kilobytes=$(cat cost.txt)
  echo "record --seconds $1: $kilobytes KB"
}

record 5 short.wav
for_a_short_file=$kilobytes
record 120 long.wav
test "$kilobytes" -le $((for_a_short_file + 256))

# The same samples are heard at each rate. The slower two take about 1 s a minute.
for rate in 384000 256000 192000; do
  set_field short.wav "$rate_at" "$rate"
  set_field long.wav "$rate_at" "$rate"

  measure 1 --dial 41 --in short.wav
  for_a_short_file=$kilobytes
  measure 1 --dial 41 --in long.wav --seconds 60
  test "$milliseconds" -le 5000
  test "$kilobytes" -le $((for_a_short_file + 256))
  measure 4 --dial 41 --in long.wav --chunk 384000
  test "$kilobytes" -le 10240
done

# A damaged file of zeros seems to be all empty sections. However long it is, it's refused in about
# 3 s, with no more memory.
printf RIFFsizeWAVE > long.wav
set_field long.wav "$file_size_at" "$largest_size"
truncate -s 64G long.wav
status=0
timeout 60 env time -q -f %M -o cost.txt "$bats" listen --dial 41 --in long.wav || status=$?
rm long.wav
test "$status" -eq 1
test "$(cat cost.txt)" -le "$for_a_short_file"

#!/bin/sh
# On a command line that can be read, no file gets two uses, by any of its names. --out can't be a
# standard stream's file, but can be any other. Nothing is written to the --in file, and --in can't
# be a pipe or a device. test/messages.sh has the command lines that are wrong in some other way.
set -eu
. "$(dirname "$0")/refusal_helpers.sh"

make_night

# --out can't be the file that standard output or standard input is redirected to.
expect_out_refused() {
  expect_status 2
  grep -q -e --out error.txt || give_up "it said $(cat error.txt)"
}

for command in 'listen --dial 40 --seconds 2' 'play --seed 1' 'record --seconds 1'; do
  for name in night.wav ./night.wav "$PWD/night.wav" hard.wav folder/soft.wav; do
    run $command --out "$name" < /dev/null >> night.wav 2> error.txt
    expect_out_refused
    run $command --out "$name" < night.wav > /dev/null 2> error.txt
    expect_out_refused
    run $command --out "$name" <> night.wav > /dev/null 2> error.txt
    expect_out_refused
  done

  for name in /dev/stdout /dev/fd/1; do
    run $command --out "$name" < /dev/null >> night.wav 2> error.txt
    expect_out_refused
  done

  run $command --out /dev/stdin < night.wav > /dev/null 2> error.txt
  expect_out_refused
done

# Nor can it be standard error's, where the message for a failed write would ruin what was saved.
(
  trap '' XFSZ
  ulimit -f 2000
  run record --seed 3 --seconds 20 --out e.wav 2> e.wav
  expect_status 2
)
test ! -s e.wav

# Any other file is saved, new or not, whether the streams are files or pipes.
for command in 'listen --dial 40 --seconds 2' 'play --seed 1'; do
  echo 40 > moves
  rm -f new.wav
  echo old > old.wav
  "$PROGRAM" $command --out new.wav < moves > trace.txt
  echo 40 | "$PROGRAM" $command --out old.wav | cmp - trace.txt
  test "$(wc -c < new.wav)" -eq 96044
  cmp new.wav old.wav
done

# Nothing is ever written to the --in file: not the audio, the trace or a message.
for name in night.wav ./night.wav "$PWD/night.wav" hard.wav folder/soft.wav; do
  run listen --dial 40 --in night.wav --out "$name"
  expect_status 2
  run listen --dial 40 --in "$name" --out night.wav
  expect_status 2
  run listen --dial 40 --in "$name" >> night.wav
  expect_status 2
  run listen --dial 40 --in "$name" 1<> night.wav
  expect_status 2
  run listen --dial 40 --in "$name" >> night.wav 2>&1
  expect_status 2
  run listen --dial 40 --in "$name" --from 9 2>> night.wav
  expect_status 2
done

run listen --dial 40 --in /dev/stdin --out night.wav < night.wav
expect_status 2
run listen --dial 40 --in /dev/stdin < night.wav > trace.txt
expect_status 0

# A pipe that nobody writes to, or a device with no end, is refused without waiting.
mkfifo pipe
for name in pipe /dev/zero; do
  run listen --dial 40 --in "$name"
  expect_status 1
done

run listen --dial 40 --in /dev/null > /dev/null
expect_status 1

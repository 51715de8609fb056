#!/bin/sh
# --out can't be the file that standard output or standard input is redirected to, by any of its
# names. That's refused as a wrong option, and the file is left as it was.
set -eu

echo pip > file
ln file hard
ln -s file soft

expect_refusal() {
  status=0
  "$PROGRAM" "$@" 2> error.txt || status=$?
  echo "$*: exit $status" >&2
  test "$status" -eq 2
  grep -q -e --out error.txt
  test "$(cat file)" = pip
}

for command in 'listen --dial 40 --seconds 2' 'play --seed 1' 'record --seconds 1'; do
  for name in file ./file "$PWD/file" hard soft; do
    expect_refusal $command --out "$name" < /dev/null >> file
    expect_refusal $command --out "$name" < file > /dev/null
    expect_refusal $command --out "$name" <> file > /dev/null
  done

  expect_refusal $command --out /dev/stdout < /dev/null >> file
  expect_refusal $command --out /dev/fd/1 < /dev/null >> file
  expect_refusal $command --out /dev/stdin < file > /dev/null
done

# Nor can it be standard error's, where the message for a failed write would ruin what was saved.
status=0
(
  trap '' XFSZ
  ulimit -f 2000
  "$PROGRAM" record --seed 3 --seconds 20 --out e.wav 2> e.wav
) || status=$?
test "$status" -eq 2
test ! -s e.wav

# Any other file is saved, new or not, whether the streams are files or pipes.
for command in 'listen --dial 40 --seconds 2' 'play --seed 1'; do
  echo 40 > moves
  rm -f new.wav
  echo old > old.wav
  "$PROGRAM" $command --out new.wav < moves > trace.txt
  echo 40 | "$PROGRAM" $command --out old.wav | cmp - trace.txt
  test "$(wc -c < new.wav)" -eq 96044
  cmp new.wav old.wav
done

# Nothing is ever written to the --in file: not the audio, the trace or a message.
"$PROGRAM" record --seconds 1 --out night.wav
cp night.wav kept.wav
ln night.wav hard.wav
ln -s night.wav soft.wav

expect_status() {
  wanted=$1
  shift
  status=0
  timeout 60 "$PROGRAM" listen --dial 40 "$@" || status=$?
  test "$status" -eq "$wanted"
  cmp night.wav kept.wav
}

for name in night.wav ./night.wav "$PWD/night.wav" hard.wav soft.wav; do
  expect_status 2 --in night.wav --out "$name"
  expect_status 2 --in "$name" --out night.wav
  expect_status 2 --in "$name" >> night.wav
  expect_status 2 --in "$name" 1<> night.wav
  expect_status 2 --in "$name" >> night.wav 2>&1
  expect_status 2 --in "$name" --from 9 2>> night.wav
done

expect_status 2 --in night.wav --gain 9 2>> night.wav
expect_status 2 --in night.wav --gain 9 2<> night.wav
expect_status 2 --in night.wav --help >> night.wav

expect_status 2 --in /dev/stdin --out night.wav < night.wav
expect_status 0 --in /dev/stdin < night.wav > trace.txt

# A pipe that nobody writes to, or a device with no end, is refused without waiting.
mkfifo pipe
expect_status 1 --in pipe
expect_status 1 --in /dev/zero
expect_status 1 --in /dev/null > /dev/null

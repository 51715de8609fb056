#!/bin/sh
# --out can't be the file that standard output or standard input is redirected to, by any of its
# names. That's refused as a wrong option, and the file is left as it was.
set -eu

echo pip > file
ln file hard
ln -s file soft

expect_refusal() {
  status=0
  "$PROGRAM" "$@" 2> error.txt || status=$?
  echo "$*: exit $status" >&2
  test "$status" -eq 2
  grep -q -e --out error.txt
  test "$(cat file)" = pip
}

for command in 'listen --dial 40 --seconds 2' 'play --seed 1' 'record --seconds 1'; do
  for name in file ./file "$PWD/file" hard soft; do
    expect_refusal $command --out "$name" < /dev/null >> file
    expect_refusal $command --out "$name" < file > /dev/null
    expect_refusal $command --out "$name" <> file > /dev/null
  done

  expect_refusal $command --out /dev/stdout < /dev/null >> file
  expect_refusal $command --out /dev/fd/1 < /dev/null >> file
  expect_refusal $command --out /dev/stdin < file > /dev/null
done

# Any other file is saved, new or not, whether the streams are files or pipes.
for command in 'listen --dial 40 --seconds 2' 'play --seed 1'; do
  echo 40 > moves
  rm -f new.wav
  echo old > old.wav
  "$PROGRAM" $command --out new.wav < moves > trace.txt
  echo 40 | "$PROGRAM" $command --out old.wav | cmp - trace.txt
  test "$(wc -c < new.wav)" -eq 96044
  cmp new.wav old.wav
done

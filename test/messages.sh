#!/bin/sh
# Whatever is wrong with a command line, neither its message nor the help is written to the file
# that --in names, and nothing is written to an --out that standard error goes to. Where they go
# anywhere else, they're as usual.
set -eu
. "$(dirname "$0")/refusal_helpers.sh"
exec < /dev/null

make_night
cp night.wav other.wav
ln night.wav ./-dash.wav

# The last run left the file alone, exited with $1, and printed what the file $2 has.
expect() {
  expect_status "$1"
  cmp -s printed.txt "$2" || give_up "it printed $(cat printed.txt)"
}

# The last run sent standard error to the file, which only matters if there was a message.
expect_messages_kept_out() {
  if test -s message.txt; then expect 2 /dev/null; else expect "$usual" help.txt; fi
}

# Sends standard error to the file's start and to its end, and then both streams.
check() {
  run "$@" > help.txt 2> message.txt
  usual=$status
  test -s help.txt || test -s message.txt || give_up 'it said nothing'

  run "$@" > printed.txt 2<> night.wav
  expect_messages_kept_out
  run "$@" > printed.txt 2>> night.wav
  expect_messages_kept_out

  : > printed.txt
  run "$@" >> night.wav 2>&1
  expect 2 /dev/null
}

# For a command line that can't be read, standard output only matters to the help.
check_unreadable() {
  check "$@"
  run "$@" >> night.wav 2> printed.txt
  if test -s help.txt; then expect 2 /dev/null; else expect "$usual" message.txt; fi
}

for input in '--in night.wav' --in=hard.wav '--in folder/soft.wav' --in=-dash.wav; do
  for wrong in '--gain 9' '--seconds x' '--gain 9 --chunk' --bogus -x -h=1 extra '-- extra' \
    --out= '--gain 9 --in other.wav' '--gain 9 --in' '--gain 9 --out folder' --help -h \
    '--gain 9 --help'; do
    check_unreadable listen --dial 41 $input $wrong
    check_unreadable listen $wrong $input --dial 41
    check_unreadable $input $wrong listen --dial 41
  done

  for clash in '--seed 1' '--tone 43 --in other.wav' '--out night.wav --in night.wav'; do
    check listen --dial 41 $input $clash
    check listen $clash $input --dial 41
  done

  for command in listen 'listen --dial' 'help listen' lisen play record guide ''; do
    check_unreadable $command $input
  done
done

check_unreadable listen --dial 41 --in -dash.wav

# Nor is the file told that the help was lost, or that --out is a folder with a link to it.
for words in 'listen --in night.wav --help' 'listen --dial 41 --in folder/soft.wav --out folder'; do
  : > printed.txt
  run $words > /dev/full 2>> night.wav
  expect 2 /dev/null
done

# A file that's given to some other option, or a pipe, gets the message.
run listen --dial 41 --in night.wav --gain 9 2> message.txt
run listen --dial 41 --in night.wav --gain 9 --tone printed.txt --tone 43 2> printed.txt
expect 2 message.txt
"$PROGRAM" listen --dial 41 --in /dev/stderr --gain 9 2>&1 | cmp - message.txt

# In every command, and whatever else is wrong or would fail, such an --out is refused in silence.
for out in '--out night.wav' --out=hard.wav '-o folder/soft.wav' -o./night.wav '-o /dev/stderr' \
  --out=/dev/fd/2; do
  for command in record 'play --seed 1' 'listen --dial 41' 'listen --dial 41 --in other.wav' \
    'listen --dial 41 --in missing.wav' 'listen --dial 41 --from 1' listen guide; do
    for words in "$command $out" "$command $out --bogus" "$command --seconds 0 $out"; do
      run $words > printed.txt 2<> night.wav
      expect 2 /dev/null
      run $words >> night.wav 2>&1
      expect 2 /dev/null
    done
  done

  run record --help > help.txt
  run record $out --help > printed.txt 2>> night.wav
  expect 0 help.txt
  : > printed.txt
  run record $out --help >> night.wav 2>&1
  expect 2 /dev/null
done

# Standard error's file may be an --out that a later one replaces, and a pipe gets its message.
run record --seconds 1 --out night.wav --out new.wav > printed.txt 2>> night.wav
expect 0 /dev/null
cmp new.wav kept.wav
"$PROGRAM" record --out /dev/stderr 2>&1 > /dev/null | grep -q "it's a pipe"

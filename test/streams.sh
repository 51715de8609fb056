#!/bin/sh
# --out can't be the file that standard output or standard input is redirected to.
set -eu

status=0
"$PROGRAM" listen --dial 40 --seconds 1 --out /dev/stdout > a.wav || status=$?
test "$status" -eq 2

# Helpers for the scripts that check that $PROGRAM leaves a file alone.

# Makes night.wav, which mustn't change, with two more names and a copy to compare it with.
make_night() {
  "$PROGRAM" record --seconds 1 --out night.wav
  cp night.wav kept.wav
  ln night.wav hard.wav
  mkdir folder
  ln -s ../night.wav folder/soft.wav
}

# Runs the program, and sets $status.
run() {
  line=$*
  status=0
  timeout 60 "$PROGRAM" "$@" || status=$?
}

give_up() {
  echo "$line: $1" >&2
  exit 1
}

# The last run left night.wav alone, and exited with $1.
expect_status() {
  cmp -s night.wav kept.wav || give_up 'the file was changed'
  test "$status" -eq "$1" || give_up "the exit code was $status"
}

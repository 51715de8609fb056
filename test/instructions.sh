#!/bin/sh
# Counts the instructions that the optimized program takes for each sample of the meadow.
# Unlike a time, that count repeats, so its limit can be tight enough to notice one filter losing its
# vectors. Valgrind has no AVX-512, so it's the AVX2 code that's counted.
set -eu

if ! command -v valgrind > /dev/null || ! grep -qw avx2 /proc/cpuinfo; then
  echo 'this needs valgrind, and a processor with AVX2' > "$SKIP_FILE"
  exit 0
fi

# $PROGRAM won't do, since it's only optimized under --thorough.
bats=$PWD/bats
(cd "$(dirname "$0")/.." && stet build -o "$bats")

seconds=10

expect_at_most() {
  limit=$1
  shift
  STET_CORES=1 valgrind --log-file=valgrind.txt --tool=callgrind --callgrind-out-file=counts.txt \
    "$bats" listen "$@" --seconds "$seconds" --out heard.wav > heard.txt
  total=$(awk '$1 == "summary:" { print $2 }' counts.txt)
  each=$((total / (seconds * 384000)))
  echo "listen $*: $each instructions a sample, of $limit allowed"
  test "$each" -gt 0
  test "$each" -le "$limit"
}

# Each limit is a tenth above what the tuned program takes.
expect_at_most 64 --dial 41.5 --seed 3    # The CORDIC's choices are kept, and most samples are quiet.
expect_at_most 78 --dial 77.777 --seed 5  # The choices are worked out afresh.
expect_at_most 76 --dial 40 --tone 43     # Every sample is loud.

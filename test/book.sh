#!/bin/sh
# Makes the largest books with the built program, against the clock and against --memory.
set -eu

. "$(dirname "$0")/measuring.sh"

# Takes a number of seconds, a number of puzzles, and book's arguments. The book is left in `out`,
# and the peak memory, in KiB, in `peak`.
check() {
  seconds=$1 puzzles=$2
  shift 2
  env time -f %M -o peak timeout "$seconds" "$PROGRAM" book "$@" > out \
    || { echo "book $* failed, or took over $seconds seconds"; exit 1; }
  if [ "$(tail -n 1 out)" != "Puzzles: $puzzles" ] || ! grep -q "^$puzzles\. " out; then
    echo "book $*: expected $puzzles puzzles, but it ends with: $(tail -n 2 out)"
    exit 1
  fi
}

check 5 2 3
own=$(cat peak)

check 5 624 7 --answers
mv out ample
check 5 624 7 --answers --memory 1
cmp ample out

check 60 2489 8 --memory 1
[ "$(cat peak)" -le "$(allowed_peak 1 "$own")" ] \
  || { echo "book 8 --memory 1 took $(cat peak) KiB"; exit 1; }

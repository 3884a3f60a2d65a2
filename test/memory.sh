#!/bin/sh
# Measures the built program's peak memory against --memory, with each thing that can fill it.
set -eu

. "$(dirname "$0")/measuring.sh"

# Runs solve, and prints its peak in KiB. The verdict is left in `out`.
peak_of() {
  env time -f %M -o peak timeout 60 "$PROGRAM" solve "$@" > out || true
  tail -n 1 peak
}

own=$(peak_of 2 4 4)

# Takes a limit in MiB, the start of a verdict, and the periods.
check() {
  limit=$1 verdict=$2
  shift 2
  peak=$(peak_of "$@" --memory "$limit")
  if ! grep -q "^$verdict" out || [ "$peak" -gt "$(allowed_peak "$limit" "$own")" ]; then
    echo "solve $* --memory $limit: expected $verdict within the limit, but took $peak KiB for:"
    cut -c 1-100 out
    exit 1
  fi
}

# The path.
check 32 Undecided 3 4 4 1000000000
check 128 Undecided 3 4 4 1000000000

# The blocks of bounds, which are forgotten and learned again.
check 16 Undecided 13 9 29 28 21 11 6 24 24 14 20 22 8 20
check 16 Undecided 24 27 29 29 15 9 25 7 8 16 9 10 13

# A cycle of up to a million beats for all but the slowest plate, and then a search of them all.
check 16 Undecided 9 10 12 12 12 20 20 20 20 7 7 124853
check 32 Undecided 9 10 12 12 12 20 20 20 20 7 7 124853
check 4 Undecided 16 14 14 9 9 9 9 9 10 10 43723

# A long path, and then a routine to print.
check 8 Endless 15 15 15 15 15 14 12 6 11 11 11 53145

# A routine of 1,048,576 beats, which counts as 24 MiB, and then one of four times that.
powers_of_two() { awk -v last="$1" 'BEGIN { for (p = 2; p <= last; p *= 2) print p }'; }
check 24 'Endless. Repeat 1,048,576 beats' $(powers_of_two 1048576) 1048576
check 23 Undecided $(powers_of_two 1048576) 1048576
check 96 'Endless. Repeat 4,194,304 beats' $(powers_of_two 4194304) 4194304

# The same length, where the fast plates have names of three letters.
check 24 'Endless. Repeat 1,048,576 beats' $(yes 1048576 | head -n 1024) $(powers_of_two 1024)

# In bars of 15 these take 15 laps, whose text alone is over the limit.
check 24 'Endless. Repeat 15,728,640 beats' $(powers_of_two 1048576) 1048576 --bar 15
check 24 'Endless. Repeat 15,728,640 beats' $(yes 1048576 | head -n 1024) $(powers_of_two 1024) --bar 15

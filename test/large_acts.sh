#!/bin/sh
# Runs the built program, $PROGRAM, on acts of the size that the spec speaks of.
set -eu

# Takes an exit code, the start of a verdict, the least number of states, and solve's arguments.
check() {
  expected_code=$1 verdict=$2 least_states=$3
  shift 3
  code=0
  timeout 60 "$PROGRAM" solve "$@" > out || code=$?
  states=$(sed -n 's/^States searched: //p' out | tr -d ,)
  if [ "$code" != "$expected_code" ] || ! grep -q "^$verdict" out || [ "$states" -lt "$least_states" ]; then
    echo "solve $*: expected $verdict, but got exit code $code and: $(cat out)"
    exit 1
  fi
}

check 0 Endless 1 4 6 7 9 12 14 16 18

# A search of every state would store four million here, and over 25 million for the second act.
check 0 Doomed 1 3 4 7 23 26 29 34 40 --memory 1
check 0 Doomed 1 2 7 9 17 29 38 46 52 60 --memory 1

# Three million states are exhausted within 64 MiB, which is under three words each.
check 0 Doomed 3000000 6 6 7 10 12 14 17 22 30 31 35 35 --memory 64
check 3 Undecided 1000000 6 6 7 10 12 14 17 22 30 31 35 35 --memory 32

# Here the states form one long path, which fills the default limit.
check 3 Undecided 10000000 3 4 4 1000000000

# These only fit because the search can forget its bounds.
check 0 Endless 1 19 6 18 9 10 1882 1728 24 11 11 7 16 --memory 1
check 0 Endless 1 23 6 15 21 14 22 14 14 2156 17 9 23 14 13 --memory 1
check 0 Endless 1 11 6 16 12 7 13 13 17 22 14 1428 2084 23 --memory 1
check 0 Endless 1 13 9 20 13 8 25 12 18 9 4611686018427387903 25 17 15 1048575 --memory 1

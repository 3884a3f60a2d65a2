#!/bin/sh
# Runs the built program, $PROGRAM, on acts of the size that the spec speaks of.
set -eu

# Takes an exit code, the start of a verdict, the least number of states, and solve's arguments.
check() {
  expected_code=$1 verdict=$2 least_states=$3
  shift 3
  code=0
  timeout 60 "$PROGRAM" solve "$@" > out || code=$?
  states=$(sed -n 's/^States searched: //p' out | tr -d ,)
  if [ "$code" != "$expected_code" ] || ! grep -q "^$verdict" out || [ "$states" -lt "$least_states" ]; then
    echo "solve $*: expected $verdict, but got exit code $code and: $(cat out)"
    exit 1
  fi
}

check 0 Endless 1 4 6 7 9 12 14 16 18

# Four million states are exhausted within 100 MiB, which is about three words each.
check 0 Doomed 4000000 3 4 7 23 26 29 34 40 --memory 100
check 3 Undecided 1000000 3 4 7 23 26 29 34 40 --memory 32

# Here the states form one long path, which fills the default limit.
check 3 Undecided 10000000 2 3 1000000000

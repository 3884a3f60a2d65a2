#!/bin/sh
# Measures the built game's peak memory against --memory. A hint and a review run many searches, one
# after another, so this also shows any memory that one of them leaves behind.
set -eu

. "$(dirname "$0")/measuring.sh"

if ! script -qefc true /dev/null < /dev/null 2> /dev/null; then
  echo "it needs util-linux's script" > "$SKIP_FILE"
  exit 0
fi

wait_until() { timeout 60 sh -c "until $1; do sleep 0.01; done"; }

# Types the keys. A dot stands for a pause and then Esc, with the next key right behind it.
type_keys() {
  rest=$1
  while [ "${rest#*.}" != "$rest" ]; do
    printf '%b' "${rest%%.*}"
    sleep 0.15
    rest="\033${rest#*.}"
  done
  printf '%b' "$rest"
}

# Takes keys that end with s, and play's arguments, and prints the game's peak in KiB. A q would
# stop the search, so it's only typed once the screen has a word of the review's verdict.
peak_of() {
  keys=$1
  shift
  : > screen
  : > peak
  rm -f answered
  {
    wait_until 'grep -q load screen'
    type_keys "$keys"
    wait_until "grep -qE 'repeating|start[.]|Undec' screen"
    : > answered
    printf q
    wait_until '[ -s peak ]'
  } | timeout 60 script -qefc "env time -f %M -o peak \"\$PROGRAM\" play $*" screen > /dev/null \
    || { echo "play $* with the keys $keys didn't quit" >&2; exit 1; }
  [ -e answered ] || { echo "play $* with the keys $keys gave no review" >&2; exit 1; }
  cat peak
}

own=$(peak_of 'a?s' 2 4 4)
failures=0

# Takes a limit in MiB, keys and the periods.
check() {
  limit=$1 keys=$2
  shift 2
  peak=$(peak_of "$keys" "$@" --memory "$limit")
  if [ "$peak" -gt "$(allowed_peak "$limit" "$own")" ]; then
    echo "play $* --memory $limit took $peak KiB with the keys $keys"
    failures=$((failures + 1))
  fi
}

# One search finds a cycle of over a million beats, and the next fills the limit.
check 64 'cgaefcs' 6 8 6 11 6 7 3058 3035 2863 3934

# The path and the bounds grow together, and then the bounds are forgotten.
check 32 'dgjgbg?s' 26 9 15 27 16 17 3 19 10 13 867270 981461 793479
check 8 'biejjagijhc?s' 10 19 12 13 17 20 14 11 8 5 929826 291740

# Hash tables are outgrown and freed in among the path's pages.
check 16 'bghejh?s' 24 15 18 12 6 14 10 5 23 10 85936 66233 91575

# Searches are stopped with much of the limit in use, and the last one runs to its end.
check 512 's.?.x.s.s' 3 4 4 1000000000
check 16 's.s.?.x.s.s' 6 8 9 9 11 16 17 18 19 20 23 28 30
check 64 'cgaefcs.s.?.s.s' 6 8 6 11 6 7 3058 3035 2863 3934

# Draws tight acts with a few very slow plates, which make long paths, and some touches for each.
# The generator is written out, so that every awk draws the same ones.
awk '
  function below(n) { seed = seed * 48271 % 2147483647; return seed % n }
  BEGIN {
    seed = 1
    for (drawn = 0; drawn < 60;) {
      quick = 6 + below(5); act = ""; load = 0
      for (i = 0; i < quick; i++) { period = 3 + below(2 * quick); act = act " " period; load += 1 / period }
      if (load < 0.85 || load > 0.94) continue
      slowest = 2000 * 8 ^ below(4)
      for (i = 2 + below(3); i > 0; i--) act = act " " (slowest / 2 + below(slowest / 2))
      keys = ""
      for (i = below(6); i > 0; i--) keys = keys sprintf("%c", 97 + below(quick))
      print 8 * (1 + below(2)), keys "?s" act
      drawn++
    }
  }' > games

filled=0
while read -r limit keys act; do
  check "$limit" "$keys" $act
  if [ "$peak" -gt $((limit * 1024)) ]; then filled=$((filled + 1)); fi
done < games

if [ "$filled" -lt 8 ]; then
  echo "only $filled of the drawn games filled their limit, so they test little"
  exit 1
fi

[ "$failures" = 0 ]

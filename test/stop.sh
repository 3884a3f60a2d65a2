#!/bin/sh
# Stops the built game in the middle of a search that takes over ten seconds, and while it makes the
# largest book. Only a real clock can show that a key doesn't wait for them.
set -eu

if ! script -qefc true /dev/null < /dev/null 2> /dev/null; then
  echo "it needs util-linux's script" > "$SKIP_FILE"
  exit 0
fi

# play's arguments, a word of its first screen, and one that shows that it's at work.
game='6 8 9 9 11 16 17 18 19 20 23 28 30'
first=load
busy=nking  # "Thinking", less the cells that may not have changed

# Takes a number of seconds, and a command that has to succeed within them.
within() { timeout "$1" sh -c "until $2; do sleep 0.01; done"; }

# Takes an exit code, a question's key, the keys to type during the search, and a command that has
# to succeed within a second of them.
check() {
  rm -f code in_time
  : > screen
  {
    within 60 "grep -q $first screen"
    printf '%s' "$2"
    within 60 "grep -q $busy screen"
    sleep 0.3
    printf '%b' "$3"
    if within 1 "$4"; then : > in_time; fi
    [ -s code ] || printf q
    within 60 '[ -s code ]'
  } | timeout 60 script -qefc \
    "stty -g > before; \"\$PROGRAM\" play $game; ended=\$?; stty -g > after; echo \$ended > code" \
    screen > /dev/null

  [ -e in_time ] || { printf '%s\n' "$3 took over a second behind $2"; exit 1; }
  [ "$(cat code)" = "$1" ] || { printf '%s\n' "$2$3 exited with $(cat code)"; exit 1; }
  if ! cmp -s before after || ! grep -qF '[?1049l' screen; then
    printf '%s\n' "$2$3 didn't restore the terminal"
    exit 1
  fi
}

for question in '?' x s; do
  for waiting in '' 'ab?usx\033[C\r'; do
    check 0 "$question" "${waiting}q" '[ -s code ]'
    check 130 "$question" "$waiting\003" '[ -s code ]'
    check 0 "$question" "$waiting\033" 'grep -q Stopped screen'
  done
done

# A terminal sends the same bytes for Alt and the second key.
check 0 s '\033q' '[ -s code ]'
check 130 s '\033\003' '[ -s code ]'

game='--book 8' first=Making busy=Making
for dropped in '' 'ab?usx\033[C\r'; do
  check 0 '' "${dropped}q" '[ -s code ]'
  check 0 '' "$dropped\033" '[ -s code ]'
  check 130 '' "$dropped\003" '[ -s code ]'
done

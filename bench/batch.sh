#!/bin/sh
# A puzzle setter's batch of tight acts, each given to its own run of $PROGRAM. To time it:
#   time PROGRAM=tmp/plates bench/batch.sh > /dev/null
set -eu

acts() {
  # The generator is written out, so that every awk draws the same acts.
  awk '
    function draw(count, plates, longest) {
      while (count > 0) {
        act = ""; load = 0
        for (i = 0; i < plates; i++) {
          seed = seed * 48271 % 2147483647
          period[i] = 2 + seed % (longest - 1)
          load += 1 / period[i]
        }
        if (load < 0.85 || load > 1) continue
        for (i = 0; i < plates; i++) act = act " " period[i]
        print act
        count--
      }
    }
    BEGIN { seed = 1; draw(300, 8, 40); draw(300, 8, 100); draw(50, 9, 60); draw(50, 10, 60) }'
  echo 3 4 9 12 27 28 35 42
  echo 2 5 9 22 52 58 75 93
  echo 3 4 6 15 25 45 77 91
  echo 2 9 9 18 18 27 39 49 53 53
  echo 2 7 9 17 29 38 46 52 60
}

# Drawing the acts takes a while, so only the first run does it.
mkdir -p tmp
[ -s tmp/batch.txt ] || acts > tmp/batch.txt

while read -r act; do
  "$PROGRAM" solve $act || [ $? = 3 ]
done < tmp/batch.txt

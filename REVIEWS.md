# Reviews

## 2027-01-07, at 57a2c2c

One small bug: an undecided act can be given the wrong reason. I saw no wrong verdict, dropped plate,
wrong star or panic.

### Bug: a wide act that reaches the memory limit is told that no shortcut settles it

    $ tmp/plates solve 4 4 9 11 14 15 20 65 96 134 145 186 --memory 1
    Undecided. The plates' times don't fit in one word, and no shortcut settles it.

The right answer is "Undecided. The search reached its memory limit, which --memory raises." A
shortcut does settle this act, and only the limit stopped it: with `--memory 2` it's "Endless. Repeat
548 beats". The reason that's printed is false, and tells the user that more memory is no use.

- The game gives the same reason for `?`, `x` and `s`.
- It hides doom too. `solve 3 4 5 16 46 72 97 126 141 170 190` gets that reason with `--memory 1`,
  and is doomed by default.
- The default limit isn't mentioned either. `solve 3 6 7 13 23 25 29 42 43 46 54 56 60 62` searches
  33,759,681 states in 100 seconds, which reaches it, and gives that reason. I don't know whether
  more memory settles this one, since I stopped a run with 2,048 MiB after nine minutes.

### For the owner to decide

README.md or NOTES.md names each of these gaps, so I don't count them as bugs.

1. **Easy wide acts are undecided, at any memory limit.** One is
   `solve 7 12 14 14 14 27 51 60 60 63 85 115 119 139 163 190`, with a load of only 59.4%. It has a
   routine, since rounding its periods down to 7, 14, 28, 56 and 112 gives 72.3%. An undecided act
   also has no first hint, and if it's doomed, it can't be won. Is that enough for a game that takes
   16 plates?
2. **The hints can take too long to follow.** In `play 5 12 12 12 14 15 15 16 17 26 29 29 31 31`,
   I won after 2,905 of them. Nothing tells the player how far off the win is.
3. **`--bar` can make a routine much harder to read.** Level 13's 48 beats become 624 with
   `--bar 13`, and the 462 of `4 7 7 7 13 15 15 16`, from book 8, become 6,006. Each is the fewest
   bars that are safe, but the answer doesn't say why it grew. This bears on the open question in
   NOTES.md.

### What I tried

- About 165,000 drawn acts of 1 to 18 plates, with periods of up to a million. I replayed each
  routine, compared it in bars with my own model, and checked each "more than one touch a beat" by
  exact fractions. Of those with up to eight plates, one was undecided, and none took ten seconds.
- About 49,000 more of 9 to 16 plates with `--memory 2`, and some of the hardest again with 32 and
  512. The slowest took 108 seconds.
- 525 drawn games on a real terminal, with 43,000 keys, many of them typed behind a question. Wins,
  stars, hints and reviews agreed with my own exhaustive search.
- Hints and reviews in the middle of 3,200 acts with long periods or many plates.
- Book 4 played to its end, book 8 with `--memory 1` and 512, and its last puzzle on 80 by 12.
- Periods of 1 and 2^63 - 1, bad and repeated options, a full output device, other keys, resizing
  down to 1 by 1, 20,000 touches in one act, and SIGTERM.

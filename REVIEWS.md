# Reviews

## 2027-01-07, at 57a2c2c

One small bug: an undecided act can be given the wrong reason. I saw no wrong verdict, dropped plate,
wrong star or panic.

### Bug: a wide act that reaches the memory limit is told that no shortcut settles it

    $ tmp/plates solve 4 4 9 11 14 15 20 65 96 134 145 186 --memory 1
    Undecided. The plates' times don't fit in one word, and no shortcut settles it.

The right answer is "Undecided. The search reached its memory limit, which --memory raises." A
shortcut does settle this act, and only the limit stopped it: with `--memory 2` it's "Endless. Repeat
548 beats". The reason that's printed is false, and tells the user that more memory is no use.

- The game gives the same reason for `?`, `x` and `s`.
- It hides doom too. `solve 3 4 5 16 46 72 97 126 141 170 190` gets that reason with `--memory 1`,
  and is doomed by default.
- The default limit isn't mentioned either. `solve 3 6 7 13 23 25 29 42 43 46 54 56 60 62` searches
  33,759,681 states in 100 seconds, which reaches it, and gives that reason. I don't know whether
  more memory settles this one, since I stopped a run with 2,048 MiB after nine minutes.

### For the owner to decide

README.md or NOTES.md names each of these gaps, so I don't count them as bugs.

1. **Easy wide acts are undecided, at any memory limit.** One is
   `solve 7 12 14 14 14 27 51 60 60 63 85 115 119 139 163 190`, with a load of only 59.4%. It has a
   routine, since rounding its periods down to 7, 14, 28, 56 and 112 gives 72.3%. An undecided act
   also has no first hint, and if it's doomed, it can't be won. Is that enough for a game that takes
   16 plates?
2. **The hints can take too long to follow.** In `play 5 12 12 12 14 15 15 16 17 26 29 29 31 31`,
   I won after 2,905 of them. Nothing tells the player how far off the win is.
3. **`--bar` can make a routine much harder to read.** Level 13's 48 beats become 624 with
   `--bar 13`, and the 462 of `4 7 7 7 13 15 15 16`, from book 8, become 6,006. Each is the fewest
   bars that are safe, but the answer doesn't say why it grew. This bears on the open question in
   NOTES.md.

### What I tried

- About 165,000 drawn acts of 1 to 18 plates, with periods of up to a million. I replayed each
  routine, compared it in bars with my own model, and checked each "more than one touch a beat" by
  exact fractions. Of those with up to eight plates, one was undecided, and none took ten seconds.
- About 49,000 more of 9 to 16 plates with `--memory 2`, and some of the hardest again with 32 and
  512. The slowest took 108 seconds.
- 525 drawn games on a real terminal, with 43,000 keys, many of them typed behind a question. Wins,
  stars, hints and reviews agreed with my own exhaustive search.
- Hints and reviews in the middle of 3,200 acts with long periods or many plates.
- Book 4 played to its end, book 8 with `--memory 1` and 512, and its last puzzle on 80 by 12.
- Periods of 1 and 2^63 - 1, bad and repeated options, a full output device, other keys, resizing
  down to 1 by 1, 20,000 touches in one act, and SIGTERM.

## 2027-01-07, second review, at 718161c

Two small bugs, in which `s` doesn't know what the game has just said. I saw no wrong verdict, dropped
plate or panic. The code hasn't changed since the review above, so its bug is still open.

### Bug 1: "Press s to see why" leads to a review that doesn't know of the crash

In `play 2 8 8 8 64 64 64 64 64 64 64 64`, type `aaaa`, and then `?` and `s`:

    From here a crash is certain. Press s to see why.
    The solver couldn't decide whether your own touches went wrong. The act can last forever, by …

The hint is right, since the next four beats need five touches: two for A, and one each for B, C and
D. The act was endless, so the touches did go wrong. The review should blame one, or at least say "A
crash is certain, and has been since beat 4 at the latest". NOTES.md promises that where counting
shows the crash, and the hint has just promised a reason.

Where the act itself is undecided, the review doesn't mention the touches at all. In
`play 3 4 8 8 64 64 64 64 64 64 64 64`, `aabb?` gets the same hint, and `s` says only "Undecided. The
plates' times don't fit in one word, and no shortcut settles it."

### Bug 2: after a win, `s` doesn't know that the act is endless

In `play 2 4 40 40 40 40 40 40 40 40 40 40`, type `abacabadabaeabafabagabahabaiabajabakabal`, and
then `s`:

    Bravo! You could go on forever by repeating 40 beats: A B A C A B A D …
    Undecided. The plates' times don't fit in one word, and no shortcut settles it.

README.md lets the solver leave this act undecided, but the game has just checked a routine for it,
and given a star. It should say that the act can last forever, and that you haven't gone wrong.
Likewise, after a win in `play 2 4 8 16 32 64 128 256 512 512`, it "couldn't decide whether your own
touches went wrong".

### For the owner to decide

README.md or NOTES.md allows each of these, so I don't count them as bugs.

1. **One slip and an undo can end the hints.** In `play 2 8 8 8 64 64 64 64 64 64 64 64`, `?a?b?a?`
   follows three hints and gets "Try C." Type `e` by mistake, and then `u?`. The same position is now
   "Undecided", and so is each earlier one, until you're back at the start. Rule 6 only holds here if
   the hint after an undo counts as a first hint.
2. **Trying rounding last can cost most of a minute, for the same routine.**
   `solve 4 8 9 16 16 17 18 19 20 25 32 64 64` takes 47 seconds, and with `--memory 1` it prints the
   same 64 beats in under 0.1. In the game, the first hint took 44 seconds, and `s` after `abcd` took
   87 and couldn't judge the touches. Such acts are rare, and I had to hunt for this one.
3. **A hint that isn't given still costs the ★.** In bug 2's act, `?` only says "Undecided", and the
   same win then earns ☆. Should that count as help, when a stopped question doesn't?

### What I tried

- `?` against `s` in about 950 drawn positions of acts that nearly fill the word or pass it, and in
  the earliest lost positions of small acts with slow plates added.
- 160,000 drawn acts of 8 to 16 plates that rounding settles, and all were endless. I then hunted for
  the slowest of that kind, and for the slowest of eight plates with periods of up to 127, which took
  under 60,000 states.
- All 93 books that N and `--longest` allow. Each is the same with `--memory 1` and 512, and is the
  full book less its longer puzzles.
- 3,500 drawn moves through seven books, against my own model of the arrows, Enter and the stars.
- Acts of up to 100,001 plates, and routines of 16 million beats that count for the whole memory
  limit. Memory stayed within what README.md says.
- Long answers for 12 and 16 plates on 27 sizes of screen, from 80 by 12 up.
- Ctrl-Z and `fg`, and a closed terminal, SIGHUP, SIGINT, SIGQUIT and SIGTERM during a search and
  while a book is made. Function keys, the mouse, Caps Lock, bad UTF-8 and oddly written numbers.

# Notes

## Rules that must always hold
1. A routine that I'm offered keeps every plate up, however often I repeat it, and however wide the
   act. With `--bar B` it still does, every bar has exactly B beats, and the bars begin with the whole
   routine that I'd get without it.
2. An act is only called doomed if no routine exists, however wide it is.
3. The solver stays within its memory limit. If it gets there and no shortcut settles the act, it
   says "undecided" and doesn't guess.
4. A plate of period p falls when p beats in a row have passed with no touch for it, and never sooner
   or later. All plates start as if they had just been touched.
5. I only win with a routine that really is endless, or by calling an act doomed that really is.
6. While my act can still be saved, following the hints never drops a plate, and ends in a win,
   unless the solver can't decide the first hint. Once I've had a hint, there's always one at that
   position and at each earlier one, whatever I play, undo or restart in between.
7. A review knows what the rest of the game knows. Wherever a hint would say that a crash is certain,
   it calls the act doomed, blames a touch or says that a crash is certain. While a win by a routine
   stands, or when a hint has just named a plate, it says that I haven't gone wrong and that the act
   can last forever.
8. Stopping a search never costs me a touch, a win or a star.
9. A book has every puzzle that belongs in it, once, and no other, and its answers are true. An act
   that the solver couldn't decide is never taken for doomed or for endless. So a number means the
   same puzzle whether I print it or play it, at any memory limit that gives me the book.

## Other rules

### Playing
- A call of doom is about the act from its start, so crashing an act doesn't make the call right.
- Each level keeps its touches, its latest answer and its best star until the program ends, and a
  restart doesn't clear its help. Nothing is saved. Either star counts toward finishing a book.
- After a slip, an undo or a restart, a hint asks the solver afresh, so it may differ from the last
  one there. Only if that's undecided does it go back to an earlier hint's plan, by way of the
  touches that I played then. The hints needn't be the quickest way to a win.
- If a crash is certain, but the solver can't find the touch that lost the act, a review gives a beat
  by which it was lost, even if the act itself is undecided. That's the first beat at which more than
  k plates had at most k beats left. If there's none, it can be as late as the latest touch.
- Where the solver finds no routine from the start, a review gives the one that I won with, or that
  following the hints would win with. It needn't wait for a hint, if the solver can decide my
  position.
- The game only spells out a routine of up to 60 beats. For a longer one it points to `solve`, which
  prints any, except in a review whose routine the solver didn't find from the start.
- A short screen counts its hidden plates in the row below the chart. A book lists the arrows
  together, as "←→↑↓ puzzle", so that the keys fit in one row of 80 columns.
- A terminal sends Alt and a letter as Esc and that letter, and the game reads it as those two keys.
- Playing needs a terminal, and exits with 1 without one. Ctrl-C exits with 130.
- A level past the end of a book is only refused once the book is made, since its length isn't known
  before. Every refusal comes before the complaint that there's no terminal.
- A puzzle's number and a book's length never have commas.

### Solving
- A routine is shortened where that's easy, but needn't be the shortest.
- In a routine from rounding, "fastest first" goes by the real periods, and the slowest plate also
  gets the beats that are left free. The lap ends at the first power of two with room for every
  plate. In the middle of an act, it's used if it gets to every plate in time.
- "States searched" adds up the states entered by all the searches for one act, shortcuts included.
  It's 0 if a shortcut needs no search.
- An undecided answer gives the memory limit as its reason if any search for it stopped there, even a
  shortcut's. For a review that says nothing else, that includes the searches from my own position.

### What counts against the memory limit
- Each state that a search enters counts as at least 16 bytes, even once its memory is reused. So the
  limit also bounds the time, and can be reached with memory to spare.
- A plan counts as 24 bytes a beat, whether it comes from a search or from rounding. If it doesn't
  fit, the act is undecided. The beats that `--bar` adds don't count, since they're never stored.
- What a book's maker remembers of the acts that it has solved counts, and each search gets the rest.

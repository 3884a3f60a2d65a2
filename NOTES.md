# Notes

## Open questions about the spec
- Should "Bravo!" stop saying that "`plates solve` prints a whole routine" after a win of over 60
  beats? That's false where the solver can't decide the act, such as a 2, a 4 and an 8 with twelve
  96s. A review leaves it out there, but a win can't tell without running the solver.

## Rules that must always hold
1. A routine that I'm offered keeps every plate up, however often I repeat it, and however wide the act.
   That goes for one in bars too.
2. An act is only called doomed if no routine exists, however wide it is.
3. The solver stays within its memory limit. If it gets there and no shortcut settles the act, it
   says "undecided" and doesn't guess.
4. A plate falls when I've left it longer than its period, and never sooner or later.
5. I only win with a routine that really is endless, or by calling an act doomed that really is.
6. While my act can still be saved, following the hints never drops a plate, and ends in a win,
   unless the solver can't decide the first hint. Once I've had a hint, there's always one at that
   position and at each earlier one, whatever I play, undo or restart in between.
7. Stopping a search never costs me a touch, a win or a star.
8. A book has every puzzle that belongs in it, once, and no other. So a number means the same puzzle
   whether I print it or play it, at any memory limit that gives me the book.
9. A book's answers are true, and an act that the solver couldn't decide is never taken for doomed or
   for endless.
10. With `--bar B`, every bar has exactly B beats, and the bars begin with the whole routine that I'd
    get without it.
11. Wherever a hint would say that a crash is certain, a review calls the act doomed, blames a touch or
    says that a crash is certain.
12. While a win by a routine stands, or when a hint has just named a plate, a review says that I
    haven't gone wrong and that the act can last forever.

## Other rules
- A plate of period p needs a touch in every p beats in a row, and all plates start as if they had
  just been touched.
- A beat passes only when a plate is touched. There's no clock, and no way to skip a beat.
- A call of doom is about the act from its start, so crashing an act doesn't make the call right.
- If a crash is certain, but the solver can't find the touch that lost the act, a review gives a beat
  by which it was lost, even if the act itself is undecided. That's the first beat at which more than
  k plates had at most k beats left. If there's none, it can be as late as the latest touch.
- Where the solver finds no routine from the start, a review gives the one that I won with, or that
  following the hints would win with. It needn't wait for a hint, if the solver can decide my
  position. If that routine is too long to spell out, the review doesn't say that `solve` prints one.
- A hint, asking the solver before a win, and a wrong call all count as help, even after a restart.
  A question whose whole answer is "Undecided" and its reason doesn't.
- Each level keeps its touches and its best star until the program ends. Nothing is saved.
- A routine is shortened where that's easy, but needn't be the shortest. The game only spells out
  one of up to 60 beats, while `solve` prints any.
- In a routine from rounding, "fastest first" goes by the real periods, and the slowest plate also
  gets the beats that are left free. The lap ends at the first power of two with room for every
  plate, and that's the length that counts against the memory limit. In the middle of an act, it's
  used if it gets to every plate in time.
- "States searched" adds up the states entered by all the searches for one act, shortcuts included.
  It's 0 if a shortcut needs no search.
- Each state that a search enters counts as at least 16 bytes against the memory limit, even once
  its memory is reused. So the limit also bounds the time, and can be reached with memory to spare.
- An undecided answer gives the memory limit as its reason if any search for it stopped there, even a
  shortcut's. For a review that says nothing else, that includes the searches from my own position.
- A plan counts as 24 bytes a beat against the memory limit. If it doesn't fit, the act is undecided.
  The plans that the game keeps come on top of the limit: one for its hints, one for its latest
  review, and one for each line of play in which I've had a hint.
- After a slip, an undo or a restart, a hint asks the solver afresh, so it may differ from the last
  one there. Only if that's undecided does it go back to an earlier hint's plan, by way of the
  touches that I played then.
- The beats that `--bar` adds don't count against the memory limit, since they're never stored.
- The hints needn't be the quickest way to a win. On the last level it can take over 90 of them.
- A short screen keeps the blank row below the title, and counts its hidden plates in the row below
  the chart.
- A terminal sends Alt and a letter as Esc and that letter, and the game reads it as those two keys.
- Playing needs a terminal, and exits with 1 without one. Ctrl-C exits with 130.
- What a book's maker remembers of the acts that it has solved counts against the memory limit, and
  each search gets the rest.
- A book's numbers have no commas in its title or in a refusal either.
- A level past the end of a book is only refused once the book is made, since its length isn't known
  before. With no terminal, that refusal still comes first, as the others do.
- In a book the screen lists the arrows together, as "←→↑↓ puzzle", so that the keys still take one
  row of 80 columns. A book of one puzzle lists them too.
- Either star counts toward finishing a book. "You've finished the book!" stays with that puzzle
  until its next action, as any other answer does.

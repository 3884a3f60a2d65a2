# Notes

## Open questions about the spec
- The spec doesn't say how a beat is counted. Here a plate of period p needs a touch in every p
  beats in a row, as in pinwheel scheduling, and all plates start as if they had just been touched.
- The spec doesn't say what happens to an act that doesn't fit in one machine word. Here sound
  shortcuts are tried, and if none settles it, it's undecided.

## Rules that must always hold
1. A routine that I'm offered keeps every plate up, however often I repeat it.
2. An act is only called doomed if no routine exists.
3. The solver stays within its memory limit, and if it gets there it says "undecided" and doesn't guess.
4. A plate falls when I've left it longer than its period, and never sooner or later.
5. I only win with a routine that really is endless, or by calling an act doomed that really is.
6. Following the hints never drops a plate, and ends in a win.

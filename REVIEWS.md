# Reviews

## 2027-01-07, after `slide` was added (8d0cca3)

**No bug found.** All of this was tried on the built program:

- 30,000 random plans, of which 12,500 made a board, against a new polygon model. They had up to four
  rounds, with orders, pins, slides, trims, flattening, end grain and angles from 0.1 to 60 degrees.
  The exit code, the sizes, the "Slide" line, the shares, the flips' score and board.svg all agreed.
- 120,000 plans with sizes from a nanometer to a kilometer and angles up to 89.9999 degrees. None
  crashed, and the shares of all 22,000 boards added up.
- Slides that cancel, that leave a hair of overlap or none, that name a missing slice, or are miswritten.
- Wood names that look like XML, fractions or keywords, or aren't ASCII, and mixed line ends.
- A plan from a pipe or a link, or named like a picture. The program's own output as a plan. A folder
  with links and odd files in it, two runs into one folder at once, and a full disk for the cut list.
- Large jobs: 300,000 slices took 2 s and 1.1 GB, 100,000 `pin` lines took 7 s, and 20 rounds of about
  80 slices took 4 s and 1.8 GB.

### For the owner to decide

Each plan here begins with `units in`, `kerf 1/8`, `length 24` and `strip oak 6`.

1. **Should a picture that the program didn't draw be removed?** Your own `board.svg` or
   `stage-77.svg` in the folder is removed without a word, even if the wood runs out and no board is
   drawn in its place. README.md does say so.
2. **Should wood that a trim's sides take off limit its length?** It does, since the ends are cut
   first. So both of these run out of wood, and would fit if the sides were cut first:
   - `cut 2 into 3`, `slide 1 right 1`, `slide 3 left 1`, `trim 5 x 2` says "there's only 4 x 6 in".
     The one row that's kept is 6 in long. This is the open question in NOTES.md.
   - `cut 6 at 45 into 1`, `trim 4 x 2` says "there's only 2.2352 x 6 in". The middle 2 in of that
     slice is solid for 6.48 in. So the question comes up without slides too.
3. **May the picture's "Slide" line wrap inside a size?** With `cut 2 into 6`, `slide 1-4 right 1/2`
   and `slide 5 right 1 3/4`, one line ends with "slice 5 right 1", and "3/4 in" is on the next. That
   could be misread at the bench. The cut list has it on one line.

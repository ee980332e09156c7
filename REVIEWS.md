# Reviews

## 2027-01-07, after `slide` was added (8d0cca3)

**No bug found.** All of this was tried on the built program:

- 30,000 random plans, of which 12,500 made a board, against a new polygon model. They had up to four
  rounds, with orders, pins, slides, trims, flattening, end grain and angles from 0.1 to 60 degrees.
  The exit code, the sizes, the "Slide" line, the shares, the flips' score and board.svg all agreed.
- 120,000 plans with sizes from a nanometer to a kilometer and angles up to 89.9999 degrees. None
  crashed, and the shares of all 22,000 boards added up.
- Slides that cancel, that leave a hair of overlap or none, that name a missing slice, or are miswritten.
- Wood names that look like XML, fractions or keywords, or aren't ASCII, and mixed line ends.
- A plan from a pipe or a link, or named like a picture. The program's own output as a plan. A folder
  with links and odd files in it, two runs into one folder at once, and a full disk for the cut list.
- Large jobs: 300,000 slices took 2 s and 1.1 GB, 100,000 `pin` lines took 7 s, and 20 rounds of about
  80 slices took 4 s and 1.8 GB.

### For the owner to decide

Each plan here begins with `units in`, `kerf 1/8`, `length 24` and `strip oak 6`.

1. **Should a picture that the program didn't draw be removed?** Your own `board.svg` or
   `stage-77.svg` in the folder is removed without a word, even if the wood runs out and no board is
   drawn in its place. README.md does say so.
2. **Should wood that a trim's sides take off limit its length?** It does, since the ends are cut
   first. So both of these run out of wood, and would fit if the sides were cut first:
   - `cut 2 into 3`, `slide 1 right 1`, `slide 3 left 1`, `trim 5 x 2` says "there's only 4 x 6 in".
     The one row that's kept is 6 in long. This is the open question in NOTES.md.
   - `cut 6 at 45 into 1`, `trim 4 x 2` says "there's only 2.2352 x 6 in". The middle 2 in of that
     slice is solid for 6.48 in. So the question comes up without slides too.
3. **May the picture's "Slide" line wrap inside a size?** With `cut 2 into 6`, `slide 1-4 right 1/2`
   and `slide 5 right 1 3/4`, one line ends with "slice 5 right 1", and "3/4 in" is on the next. That
   could be misread at the bench. The cut list has it on one line.

## 2027-01-07, a second look at the same program (b0f8536)

**Two small bugs.** Neither loses data or gives a wrong size. This was tried on the built program:

- About 10,000 random plans against the builds from before `slide` and from before `thickness`. What
  was printed and drawn was the same to the byte.
- About 8,000 boards, each run again with a change that shouldn't matter: pinning the suggested flips,
  writing out `length auto`, trimming to the printed size, splitting each strip in two, or making it
  all 500 times as large. That found bug 1. Also, a share of just 11.25% may be rounded either way.
- 5,000 lumber lists against exact fractions, and 5,000 orders and pins against a plain search for the
  slice that the complaint should name. All agreed.
- Some pictures, looked at in a browser. Miswritten numbers, slice numbers up to 2^63, 10,000 woods
  and 3,000 rounds. A plan in Latin-1 or UTF-16 is refused with exit 3, as not being UTF-8.
- About 30 ways to name the folder, which found bug 2. A run that's killed or can't finish saving
  leaves some of its pictures, and the next run clears them.

### Bugs

Both have since been fixed, and the owner has answered the three questions above.

1. **A line that has nothing to do with an angled round can change its suggested flips.**

       units in
       kerf 1/8
       length 24
       strip walnut 3
       strip maple 1 1/2
       strip walnut 1 1/2
       cut 2 at 22.5 into 6
       slide even right 1

   Stage 1 is as-cut, as-cut, turned, turned, tumbled, flipped. Add a second round, `cut 1 1/3`, or
   just `thickness 1 1/3`, and stage 1 becomes tumbled, flipped, as-cut, as-cut, turned, turned. With
   `1 1/4` it stays as it was. Both ways line up 85.6%, and one panel is the other spun half a turn.

   Stage 1 should stay as it was. Its wood is the same, and NOTES.md says that of equally good ways,
   as-cut comes first. Someone who has glued stage 1 and then plans the next round isn't told that
   the plan now has his panel the other way up.

   `length auto` can do it too, though the ticket that added it (7def70b) says "Everything goes on as
   if I had written the result":

       units in
       kerf 1/2
       length auto
       strip ash 2 2/3
       strip oak 1 1/3
       strip wenge 4
       strip oak 1 1/3
       strip ash 2 2/3
       cut 1 at 1 into 12
       pin even tumbled
       cut 1 1/3 along

   This picks 18 3/4 in, and stage 2 flips slices 2 and 4. With `length 18 3/4`, it flips 1 and 3.

   It's rare. Adding `thickness 2/3` changed the flips of about 60 in 22,000 everyday angled plans,
   and writing out `length auto` changed none of them.

2. **A folder whose path ends with `/.` is refused.** After `mkdir out`, run
   `tmp/main examples/brick.plan out/.`. It should draw into `out`, as it does for `out/./` and `.`,
   since README.md keeps exit 3 for a file that can't be read or written. It exits with 3, prints no
   cut list, and says `"(an invalid path, such as one with a name that's empty, . or .., or contains a
   slash)": the path or the operation is invalid`. So do `./.` and `../.`. Earlier pictures are kept.

# Slice, Flip and Glue

A patterned cutting board is made by gluing strips of wood together, sawing the panel into slices,
and gluing those in a new order. This program shows you the pattern before you saw anything. You
list your strips and each round of cuts in a plan. It follows the wood, takes out what the blade eats
and suggests which slices to flip. Then it prints a cut list and draws every stage.

## A first board

This plan, which is in examples/zigzag.plan, glues three strips and saws them into slanted slices:

    units in
    kerf 1/8              # the width of the blade
    length 16             # of every strip
    thickness 3/4
    strip walnut 3
    strip maple 1 1/2
    strip cherry 4

    cut 2 at 30 into 4    # four slices, each 2 in wide, sawn at 30 degrees
    pin 1 as-cut          # the flips of the others are suggested
    trim 8 x 8

Build the program, and give it the plan and a folder for the pictures:

    stet build -o tmp/slice-flip-glue
    tmp/slice-flip-glue examples/zigzag.plan tmp/zigzag

It prints this cut list:

    Stage 0: Glue 3 strips, each 16 in long
      walnut  3 in
      maple   1 1/2 in
      cherry  4 in
      Panel: 16 x 8 1/2 x 3/4 in

    Stage 1: Saw 4 slices, each 2 in wide, across the panel at 30 degrees
      slice 1  as-cut   (pinned)
      slice 2  flipped  (suggested)
      slice 3  as-cut
      slice 4  flipped  (suggested)
      Joints: 100.0% lined up, or 71.1% without the suggested flips
      Panel: 8 x 8 x 3/4 in

    Board: 8 x 8 x 3/4 in
    Wood: 47.1% board, 47.0% offcuts, 6.0% sawdust

    Lumber:
      walnut  1 strip  16 x 3 x 3/4 in      0.25 board feet
      maple   1 strip  16 x 1 1/2 x 3/4 in  0.13 board feet
      cherry  1 strip  16 x 4 x 3/4 in      0.34 board feet

So if you flip slices 2 and 4, the stripes meet at every joint and make a zigzag. Open
tmp/zigzag/board.svg in a browser to see it. Beside it are `stage-0.svg`, which shows the strips, and
`stage-1.svg`, which shows where to saw and how to glue the slices. Each further round would get a
picture too. There are larger plans in examples/.

## Writing a plan

A plan needs its units, a kerf, a length and at least one strip. Any number of rounds can follow.
Each stage glues some rows together, and that glue-up is trimmed to a rectangular panel, which the
next round saws. A `#` starts a comment.

| Line | Meaning |
|-|-|
| `units in` or `units mm` | This sets the unit, and comes before any length. Write lengths as `2`, `0.75`, `3/4` or `1 1/2`. |
| `kerf WIDTH`, `length LENGTH` | These give the blade's width and the strips' length. |
| `length auto [plus SIZE]` | This picks the shortest strips, in whole sixteenths of an inch or whole millimeters, from which the first round's slices fit, and then adds SIZE to spare. That round has to cut across with a count, and the strips can't have a trim. |
| `thickness SIZE` | This gives the strips' thickness, and is optional. With it, each panel's size ends with its thickness, and the shares of board, offcuts and sawdust are by volume. |
| `strip WOOD WIDTH` | This adds the next strip, from the top down. |
| `wood NAME #rrggbb` | This gives a wood its color, before its first strip. The program already knows ash, beech, bloodwood, cherry, mahogany, maple, oak, padauk, purpleheart, walnut, wenge and yellowheart. |
| `cut WIDTH [across or along] [at DEGREES] [into COUNT] [on end]` | This starts a round. It cuts across the newest glue lines unless you say `along`, and makes as many slices as fit unless you give a count. The angle is clockwise, between -90 and 90, and 0 is a straight cut. The width is measured square to the cut. For `on end`, see "End grain". |
| `order SLICES` | This lists the slices to glue, from the top down. The rest are offcuts. Without it, all are glued as they were sawn. |
| `pin SLICES [WAY]` | This fixes how these slices lie. Without a way, it's `as-cut`. |
| `slide SLICES left SIZE` or `slide SLICES right SIZE` | This slides these slices along their joints. See "Sliding slices". |
| `flatten to SIZE` | This brings the whole glue-up above it down to this thickness, before it's trimmed. What comes off is sawdust. It needs a `thickness`, and a stage can have one. |
| `trim LENGTH x WIDTH` | This cuts the glue-up above it down to this size, and keeps the middle. Its length is along the newest glue lines. Without it, you get the largest rectangle, less a blade width at each slanted end. |

Slices are numbered from 1 as they're sawn, and named like `3`, `2-5`, `5-2`, `odd`, `even` or
`all`. Each is glued in as a row, so the picture turns a quarter clockwise after a cut across. It
lies in one of four ways:

- `as-cut`
- `flipped`: rolled onto its other face, so its long sides change places
- `turned`: spun half a turn, with the same face up
- `tumbled`: end over end, so its ends change places

Slices that you don't pin are laid so that the most wood meets its own kind across the joints that
the round's trim keeps. To have no suggestions, write `pin all`. For a checkerboard, pin them as
examples/checkerboard.plan does.

## Sliding slices

Rows are centered on each other unless you slide them, as examples/brick.plan does:

    slide even right 1 1/2

Left and right are as in the glue-up's picture, whichever way the slice lies, and it works for
straight, angled and standing slices. Each line moves the slices that it names once, and a round's
lines add up. Sliding a slice doesn't pin it, and sliding an offcut has no effect. The stage lists
each glued slice whose total isn't zero:

    Slide: slice 2 right 1 1/2 in, slice 5 left 3/4 in

The panel is cut from where all the rows overlap, so it's shorter by the distance between the row
that lies farthest left and the one that lies farthest right. A trim keeps the middle of that.

## End grain

With `on end`, the slices are sawn as usual, and each is rolled a quarter turn so that a sawn face is
up. Each row is then as wide as the sawn panel was thick, and the glue-up is as thick as the slices
were wide. Orders, pins, flips, slides and trims work on the standing rows, and later rounds saw the
new panel as usual.

It needs a `thickness`. Only a straight cut across can be on end, and only if every earlier round was
a straight cut along, since otherwise the board's two faces could differ. Any other `on end` is a
mistake, however far the wood lasts. There's a whole plan in examples/end-grain.plan.

## Lumber

With a thickness, a finished board's cut list ends with the plank to rip each wood's strips from:

    Lumber:
      maple   2 strips  24 x 4 1/8 x 1 in  0.69 board feet
      walnut  1 strip   24 x 3 x 1 in      0.50 board feet

It has the strips' length and starting thickness, and their total width plus a blade between each
two. Its sizes and its volume are rounded up. In millimeters, the volume is in liters.

## The fine print

### When a run stops

| Exit code | Why |
|-|-|
| 1 | The wood ran out, or standing rows are over a kilometer wide together. The stages up to there are still printed and drawn. |
| 2 | There's a mistake in the plan or the command, or a file of yours has a picture's name. |
| 3 | A file can't be read or written. |

A job's size has no limit, so a huge plan can use up the memory. 300,000 slices take about 1 GB, and
20 rounds of about 80 slices take over 2 GB.

### Flips that tie

If several ways line up equally well, you get the one with fewer and simpler flips. Each flip has to
gain its cost, which is 0.001 mm for flipped, 0.0011 mm for turned and 0.0012 mm for tumbled. After
that, a difference of up to 0.0001 mm for each slice is a tie. This is applied from the bottom row
up, to each row together with those below it. Of tied ways, the one whose flips cost least wins. Then
the topmost row where they differ decides, in the order as-cut, flipped, turned and tumbled.

### Your files in the folder

A run removes the program's own earlier pictures from the folder. If anything else there has a
picture's name, the run is refused, and nothing is written or removed. Runs that share a folder take
turns, so it ends up with the pictures of just one.

A plain file counts as the program's own if it's empty, or begins with the three lines that each of
its pictures does, for any title and whole number N:

    <svg xmlns="http://www.w3.org/2000/svg" width="960" height="N" viewBox="0 0 960 N" font-family="sans-serif">
    <title>…</title>
    <rect width="100%" height="100%" fill="#fbf9f4"/>

That can't show who made the rest. If you draw on one of its pictures and leave those lines as they
are, it's still removed, so give it another name. The files are checked once, just before saving.

## What's proved, and what's tested

The proofs cover the sizes and the choices that are worked out from a plan, and hold for every plan
once it has been read. They don't cover reading the plan, or the pattern that's drawn, and they don't
rule out a crash. Under each promise below, the list says what's proved, and the words after it say
what's only tested.

### Every slice is used once or listed as an offcut

- Each slice of a round is glued exactly once, or else is an offcut.
- Each round saws the panel that the last stage made. It makes your count of slices, or else as many
  as fit, and puts them in your order. That includes which slices `odd`, `even`, `all` and `2-5` name.
- A plan that names a slice twice in an order, or pins one in two ways, is refused, even for an offcut
  or a slice that's never sawn. Then no file is written and no cut list is printed. Every other
  mistake in a plan is found while reading it.

Which slice and which lines the complaint names is only tested.

### Each cut takes a full blade, and the sizes are the ones that you asked for

- Each cut, for a slice or a trim, is laid out exactly one blade wide. Only a straight cut at a square
  edge can hang past the wood. What's kept lies within the wood and is as wide as you asked, and a
  trim keeps the middle.
- Each panel is the size of your trim. Without one, it has its glue-up's whole width, and is as long
  as all the rows are solid, less a blade width at each slanted end. No trim is larger than that, so
  no slid row leaves a gap in the panel.
- A standing row is as wide as the sawn panel was thick, and as thick as its slice was wide. Each
  panel is as thick as your `flatten` says, or else as its glue-up, and never thicker than that.
- Each row's distance to the left or right is what the round's `slide` lines add up to for its slice,
  counting each line once, however it's flipped.

For a straight cut, it's proved how much wood can be sawn, and how much of a slice is solid. For an
angled cut, both are only tested, so whatever is said here about what fits rests on those tests. It's
also only tested that no wood appears or vanishes, and that the shares in the "Wood" line are right.

### The suggested flips keep to your pins, and line up the most

- A pinned slice is given the way that you pinned it. The rows' labels name the slices in your order,
  and give each pinned one its pin's word.
- No other flips that keep to your pins are measured to line up more than the suggested ones, beyond
  0.0013 mm for each glued slice.
- No flips that are measured to come within 0.0001 mm of the best, after their cost, are ahead of the
  suggested ones in the order that settles a tie.
- Only joints that have the round's panel on both sides are measured, and for that panel's length. No
  flip is suggested for a slice that has no such joint.

Measuring how much of a joint lines up, with or without slides, is only tested, and the suggested
flips rest on that. It's also only tested that the rounding in that measuring stays within a tie, so
that other lines of the plan don't change the flips.

### A plan that runs out of wood stops at that step

- Once a stage runs out of wood, no later one is started or drawn, and there's no finished board.
- A plan stops early only at a stage where one of these is true:
  - No slice fits, or one that it counts or names doesn't.
  - Its rows leave no panel, or its trim is larger than the panel that it would have without one.
  - Its glue-up is thinner than its `flatten`.
  - Its standing rows are over a kilometer wide together. Such rows are never glued.
- A longer stretch of wood that can be sawn never gives fewer slices, or a smaller trim. At an angle,
  a wider panel can give fewer, since its wedges shorten that stretch.

The exit code is only tested, and so is which complaint you get if several of these are true.

### The lumber and the strips don't leave you short

- Each strip's wood has a plank, exactly as wide as that wood's strips with a blade between each two.
  It has the length and thickness that the lumber list is handed, and no size is rounded down.
- Before its spare is added, the length that `length auto` picks fits the first round's slices, and a
  sixteenth or a millimeter less doesn't. For a straight cut, it's the shortest that fits, and is
  refused only if it's too long with its spare.

It's only tested that `length auto` and the lumber list are handed the plan's own sizes, and that an
automatic length is the very shortest for an angled first round. So are the lumber list's order and
volumes.

### Your own files are kept

- A picture is removed or saved only after its name has passed the check for files of yours. If that
  check refuses the run, none is removed or saved.

It's only tested that the check tells the program's own files from yours, that the pictures are saved,
and that two runs into one folder take turns.

### What else is only tested

- Tests check that a plan is read rightly, that its fractions stay exact, and that its mistakes are
  found, such as a cut that can't be on end.
- They check the pattern, which means that the wood's shapes are cut, stood on end, flipped and slid
  as was worked out.
- They check what's printed and drawn, including the "Slide" line, the digits of each size and where
  a picture's lines break.

Random plans with trims, counts, pins, slides, flattening, end grain, automatic lengths and any
fractions of both units are run through the command, and compared with a separate model that traces
points back to their strips. Each line that's printed is checked against it, and so are the
suggested flips. The pictures are read back, to check their wood, cuts, fading, numbers and labels.
Those plans have up to three rounds, at whole angles up to 75 degrees. Steeper angles, and sizes
from a nanometer to a kilometer, are tested just for lost wood, for crashes, for the fit of an
automatic length and for the sizes of planks.

Three things aren't proved, but are checked on every run. Each length has to be in range, each piece
of wood has to have three corners or more, and angled slices still have to fit once `length auto` has
added its spare. If one of these checks fails, the program crashes.

### Running the checks

    stet prove --thorough
    stet test --thorough --scripts

A module's tests are beside it in src/. Those of the whole command are in src/end_to_end/, which has a
file for each subject, and the scripts in test/ run the built program. NOTES.md has the rules that
must always hold, and the small ones that this page leaves out.

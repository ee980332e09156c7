# Slice, Flip and Glue

Shows the pattern that a cutting board will have, before you saw anything. List your strips and each
round of cuts. It follows the wood, takes out what the blade eats, suggests which slices to flip,
prints a cut list and draws every stage.

    stet build -o tmp/slice-flip-glue
    tmp/slice-flip-glue examples/diamonds.plan tmp/diamonds

The folder gets `stage-0.svg` for the strips, `stage-1.svg` and so on for the rounds, and
`board.svg`. The program's own earlier pictures are removed. If anything else there has such a name,
the run is refused, and nothing is written or removed. Runs that share a folder take turns, so it
ends up with the pictures of just one.

A plain file counts as the program's own if it's empty, or begins with the three lines that each of
its pictures does, for any title and whole number N:

    <svg xmlns="http://www.w3.org/2000/svg" width="960" height="N" viewBox="0 0 960 N" font-family="sans-serif">
    <title>…</title>
    <rect width="100%" height="100%" fill="#fbf9f4"/>

That can't show who made the rest. If you draw on one of its pictures and leave those lines as they
are, it's still removed, so give it another name. The files are checked once, just before saving.

It exits with 1 if the wood runs out, or if standing rows are over a kilometer wide together, after
printing and drawing the stages up to there. It exits with 2 for a mistake in the plan or the
command, or a file of yours that has a picture's name, and with 3 if a file can't be read or written.

A job's size has no limit, so a huge plan can use up the memory. 300,000 slices take about 1 GB, and
20 rounds of about 80 slices take over 2 GB.

## Writing a plan

    units in
    kerf 1/8              # the width of the blade
    length 24             # of every strip
    strip walnut 3
    strip maple 1 1/2
    strip cherry 4

    cut 2 at 30 into 7    # a round: seven slices, 2 in wide, at 30 degrees
    order 1-4 7 6         # slice 5 is an offcut
    pin 1 as-cut          # the flips of the others are suggested
    trim 8 x 12

| Line | Meaning |
|-|-|
| `units in` or `units mm` | Comes before any length. Write lengths as `2`, `0.75`, `3/4` or `1 1/2`. |
| `kerf WIDTH`, `length LENGTH` | The blade's width, and the length of the strips. |
| `length auto [plus SIZE]` | Picks the shortest strips, in whole sixteenths of an inch or whole millimeters, from which the first round's slices fit, and then adds SIZE to spare. That round has to cut across with a count, and the strips can't have a trim. |
| `thickness SIZE` | The strips' thickness, which is optional. With it, each panel's size ends with its thickness, and the shares of board, offcuts and sawdust are by volume. |
| `strip WOOD WIDTH` | The next strip, from the top down. |
| `wood NAME #rrggbb` | A wood's color, before its first strip. It already knows ash, beech, bloodwood, cherry, mahogany, maple, oak, padauk, purpleheart, walnut, wenge and yellowheart. |
| `cut WIDTH [across or along] [at DEGREES] [into COUNT] [on end]` | Starts a round. It cuts across the newest glue lines unless you say `along`, and makes as many slices as fit unless you give a count. The angle is clockwise, between -90 and 90, and 0 is a straight cut. The width is measured square to the cut. For `on end`, see "End grain". |
| `order SLICES` | The slices to glue, from the top down. The rest are offcuts. Without it, all are glued as they were sawn. |
| `pin SLICES [WAY]` | Fixes how these slices lie. Without a way, it's `as-cut`. |
| `slide SLICES left SIZE` or `slide SLICES right SIZE` | Slides these slices along their joints. See "Sliding slices". |
| `flatten to SIZE` | Brings the whole glue-up above it down to this thickness, before it's trimmed. What comes off is sawdust. It needs a `thickness`, and a stage can have one. |
| `trim LENGTH x WIDTH` | Cuts the glue-up above it down to this size. Its length is along the newest glue lines. Without it, you get the largest rectangle, less a blade width at each slanted end. |

Slices are numbered from 1 as they're sawn, and named like `3`, `2-5`, `5-2`, `odd`, `even` or
`all`. Each is glued in as a row, so the picture turns a quarter clockwise after a cut across. It
lies in one of four ways:

- `as-cut`
- `flipped`: rolled onto its other face, so its long sides change places
- `turned`: spun half a turn, with the same face up
- `tumbled`: end over end, so its ends change places

Slices that you don't pin are laid so that the most wood meets its own kind across the joints that
the round's trim keeps. To have no suggestions, write `pin all`. For a checkerboard, pin them as
examples/checkerboard.plan does.

Of ways that line up equally well, you get the one with fewer and simpler flips: each has to gain its
cost, which is 0.001 mm for flipped, 0.0011 mm for turned and 0.0012 mm for tumbled. After that, **a
difference of up to 0.0001 mm for each slice is a tie.** This is applied from the bottom row up, to
each row together with those below it. Of tied ways, the one whose flips cost least wins, and then the
topmost row where they differ decides, in the order of the list above.

## Sliding slices

Rows are centered on each other unless you slide them, as examples/brick.plan does:

    slide even right 1 1/2

Left and right are as in the glue-up's picture, whichever way the slice lies, and it works for
straight, angled and standing slices. Each line moves the slices that it names once, and a round's
lines add up. Sliding a slice doesn't pin it, and sliding an offcut has no effect. The stage lists
each glued slice whose total isn't zero:

    Slide: slice 2 right 1 1/2 in, slice 5 left 3/4 in

The panel is cut from where all the rows overlap, so it's shorter by the distance between the row
that lies farthest left and the one that lies farthest right. A trim keeps the middle of that.

## End grain

With `on end`, the slices are sawn as usual, and each is rolled a quarter turn so that a sawn face is
up. Each row is then as wide as the sawn panel was thick, and the glue-up is as thick as the slices
were wide. Orders, pins, flips, slides and trims work on the standing rows, and later rounds saw the
new panel as usual.

It needs a `thickness`. Only a straight cut across can be on end, and only if every earlier round was
a straight cut along, since otherwise the board's two faces could differ. See
examples/end-grain.plan.

## Lumber

With a thickness, a finished board's cut list ends with the plank to rip each wood's strips from:

    Lumber:
      maple   2 strips  24 x 4 1/8 x 1 in  0.69 board feet
      walnut  1 strip   24 x 3 x 1 in      0.50 board feet

It has the strips' length and starting thickness, and their total width plus a blade between each
two. Its sizes and its volume are rounded up. In millimeters, the volume is in liters.

## What's proved, and what's tested

The proofs cover the sizes and the choices that are worked out from a plan. They don't cover reading
the plan, or the pattern that's drawn, and they don't rule out a crash.

Proved for every plan, once it has been read:

- Each slice of a round is glued exactly once, or else is an offcut.
- Each cut, for a slice or a trim, is laid out exactly one blade wide. Only a straight cut at a square
  edge can hang past the wood. What's kept lies within the wood and is as wide as you asked, and a
  trim keeps the middle.
- Each round saws the panel that the last stage made. It makes your count of slices, or else as many
  as fit, and puts them in your order. That includes which slices `odd`, `even`, `all` and `2-5` name.
- A longer stretch of wood that can be sawn never gives fewer slices, or a smaller trim. At an angle,
  a wider panel can give fewer, since its wedges shorten that stretch.
- Each panel is the size of your trim. Without one, it has its glue-up's whole width, and is as long
  as all the rows are solid, less a blade width at each slanted end. No trim is larger than that, so
  no slid row leaves a gap in the panel.
- A standing row is as wide as the sawn panel was thick, and as thick as its slice was wide. Each
  panel is as thick as your `flatten` says, or else as its glue-up, and never thicker than that.
- A pinned slice is given the way that you pinned it. The rows' labels name the slices in your order,
  and give each pinned one its pin's word.
- Each row's distance to the left or right is what the round's `slide` lines add up to for its slice,
  counting each line once, however it's flipped.
- No other flips that keep to your pins are measured to line up more than the suggested ones, beyond
  0.0013 mm for each glued slice.
- No flips that are measured to come within 0.0001 mm of the best, after their cost, are ahead of the
  suggested ones in the order that settles a tie.
- Only joints that have the round's panel on both sides are measured, and for that panel's length. No
  flip is suggested for a slice that has no such joint.
- Once a stage runs out of wood, no later one is started or drawn, and there's no finished board.
- A plan stops early only at a stage where one of these is true:
  - No slice fits, or one that it counts or names doesn't.
  - Its rows leave no panel, or its trim is larger than the panel that it would have without one.
  - Its glue-up is thinner than its `flatten`.
  - Its standing rows are over a kilometer wide together. Such rows are never glued.
- Each strip's wood has a plank, exactly as wide as that wood's strips with a blade between each two.
  It has the length and thickness that the lumber list is handed, and no size is rounded down.
- Before its spare is added, the length that `length auto` picks fits the first round's slices, and a
  sixteenth or a millimeter less doesn't. For a straight cut, it's the shortest that fits, and is
  refused only if it's too long with its spare.
- A plan that names a slice twice in an order, or pins one in two ways, is refused, even for an offcut
  or a slice that's never sawn. Then no file is written and no cut list is printed. Every other
  mistake in a plan is found while reading it.
- A picture is removed or saved only after its name has passed the check for files of yours. If that
  check refuses the run, none is removed or saved.

Only tested:

- Reading the plan, keeping its fractions exact, and the mistakes that are found while reading it,
  such as a cut that can't be on end.
- That `length auto` and the lumber list are handed the plan's own sizes.
- How much wood can be sawn at an angle, and how much of an angled slice is solid. So for angled work,
  what "fits" above rests on tests. For a straight cut, both are proved.
- The pattern: that the wood's shapes are cut, stood on end, flipped and slid as was worked out.
- That no wood appears or vanishes, and the shares in the "Wood" line.
- Measuring how much of a joint lines up, with or without slides. The suggested flips rest on that.
- That the rounding in that measuring stays within a tie, so that other lines don't change the flips.
- That an automatic length is the very shortest for an angled first round.
- The lumber list's order and volumes.
- What's printed and drawn, including the "Slide" line and the digits of each size, and where a
  picture's lines break. Also saving the pictures, the exit code, and which slice and lines a
  complaint names.
- That the check of the folder tells the program's own files from yours.

Random plans with trims, counts, pins, slides, flattening, end grain, automatic lengths and any
fractions of both units are run through the command, and compared with a separate model that traces
points back to their strips. Each line that's printed is checked against it, and so are the
suggested flips. The pictures are read back, to check their wood, cuts, fading, numbers and labels.
Those plans have up to three rounds, at whole angles up to 75 degrees. Steeper angles, and sizes
from a nanometer to a kilometer, are tested just for lost wood, for crashes, for the fit of an
automatic length and for the sizes of planks. Two runs into one folder are tested together.

Checked on every run, and not proved: that each length is in range, that each piece of wood has three
corners or more, and that angled slices still fit once `length auto` has added its spare. If one of
these checks fails, the program crashes.

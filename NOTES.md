# Notes

## Open questions
None.

## Rules that must always hold
1. Every slice that I saw is glued in exactly once, or is listed as an offcut.
2. Every cut clears a full blade width, so my slices are sawn exactly one blade apart and come out
   as wide as I asked.
3. A slice that I pinned lies the way I pinned it, whatever is suggested for the others.
4. If my plan runs out of wood, it stops at that step, and I'm shown nothing that comes after it.
5. No wood appears or vanishes: the board, the offcuts and the sawdust add up to my strips, by
   volume. Standing a slice on end keeps its volume.
6. The picture is the board that I'd get in the shop, with no gaps in it.
7. If my plan uses a slice twice or pins one in two ways, it's refused and nothing is written. That
   holds in any round, however far the wood lasts, and for offcuts too.
8. No other flips that keep to my pins line up more of the joints that I keep, beyond about a
   thousandth of a millimeter for each glued slice.
9. The lumber list never leaves me short: each plank, as printed, gives all of that wood's strips, a
   full blade apart.
10. With `length auto`, the first round's slices always fit.
11. Each slice is slid just as far as I said, in the direction that I said, however it's flipped.
12. Of flips that are equally good, the order in README.md alone decides which I'm given.
13. A file that isn't the program's own, by the rule in README.md, is never removed or replaced.
14. No entry of a "Slide" or "Offcuts" line is split between two lines of a picture.

## Other rules that a user would notice
- Stripes line up where the same wood meets itself across a joint.
- `thickness` may be anywhere after `units`. If it's missing, the complaint names the first `flatten`
  or `on end`.
- Only a straight cut across can be on end, and only if every earlier round was a straight cut along.
  Any other `on end` is a mistake, however far the wood lasts.
- A standing row is as wide as the sawn panel was thick, and its woods run as they would lying flat.
  If the rows that are glued are over a kilometer wide together, the plan stops there with exit 1,
  even if a trim would narrow them.
- The whole glue-up is flattened, with its teeth and what's then trimmed away, but offcut slices
  aren't. If a stage can be neither flattened nor trimmed, the complaint is about the flattening.
- `length auto` only makes the first round's slices fit, so its trim or a later round can still run
  out of wood. Each of its mistakes names the `length` line.
- A plank's volume is worked out from its exact sizes, and not from the printed ones. A wood that has
  no strip has no plank. Ripping doesn't count in the "Wood" shares.
- An angled round begins with a cut that takes off the wedge. Only slices that run from one edge of
  the panel to the opposite edge are made, and the wedges are waste.
- Slices are centered on each other in a glue-up, and are slid from there once they're flipped.
- A panel has to lie where all of its glue-up's rows overlap. If that leaves nothing, the round runs
  out of wood, and the complaint names its `cut` line.
- The steps that straight slices leave when they're slid are square edges. So squaring them takes
  nothing from the overlap, and each cut eats up to a blade width of the rows that stick out.
- Every glue-up is trimmed to a rectangle before the next round. Squaring slanted ends takes the
  teeth, and a blade width of solid wood at each end.
- A straight cut may hang past a square edge, and only the wood in its path is sawdust. So a straight
  slice fits if it lies within the panel, and square edges can be trimmed by any amount. Each angled
  cut, and each cut that squares slanted ends, has to lie wholly in solid wood.
- A trim always keeps the middle, which is halfway between the glued row that lies farthest left and
  the one that lies farthest right.
- A trim's ends are cut first, so wood that its sides then take off still limits its length, with or
  without slides.
- Flips, and both shares in the "Joints" line, are judged on the panel that the round leaves, after
  its slides and its trim or the squaring of its ends. A joint counts only if that panel has wood on
  both sides of it, and only over that panel's length. If none does, there's no "Joints" line.
- A slice that's wholly trimmed away is still listed as a row, with its slide, and lies as-cut unless
  it's pinned.
- At a joint, wood under 0.0001 mm thick on a slice's side is ignored, and the wood beneath it counts.
- If two ways of flipping differ by just the limit for a tie, rounding can decide whether they tie.
- Naming a slice that doesn't fit runs out of wood. Naming one past the round's own count is a
  mistake, and then nothing is written. A pin on an offcut has no effect, unless it clashes with
  another. A slice may be pinned twice in the same way.
- Of several slices that are used twice or pinned in two ways, the complaint names one in the earliest
  round: the first that its order repeats, or else the first in its glue-up, or else the lowest.
- A wood's name of over about 25 letters runs off the picture, and a thin strip's label may be too small
  to read. The cut list has both in full.
- In the "Wood" line of the cut list, "offcuts" covers unused slices, wedges, ends and trimmings, and
  "sawdust" covers the cuts and the flattening.
- Fractions and decimals are exact, so three strips of 2/3 in make 2 in, as long as the plan's numbers
  have a common denominator of at most 25.4 million in inches, or a million in millimeters. Past
  that, the finest of them are rounded to about a nanometer, as are the sizes that an angle leaves.
  In inches, `length auto` counts as a number in sixteenths.
- A length can be up to a kilometer, as can the strips' total width. Sizes are shown rounded down, to
  0.0001 in or 0.01 mm, except that the lumber's are rounded up.
- A slice's slides can add up to any distance. Their total is shown rounded down like a size, so a
  tiny one is listed as 0.
- A line feed, a carriage return or the pair CR LF each ends one line of a plan.
- A link, a folder or a pipe that has a picture's name is never the program's own. If a file with
  such a name can't be read, the run stops with exit 3, and nothing is written or removed.

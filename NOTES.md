# Notes

## Open questions
None.

## Rules that must always hold
1. Every slice that I saw is glued in exactly once, or is listed as an offcut.
2. Every cut clears a full blade width, so my slices are sawn exactly one blade apart and come out
   as wide as I asked.
3. A slice that I pinned lies the way I pinned it, whatever is suggested for the others.
4. If my plan runs out of wood, it stops at that step, and I'm shown nothing that comes after it.
5. No wood appears or vanishes: the board, the offcuts and the sawdust add up to my strips, by
   volume. Standing a slice on end keeps its volume.
6. The picture is the board that I'd get in the shop, with no gaps in it.
7. If my plan uses a slice twice or pins one in two ways, it's refused and nothing is written. That
   holds in any round, however far the wood lasts, and for offcuts too.
8. No other flips that keep to my pins line up more of the joints that I keep, beyond about a
   thousandth of a millimeter for each glued slice.
9. The lumber list never leaves me short: each plank, as printed, gives all of that wood's strips, a
   full blade apart.
10. With `length auto`, the first round's slices always fit.
11. Each slice is slid just as far as I said, in the direction that I said, however it's flipped.
12. Of flips that are equally good, the order in README.md alone decides which I'm given.
13. A file that isn't the program's own, by the rule in README.md, is never removed or replaced.
14. No entry of a "Slide" or "Offcuts" line is split between two lines of a picture.

## Other rules that a user would notice

### Reading a plan
- A plan that isn't UTF-8 can't be read. A line feed, a carriage return or CR LF each ends one line.
- A length can be up to a kilometer, as can the strips' total width. A slice's slides can add up to
  any distance.
- Fractions and decimals are exact, so three strips of 2/3 in make 2 in, as long as the plan's numbers
  have a common denominator of at most 25.4 million in inches, or a million in millimeters. Past
  that, the finest of them are rounded to about a nanometer, as are the sizes that an angle leaves.
  In inches, `length auto` counts as a number in sixteenths.
- `thickness` may be anywhere after `units`. If it's missing, the complaint names the first `flatten`
  or `on end`.
- `length auto` only makes the first round's slices fit, so its trim or a later round can still run
  out of wood. Each of its mistakes names the `length` line.
- Naming a slice past the round's own count is a mistake. Naming one that doesn't fit runs out of wood.
- A slice may be pinned twice in the same way. A pin on an offcut has no effect, unless it clashes
  with another.
- Of several slices that are used twice or pinned in two ways, the complaint names one in the earliest
  round: the first that its order repeats, or else the first in its glue-up, or else the lowest.

### Sawing, flattening and trimming
- An angled round begins with a cut that takes off the wedge. Only slices that run from one edge of
  the panel to the opposite edge are made.
- A straight cut may hang past a square edge, such as the steps that slid straight slices leave, and
  only the wood in its path is sawdust. So a straight slice fits if it lies within the panel, square
  edges can be trimmed by any amount, and squaring the steps takes nothing from the overlap. Each
  angled cut, and each cut that squares slanted ends, has to lie wholly in solid wood.
- Each glue-up is flattened whole, with its teeth and what's then trimmed away, but without its offcut
  slices. Then its ends are cut, and then its sides, so wood that the sides lose still limits its
  length.
- A standing row's woods run as they would lying flat.
- If a stage falls short in several ways, the complaint is about the first of these. It names the
  `flatten` or `trim` line that's at fault, or else the `cut` line.
  1. The slices don't fit.
  2. The standing rows that are glued are too wide together, even if a trim would narrow them.
  3. The glue-up is thinner than its `flatten`.
  4. The rows overlap too little to leave a panel.
  5. The trim is too large.

### Suggesting flips
- Flips, and both shares in the "Joints" line, are judged on the panel that the round leaves, after
  its slides and its trim or the squaring of its ends. A joint counts only if that panel has wood on
  both sides of it, and only over that panel's length. If none does, there's no "Joints" line.
- A slice that's wholly trimmed away is still listed as a row, with its slide, and lies as-cut unless
  it's pinned.
- At a joint, wood under 0.0001 mm thick on a slice's side is ignored, and the wood beneath it counts.
- If two ways of flipping differ by just the limit for a tie, rounding can decide whether they tie.

### Printing and drawing
- Sizes and slides are shown rounded down, to 0.0001 in or 0.01 mm, so a tiny slide is listed as 0.
  Only the lumber is rounded up, and a plank's volume comes from its exact sizes, not the printed ones.
- In the "Wood" line of the cut list, "offcuts" covers unused slices, wedges, ends and trimmings, and
  "sawdust" covers the cuts and the flattening. Ripping the strips from their planks doesn't count.
- A wood that has no strip has no plank.
- A wood's name of over about 25 letters runs off the picture, and a thin strip's label may be too small
  to read. The cut list has both in full.
- If a file that has a picture's name can't be read, the run stops with exit 3, and nothing is written
  or removed.

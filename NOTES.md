# Notes

## Open questions
- **What does "a full blade width" mean at the end of a panel?** It's taken literally: the whole
  blade has to be in the wood. A slice that ends exactly at a square end needs no cut, but one that
  would need less than a blade width shaved off doesn't fit.
- **What does "line up stripes" mean?** Here, that the same wood meets itself across a joint. A
  checkerboard, where unlike woods should meet, is made by pinning the slices.
- **Are slices ever stood on end?** The spec tracks polygons, so the board is flat and keeps its
  thickness. Rolling a slice a quarter turn, as for an end-grain board, isn't offered.

## Rules that must always hold
1. Every slice that I saw is glued in exactly once, or is listed as an offcut.
2. Every cut takes a full blade width, and my slices still come out as wide as I asked.
3. A slice that I pinned lies the way I pinned it, whatever is suggested for the others.
4. If my plan runs out of wood, it stops at that step, and I'm shown nothing that comes after it.
5. No wood appears or vanishes: the board, the offcuts and the sawdust add up to my strips.
6. The picture is the board that I'd get in the shop, with no gaps in it.

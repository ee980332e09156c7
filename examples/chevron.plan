# Angled slices. Nothing is pinned, so the flips that make the zigzag are all suggested.
units in
kerf 1/8
length 32

strip walnut 2
strip maple 1/2
strip padauk 1
strip maple 1/2
strip cherry 2
strip maple 1 1/2
strip purpleheart 3/4
strip maple 1/4
strip walnut 2

cut 1 1/4 at 30 into 14
trim 11 x 17 1/2

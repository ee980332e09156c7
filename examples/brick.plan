# A brick pattern in end grain. A brick and its mortar are 3 in long together, and every other row is
# slid by half of that. The board is as long as the rows overlap.
units in
kerf 1/8
length auto plus 1
thickness 1 1/4

strip cherry 2 3/4
strip maple 1/4
strip walnut 2 3/4
strip maple 1/4
strip padauk 2 3/4
strip maple 1/4
strip cherry 2 3/4
strip maple 1/4
strip walnut 2 3/4
strip maple 1/4
strip padauk 2 3/4

cut 1 1/2 into 9 on end
pin odd as-cut
pin even turned
slide even right 1 1/2
flatten to 1 3/8

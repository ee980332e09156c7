# An end-grain board. The slices stand on end, so each row is as wide as the flattened strips were
# thick, and the board is as thick as the slices were wide, less its own flattening.
units in
kerf 1/8
length 15 1/2
thickness 1 3/4

strip walnut 2 1/4
strip maple 1 3/4
strip walnut 1 1/4
strip maple 3/4
strip walnut 3/4
strip maple 1 1/4
strip walnut 1 3/4
strip maple 2 1/4
flatten to 1 5/8

cut 1 1/4 into 11 on end
pin odd as-cut
pin even turned
flatten to 1 1/8

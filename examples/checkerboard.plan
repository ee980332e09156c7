# Straight slices, with every other one turned so that light meets dark.
units mm
kerf 3
length 460

strip maple 40
strip walnut 40
strip maple 40
strip walnut 40
strip maple 40
strip walnut 40
strip maple 40
strip walnut 40

cut 40 into 10
pin odd as-cut
pin even turned

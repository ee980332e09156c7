# A zigzag, which is sawn again across its joints. At 45 degrees, the stripes repeat about once for
# each slice and its cut. So the slices are nearly alike, and the suggested flips make diamonds.
units in
kerf 1/8
length 34

wood teak #b9803f
strip walnut 3/4
strip maple 3/4
strip teak 1/2
strip walnut 3/4
strip maple 3/4
strip teak 1/2
strip walnut 3/4
strip maple 3/4
strip teak 1/2
strip walnut 3/4
strip maple 3/4
strip teak 1/2
strip walnut 3/4
strip maple 3/4
strip teak 1/2
strip walnut 3/4
strip maple 3/4
strip teak 1/2

cut 2 at 45 into 7

cut 2 11/16

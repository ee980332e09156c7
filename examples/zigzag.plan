units in
kerf 1/8              # the width of the blade
length 16             # of every strip
thickness 3/4
strip walnut 3
strip maple 1 1/2
strip cherry 4

cut 2 at 30 into 4    # four slices, each 2 in wide, sawn at 30 degrees
pin 1 as-cut          # the flips of the others are suggested
trim 8 x 8

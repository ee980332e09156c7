// Of flips that are equally good, the order in README.md alone decides.
import server/scenarios { CommandResult, run_command }
import ../main { check_prints, with_plan }

test "of tied flips, the fewest are suggested" with scenarios {
  text = """
    units in
    kerf 1/8
    length 24
    strip walnut 2
    strip maple 2
    strip cherry 1 1/2
    cut 1 at 45 into 3
    slide even left 1/2
    """
  stdout = """
    Stage 0: Glue 3 strips, each 24 in long
      walnut  2 in
      maple   2 in
      cherry  1 1/2 in
      Panel: 24 x 5 1/2 in

    Stage 1: Saw 3 slices, each 1 in wide, across the panel at 45 degrees
      slice 1  as-cut
      slice 2  flipped  (suggested)
      slice 3  as-cut
      Slide: slice 2 left 1/2 in
      Joints: 83.4% lined up, or 66.8% without the suggested flips
      Panel: 6.0281 x 3 in

    Board: 6.0281 x 3 in
    Wood: 13.7% board, 82.8% offcuts, 3.5% sawdust

    """
  check_prints(text, stdout)
}

// Its best flips tie with those that make the same panel, spun half a turn.
const tied_round = """
  units in
  kerf 1/8
  length 24
  strip walnut 3
  strip maple 1 1/2
  strip walnut 1 1/2
  cut 2 at 22.5 into 6
  slide even right 1

  """

test "a later round doesn't change tied flips" with scenarios {
  stdout = """
    Stage 0: Glue 3 strips, each 24 in long
      walnut  3 in
      maple   1 1/2 in
      walnut  1 1/2 in
      Panel: 24 x 6 in

    Stage 1: Saw 6 slices, each 2 in wide, across the panel at 22.5 degrees
      slice 1  as-cut
      slice 2  as-cut
      slice 3  turned   (suggested)
      slice 4  turned   (suggested)
      slice 5  tumbled  (suggested)
      slice 6  flipped  (suggested)
      Slide: slice 2 right 1 in, slice 4 right 1 in, slice 6 right 1 in
      Joints: 85.6% lined up, or 68.9% without the suggested flips
      Panel: 4.4159 x 12 in

    Stage 2: Saw 3 slices, each 1.3333 in wide, across the panel
      slice 1  as-cut
      slice 2  as-cut
      slice 3  as-cut
      Joints: 89.9% lined up
      Panel: 12 x 4 in

    Board: 12 x 4 in
    Wood: 33.3% board, 57.5% offcuts, 9.2% sawdust

    """
  check_prints(tied_round + "cut 1 1/3", stdout)
}

test "a thickness doesn't change tied flips" with scenarios {
  stdout = """
    Stage 0: Glue 3 strips, each 24 in long
      walnut  3 in
      maple   1 1/2 in
      walnut  1 1/2 in
      Panel: 24 x 6 x 1.3333 in

    Stage 1: Saw 6 slices, each 2 in wide, across the panel at 22.5 degrees
      slice 1  as-cut
      slice 2  as-cut
      slice 3  turned   (suggested)
      slice 4  turned   (suggested)
      slice 5  tumbled  (suggested)
      slice 6  flipped  (suggested)
      Slide: slice 2 right 1 in, slice 4 right 1 in, slice 6 right 1 in
      Joints: 85.6% lined up, or 68.9% without the suggested flips
      Panel: 4.4159 x 12 x 1.3333 in

    Board: 4.4159 x 12 x 1.3333 in
    Wood: 36.8% board, 57.2% offcuts, 6.0% sawdust

    Lumber:
      walnut  2 strips  24 x 4 5/8 x 1.3334 in  1.03 board feet
      maple   1 strip   24 x 1 1/2 x 1.3334 in  0.34 board feet

    """
  with_plan(tied_round + "thickness 1 1/3", () => {
    for _ in 0..2 { expect run_command("plan out") == CommandResult { stdout } }
  })
}

test "writing out an automatic length doesn't change tied flips" with scenarios {
  length = each("auto", "18 3/4")
  text = """
    units in
    kerf 1/2
    length {length}
    strip ash 2 2/3
    strip oak 1 1/3
    strip wenge 4
    strip oak 1 1/3
    strip ash 2 2/3
    cut 1 at 1 into 12
    pin even tumbled
    cut 1 1/3 along
    """
  stdout = """
    Stage 0: Glue 5 strips, each 18 3/4 in long
      ash    2.6666 in
      oak    1.3333 in
      wenge  4 in
      oak    1.3333 in
      ash    2.6666 in
      Panel: 18 3/4 x 12 in

    Stage 1: Saw 12 slices, each 1 in wide, across the panel at 1 degrees
      slice 1   as-cut
      slice 2   tumbled  (pinned)
      slice 3   as-cut
      slice 4   tumbled  (pinned)
      slice 5   as-cut
      slice 6   tumbled  (pinned)
      slice 7   as-cut
      slice 8   tumbled  (pinned)
      slice 9   as-cut
      slice 10  tumbled  (pinned)
      slice 11  as-cut
      slice 12  tumbled  (pinned)
      Joints: 100.0% lined up
      Panel: 10.9843 x 12 in

    Stage 2: Saw 6 slices, each 1.3333 in wide, along the panel
      slice 1  as-cut
      slice 2  flipped  (suggested)
      slice 3  as-cut
      slice 4  flipped  (suggested)
      slice 5  as-cut
      slice 6  as-cut
      Joints: 99.9% lined up, or 99.8% without the suggested flips
      Panel: 10.9843 x 8 in

    Board: 10.9843 x 8 in
    Wood: 39.1% board, 6.3% offcuts, 54.7% sawdust

    """
  check_prints(text, stdout)
}

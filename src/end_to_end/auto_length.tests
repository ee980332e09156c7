// Picking the strips' length with `length auto`.
import server/scenarios
import ../main { check_prints }

test "the strips' length can be picked for an end-grain board, which is then sawn at an angle"
    with scenarios {
  text = """
    units in
    kerf 1/8
    length auto
    thickness 2
    strip walnut 3
    strip maple 2
    strip cherry 4
    strip maple 3
    cut 1 1/2 into 6 on end
    cut 2 at 20 into 3
    pin all
    flatten to 1 3/8
    """
  stdout = """
    Stage 0: Glue 4 strips, each 9 5/8 in long
      walnut  3 in
      maple   2 in
      cherry  4 in
      maple   3 in
      Panel: 9 5/8 x 12 x 2 in

    Stage 1: Saw 6 slices, each 1 1/2 in wide, across the panel, and stand them on end
      slice 1  as-cut
      slice 2  as-cut
      slice 3  as-cut
      slice 4  as-cut
      slice 5  as-cut
      slice 6  as-cut
      Joints: 100.0% lined up
      Panel: 12 x 12 x 1 1/2 in

    Stage 2: Saw 3 slices, each 2 in wide, across the panel at 20 degrees
      slice 1  as-cut  (pinned)
      slice 2  as-cut  (pinned)
      slice 3  as-cut  (pinned)
      Joints: 90.5% lined up
      Flatten: 1 1/2 to 1 3/8 in
      Panel: 11.7921 x 6 x 1 3/8 in

    Board: 11.7921 x 6 x 1 3/8 in
    Wood: 42.1% board, 42.2% offcuts, 15.7% sawdust

    Lumber:
      walnut  1 strip   9 5/8 x 3 x 2 in      0.41 board feet
      maple   2 strips  9 5/8 x 5 1/8 x 2 in  0.69 board feet
      cherry  1 strip   9 5/8 x 4 x 2 in      0.54 board feet

    """
  check_prints(text, stdout)
}

test "a length is picked for angled slices, with some to spare and no thickness" with scenarios {
  text = """
    units mm
    kerf 3
    length auto plus 25
    strip walnut 60
    strip maple 40
    cut 30 at 30 into 4
    pin all
    """
  stdout = """
    Stage 0: Glue 2 strips, each 239 mm long
      walnut  60 mm
      maple   40 mm
      Panel: 239 x 100 mm

    Stage 1: Saw 4 slices, each 30 mm wide, across the panel at 30 degrees
      slice 1  as-cut  (pinned)
      slice 2  as-cut  (pinned)
      slice 3  as-cut  (pinned)
      slice 4  as-cut  (pinned)
      Joints: 81.2% lined up
      Panel: 92.14 x 120 mm

    Board: 92.14 x 120 mm
    Wood: 46.3% board, 43.5% offcuts, 10.3% sawdust

    """
  check_prints(text, stdout)
}

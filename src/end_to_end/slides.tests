// Sliding slices along their joints.
import server/scenarios
import ../main { check_prints, check_refused, check_stops }

test "every other standing slice is slid, for a brick pattern" with scenarios {
  text = """
    units in
    kerf 1/8
    length 8
    thickness 1 1/2
    strip walnut 3
    strip maple 1/4
    strip walnut 3
    strip maple 1/4
    strip walnut 3
    cut 1 1/4 into 4 on end
    pin all
    slide even right 1 5/8
    trim 7 x 6
    """
  stdout = """
    Stage 0: Glue 5 strips, each 8 in long
      walnut  3 in
      maple   1/4 in
      walnut  3 in
      maple   1/4 in
      walnut  3 in
      Panel: 8 x 9 1/2 x 1 1/2 in

    Stage 1: Saw 4 slices, each 1 1/4 in wide, across the panel, and stand them on end
      slice 1  as-cut  (pinned)
      slice 2  as-cut  (pinned)
      slice 3  as-cut  (pinned)
      slice 4  as-cut  (pinned)
      Slide: slice 2 right 1 5/8 in, slice 4 right 1 5/8 in
      Joints: 85.7% lined up
      Panel: 7 x 6 x 1 1/4 in

    Board: 7 x 6 x 1 1/4 in
    Wood: 46.1% board, 46.1% offcuts, 7.9% sawdust

    Lumber:
      walnut  3 strips  8 x 9 1/4 x 1 1/2 in  0.78 board feet
      maple   2 strips  8 x 5/8 x 1 1/2 in    0.06 board feet

    """
  check_prints(text, stdout)
}

test "slides are listed from the top down, and a turned slice is slid as the plan says"
    with scenarios {
  text = """
    units mm
    kerf 2.5
    length 200
    strip maple 40
    strip walnut 40
    strip cherry 40
    strip padauk 80
    cut 30 into 4
    order 3 1 2
    pin 1 turned
    pin 2 3
    slide 1 left 20
    slide 3 right 12.5
    trim 148 x 90
    """
  stdout = """
    Stage 0: Glue 4 strips, each 200 mm long
      maple   40 mm
      walnut  40 mm
      cherry  40 mm
      padauk  80 mm
      Panel: 200 x 200 mm

    Stage 1: Saw 4 slices, each 30 mm wide, across the panel
      slice 3  as-cut  (pinned)
      slice 1  turned  (pinned)
      slice 2  as-cut  (pinned)
      Slide: slice 3 right 12.5 mm, slice 1 left 20 mm
      Offcuts: slice 4
      Joints: 9.3% lined up
      Panel: 148 x 90 mm

    Board: 148 x 90 mm
    Wood: 33.3% board, 60.6% offcuts, 6.1% sawdust

    """
  check_prints(text, stdout)
}

test "slides add up, and a slice whose total is zero isn't listed" with scenarios {
  text = """
    units in
    kerf 1/8
    length 12
    strip maple 2
    strip walnut 2
    strip maple 2
    strip walnut 4
    cut 2 into 4
    pin all
    slide 2-4 left 1
    slide 3 right 1/4
    slide 4 4 right 1
    trim 8 x 8
    """
  stdout = """
    Stage 0: Glue 4 strips, each 12 in long
      maple   2 in
      walnut  2 in
      maple   2 in
      walnut  4 in
      Panel: 12 x 10 in

    Stage 1: Saw 4 slices, each 2 in wide, across the panel
      slice 1  as-cut  (pinned)
      slice 2  as-cut  (pinned)
      slice 3  as-cut  (pinned)
      slice 4  as-cut  (pinned)
      Slide: slice 2 left 1 in, slice 3 left 3/4 in
      Joints: 75.0% lined up
      Panel: 8 x 8 in

    Board: 8 x 8 in
    Wood: 53.3% board, 40.8% offcuts, 5.8% sawdust

    """
  check_prints(text, stdout)
}

test "angled slices can be slid" with scenarios {
  text = """
    units in
    kerf 1/8
    length 24
    strip walnut 3
    strip maple 2
    strip cherry 5
    cut 2 at 30 into 4
    pin odd
    pin even flipped
    slide even left 1/2
    trim 8 x 8
    """
  stdout = """
    Stage 0: Glue 3 strips, each 24 in long
      walnut  3 in
      maple   2 in
      cherry  5 in
      Panel: 24 x 10 in

    Stage 1: Saw 4 slices, each 2 in wide, across the panel at 30 degrees
      slice 1  as-cut   (pinned)
      slice 2  flipped  (pinned)
      slice 3  as-cut   (pinned)
      slice 4  flipped  (pinned)
      Slide: slice 2 left 1/2 in, slice 4 left 1/2 in
      Joints: 87.5% lined up
      Panel: 8 x 8 in

    Board: 8 x 8 in
    Wood: 26.7% board, 69.5% offcuts, 3.8% sawdust

    """
  check_prints(text, stdout)
}

test "sliding an offcut has no effect" with scenarios {
  text = """
    units in
    kerf 1/8
    length 12
    strip maple 2
    strip walnut 4
    cut 2 into 3
    order 1 2
    slide 3 right 1
    """
  stdout = """
    Stage 0: Glue 2 strips, each 12 in long
      maple   2 in
      walnut  4 in
      Panel: 12 x 6 in

    Stage 1: Saw 3 slices, each 2 in wide, across the panel
      slice 1  as-cut
      slice 2  as-cut
      Offcuts: slice 3
      Joints: 100.0% lined up
      Panel: 6 x 4 in

    Board: 6 x 4 in
    Wood: 33.3% board, 63.5% offcuts, 3.1% sawdust

    """
  check_prints(text, stdout)
}

test "sliding a slice that doesn't fit runs out of wood" with scenarios {
  text = """
    units in
    kerf 1/8
    length 7
    strip maple 2
    strip walnut 4
    cut 2
    slide 4 right 1
    trim 4 x 6
    """
  stdout = """
    Stage 0: Glue 2 strips, each 7 in long
      maple   2 in
      walnut  4 in
      Panel: 7 x 6 in

    """
  stderr =
    "slice-flip-glue: line 6: stage 1 runs out of wood: it needs 4 slices, but has room for 3 "
      + "in the 7 in that can be sawn, with 1/8 in for each cut\n"

  check_stops(text, stdout, stderr)
}

test "a slide past the round's count, before the first cut or in another form is refused"
    with scenarios {
  (rounds, complaint) = each(
    (
      "cut 2 into 3\nslide 4 right 1\ntrim 4 x 6",
      "line 7: there's no slice 4, since the cut makes 3",
    ),
    ("slide 2 right 1\ncut 2 into 3", "line 6: there are no slices before the first cut"),
    ("cut 2 into 9\ncut 1\nslide 2 up 1", "line 8: expected left or right, but found \"up\""),
  )

  check_refused(12, rounds, complaint)
}

test "rows that are slid clear of each other run out of wood" with scenarios {
  text = """
    units in
    kerf 1/8
    length 24
    strip oak 4
    strip walnut 2
    cut 2 into 3
    slide 1 left 3
    slide 3 right 3
    """
  stdout = """
    Stage 0: Glue 2 strips, each 24 in long
      oak     4 in
      walnut  2 in
      Panel: 24 x 6 in

    """
  stderr = "slice-flip-glue: line 6: stage 1 runs out of wood: "
    + "nothing would be left of the glued slices once their ends were squared\n"

  check_stops(text, stdout, stderr)
}

test "a trim can't be longer than the slid rows overlap" with scenarios {
  text = """
    units in
    kerf 1/8
    length 24
    strip oak 6
    cut 2 into 3
    slide 1 right 1
    slide 3 left 1
    trim 5 x 2
    """
  stdout = """
    Stage 0: Glue 1 strip, each 24 in long
      oak  6 in
      Panel: 24 x 6 in

    """
  stderr = "slice-flip-glue: line 8: stage 1 runs out of wood: "
    + "the trim is 5 x 2 in, but there's only 4 x 6 in\n"

  check_stops(text, stdout, stderr)
}

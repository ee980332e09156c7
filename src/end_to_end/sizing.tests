// Flattening a glue-up, and trimming it to a panel.
import server/scenarios { CommandResult, run_command }
import ../main { check_prints, check_stops, picture, saved_pictures, stripes, with_plan }

test "a trim can shave less than a blade width off an edge" with scenarios {
  text = """
    units in
    kerf 1/8
    length 16 1/2
    strip maple 3
    strip walnut 3
    trim 16 7/16 x 5 13/16
    """
  stdout = """
    Stage 0: Glue 2 strips, each 16 1/2 in long
      maple   3 in
      walnut  3 in
      Panel: 16 7/16 x 5 13/16 in

    Board: 16 7/16 x 5 13/16 in
    Wood: 96.5% board, 0.0% offcuts, 3.5% sawdust

    """
  check_prints(text, stdout)
}

test "strips that divide a width evenly can be trimmed to that width" with scenarios {
  (unit, count) = (each("in", "mm"), each(7, 9, 11, 13))
  strips = "strip maple 12/{count}\n".repeat(count)
  with_plan("units {unit}\nkerf 1/8\nlength 20\n{strips}trim 16 x 12", () => {
    run = run_command("plan out")
    expect run.stderr == "" and run.stdout.contains("\nBoard: 16 x 12 {unit}\n")
  })
}

test "a trim that doesn't fit runs out of wood" with scenarios {
  size = each("100 x 31", "101 x 30")
  stderr = "slice-flip-glue: line 6: stage 0 runs out of wood: "
    + "the trim is {size} mm, but there's only 100 x 30 mm\n"

  check_stops(stripes + "trim {size}\ncut 10", "", stderr)
}

test "slices that are too slanted to square up run out of wood" with scenarios {
  with_plan(stripes + "cut 40 at 45", () => {
    run = run_command("plan out")
    expect run.exit_code == 1 and run.stderr.contains("line 6: stage 1 runs out of wood: nothing")
  })
}

test "a glue-up can be flattened to the thickness that it has" with scenarios {
  text = """
    units in
    kerf 1/8
    length 24
    strip walnut 1/3
    strip maple 6
    strip walnut 1/3
    flatten to 1
    thickness 1
    """
  stdout = """
    Stage 0: Glue 3 strips, each 24 in long
      walnut  0.3333 in
      maple   6 in
      walnut  0.3333 in
      Flatten: 1 to 1 in
      Panel: 24 x 6.6666 x 1 in

    Board: 24 x 6.6666 x 1 in
    Wood: 100.0% board, 0.0% offcuts, 0.0% sawdust

    Lumber:
      walnut  2 strips  24 x 0.7917 x 1 in  0.14 board feet
      maple   1 strip   24 x 6 x 1 in       1.00 board feet

    """
  check_prints(text, stdout)
}

test "the whole glue-up is flattened before it's trimmed, whichever line comes first"
    with scenarios {
  lines = each("flatten to 15\ntrim 46 x 30", "trim 46 x 30\nflatten to 15")
  with_plan(stripes + "thickness 20\n{lines}", () => {
    // A quarter is flattened away. Of the rest, 46% is kept and 4% is in the trim's two cuts.
    expect run_command("plan out").stdout.contains("""
        Flatten: 20 to 15 mm
        Panel: 46 x 30 x 15 mm

      Board: 46 x 30 x 15 mm
      Wood: 34.5% board, 37.5% offcuts, 28.0% sawdust
      """)
    expect picture("stage-0").contains(">Flatten: 20 to 15 mm</text>")
  })
}

test "flattening to more than there is runs out of wood, before any trim does" with scenarios {
  stderr = "slice-flip-glue: line 8: stage 0 runs out of wood: "
    + "it's to be flattened to 21 mm, but is only 20 mm thick\n"

  check_stops(stripes + "thickness 20\ntrim {each(100, 101)} x 30\nflatten to 21", "", stderr)
}

test "the strips and a round each have a flatten and a trim of their own" with scenarios {
  text = """
    units mm
    kerf 3
    length 320
    thickness 25
    wood teak #b9803f  # my own color
    strip teak 70
    strip maple 50
    strip walnut 90
    flatten to 24
    trim 300 x 200
    cut 30 along at -10 into 4
    order 4-2
    pin 3 tumbled
    trim 280 x 85
    flatten to 22
    """
  stdout = """
    Stage 0: Glue 3 strips, each 320 mm long
      teak    70 mm
      maple   50 mm
      walnut  90 mm
      Flatten: 25 to 24 mm
      Panel: 300 x 200 x 24 mm

    Stage 1: Saw 4 slices, each 30 mm wide, along the panel at -10 degrees
      slice 4  turned   (suggested)
      slice 3  tumbled  (pinned)
      slice 2  turned   (suggested)
      Offcuts: slice 1
      Joints: 31.1% lined up, or 19.6% without the suggested flips
      Flatten: 24 to 22 mm
      Panel: 280 x 85 x 22 mm

    Board: 280 x 85 x 22 mm
    Wood: 31.2% board, 48.1% offcuts, 20.7% sawdust

    Lumber:
      teak    1 strip  320 x 70 x 25 mm  0.56 liters
      maple   1 strip  320 x 50 x 25 mm  0.40 liters
      walnut  1 strip  320 x 90 x 25 mm  0.72 liters

    """
  with_plan(text, () => {
    expect run_command("plan out") == CommandResult { stdout }
    expect saved_pictures() == ["board.svg", "stage-0.svg", "stage-1.svg"]
  })
}

test "the strips can't have two trims" with scenarios {
  with_plan("units in\nkerf 1/8\nlength 24\nstrip oak 6\ntrim 20 x 6\ntrim 18 x 5\ncut 2\n", () => {
    stderr = "slice-flip-glue: line 6: \"trim\" was already given\n"
    expect run_command("plan out") == CommandResult { exit_code: 2, stderr }
    expect saved_pictures().is_empty()
  })
}

// Flattening a glue-up, and trimming it to a panel.
import server/scenarios { run_command }
import ../main { check_prints, check_stops, picture, stripes, with_plan }

test "a trim can shave less than a blade width off an edge" with scenarios {
  text = """
    units in
    kerf 1/8
    length 16 1/2
    strip maple 3
    strip walnut 3
    trim 16 7/16 x 5 13/16
    """
  stdout = """
    Stage 0: Glue 2 strips, each 16 1/2 in long
      maple   3 in
      walnut  3 in
      Panel: 16 7/16 x 5 13/16 in

    Board: 16 7/16 x 5 13/16 in
    Wood: 96.5% board, 0.0% offcuts, 3.5% sawdust

    """
  check_prints(text, stdout)
}

test "strips that divide a width evenly can be trimmed to that width" with scenarios {
  (unit, count) = (each("in", "mm"), each(7, 9, 11, 13))
  strips = "strip maple 12/{count}\n".repeat(count)
  with_plan("units {unit}\nkerf 1/8\nlength 20\n{strips}trim 16 x 12", () => {
    run = run_command("plan out")
    expect run.stderr == "" and run.stdout.contains("\nBoard: 16 x 12 {unit}\n")
  })
}

test "a trim that doesn't fit runs out of wood" with scenarios {
  size = each("100 x 31", "101 x 30")
  stderr = "slice-flip-glue: line 6: stage 0 runs out of wood: "
    + "the trim is {size} mm, but there's only 100 x 30 mm\n"

  check_stops(stripes + "trim {size}\ncut 10", "", stderr)
}

test "slices that are too slanted to square up run out of wood" with scenarios {
  with_plan(stripes + "cut 40 at 45", () => {
    run = run_command("plan out")
    expect run.exit_code == 1 and run.stderr.contains("line 6: stage 1 runs out of wood: nothing")
  })
}

test "a glue-up can be flattened to the thickness that it has" with scenarios {
  text = """
    units in
    kerf 1/8
    length 24
    strip walnut 1/3
    strip maple 6
    strip walnut 1/3
    flatten to 1
    thickness 1
    """
  stdout = """
    Stage 0: Glue 3 strips, each 24 in long
      walnut  0.3333 in
      maple   6 in
      walnut  0.3333 in
      Flatten: 1 to 1 in
      Panel: 24 x 6.6666 x 1 in

    Board: 24 x 6.6666 x 1 in
    Wood: 100.0% board, 0.0% offcuts, 0.0% sawdust

    Lumber:
      walnut  2 strips  24 x 0.7917 x 1 in  0.14 board feet
      maple   1 strip   24 x 6 x 1 in       1.00 board feet

    """
  check_prints(text, stdout)
}

test "the whole glue-up is flattened before it's trimmed, whichever line comes first"
    with scenarios {
  lines = each("flatten to 15\ntrim 46 x 30", "trim 46 x 30\nflatten to 15")
  with_plan(stripes + "thickness 20\n{lines}", () => {
    // A quarter is flattened away. Of the rest, 46% is kept and 4% is in the trim's two cuts.
    expect run_command("plan out").stdout.contains("""
        Flatten: 20 to 15 mm
        Panel: 46 x 30 x 15 mm

      Board: 46 x 30 x 15 mm
      Wood: 34.5% board, 37.5% offcuts, 28.0% sawdust
      """)
    expect picture("stage-0").contains(">Flatten: 20 to 15 mm</text>")
  })
}

test "flattening to more than there is runs out of wood, before any trim does" with scenarios {
  stderr = "slice-flip-glue: line 8: stage 0 runs out of wood: "
    + "it's to be flattened to 21 mm, but is only 20 mm thick\n"

  check_stops(stripes + "thickness 20\ntrim {each(100, 101)} x 30\nflatten to 21", "", stderr)
}

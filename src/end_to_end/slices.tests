// Sawing a round's slices, using each of them once, and stopping where they don't fit.
import server/scenarios { CommandResult, read_file, run_command, write_file }
import ../main { check_prints, check_refused, picture, stripes, with_plan }

test "each round saws the panel that the last one made" with scenarios {
  with_plan(stripes + "cut 20 into 3\ncut 10", () => {
    run = run_command("plan out")
    expect run.exit_code == 0
    expect run.stdout.ends_with("""
      Stage 2: Saw 2 slices, each 10 mm wide, across the panel
        slice 1  as-cut
        slice 2  as-cut
        Joints: 0.0% lined up
        Panel: 60 x 20 mm

      Board: 60 x 20 mm
      Wood: 40.0% board, 46.0% offcuts, 14.0% sawdust

      """)
  })
}

test "the last slice fits even if its cut hangs past the end" with scenarios {
  text = """
    units in
    kerf 1/8
    length 12 11/16
    strip maple 2
    strip walnut 2
    cut 2
    """
  stdout = """
    Stage 0: Glue 2 strips, each 12 11/16 in long
      maple   2 in
      walnut  2 in
      Panel: 12 11/16 x 4 in

    Stage 1: Saw 6 slices, each 2 in wide, across the panel
      slice 1  as-cut
      slice 2  as-cut
      slice 3  as-cut
      slice 4  as-cut
      slice 5  as-cut
      slice 6  as-cut
      Joints: 100.0% lined up
      Panel: 4 x 12 in

    Board: 4 x 12 in
    Wood: 94.6% board, 0.0% offcuts, 5.4% sawdust

    """
  check_prints(text, stdout)
}

test "slices in thirds of an inch can end flush with the panel" with scenarios {
  with_plan("units in\nkerf 1/8\nlength 4 1/4\nstrip maple 4\ncut 1 1/3", () => {
    expect run_command("plan out").stdout.contains("\nBoard: 4 x 4 in\n")
  })
}

test "a plan that runs out of wood stops there, and leaves no later picture" with scenarios {
  with_plan(stripes + "cut 20\ncut 10 into 2\ncut 5", () => {
    expect run_command("plan out").exit_code == 0
    write_file("plan", stripes + "cut 20\ncut 10 into 3\ncut 5")
    run = run_command("plan out")
    expect run.exit_code == 1
    expect run.stderr
      == "slice-flip-glue: line 7: stage 2 runs out of wood: it needs 3 slices, but has room for 2 "
        + "in the 30 mm that can be sawn, with 2 mm for each cut\n"
    expect run.stdout.ends_with("Panel: 30 x 80 mm\n") and not run.stdout.contains("Stage 2")
    expect picture("stage-1").contains("Saw 4 slices")
    expect ["stage-2", "stage-3", "board"].all(name => read_file("out/{name}.svg") is none)
  })
}

test "naming a slice that doesn't fit runs out of wood" with scenarios {
  with_plan(stripes + "cut 20\norder 1-{each(5, Int.max_value())}", () => {
    run = run_command("plan out")
    expect run.exit_code == 1 and run.stderr.contains("but has room for 4")
  })
}

test "slices are glued in the plan's order, and the others are listed as offcuts" with scenarios {
  with_plan(stripes + "cut 20\norder 4 1", () => {
    expect run_command("plan out").stdout.ends_with("""
        slice 4  as-cut
        slice 1  as-cut
        Offcuts: slice 2, slice 3
        Joints: 100.0% lined up
        Panel: 30 x 40 mm

      Board: 30 x 40 mm
      Wood: 40.0% board, 52.0% offcuts, 8.0% sawdust

      """)
  })
}

test "a slice can't be used twice" with scenarios {
  with_plan(stripes + "cut 20\norder odd 3", () => {
    expect run_command("plan out")
      == CommandResult { exit_code: 2, stderr: "slice-flip-glue: line 7: slice 3 is used twice\n" }
    expect read_file("out/stage-0.svg") is none
  })
}

test "a slice can't be used twice, even if the wood doesn't last that far" with scenarios {
  (rounds, complaint) = each(
    ("cut 2 into 5\norder 1 1", "line 7: slice 1 is used twice"),
    ("cut 2 into 5\ncut 1\norder odd 3", "line 8: slice 3 is used twice"),
    ("cut 2\norder even 9000000000000000001-1", "line 7: slice 9000000000000000000 is used twice"),
  )

  check_refused(4, rounds, complaint)
}

test "a slice can't be pinned in two ways, even if it's an offcut or is never sawn" with scenarios {
  check_refused(
    each(10, 4),
    "cut 2 into 4\norder 1-3\npin 4 flipped\npin 4 turned",
    "line 9: slice 4 is pinned another way on line 8",
  )
}
